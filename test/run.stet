// Plays README.md's first corner in the built program, PROGRAM, on a terminal of its own, draws
// 2,000 rooms on the board, and then digs up the mosaic.
import exec
import net
import settings
import tasks
import extra/tui

// Keys to type, and what the screen then has to show.
const first_corner = [
  ("", "THE VILLA IN THE BARLEY"),
  ("3zHHHhJJjjj", "A pale mark in the barley"),
  (" ", "Noted as mark A"),
  ("4 ", "Two lines cross at mark A"),
  ("gkkhk", "Mark A: this is it!"),
  ("p", "Pegs placed: 1 of 12"),
]

const last_moves = [
  ("bKKn", "mark A: pegged"),
  ("KKKKK LL", "From the start: →10"),
  ("b", "Pegs placed: 1 of 12"),
  ("LllllKKKkty", "410 of 960 points"),
]

// Few enough rooms that their keys fit in the terminal's buffer. The question shows that it's done.
const rooms = "b" + " LK  HJ ".repeat(100) + "q"

// Types the keys, and plays the program's output on `screen`, which is a terminal emulator, until
// that shows `text`.
fn play(terminal: net.Conn, edit screen: tui.Pane, keys: Str, text: Str) {
  terminal.add(keys.bytes)
  while not screen.frame(0).text().contains(text) {
    output = tasks.limit_waits(10s, () => terminal.next()) catch _ { none }
    _ = screen.push(output else panic("it didn't show {text}, but {screen.frame(0).text()}"))
  }
}

fn main() {
  program = settings.program("PROGRAM") else panic("PROGRAM isn't set")
  options = exec.Start {
    input: :terminal,
    output: :terminal,
    rows: 24,
    columns: 80,
    input_permit: exec.any_input(),
  }

  :started(child) = exec.start("{program} 1", options) else panic("it didn't start")
  terminal = Exec.stream(child, :input) else panic("it has no terminal")
  var screen = tui.Pane.new(80, 24, 0)
  for (keys, expected) in first_corner { play(terminal, edit screen, keys, expected) }
  for _ in 0..10 {
    play(terminal, edit screen, rooms, "Give up this summer?")
    play(terminal, edit screen, "nb", "@P#*#*#*#*#*##")
    play(terminal, edit screen, "b", "Pegs placed: 1 of 12")
  }

  for (keys, expected) in last_moves { play(terminal, edit screen, keys, expected) }

  terminal.add("q".bytes)

  // Read to the end, since it can't end while the terminal's buffer is full.
  while tasks.limit_waits(10s, () => terminal.next()) is not none {}
  if not exec.wait_for_end(child) is :exited(0) { panic("it didn't end cleanly") }
}
