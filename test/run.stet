// Plays README.md's first corner in the built program, PROGRAM, on a terminal of its own, and then
// digs up the mosaic.
import exec
import net
import settings
import tasks
import extra/tui

// Keys to type, and what the screen then has to show.
const moves = [
  ("", "THE VILLA IN THE BARLEY"),
  ("3zHHHhJJjjj", "A pale mark in the barley"),
  (" ", "Noted as mark A"),
  ("4 ", "Two lines cross at mark A"),
  ("gkkhk", "Mark A: this is it!"),
  ("p", "Pegs placed: 1 of 12"),
  ("LllllKKKkty", "410 of 960 points"),
]

// Plays the program's output on `screen`, which is a terminal emulator, until that shows `text`.
fn wait_for(terminal: net.Conn, edit screen: tui.Pane, text: Str) {
  while not screen.frame(0).text().contains(text) {
    output = tasks.limit_waits(10s, () => terminal.next()) catch _ { none }
    _ = screen.push(output else panic("it didn't show {text}, but {screen.frame(0).text()}"))
  }
}

fn main() {
  program = settings.program("PROGRAM") else panic("PROGRAM isn't set")
  options = exec.Start {
    input: :terminal,
    output: :terminal,
    rows: 24,
    columns: 80,
    input_permit: exec.any_input(),
  }

  :started(child) = exec.start("{program} 1", options) else panic("it didn't start")
  terminal = Exec.stream(child, :input) else panic("it has no terminal")
  var screen = tui.Pane.new(80, 24, 0)
  for (keys, expected) in moves {
    terminal.add(keys.bytes)
    wait_for(terminal, edit screen, expected)
  }

  terminal.add("q".bytes)

  // Read to the end, since it can't end while the terminal's buffer is full.
  while tasks.limit_waits(10s, () => terminal.next()) is not none {}
  if not exec.wait_for_end(child) is :exited(0) { panic("it didn't end cleanly") }
}
