// These tests run the real main on a fake terminal. Time is simulated, so waiting takes no time.
import sockets { FakeSignals }
import system { FakeEnv, FakeLog, FakeStdin, FakeStdout }
import unix { FakeTerminal }
import extra/tui { Color, Frame }
import ./grid { Rect }
import ./testing/cells { Cells, trench_pixels }
import ./testing/colors { brightness, is_brown, is_green, parts_of }
import ./testing/games { note_corner, playing, walk_to_corner }
import ./testing/screen { type_keys }

with Env = FakeEnv { vars: Map(), arguments: ["12"] },
  Log = FakeLog.new(),
  Signals = FakeSignals.new(),
  Stdin = FakeStdin { input: [], stays_open: true },
  Stdout, Console = FakeStdout.new(),
  Terminal = FakeTerminal.new()

test "q quits, and the terminal is put back" {
  // If the q were lost, the program would rightly keep running.
  run_as_written()
  Stdin.after(1s, "k")
  Stdin.after(2s, "qy")
  expect main() == 0 and Terminal.mode is :normal
  expect Stdout.out.contains("Parish 12")
}

test "the score is left on the terminal" {
  run_as_written()
  Stdin.after(1s, " tyq")
  expect main() == 0 and Stdout.out.ends_with("Parish 12: 0 of 960 points\n")
}

test "Ctrl-C isn't a success" {
  run_as_written()
  Stdin.after(1s, "\x03")
  expect main() == 130
}

test "the terminal is put back after SIGTERM" {
  run_as_written()  // If the signal were lost, the program would rightly keep running.
  Signals.after(1s, :term)
  _ = main()
  expect Terminal.mode is :normal and Signals.exit_signal == :term
}

test "it says so if there's no terminal" {
  Terminal.attached = false
  expect main() == 1 and Log.lines.any(line => line.contains("can't use the terminal"))
}

// Runs main until Ctrl-C, and returns its screen after the help is closed and the keys are typed.
fn screen_of(arguments: List<Text>, vars: [(Text, Text)], keys: Str) -> Frame {
  run_as_written()
  (Env.arguments, Env.vars) = (arguments, Map.of_pairs(vars))
  Env.trusts_arguments = true
  Stdin.after(1s, "n{keys}")
  Stdin.after(2s, "\x03")
  start = Stdout.out.size
  expect main() == 130

  // The game's screen is gone once the terminal is put back.
  (drawn, _) = Stdout.out[start..].cut_bytes("\x1b[?1049l")
  var pane = tui.Pane.new(80, 24, 0)
  _ = pane.push(drawn)
  pane.frame(0)
}

const at_256_colors: List<(Text, Text)> = [("TERM", "xterm-256color")]

test "with 256 colors, the view is a colored picture" {
  frame = screen_of(["1"], at_256_colors, "3")
  expect frame.text().count("▀") > 1500 and not frame.text().contains("#")
  expect Cells.of(frame).pixel(40, 30) is some(:numbered(_))
}

test "with true color, the view is a picture in true color" {
  frame = screen_of(["1"], at_256_colors + [("COLORTERM", "truecolor")], "3")
  var state = playing()
  (shown, drawn) = (Cells.of(frame), Cells.of(type_keys(edit state, "3")))
  for y in 0..38 {
    for x in 0..80 { expect shown.pixel(x, y) == drawn.pixel(x, y) }
  }

  expect shown.pixel(40, 30) is some(:rgb(_, _, _))
}

test "with fewer colors, or NO_COLOR, the view is in letters" {
  vars: List<(Text, Text)> = each(
    [("TERM", "xterm")],
    [("TERM", "xterm-256color"), ("NO_COLOR", "1")],
    [("TERM", "xterm-256color"), ("COLORTERM", "truecolor"), ("NO_COLOR", "1")],
  )
  view = screen_of(["1"], vars, "3").text().lines()[1..20].join("\n")
  expect view.contains("###") and view.contains("ooo") and not view.contains("▀")
}

test "with no number, the parish isn't the same five times running" {
  numbers = List.filled_by(5, _ => {
    screen_of([], [], "").text().words().get(1)?.to_int() else panic("no parish in the header")
  })

  expect Set.of(numbers).size > 1 and numbers.all(number => 1 <= number <= 99_999)
}

fn colors_in(cells: Cells, pixels: Rect) -> Set<Color> {
  Set.of(pixels.squares().filter_map(pixel => cells.pixel(pixel.x, pixel.y)))
}

test "with 256 colors, parish 1's beet and wheat are plain in week 5, apart from the marks" {
  cells = Cells.of(screen_of(["1"], at_256_colors, "wywywywy3"))
  [beet] = colors_in(cells, Rect { left: 36, top: 30, right: 42, bottom: 36 }).keys()
    else panic("the beet is blotched")
  [wheat] = colors_in(cells, Rect { left: 60, top: 24, right: 68, bottom: 34 }).keys()
    else panic("the wheat is blotched")
  (_, green, blue) = parts_of(wheat)
  expect green >= blue + 60  // Pink has about as much blue as green.

  walls = colors_in(cells, Rect { left: 36, top: 26, right: 41, bottom: 28 })
  ditch = colors_in(cells, Rect { left: 44, top: 30, right: 47, bottom: 34 })
  expect walls.any(color => brightness(color) >= brightness(beet) + 50)
  expect ditch.any(color => brightness(color) <= brightness(beet) - 40)
}

test "with 256 colors, a trench of soil is all one brown, which is the plan's soil" {
  cells = Cells.of(screen_of(["1"], at_256_colors, "ty"))
  soil = cells.pixel(1, 41) else panic("there's no plan")
  expect colors_in(cells, trench_pixels) == Set.of([soil]) and is_brown(soil)
}

test "with 256 colors, a trench on a corner has just the plan's soil, wall and floor" {
  frame = screen_of(["1"], at_256_colors, note_corner + walk_to_corner + "ty")
  expect frame.text().contains("35 of 960 points")

  // This strip of the plan runs from outside the house, through its wall and into a room.
  on_plan = colors_in(Cells.of(frame), Rect { left: 7, top: 22, right: 9, bottom: 22 })
  expect colors_in(Cells.of(frame), trench_pixels) == on_plan and on_plan.size == 3
}

test "with 256 colors, Beacon Hill is one green from side to side" {
  cells = Cells.of(screen_of(["1"], at_256_colors, "3KKKKKKKzz"))
  [hill] = colors_in(cells, Rect { left: 14, top: 23, right: 49, bottom: 25 }).keys()
    else panic("the hill is striped")
  expect is_green(hill)
}
