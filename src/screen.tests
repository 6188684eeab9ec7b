// Helpers for tests that type keys and read the screen. A Session runs the view with no terminal.
import extra/term_ui as ui
import extra/tui { Color, Frame, Style }
import ./app { App }
import ./view

// A new game, with the help page closed.
pub fn playing(number: Int = 1) -> App { App { ..App.new(number), page: none } }

pub fn type_keys(edit state: App, keys: Str, size: (Int, Int) = (80, 24)) -> Frame {
  var session = ui.Session.new(size)
  session.send_keys(keys, uses_alt: false)
  session.render((edit provider) => with ui.View = edit provider { view.show(edit state) })
}

// README.md's first corner, noted from the church tower and from Hare Knoll.
pub fn with_first_corner_noted() -> App {
  var state = playing()
  expect type_keys(edit state, "3zHHHhJJjjj 4 ").text().contains("Two lines cross at mark A")
  state
}

pub data Cell { letter: Char, style: Style }

pub type Cells { rows: List<List<Cell>> }

pub fn Cells.of(frame: Frame) -> Cells {
  rows = frame.runs().map(row => {
    row.flat_map(run => run.text.char_list().map(letter => Cell { letter, style: run.style }))
  })

  Cells { rows }
}

// A frame leaves out the spaces at the end of each row.
pub fn Cells.at(self, column: Int, row: Int) -> Cell {
  @rows[row].get(column) else Cell { letter: ' ', style: Style {} }
}

// The column and row of the leftmost cell that has this letter.
pub fn Cells.find(self, letter: Char) -> (Int, Int) {
  var places = List<(Int, Int)>()
  for row, cells in @rows {
    if cells.find_where(cell => cell.letter == letter) is some(column) {
      places.push((column, row))
    }
  }

  places.min() else panic("there's no {letter} on the screen")
}

// The color of a pixel in a picture that starts below the header, unless there's lettering over it.
pub fn Cells.pixel(self, x: Int, y: Int) -> Color? {
  cell = @at(x, 1 + y / 2)
  if cell.letter != '▀' { return none }
  if y % 2 == 0 { cell.style.color } else { cell.style.background }
}

// The red, green and blue that xterm shows for a color.
pub fn parts_of(color: Color) -> (Int, Int, Int) {
  levels = [0, 95, 135, 175, 215, 255]
  match color {
    :rgb(red, green, blue) => (red, green, blue)
    :numbered(number) if number >= 232 => {
      gray = 8 + 10 * (Int(number) - 232)
      (gray, gray, gray)
    }
    :numbered(number) if number >= 16 => {
      index = Int(number) - 16
      (levels[index / 36], levels[index / 6 % 6], levels[index % 6])
    }
    else => panic("{color} depends on the terminal's theme")
  }
}

// From 0 to 255.
pub fn brightness(color: Color) -> Int {
  (red, green, blue) = parts_of(color)
  (30 * red + 59 * green + 11 * blue) / 100
}
