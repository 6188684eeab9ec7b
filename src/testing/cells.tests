// Reading a screen back, cell by cell.
import extra/tui { Color, Frame, Style }
import ../grid { Rect }

pub data Cell { letter: Char, style: Style }

pub data Cells { rows: List<List<Cell>> }

pub fn Cells.of(frame: Frame) -> Cells {
  rows = frame.runs().map(row => {
    row.flat_map(run => run.text.char_list().map(letter => Cell { letter, style: run.style }))
  })

  Cells { rows }
}

// A frame leaves out the spaces at the end of each row.
pub fn Cells.at(self, column: Int, row: Int) -> Cell {
  @rows[row].get(column) else Cell { letter: ' ', style: Style {} }
}

// The column and row of the leftmost cell that has this letter.
pub fn Cells.find(self, letter: Char) -> (Int, Int) {
  var places = List<(Int, Int)>()
  for row, cells in @rows {
    if cells.find_where(cell => cell.letter == letter) is some(column) {
      places.push((column, row))
    }
  }

  places.min() else panic("there's no {letter} on the screen")
}

// The color of a pixel in a picture that starts below the header, unless there's lettering over it.
pub fn Cells.pixel(self, x: Int, y: Int) -> Color? {
  cell = @at(x, 1 + y / 2)
  if cell.letter != '▀' { return none }
  if y % 2 == 0 { cell.style.color } else { cell.style.background }
}

// Where the results have their picture of the trench, in the pixels of `Cells.pixel`.
pub const trench_pixels = Rect { left: 41, top: 20, right: 58, bottom: 37 }

// What a terminal with 256 colors shows when it's sent this frame.
pub fn rounded_to_256(frame: Frame) -> Cells {
  var display = tui.Display.new(tui.Modes { palette: :ansi256 })
  var pane = tui.Pane.new(frame.columns, frame.rows, 0)
  _ = pane.push(display.draw(frame).bytes)
  Cells.of(pane.frame(0))
}
