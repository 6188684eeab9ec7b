// Helpers for tests that type keys and read the screen. A Session runs the view with no terminal.
import extra/term_ui as ui
import extra/tui { Color, Frame, Style }
import ./app { App }
import ./crops { Crop, Weather }
import ./grid { Point, Rect }
import ./land { Viewpoint }
import ./palette
import ./parish { Parish }
import ./view

// A new game, with the help page closed.
pub fn playing(number: Int = 1) -> App { App { ..App.new(number), page: none } }

pub fn type_keys(edit state: App, keys: Str, size: (Int, Int) = (80, 24)) -> Frame {
  var session = ui.Session.new(size)
  session.send_keys(keys, uses_alt: false)
  session.render((edit provider) => with ui.View = edit provider { view.show(edit state) })
}

// README.md's first corner, noted from the church tower and from Hare Knoll.
pub fn with_first_corner_noted() -> App {
  var state = playing()
  expect type_keys(edit state, "3zHHHhJJjjj 4 ").text().contains("Two lines cross at mark A")
  state
}

// Climbs each viewpoint, and notes one line through each new mark that has one, row by row.
pub fn note_every_mark(edit state: App, viewpoints: [Viewpoint]) {
  for viewpoint in viewpoints {
    state.handle(:climb(viewpoint))
    for square in grid.all_squares() {
      if state.game.lines_through(square).is_empty() or state.game.find_note(square) is not none {
        continue
      }

      state.crosshair = square
      state.handle(:note)
    }
  }
}

// Parish 1 in its first week, from Hare Knoll, with marks A to N2.
pub fn with_forty_marks() -> App {
  var state = playing()
  note_every_mark(edit state, [:church, :knoll])
  expect state.game.notes.size == 40 and state.selected == 39
  state
}

// Every mark that one summer has the daylight to note.
pub fn with_a_full_notebook(number: Int) -> App {
  var state = playing(number)
  for _ in 1..=5 {
    note_every_mark(edit state, Viewpoint.all)
    _ = type_keys(edit state, "wy")
  }

  expect state.game.notes.size > 3 * 26
  state
}

pub data Cell { letter: Char, style: Style }

pub type Cells { rows: List<List<Cell>> }

pub fn Cells.of(frame: Frame) -> Cells {
  rows = frame.runs().map(row => {
    row.flat_map(run => run.text.char_list().map(letter => Cell { letter, style: run.style }))
  })

  Cells { rows }
}

// A frame leaves out the spaces at the end of each row.
pub fn Cells.at(self, column: Int, row: Int) -> Cell {
  @rows[row].get(column) else Cell { letter: ' ', style: Style {} }
}

// The column and row of the leftmost cell that has this letter.
pub fn Cells.find(self, letter: Char) -> (Int, Int) {
  var places = List<(Int, Int)>()
  for row, cells in @rows {
    if cells.find_where(cell => cell.letter == letter) is some(column) {
      places.push((column, row))
    }
  }

  places.min() else panic("there's no {letter} on the screen")
}

// The color of a pixel in a picture that starts below the header, unless there's lettering over it.
pub fn Cells.pixel(self, x: Int, y: Int) -> Color? {
  cell = @at(x, 1 + y / 2)
  if cell.letter != '▀' { return none }
  if y % 2 == 0 { cell.style.color } else { cell.style.background }
}

// Some lettering on a picture, and the cell where it starts.
pub data Lettering { text: Text, at: Point }

fn Lettering.cells(self) -> List<Point> {
  List.filled_by(@text.size, i => Point { x: @at.x + i, y: @at.y })
}

// Reads the marks' names and the crosshair as a player would: a digit belongs to what's before it.
fn Cells.read_lettering(self, area: Rect) -> List<Lettering> {
  papers = [palette.white, palette.sighted, palette.peg].map(paper => paper.color())
  var found = List<Lettering>()
  for at in area.squares() {
    cell = @at(at.x, at.y)
    if cell.letter == '▀' or not papers.has(cell.style.background) { continue }
    if cell.letter.is_digit()
        and edit found.last() is some(last)
        and last.cells().has(Point { ..at, x: at.x - 1 }) {
      last.text.push_char(cell.letter)
    } else {
      found.push(Lettering { text: "{cell.letter}", at })
    }
  }

  found
}

// `wanted` has each name in its usual place, with a rank that's lower for those that come first.
// All that's on the picture has to be one of them, whole. One may be missing only if it runs out of
// the area, or if its place is taken by another that comes before it.
pub fn Cells.check_names(self, area: Rect, wanted: Map<Lettering, Int>) {
  shown = @read_lettering(area)
  for name in shown { expect wanted.has(name) }
  for name, rank in wanted {
    if shown.has(name) or not name.cells().all(cell => area.has(cell)) { continue }
    expect shown.any(other => {
      wanted.get(other) is some(its_rank)
        and its_rank < rank
        and other.cells().any(cell => name.cells().has(cell))
    })
  }
}

// The red, green and blue that xterm shows for a color.
pub fn parts_of(color: Color) -> (Int, Int, Int) {
  levels = [0, 95, 135, 175, 215, 255]
  match color {
    :rgb(red, green, blue) => (red, green, blue)
    :numbered(number) if number >= 232 => {
      gray = 8 + 10 * (Int(number) - 232)
      (gray, gray, gray)
    }
    :numbered(number) if number >= 16 => {
      index = Int(number) - 16
      (levels[index / 36], levels[index / 6 % 6], levels[index % 6])
    }
    else => panic("{color} depends on the terminal's theme")
  }
}

// From 0 to 255.
pub fn brightness(color: Color) -> Int {
  (red, green, blue) = parts_of(color)
  (30 * red + 59 * green + 11 * blue) / 100
}

pub fn is_green(color: Color) -> Bool {
  (red, green, blue) = parts_of(color)
  green >= max(red, blue) + 30
}

// Pink has as much blue as green.
pub fn is_brown(color: Color) -> Bool {
  (red, green, blue) = parts_of(color)
  red > green and green >= blue + 30 and brightness(color) < 128
}

// What a terminal with 256 colors shows when it's sent this frame.
pub fn rounded_to_256(frame: Frame) -> Cells {
  var display = tui.Display.new(tui.Modes { palette: :ansi256 })
  var pane = tui.Pane.new(frame.columns, frame.rows, 0)
  _ = pane.push(display.draw(frame).bytes)
  Cells.of(pane.frame(0))
}

// The game as main sets it up for a terminal with 256 colors.
pub fn with_256_colors(take state: App) -> App { App { ..state, scheme: :flat } }

// Whether a wall under this square's crop would fail to show in the crop's own week, going by the
// weather up to `today`.
pub fn would_hide_wall(site: Parish, square: Point, today: Int) -> Bool {
  :crop(crop) = site.land.cover_at(square) else return false
  week = crop.week else return false

  // No crop shows in week 6, so a storm then is as good as none.
  weather = if today >= site.weather.storm_week { site.weather } else { Weather { storm_week: 6 } }
  crops.mark_over(:wall, crop, week, weather.moisture(week) + site.land.dampness_at(square)) is none
}

// Checks each color that's seen in one week against those that came before it.
pub type ColorCheck {
  site: Parish,
  week: Int,
  dry_crops: Map<Crop, Color> = Map(),
  damp_crops: Map<Crop, Color> = Map(),
  pub readonly greens: Int = 0,
}

pub fn ColorCheck.new(state: App) -> ColorCheck {
  ColorCheck { site: Parish.generate(state.game.number), week: state.game.week }
}

// A crop that has no mark is one color wherever it's dry, and a bluer one wherever it would hide a
// wall. Hedges and woods are green.
pub fn ColorCheck.see(edit self, squares: [Point], color: Color) {
  [first, ..] = squares else return
  if squares.all(square => not square.is_in_parish() or @site.land.cover_at(square) is :hedge) {
    expect is_green(color)
    @greens += 1
  } else if squares.all(square => square.is_in_parish()) {
    :crop(crop) = @site.land.cover_at(first) else return
    if squares.any(square => @site.land.cover_at(square) != :crop(crop)) { return }
    damp_squares = squares.count(square => would_hide_wall(@site, square, @week))
    if damp_squares == 0 { expect @dry_crops.get_or_insert(crop, color) == color }
    if damp_squares == squares.size { expect @damp_crops.get_or_insert(crop, color) == color }
    if @dry_crops.get(crop) is some(dry) and @damp_crops.get(crop) is some(damp) {
      expect parts_of(damp).2 > parts_of(dry).2
    }
  }
}

pub fn ColorCheck.crops_seen(self) -> Int { @dry_crops.size }

pub fn ColorCheck.has_seen_damp(self) -> Bool { not @damp_crops.is_empty() }
