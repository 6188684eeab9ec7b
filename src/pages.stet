// The pages of the player's notebook: how to play, the parish map and the sketch of the marks.
import extra/tui { Frame, Style }
import ./app { App }
import ./crops { Crop }
import ./game { Game }
import ./grid { Point, Rect }
import ./land { Viewpoint }
import ./map_names
import ./mark_names { Name, name_of }
import ./palette { Rgb, Scheme }
import ./picture { Picture, Pixel }
import ./sketch_scale
import ./wording

const story = """
  A Roman villa lies under these fields. Its walls turn the        o───o
  crop pale, and its ditches keep it green. Each crop shows        │   │
  them for one week, and only from high ground. You have     o───┬─o─┬─o─┬───o
  six Saturdays. Ring ditches aren't part of the villa.      │   │   │   │   │
                                                             ├───o───┴───o───┤
  Villas here look like this, but face any way. Peg the      │   │       │   │
  12 corners (o). Then dig in the middle of the largest      o───o       │   │
  of the three rooms that jut out: it has the mosaic.                    o───o
  Wall to wall, the long house is 6 paces deep and 22 to 26 long. Those rooms
  are 6 or 8 paces each way, and only the mosaic's is 8 by 8. The lone one is 5
  or more from each end. The yard's ditch is 3 paces beyond the outermost walls.
  """

const steps = """
  1-4    Climb a viewpoint. Aim at a corner with the arrows, and zoom with z.
  Space  Note two landmarks that line up with it. Tab offers another pair.
         Note a second line through the same spot, usually from another side.
  g      Go to the first line. Walk until both are IN LINE. Tab changes mark.
  p      Put in a peg, or pull it up. A corner that never shows is square
         with the corners on either side of it.
  t      Dig your one trench, 3 paces square, where you stand. This ends it.
  hjkl are arrows too, and Shift goes five paces.   d come down   w next week
  m parish map   s your sketch   b drawing board   ? this page   q quit
  """

pub fn draw_help(edit frame: Frame) {
  frame.put(1, 0, "THE VILLA IN THE BARLEY", palette.heading)
  for row, line in story.lines() { frame.put(1, 1 + row, line, palette.plain) }
  for row, line in steps.lines() { frame.put(1, 12 + row, line, Style { color: :cyan }) }
}

// This includes the margins on both sides of the map.
const legend_columns = 37

pub fn draw_map(edit frame: Frame, current: Game, scheme: Scheme) {
  is_roomy = frame.columns >= grid.width + legend_columns and frame.rows > grid.height / 2
  shrink = if is_roomy { 1 } else { 2 }
  land = current.land()
  var canvas = Picture.new(grid.width / shrink, grid.height / shrink / 2, palette.black)
  for square in grid.all_squares().sorted_by(each => land.cover_at(each) is not :crop(_)) {
    cover = land.cover_at(square)
    color = palette.ground_color(current, square, scheme)
    ink = if cover is :crop(_) { picture.Ink.blank } else { picture.cover_ink(cover) }
    canvas.set(square.x / shrink, square.y / shrink, Pixel { color, ink })
  }

  canvas.paint(edit frame, 1, 1, scheme)
  pins = pins_for(current)
  for name in map_names.lay_out(land, shrink, pins.map(pin => map_names.cell_of(pin.at, shrink))) {
    paper = palette.crop_color(name.crop, current.week, scheme)
    frame.put(1 + name.start.x, 1 + name.start.y, name.crop.title, palette.black_on(paper))
  }

  for pin in pins {
    cell = map_names.cell_of(pin.at, shrink)
    frame.put(1 + cell.x, 1 + cell.y, pin.letter, palette.black_on(pin.paper))
  }

  draw_legend(edit frame, canvas.width + 3, current, scheme)
}

data Pin { at: Point, letter: Text, paper: Rgb }

// Where two share a cell, the later one shows.
fn pins_for(current: Game) -> List<Pin> {
  var pins = current.pegs.map(peg => Pin { at: peg, letter: "P", paper: palette.peg })
  for i, viewpoint in Viewpoint.all {
    pins.push(Pin {
      at: current.land().foot_of(viewpoint),
      letter: "{i + 1}",
      paper: palette.sighted,
    })
  }

  pins.push(Pin { at: current.at, letter: "@", paper: palette.white })
  pins
}

fn draw_legend(edit frame: Frame, column: Int, current: Game, scheme: Scheme) {
  frame.put(column, 1, "When marks show", palette.heading)
  for i, crop in Crop.all {
    when = if crop.week is some(week) { "week {week}" } else { "never" }
    style = if crop.week == current.week { palette.good } else { palette.plain }
    frame.put(column, 2 + i, "  ", palette.black_on(palette.crop_color(crop, current.week, scheme)))
    frame.put(column + 3, 2 + i, "{crop.title.pad_end(9)}{when}", style)
  }

  frame.put(column, 8, "Damp ground near ponds hides them.", palette.faint)
  frame.put(column, 10, "Viewpoints", palette.heading)
  for i, viewpoint in Viewpoint.all {
    frame.put(column, 11 + i, wording.viewpoint_line(current, viewpoint), palette.plain)
  }
}

const list_columns = 22
const list_margin = 2
const paper_color = palette.hex(0xe9dfc4)
const wall_color = palette.hex(0x4a3420)
const ditch_color = palette.hex(0x7fb088)

// The sketch has no hedges, pegs or player on it. It gives the villa's shape, but not its place.
pub fn draw_sketch(edit frame: Frame, state: App) {
  note = state.selected_note() else {
    frame.put(
      1,
      1,
      "The page is blank. When you note a line, you sketch the marks around it.",
      palette.plain,
    )
    return
  }

  var canvas = Picture.new(Size(frame.columns - list_columns), frame.rows, paper_color)
  walls = state.game.sketch.filter_map((square, mark) => if mark is :pale { square } else { none })
  corner = sketch_scale.corner_of_page(walls, note.mark(), canvas.width, canvas.height)
  for square, mark in state.game.sketch {
    pixel = match mark {
      :pale => Pixel { color: wall_color, ink: :pale_mark }
      :green => Pixel { color: ditch_color, ink: :green_mark }
    }

    canvas.set(square.x - corner.x, square.y - corner.y, pixel)
  }

  canvas.paint(edit frame, 0, 0, state.scheme)
  name_marks(edit frame, state, corner, canvas.width)
  list_marks(edit frame, canvas.width + list_margin, state)
}

// The chosen mark comes first, then marks A to Z, and otherwise the newest. A name that starts on
// the paper may run into the margin.
fn name_marks(edit frame: Frame, state: App, corner: Point, paper_width: Int) {
  var names = List<Name>()
  for index, note in state.game.notes {
    at = note.mark().minus(corner)
    if at.x < paper_width { names.push(Name(index, picture.cell_of(at))) }
  }

  names.sort_by(name => (name.index != state.selected, name.text.size > 1, -name.index))
  area = Rect { left: 0, top: 0, right: paper_width + list_margin - 1, bottom: frame.rows - 1 }
  for name in mark_names.lay_out(names, area, []) {
    paper = if name.index == state.selected { palette.sighted } else { palette.white }
    frame.put(name.start.x, name.start.y, name.text, palette.black_on(paper))
  }
}

fn list_marks(edit frame: Frame, column: Int, state: App) {
  frame.put(column, 0, "Sketch, north up", palette.heading)
  first = max(0, state.selected - (frame.rows - 3))
  for row, note in state.game.notes[first..] {
    text = "{name_of(first + row).pad_end(3)}{state.game.progress(note)}"
    frame.put(column, 2 + row, text, Style { reverse: first + row == state.selected })
  }
}
