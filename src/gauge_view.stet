// The panel beside the fields, which shows how a mark's landmarks line up from where the player is.
import extra/tui { Frame, Style }
import ./alignment { Alignment }
import ./app { App }
import ./grid { Point }
import ./land { Viewpoint }
import ./mark_names { name_of }
import ./palette { Scheme }
import ./picture { Picture, Pixel }
import ./sprites
import ./villa
import ./wording

pub const columns = 28

const sight_columns = 25
const sight_rows = 4
const gauge_rows = sight_rows + 4
const widest_gap = sight_columns / 2 - 2

const sky = palette.hex(0xa9cbe6)
const far_color = palette.hex(0x3d5f8f)

pub fn draw(edit frame: Frame, state: App) {
  draw_pegs(edit frame, state.game.at, state.game.pegs)
  note = state.selected_note() else return draw_viewpoints(edit frame, state)
  frame.put(2, frame.rows - 1, "1-4 climb a viewpoint", palette.faint)
  title = "Mark {name_of(state.selected)}"
  if note.is_fixed_at(state.game.at) {
    frame.put(2, 0, " {title}: this is it! ", Style { ..palette.good, reverse: true })
  } else {
    frame.put(2, 0, "{title}: {wording.progress(state.game, note)}", palette.heading)
  }

  for i, line in note.lines() {
    draw_gauge(edit frame, 2 + i * gauge_rows, line, note.goal(), state)
  }

  if not note.has_two_lines() {
    advice = [
      "One line can't fix a mark.",
      "Cross it with another,",
      "from a different side of",
      "the parish.",
    ]
    for i, text in advice { frame.put(2, 2 + gauge_rows + i, text, palette.faint) }
  }
}

fn draw_viewpoints(edit frame: Frame, state: App) {
  frame.put(2, 0, "Nothing shows down here.", palette.heading)
  frame.put(2, 2, "Climb a viewpoint:", palette.plain)
  for i, viewpoint in Viewpoint.all {
    frame.put(2, 4 + i, wording.viewpoint_line(state.game, viewpoint), palette.plain)
  }
}

fn draw_gauge(edit frame: Frame, row: Int, line: Alignment, goal: Point, state: App) {
  frame.put(2, row, "near: {line.near.name}", palette.plain)
  frame.put(2, row + 1, "far:  {line.far.name}", palette.plain)
  sight(line, state.game.at, state.scheme).paint(edit frame, 2, row + 2, state.scheme)
  style = if line.error_at(state.game.at) == 0 { palette.good } else { palette.plain }
  frame.put(2, row + 2 + sight_rows, verdict(line, state.game.at, goal), style)
}

// The near landmark slides across the far one. They coincide only exactly on the line.
fn sight(line: Alignment, from: Point, scheme: Scheme) -> Picture {
  var canvas = Picture.new(sight_columns, sight_rows, sky)
  (middle, ground) = (F64(sight_columns) / 2.0, F64(canvas.height) - 0.5)
  stubble = Pixel { color: palette.crop_color(:barley, 2, scheme), ink: :crop }
  canvas.fill_box(middle, ground, F64(sight_columns), 2.0, stubble)

  near_x = middle + F64(parallax(line, from))
  sprites.draw_landmark(edit canvas, line.far.kind, far_color, middle, ground - 2.0, 2.2, scheme)
  near_color = sprites.usual_color(line.near.kind, scheme)
  sprites.draw_landmark(edit canvas, line.near.kind, near_color, near_x, ground, 2.7, scheme)
  canvas
}

// How many pixels to the right of the far landmark the near one is drawn.
fn parallax(line: Alignment, from: Point) -> Int {
  claim (result == 0) == alignment.are_in_line(line.near.at, line.far.at, from)
  claim (result < 0) == (line.error_at(from) > 0)

  gap = (1.0 + 3.0 * line.paces_off(from).abs().sqrt()).floor().to_int_clamped(1, widest_gap)
  -line.error_at(from).sign() * gap
}

fn verdict(line: Alignment, from: Point, goal: Point) -> Text {
  claim (result == "IN LINE") == alignment.are_in_line(line.near.at, line.far.at, from)

  heading = line.way_to_line(from, goal) else return "IN LINE"
  paces = line.paces_off(from).abs()
  gap = if paces < 0.6 {
    "A hair out"
  } else if paces < 2.5 {
    "Close"
  } else if paces < 7.0 {
    "Open"
  } else {
    "Wide open"
  }

  "{gap}: {wording.arrow(heading)} {heading.name}"
}

fn draw_pegs(edit frame: Frame, at: Point, pegs: [Point]) {
  frame.put(2, frame.rows - 3, "Pegs placed: {pegs.size} of {villa.corner_count}", palette.plain)
  nearest = pegs.filter(peg => peg != at).min_by(peg => peg.squared_distance(at)) else return
  frame.put(2, frame.rows - 2, "Tape to a peg: {wording.tape(nearest.minus(at))}", palette.faint)
}
