// The player's sketch of the marks. It has no hedges, pegs or player on it, so it gives the villa's
// shape, but not its place.
import extra/tui { Frame, Style }
import ./app { App }
import ./grid { Point, Rect }
import ./mark_names { Name, name_of }
import ./palette
import ./picture { Picture, Pixel }
import ./sketch_scale
import ./wording

const list_columns = 22
const list_margin = 2
const paper_color = palette.hex(0xe9dfc4)
const wall_color = palette.hex(0x4a3420)
const ditch_color = palette.hex(0x7fb088)

pub fn draw(edit frame: Frame, state: App) {
  note = state.selected_note() else {
    frame.put(
      1,
      1,
      "The page is blank. When you note a line, you sketch the marks around it.",
      palette.plain,
    )
    return
  }

  var canvas = Picture.new(Size(frame.columns - list_columns), frame.rows, paper_color)
  walls = state.game.sketch.filter_map((square, mark) => if mark is :pale { square } else { none })
  corner = sketch_scale.corner_of_page(walls, note.mark(), canvas.width, canvas.height)
  for square, mark in state.game.sketch {
    pixel = match mark {
      :pale => Pixel { color: wall_color, ink: :pale_mark }
      :green => Pixel { color: ditch_color, ink: :green_mark }
    }

    canvas.set(square.x - corner.x, square.y - corner.y, pixel)
  }

  canvas.paint(edit frame, 0, 0, state.scheme)
  name_marks(edit frame, state, corner, canvas.width)
  list_marks(edit frame, canvas.width + list_margin, state)
}

// The chosen mark comes first, then marks A to Z, and otherwise the newest. A name that starts on
// the paper may run into the margin.
fn name_marks(edit frame: Frame, state: App, corner: Point, paper_width: Int) {
  var names = List<Name>()
  for index, note in state.game.notes {
    at = note.mark().minus(corner)
    if at.x < paper_width { names.push(Name(index, picture.cell_of(at))) }
  }

  names.sort_by(name => (name.index != state.selected, name.text.size > 1, -name.index))
  area = Rect { left: 0, top: 0, right: paper_width + list_margin - 1, bottom: frame.rows - 1 }
  for name in mark_names.lay_out(names, area, []) {
    paper = if name.index == state.selected { palette.sighted } else { palette.white }
    frame.put(name.start.x, name.start.y, name.text, palette.black_on(paper))
  }
}

fn list_marks(edit frame: Frame, column: Int, state: App) {
  frame.put(column, 0, "Sketch, north up", palette.heading)
  first = max(0, state.selected - (frame.rows - 3))
  for row, note in state.game.notes[first..] {
    text = "{name_of(first + row).pad_end(3)}{wording.progress(state.game, note)}"
    frame.put(column, 2 + row, text, Style { reverse: first + row == state.selected })
  }
}
