// Checking the marks' names on a picture.
import ../grid { Point, Rect }
import ../palette
import ./cells { Cells }

// Some lettering on a picture, and the cell where it starts.
pub data Lettering { text: Text, at: Point }

fn Lettering.cells(self) -> List<Point> {
  List.filled_by(@text.size, i => Point { x: @at.x + i, y: @at.y })
}

// Reads the marks' names and the crosshair as a player would: a digit belongs to what's before it.
fn read_lettering(cells: Cells, area: Rect) -> List<Lettering> {
  papers = [palette.white, palette.sighted, palette.peg].map(paper => paper.color())
  var found = List<Lettering>()
  for at in area.squares() {
    cell = cells.at(at.x, at.y)
    if cell.letter == '▀' or not papers.has(cell.style.background) { continue }
    if cell.letter.is_digit()
        and edit found.last() is some(last)
        and last.cells().has(Point { ..at, x: at.x - 1 }) {
      last.text.push_char(cell.letter)
    } else {
      found.push(Lettering { text: "{cell.letter}", at })
    }
  }

  found
}

// `wanted` has each name in its usual place, with a rank that's lower for those that come first.
// All that's on the picture has to be one of them, whole. One may be missing only if it runs out of
// the area, or if its place is taken by another that comes before it.
pub fn check_names(cells: Cells, area: Rect, wanted: Map<Lettering, Int>) {
  shown = read_lettering(cells, area)
  for name in shown { expect wanted.has(name) }
  for name, rank in wanted {
    if shown.has(name) or not name.cells().all(cell => area.has(cell)) { continue }
    expect shown.any(other => {
      wanted.get(other) is some(its_rank)
        and its_rank < rank
        and other.cells().any(cell => name.cells().has(cell))
    })
  }
}
