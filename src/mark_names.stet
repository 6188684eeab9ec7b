// Which marks' names there's room for on a picture. Part of a name could pass for another, as F2
// would for F, so each is drawn whole or not at all.
import ./app
import ./grid { Point, Rect }

// `index` is the mark's position in the notebook, and `start` is the cell of the name's letter.
pub data Name { index: Size, text: Text, start: Point }

pub fn Name.new(index: Size, start: Point) -> Name { Name { index, text: app.label(index), start } }

// The column of its last cell.
fn Name.end(self) -> Int { @start.x + @text.size - 1 }

fn Name.covers(self, cell: Point) -> Bool { cell.y == @start.y and @start.x <= cell.x <= @end() }

fn Name.overlaps(self, other: Name) -> Bool { @covers(other.start) or other.covers(@start) }

fn Name.fits(self, area: Rect, pins: [Point]) -> Bool {
  area.has(@start) and @end() <= area.right and not pins.any(pin => @covers(pin))
}

// The names that fit in `area` without covering the cells in `pins`. Where two would overlap, the
// one that's earlier in `names` has the place.
pub fn lay_out(names: [Name], area: Rect, pins: [Point]) -> List<Name> {
  var placed = List<Name>()
  for name in names {
    if name.fits(area, pins) and not placed.any(other => other.overlaps(name)) { placed.push(name) }
  }

  placed
}
