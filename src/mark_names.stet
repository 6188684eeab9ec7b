// What marks are called, and which names there's room for on a picture. Part of a name could pass
// for another, as F2 would for F, so each is drawn whole or not at all.
import ./grid { Point, Rect }

// Marks are lettered A to Z, then A2 to Z2, and so on.
pub fn name_of(index: Size) -> Text {
  letter = Char(u8('A') + u8(index % 26))
  if index < 26 { "{letter}" } else { "{letter}{index / 26 + 1}" }
}

// `index` is the mark's position in the notebook, and `start` is the cell of the name's letter.
pub data Name { index: Size, text: Text, start: Point }

pub fn Name.new(index: Size, start: Point) -> Name { Name { index, text: name_of(index), start } }

// The column of its last cell.
fn Name.end(self) -> Int { @start.x + @text.size - 1 }

fn Name.covers(self, cell: Point) -> Bool { cell.y == @start.y and @start.x <= cell.x <= @end() }

// The cells that a name is written on, stated apart from the code's own tests.
spec fn Name.is_on(self, cell: Point) -> Bool {
  cell.y == @start.y and 0 <= cell.x - @start.x < @text.size
}

fn Name.overlaps(self, other: Name) -> Bool { @covers(other.start) or other.covers(@start) }

fn Name.fits(self, area: Rect, pins: [Point]) -> Bool {
  area.has(@start) and @end() <= area.right and not pins.any(pin => @covers(pin))
}

// The names that fit in `area` without covering the cells in `pins`. Where two would overlap, the
// one that's earlier in `names` has the place.
pub fn lay_out(names: [Name], area: Rect, pins: [Point]) -> List<Name> {
  // Each name that's drawn is one of those given, with nothing cut off or written over it.
  claim every name in result { names.has(name) }
  claim every name in result {
    every cell: Point {
      if name.is_on(cell) { area.has(cell) and not pins.has(cell) }
    }
  }

  claim every i in 0..result.size {
    every j in 0..i {
      every cell: Point { not (result[i].is_on(cell) and result[j].is_on(cell)) }
    }
  }

  // One that has room is left out only for an earlier one that's drawn in its way.
  claim every i in 0..names.size {
    name = names[i]
    has_room = area.has(name.start)
      and name.start.x + name.text.size <= area.right + 1
      and not pins.any(pin => name.is_on(pin))
    if has_room and not result.has(name) {
      any j in 0..i {
        result.has(names[j]) and (names[j].is_on(name.start) or name.is_on(names[j].start))
      }
    }
  }

  var placed = List<Name>()
  for name in names {
    if name.fits(area, pins) and not placed.any(other => other.overlaps(name)) { placed.push(name) }
  }

  placed
}

expect [0, 25, 26].map(index => name_of(index)) == ["A", "Z", "A2"]
