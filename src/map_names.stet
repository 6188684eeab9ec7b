// Where the crops' names go on the parish map. A cell of the map is `shrink` squares wide, and
// twice that high.
import ./crops { Crop }
import ./grid { Point }
import ./land { Field, Land }

// `start` is the cell of the first letter.
pub data Name { crop: Crop, start: Point }

pub fn cell_of(square: Point, shrink: Int) -> Point {
  Point { x: square.x / shrink, y: square.y / shrink / 2 }
}

// Whether a cell is under the name, or at most `margin` cells from either end of it.
fn Name.reaches(self, cell: Point, margin: Int) -> Bool {
  cell.y == @start.y and @start.x - margin <= cell.x < @start.x + @crop.title.size + margin
}

fn Name.touches(self, other: Name) -> Bool { @reaches(other.start, 1) or other.reaches(@start, 1) }

// Names as many fields as can be named, without covering the cells in `pins`.
pub fn lay_out(land: Land, shrink: Int, pins: [Point]) -> List<Name> {
  var crop_squares = land.fields.map(_ => Map<Point, Int>())
  for square in grid.all_squares().filter(each => land.cover_at(each) is :crop(_)) {
    crop_squares[land.field_index(square)].increment(cell_of(square, shrink))
  }

  choices =
    List.filled_by(land.fields.size, i => places_for(land.fields[i], crop_squares[i], shrink, pins))
  var left_out = 0
  loop {
    if arrange(copy choices, left_out) is some(names) { return names }
    left_out += 1
  }
}

// The places for a field's name, best first. `crop_squares` has how many squares of its crop are in
// each cell. They must fill most of the middle letter's cell, or of both if the name has two.
fn places_for(
  field: Field,
  crop_squares: Map<Point, Int>,
  shrink: Int,
  pins: [Point],
) -> List<Name> {
  (length, center) = (field.crop.title.size, cell_of(field.center, shrink))
  ranked = crop_squares.filter_map((middle, count) => {
    name = Name { crop: field.crop, start: Point { ..middle, x: middle.x - length / 2 } }
    other_middle = Point { ..middle, x: name.start.x + (length - 1) / 2 }
    covered = min(count, try crop_squares.get(other_middle))
    if covered <= shrink * shrink or pins.any(pin => name.reaches(pin, 0)) { return none }
    if name.start.x < 0 or name.start.x + length > grid.width / shrink { return none }

    // It's best clear of the pins, then clear of the field's edge, and then near its center.
    distance = (middle.x - center.x).abs() + 2 * (middle.y - center.y).abs()
    (name, (pins.any(pin => name.reaches(pin, 1)), -covered, distance))
  })

  ranked.sorted_by(((_, rank)) => rank).map(((name, _)) => name)
}

// Picks a place from each list, apart from at most `left_out` of them, so that no two touch. The
// shortest list goes first, so the search seldom has to go back.
fn arrange(take choices: List<List<Name>>, left_out: Int) -> List<Name>? {
  shortest = choices.find_min_by(places => places.size) else return []
  candidates = choices.remove(shortest)
  for name in candidates {
    remaining = choices.map(places => places.filter(place => not place.touches(name)))
    if arrange(remaining, left_out) is some(names) { return names + [name] }
  }

  if left_out == 0 { none } else { arrange(choices, left_out - 1) }
}

fn oats_at(columns: [Int]) -> List<Name> {
  columns.map(x => Name { crop: :oats, start: Point { x, y: 0 } })
}

test "a name gives up its best place if another would be left with none" {
  names = arrange([oats_at([4, 20]), oats_at([0, 1, 8])], 0) else panic("no arrangement")
  expect names.map(name => name.start.x).sorted() == [0, 20]
}

test "of two names that need the same place, one is left out" {
  choices: List<List<Name>> = [oats_at([0]), oats_at([4]), oats_at([9])]
  expect arrange(choices, 0) is none and arrange(choices, 1)?.size == 2
}
