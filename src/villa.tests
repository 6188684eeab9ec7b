import random

fn villa_from(seed: u32) -> Villa {
  var rng = random.new(seed)
  Villa.generate(edit rng, Point { x: 40, y: 30 })
}

fn is_built_on(villa: Villa, square: Point) -> Bool {
  villa.remains_at(square) is :wall | :floor | :mosaic
}

// Of the nine squares around a corner, the building covers four at an outer one, and eight at an
// inner one.
fn looks_like_corner(villa: Villa, square: Point) -> Bool {
  villa.remains_at(square) is :wall
    and Rect.around(square, 1).squares().count(near => is_built_on(villa, near)) is 4 | 8
}

test "the corners are exactly where the buried outline turns" (seed: u32) {
  villa = villa_from(seed)
  found = villa.yard().squares().filter(square => looks_like_corner(villa, square))
  expect Set.of(found) == Set.of(villa.corners())
}

test "a straight wall joins each corner to the next" (seed: u32) {
  villa = villa_from(seed)
  corners = villa.corners()
  for i, corner in corners {
    next = corners[(i + 1) % corner_count]
    expect corner.x == next.x or corner.y == next.y
    expect Rect.between(corner, next).squares().all(square => villa.remains_at(square) is :wall)
  }
}

test "the mosaic is in the middle of the one largest room" (seed: u32) {
  villa = villa_from(seed)
  [largest, second, ..] = villa.rooms().sorted_by(room => -room.squares().size) else panic("rooms")
  expect largest.squares().size > second.squares().size
  expect villa.mosaic() == largest.grown(-3)
  expect villa.yard().squares().count(square => villa.remains_at(square) is :mosaic) == 9
}

fn sides_of(room: Rect) -> List<Int> { [room.right - room.left, room.bottom - room.top].sorted() }

test "the villa has the sizes that the help page gives" (seed: u32) {
  villa = villa_from(seed)
  [a, b, c, d, ..] = villa.rooms() else panic("rooms")
  house = Rect.enclosing([a, b, c, d].flat_map(room => room.corners())) else panic("no corners")
  expect sides_of(house) is [6, 22..=26]
  for room in Jut.all.map(jut => villa.jutting_room(jut)) {
    expect sides_of(room) is [6 | 8, 6 | 8]
    expect (sides_of(room) == [8, 8]) == room.has(villa.mosaic().center())
  }

  for corner in villa.jutting_room(:rear).corners().filter(each => house.has(each)) {
    expect house.corners().all(end => end.squares_to(corner) >= 5)
  }
}

test "a ditch runs right round the house, three paces clear of it, and nowhere else" (seed: u32) {
  villa = villa_from(seed)
  house = Rect.enclosing(villa.corners()) else panic("no corners")
  for square in house.grown(5).squares() {
    is_ditch = house.grown(3).has(square) and not house.grown(2).has(square)
    expect (villa.remains_at(square) is :ditch) == is_ditch
  }
}

// solver.tests needs the helpers below, which can reach a villa's private fields from here.

pub fn moved_by(villa: Villa, offset: Point) -> Villa {
  Villa { ..villa, center: villa.center.plus(offset) }
}

// The left wing is 8 paces long if it was 6, and 6 if it was 8.
pub fn with_other_left_wing(villa: Villa) -> Villa {
  Villa { ..villa, left_wing: Room { ..villa.left_wing, length: 14 - villa.left_wing.length } }
}

// Every villa that could be built around the same square as this one.
pub fn every_villa_in_place_of(villa: Villa) -> List<Villa> {
  center = villa.center
  var villas = List<Villa>()
  for a in lesser_rooms {
    for b in lesser_rooms {
      for (dining, left_wing, right_wing, rear) in [
        (Jut.left_wing, largest_room, a, b),
        (Jut.right_wing, a, largest_room, b),
        (Jut.rear, a, b, largest_room),
      ] {
        for length in 22..=26 {
          for rear_offset in 5..=length - rear.width - 5 {
            villas.append(Heading.all.map(front => {
              Villa { center, front, length, rear_offset, left_wing, right_wing, rear, dining }
            }))
          }
        }
      }
    }
  }

  villas
}
