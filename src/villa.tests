import random
import ./game { Game }
import ./land { Viewpoint }
import ./lookout_view
import ./parish { Parish }

fn villa_from(seed: u32) -> Villa {
  var rng = random.new(seed)
  Villa.generate(edit rng, Point { x: 40, y: 30 })
}

fn is_built_on(villa: Villa, square: Point) -> Bool {
  villa.remains_at(square) is :wall | :floor | :mosaic
}

// Of the nine squares around a corner, the building covers four at an outer one, and eight at an
// inner one.
fn looks_like_corner(villa: Villa, square: Point) -> Bool {
  villa.remains_at(square) is :wall
    and Rect.around(square, 1).squares().count(near => is_built_on(villa, near)) is 4 | 8
}

test "the corners are exactly where the buried outline turns" (seed: u32) {
  villa = villa_from(seed)
  found = villa.yard().squares().filter(square => looks_like_corner(villa, square))
  expect Set.of(found) == Set.of(villa.corners())
}

test "a straight wall joins each corner to the next" (seed: u32) {
  villa = villa_from(seed)
  corners = villa.corners()
  for i, corner in corners {
    next = corners[(i + 1) % corner_count]
    expect corner.x == next.x or corner.y == next.y
    expect Rect.between(corner, next).squares().all(square => villa.remains_at(square) is :wall)
  }
}

test "the mosaic is in the middle of the one largest room" (seed: u32) {
  villa = villa_from(seed)
  [largest, second, ..] = villa.rooms().sorted_by(room => -room.squares().size) else panic("rooms")
  expect largest.squares().size > second.squares().size
  expect villa.mosaic() == largest.grown(-3)
  expect villa.yard().squares().count(square => villa.remains_at(square) is :mosaic) == 9
}

fn sides_of(room: Rect) -> List<Int> { [room.right - room.left, room.bottom - room.top].sorted() }

test "the villa has the sizes that the help page gives" (seed: u32) {
  villa = villa_from(seed)
  [a, b, c, d, ..] = villa.rooms() else panic("rooms")
  house = Rect.enclosing([a, b, c, d].flat_map(room => room.corners())) else panic("no corners")
  expect sides_of(house) is [6, 22..=26]
  for room in Jut.all.map(jut => villa.jutting_room(jut)) {
    expect sides_of(room) is [6 | 8, 6 | 8]
    expect (sides_of(room) == [8, 8]) == room.has(villa.mosaic().center())
  }

  for corner in villa.jutting_room(:rear).corners().filter(each => house.has(each)) {
    expect house.corners().all(end => end.squares_to(corner) >= 5)
  }
}

test "a ditch runs right round the house, three paces clear of it, and nowhere else" (seed: u32) {
  villa = villa_from(seed)
  house = Rect.enclosing(villa.corners()) else panic("no corners")
  for square in house.grown(5).squares() {
    is_ditch = house.grown(3).has(square) and not house.grown(2).has(square)
    expect (villa.remains_at(square) is :ditch) == is_ditch
  }
}

// What the captions tell a player about each square, in its crop's week: that it has a wall, a
// ditch, or neither, which is `:nothing`. Damp ground tells nothing, and nor does a ring ditch.
fn read_clues(number: Int, site: Parish) -> Map<Point, Remains> {
  var current = Game.new(number), clues = Map<Point, Remains>()
  for week in 1..=5 {
    turning = grid.all_squares()
      .filter(square => site.land.cover_at(square) is :crop(crop) and crop.week == week)
    for viewpoint in Viewpoint.all {
      current.climb(viewpoint)
      for square in turning.filter(each => not clues.has(each)) {
        caption = lookout_view.describe(current, viewpoint, square)
        if caption.ends_with("a wall") { clues[square] = :wall }
        if caption.ends_with("a ditch") and site.villa.yard().has(square) { clues[square] = :ditch }
        if caption.starts_with("Plain") and not caption.contains("damp") {
          clues[square] = :nothing
        }
      }
    }

    current.wait_a_week()
  }

  clues
}

// Whether the clue on this square rules out `other`.
fn tells_apart(clues: Map<Point, Remains>, other: Villa, square: Point) -> Bool {
  clue = clues.get(square) else return false
  remains = other.remains_at(square)
  clue != if remains is :wall | :ditch { remains } else { Remains.nothing }
}

test "the marks of parish 2 show how long its left wing is" {
  site = Parish.generate(2)
  (clues, wing) = (read_clues(2, site), site.villa.left_wing)
  other = Villa { ..site.villa, left_wing: Room { ..wing, length: 14 - wing.length } }
  expect grid.all_squares().any(square => tells_apart(clues, other, square))
}

// Every villa that could be built around this square.
fn every_villa(center: Point) -> List<Villa> {
  var villas = List<Villa>()
  for a in lesser_rooms {
    for b in lesser_rooms {
      for (dining, left_wing, right_wing, rear) in [
        (Jut.left_wing, largest_room, a, b),
        (Jut.right_wing, a, largest_room, b),
        (Jut.rear, a, b, largest_room),
      ] {
        for length in 22..=26 {
          for rear_offset in 5..=length - rear.width - 5 {
            villas.append(Heading.all.map(front => {
              Villa { center, front, length, rear_offset, left_wing, right_wing, rear, dining }
            }))
          }
        }
      }
    }
  }

  villas
}

// The villas centered within 4 squares of the real one that no clue rules out.
fn villas_that_fit(site: Parish, clues: Map<Point, Remains>) -> List<Villa> {
  marks = clues.keys().filter(square => clues.get(square) != :nothing)
  ditches = marks.filter(square => clues.get(square) == :ditch)
  shifts = Rect.around(Point { x: 0, y: 0 }, 4).squares()
  var fitting = List<Villa>()
  for plan in every_villa(site.villa.center) {
    yard = plan.yard()

    // The ditch rules out most of them quickly.
    for shift in shifts.filter(offset => ditches.all(at => yard.has_on_edge(at.minus(offset)))) {
      other = Villa { ..plan, center: plan.center.plus(shift) }
      if marks.any(square => tells_apart(clues, other, square)) { continue }
      if other.yard().squares().any(square => tells_apart(clues, other, square)) { continue }
      fitting.push(other)
    }
  }

  fitting
}

// Rule 7, for a player who isn't told which marks are corners, or how moist any square is. In the
// last six parishes, only plain squares near a pond rule out a second villa.
test "only one villa fits what the captions say over the summer" {
  set_time_limit(120s)
  number = each(List.filled_by(60, i => i + 1) + [145, 206, 340, 504, 767, 3684])
  site = Parish.generate(number)
  expect villas_that_fit(site, read_clues(number, site)) == [site.villa]
}
