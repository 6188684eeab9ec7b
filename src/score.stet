// What the pegs and the trench are worth.
import ./grid { Point, Rect }
import ./villa { Remains }

pub const exact_peg_points = 50
pub const best_total = villa.corner_count * exact_peg_points + 9 * find_points(:mosaic)

pub table peg_points(squares_off: Int) -> Int {
  0    => exact_peg_points
  1    => 30
  2    => 10
  else => 0
}

pub table find_points(remains: Remains) -> Int {
  :mosaic  => 40
  :wall    => 10
  :floor   => 5
  :ditch   => 2
  :nothing => 0
}

// A peg's points as README.md gives them, written out apart from the table and `squares_to`.
claim every peg: Point {
  every corner: Point {
    off = max((peg.x - corner.x).abs(), (peg.y - corner.y).abs())
    peg_points(peg.squares_to(corner))
      == if off == 0 { 50 } else if off == 1 { 30 } else if off == 2 { 10 } else { 0 }
  }
}

// A corner earns what its nearest peg does, so crowding it with pegs adds nothing.
pub fn corner_points(corner: Point, pegs: [Point]) -> Int {
  claim every peg in pegs { result >= peg_points(peg.squares_to(corner)) }
  claim result == 0 or any peg in pegs { result == peg_points(peg.squares_to(corner)) }

  // Only a peg on the very corner gets full points.
  claim (result == exact_peg_points) == pegs.has(corner)

  pegs.map(peg => peg_points(peg.squares_to(corner))).max() else 0
}

pub proof fn no_peg_counts_twice(house: villa.Villa, peg: Point, i: Int, j: Int) {
  require 0 <= j < i < villa.corner_count

  claim peg_points(peg.squares_to(house.corners()[i])) == 0
    or peg_points(peg.squares_to(house.corners()[j])) == 0
}

// A trench is three squares each way.
pub fn trench_at(center: Point) -> Rect { Rect.around(center, 1) }

pub data Score {
  // In the order of the villa's corners.
  corners: List<Int>,
  // What's under each square of the trench, row by row. It's empty if none was dug.
  finds: List<Remains>,
}

pub fn Score.for_pegs(self) -> Int {
  claim if @corners.all(points => 0 <= points <= 50) { 0 <= result <= 50 * @corners.size }

  @corners.sum()
}

pub fn Score.for_trench(self) -> Int {
  claim result
    == 40 * @finds.count(found => found is :mosaic)
      + 10 * @finds.count(found => found is :wall)
      + 5 * @finds.count(found => found is :floor)
      + 2 * @finds.count(found => found is :ditch)
  claim 0 <= result <= 40 * @finds.size

  @finds.sum(found => find_points(found))
}

pub fn Score.total(self) -> Int {
  claim result == @corners.sum() + @for_trench()
  claim if @corners.all(points => 0 <= points <= 50) {
    0 <= result <= 50 * @corners.size + 40 * @finds.size
  }

  @for_pegs() + @for_trench()
}

expect best_total == 960

test "a corner is scored by its nearest peg" {
  corner = Point { x: 10, y: 10 }
  expect corner_points(corner, []) == 0
  expect corner_points(corner, [Point { x: 13, y: 10 }]) == 0
  expect corner_points(corner, [Point { x: 8, y: 12 }]) == 10
  expect corner_points(corner, [Point { x: 8, y: 12 }, Point { x: 11, y: 9 }]) == 30
  expect corner_points(corner, Rect.around(corner, 1).squares()) == 50
}
