// A solver that knows only the help page's sizes, and what the captions say over a summer.
import ./game { Game }
import ./grid { Point, Rect }
import ./land { Viewpoint }
import ./lookout_view
import ./parish { Parish }
import ./villa { Remains, Villa, every_villa_in_place_of, moved_by, with_other_left_wing }

// What the captions tell a player about each square, in its crop's week: that it has a wall, a
// ditch, or neither, which is `:nothing`. Damp ground tells nothing, and nor does a ring ditch.
fn read_clues(number: Int, site: Parish) -> Map<Point, Remains> {
  var current = Game.new(number), clues = Map<Point, Remains>()
  for week in 1..=5 {
    turning = grid.all_squares()
      .filter(square => site.land.cover_at(square) is :crop(crop) and crop.week == week)
    for viewpoint in Viewpoint.all {
      current.climb(viewpoint)
      for square in turning.filter(each => not clues.has(each)) {
        caption = lookout_view.describe(current, viewpoint, square)
        if caption.ends_with("a wall") { clues[square] = :wall }
        if caption.ends_with("a ditch") and site.villa.yard().has(square) { clues[square] = :ditch }
        if caption.starts_with("Plain") and not caption.contains("damp") {
          clues[square] = :nothing
        }
      }
    }

    current.wait_a_week()
  }

  clues
}

// Whether the clue on this square rules out `other`.
fn tells_apart(clues: Map<Point, Remains>, other: Villa, square: Point) -> Bool {
  clue = clues.get(square) else return false
  remains = other.remains_at(square)
  clue != if remains is :wall | :ditch { remains } else { Remains.nothing }
}

test "the marks of parish 2 show how long its left wing is" {
  site = Parish.generate(2)
  (clues, other) = (read_clues(2, site), with_other_left_wing(site.villa))
  expect grid.all_squares().any(square => tells_apart(clues, other, square))
}

// The villas centered within 4 squares of the real one that no clue rules out.
fn villas_that_fit(site: Parish, clues: Map<Point, Remains>) -> List<Villa> {
  marks = clues.keys().filter(square => clues.get(square) != :nothing)
  ditches = marks.filter(square => clues.get(square) == :ditch)
  shifts = Rect.around(Point { x: 0, y: 0 }, 4).squares()
  var fitting = List<Villa>()
  for plan in every_villa_in_place_of(site.villa) {
    yard = plan.yard()

    // The ditch rules out most of them quickly.
    for shift in shifts.filter(offset => ditches.all(at => yard.has_on_edge(at.minus(offset)))) {
      other = moved_by(plan, shift)
      if marks.any(square => tells_apart(clues, other, square)) { continue }
      if other.yard().squares().any(square => tells_apart(clues, other, square)) { continue }
      fitting.push(other)
    }
  }

  fitting
}

// Rule 7 of NOTES.md, for a player who isn't told which marks are corners, or how moist any square
// is. In the last six parishes, only plain squares near a pond rule out a second villa.
test "only one villa fits what the captions say over the summer" {
  set_time_limit(120s)
  number = each(List.filled_by(60, i => i + 1) + [145, 206, 340, 504, 767, 3684])
  site = Parish.generate(number)
  expect villas_that_fit(site, read_clues(number, site)) == [site.villa]
}
