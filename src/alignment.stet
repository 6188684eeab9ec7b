// Lines that run from a mark through two landmarks. It's all whole numbers, so nothing is ever
// merely close to a line.
import ./grid { Heading, Point }
import ./land { Landmark }

// The farthest that a landmark can be from a mark, and still be lined up with it.
pub const reach = 24

pub spec fn are_in_line(a: Point, b: Point, c: Point) -> Bool {
  (b.x - a.x) * (c.y - a.y) == (b.y - a.y) * (c.x - a.x)
}

// Seen from the mark, `near` stands exactly in front of `far`.
pub type Alignment {
  pub readonly mark: Point,
  pub readonly near: Landmark,
  pub readonly far: Landmark,
}
  claim @near.at != @far.at and are_in_line(@near.at, @far.at, @mark)

// Positive if `to` points to the right of `from`, negative if to the left, and 0 if they're
// parallel.
fn turn(from: Point, to: Point) -> Int { from.x * to.y - from.y * to.x }

fn Alignment.of(mark: Point, near: Landmark, far: Landmark) -> Alignment? {
  (to_near, onward) = (near.at.minus(mark), far.at.minus(near.at))
  if turn(to_near, onward) != 0 or to_near.dot(onward) <= 0 { return none }
  Alignment { mark, near, far }
}

pub fn Alignment.direction(self) -> Point { @far.at.minus(@near.at) }

// How far `square` is to the right of the line, for someone facing the landmarks, in paces times
// the distance between the landmarks.
pub fn Alignment.error_at(self, square: Point) -> Int {
  claim (result == 0) == are_in_line(@near.at, @far.at, square)
  claim if square == @mark { result == 0 }

  turn(@direction(), square.minus(@near.at))
}

pub fn Alignment.paces_off(self, square: Point) -> F64 {
  F64(@error_at(square)) / F64(@far.at.squared_distance(@near.at)).sqrt()
}

// A step toward the line, or none if `square` is on it. A slanting line passes between squares, so
// the step is also toward `goal`, which is a square that it does go through.
pub fn Alignment.way_to_line(self, square: Point, goal: Point) -> Heading? {
  require @error_at(goal) == 0

  claim (result is none) == are_in_line(@near.at, @far.at, square)

  // The player is never sent away from the line, or alongside it.
  claim if result is some(heading) {
    change = (@far.at.x - @near.at.x) * heading.dy - (@far.at.y - @near.at.y) * heading.dx
    if @error_at(square) > 0 { change < 0 } else { change > 0 }
  }

  // Each step leaves one fewer to go, so the player is never sent round in circles.
  claim if result is some(heading) {
    square.plus(heading.forward()).steps_to(goal) == square.steps_to(goal) - 1
  }

  error = @error_at(square)
  if error == 0 { return none }

  // The whole walk to the goal cancels the error, so one of its two legs has to lessen it.
  (along, ahead) = (@direction(), goal.minus(square))
  prove error == along.y * ahead.x - along.x * ahead.y
  proof sign_of_product(along.y, ahead.x)
  proof sign_of_product(along.x, ahead.y)

  Heading.all
    .filter(heading => ahead.dot(heading.forward()) > 0)
    .min_by(heading => error.sign() * turn(along, heading.forward()))
}

proof fn sign_of_product(a: Int, b: Int) {
  claim (a * b > 0) == ((a > 0 and b > 0) or (a < 0 and b < 0))
  claim (a * b < 0) == ((a > 0 and b < 0) or (a < 0 and b > 0))
}

pub fn Alignment.crosses(self, other: Alignment) -> Bool {
  turn(@direction(), other.direction()) != 0
}

// A line can only be judged from a viewpoint if it runs away from you at least as much as across.
pub fn can_judge(direction: Point, facing: Heading) -> Bool {
  direction.dot(facing.forward()).abs() >= direction.dot(facing.rightward()).abs()
}

spec fn is_near(landmark: Landmark, mark: Point) -> Bool {
  (east, south) = (landmark.at.x - mark.x, landmark.at.y - mark.y)
  east * east + south * south <= 24 * 24
}

// Whether it runs from this mark through two of these landmarks, each within 24 paces.
pub spec fn Alignment.runs_from(self, mark: Point, landmarks: [Landmark]) -> Bool {
  @mark == mark
    and landmarks.has(@near)
    and landmarks.has(@far)
    and is_near(@near, mark)
    and is_near(@far, mark)
}

// The different lines through `mark` that show to someone facing this way, nearest landmarks first.
pub fn find(landmarks: [Landmark], mark: Point, facing: Heading) -> List<Alignment> {
  claim every line in result { line.runs_from(mark, landmarks) }

  nearby = landmarks
    .filter(each => each.at.is_within(reach, mark) and can_judge(each.at.minus(mark), facing))
    .sorted_by(each => each.at.squared_distance(mark))
  prove every each in nearby { is_near(each, mark) and landmarks.has(each) }

  var found = List<Alignment>()
  for far in nearby {
    invariant every line in found { line.runs_from(mark, landmarks) }

    for near in nearby {
      invariant every line in found { line.runs_from(mark, landmarks) }

      line = Alignment.of(mark, near, far) else continue
      if found.all(other => other.crosses(line)) { found.push(line) }
    }
  }

  found
}

// The notebook's entry for one mark. A second line that crosses the first fixes its place.
pub type Note { pub readonly first: Alignment, pub readonly second: Alignment? = none }
  claim if @second is some(line) { line.mark == @first.mark and line.crosses(@first) }

pub fn Note.new(take first: Alignment) -> Note { Note { first } }

pub fn Note.mark(self) -> Point { @first.mark }

pub fn Note.has_two_lines(self) -> Bool { @second is not none }

pub fn Note.lines(self) -> List<Alignment> {
  if @second is some(second) { [@first, second] } else { [@first] }
}

pub fn Note.has(self, line: Alignment) -> Bool {
  line.mark == @mark()
    and (not line.crosses(@first) or (@second is some(second) and not line.crosses(second)))
}

// Where the gauges' arrows lead. One line mustn't give the mark's place away, so until there are
// two, it's the last square of the parish that's in line, going away from the landmarks.
pub fn Note.goal(self) -> Point {
  claim every line in @lines() { line.error_at(result) == 0 }
  claim if @second is not none { result == @first.mark }

  if @has_two_lines() { return @mark() }
  grid.all_squares()
      .filter(square => @first.error_at(square) == 0)
      .min_by(square => square.dot(@first.direction()))
    else panic("the line misses the parish")
}

// A third line takes the place of the oldest.
pub fn Note.add(edit self, take line: Alignment) {
  require line.mark == @mark(), not @has(line)

  self = Note { first: @second else @first, second: line }
}

// Whether both lines close for someone standing on `square`.
pub fn Note.is_fixed_at(self, square: Point) -> Bool {
  claim result == (@second is not none and square == @first.mark)

  second = @second else return false
  proof lines_meet_once(
    @first.near.at, @first.far.at, second.near.at, second.far.at, @first.mark, square,
  )
  @first.error_at(square) == 0 and second.error_at(square) == 0
}

// Two lines that aren't parallel share one point at most.
proof fn lines_meet_once(a: Point, b: Point, c: Point, d: Point, p: Point, q: Point) {
  require (b.x - a.x) * (d.y - c.y) != (b.y - a.y) * (d.x - c.x)
  require are_in_line(a, b, p), are_in_line(c, d, p)

  claim if are_in_line(a, b, q) and are_in_line(c, d, q) { p == q }

  if are_in_line(a, b, q) and are_in_line(c, d, q) {
    only_zero_is_parallel_to_both(b.x - a.x, b.y - a.y, d.x - c.x, d.y - c.y, q.x - p.x, q.y - p.y)
  }
}

proof fn only_zero_is_parallel_to_both(ux: Int, uy: Int, vx: Int, vy: Int, x: Int, y: Int) {
  require ux * vy != uy * vx, ux * y == uy * x, vx * y == vy * x

  claim x == 0 and y == 0

  // Cramer's rule: each coordinate times a determinant that isn't zero is zero.
  prove (ux * vy - uy * vx) * x == 0
  prove (ux * vy - uy * vx) * y == 0
}
