import random
import ./grid { Rect }

type Near = Int where -6 <= it <= 6

const origin = Point { x: 0, y: 0 }

fn trees(places: [(Int, Int)]) -> List<Landmark> {
  places.map(((x, y)) => Landmark { name: "{x},{y}", kind: :tree, at: Point { x, y } })
}

fn names(places: [(Int, Int)], facing: Heading) -> List<Text> {
  find(trees(places), origin, facing).map(line => "{line.near.name} {line.far.name}")
}

fn line_through(near: (Int, Int), far: (Int, Int)) -> Alignment {
  [a, b] = trees([near, far]) else panic("two trees")
  Alignment.of(origin, a, b) else panic("not in line")
}

test "two landmarks have to be exactly in line, on one side of the mark" {
  expect names([(3, 9), (1, 3)], :north) == ["1,3 3,9"]
  expect names([(3, 10), (1, 3)], :north).is_empty()
  expect names([(-1, -3), (1, 3)], :north).is_empty()
  expect names([(0, 0), (1, 3)], :north).is_empty()
  expect names([], :north).is_empty()
}

test "a line that runs across the view, or too far, can't be judged" {
  expect names([(1, 3), (3, 9)], :east).is_empty()
  expect names([(2, 2), (5, 5)], each(Heading.all)) == ["2,2 5,5"]
  expect names([(0, 3), (0, 24)], :south).size == 1
  expect names([(0, 3), (0, 25)], :south).is_empty()
}

test "a row of landmarks is offered once" {
  expect names([(0, 9), (0, 3), (0, -4), (0, 5), (0, -8)], :south) == ["0,3 0,5"]
}

test "a third line replaces the oldest" {
  (a, b, c) =
    (line_through((1, 1), (2, 2)), line_through((0, 1), (0, 2)), line_through((1, 0), (2, 0)))
  var note = Note.new(a)
  expect note.has(line_through((-3, -3), (-4, -4))) and not note.is_fixed_at(origin)
  note.add(b)
  expect note.lines() == [a, b] and note.is_fixed_at(origin)
  note.add(c)
  expect note.lines() == [b, c]
}

test "following the arrow reaches the line, or steps across it" (x: Near, y: Near) {
  if x == 0 and y == 0 { return }
  line = line_through((x, y), (3 * x, 3 * y))
  for square in Rect.around(origin, 4).squares() {
    before = line.error_at(square)
    expect (line.way_to_line(square, origin) is none) == (before == 0)
    heading = line.way_to_line(square, origin) else continue
    after = line.error_at(square.plus(heading.forward()))
    expect after.abs() < before.abs() or after.sign() != before.sign()
  }
}

test "with one line, the arrows lead to its far end, wherever on it the mark is" {
  mark = Point { x: 10, y: 5 }.plus(Point { x: 1, y: 4 }.times(each(0..3)))
  [near, far] = trees([(13, 17), (15, 25)]) else panic("two trees")
  line = Alignment.of(mark, near, far) else panic("not in line")
  expect Note.new(line).goal() == Point { x: 9, y: 1 }
}

// The rules in NOTES.md, for a mark at the origin.
fn can_be_noted(near: Point, far: Point, facing: Heading) -> Bool {
  (away, across) = if facing is :north | :south { (far.y, far.x) } else { (far.x, far.y) }
  near.x * far.y == near.y * far.x
    and near.x.sign() == far.x.sign()
    and near.y.sign() == far.y.sign()
    and near.x.abs() + near.y.abs() < far.x.abs() + far.y.abs()
    and near != origin
    and far.x * far.x + far.y * far.y <= 24 * 24
    and away.abs() >= across.abs()
}

test "each line that can be noted is offered once, and no other is" (seed: u32, facing: Heading) {
  var rng = random.new(seed)
  spread = rng.between(3, 26)
  places = rng.sample(Rect.around(origin, spread).squares(), 45)
  offered = find(trees(places.map(place => (place.x, place.y))), origin, facing)
  expect offered.all(line => can_be_noted(line.near.at, line.far.at, facing))
  for near in places {
    for far in places.filter(place => can_be_noted(near, place, facing)) {
      expect offered.count(line => line.far.at.x * far.y == line.far.at.y * far.x) == 1
    }
  }
}
