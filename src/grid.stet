// Places in the parish. The ground is a grid of squares, each one pace across, with x growing to
// the east and y to the south.

pub const width = 84
pub const height = 64

// A square, or the offset from one square to another.
pub data Point { x: Int, y: Int }

pub fn Point.plus(self, offset: Point) -> Point { Point { x: @x + offset.x, y: @y + offset.y } }

pub fn Point.minus(self, other: Point) -> Point { Point { x: @x - other.x, y: @y - other.y } }

pub fn Point.times(self, factor: Int) -> Point { Point { x: @x * factor, y: @y * factor } }

pub fn Point.dot(self, other: Point) -> Int { @x * other.x + @y * other.y }

pub fn Point.is_in_parish(self) -> Bool { 0 <= @x < width and 0 <= @y < height }

// Counts a diagonal neighbor as one square away.
pub fn Point.squares_to(self, other: Point) -> Int {
  max((@x - other.x).abs(), (@y - other.y).abs())
}

// The length of a walk, which has no diagonal steps.
pub fn Point.steps_to(self, other: Point) -> Int { (@x - other.x).abs() + (@y - other.y).abs() }

pub fn Point.squared_distance(self, other: Point) -> Int {
  offset = @minus(other)
  offset.dot(offset)
}

// Whether `other` is at most this far away, as the crow flies.
pub fn Point.is_within(self, paces: Int, other: Point) -> Bool {
  @squared_distance(other) <= paces * paces
}

// The position of a square in `all_squares()`.
pub fn Point.index(self) -> Int {
  require @is_in_parish()

  @y * width + @x
}

pub fn all_squares() -> List<Point> {
  List.filled_by(width * height, index => Point { x: index % width, y: index / width })
}

pub table Heading | dx: Int | dy: Int {
  north           | 0       | -1
  east            | 1       | 0
  south           | 0       | 1
  west            | -1      | 0
}

pub fn Heading.forward(self) -> Point { Point { x: @dx, y: @dy } }

// One step to the right of someone who faces this way.
pub fn Heading.rightward(self) -> Point { Point { x: -@dy, y: @dx } }

// The way that an arrow key points on the ground, for someone who faces this way.
pub fn Heading.turned(self, arrow: Heading) -> Heading { Heading.all[(Int(self) + Int(arrow)) % 4] }

// A rectangle that includes its edges.
pub data Rect { left: Int, top: Int, right: Int, bottom: Int }

pub fn Rect.between(a: Point, b: Point) -> Rect {
  Rect { left: min(a.x, b.x), top: min(a.y, b.y), right: max(a.x, b.x), bottom: max(a.y, b.y) }
}

pub fn Rect.around(center: Point, reach: Int) -> Rect { Rect.between(center, center).grown(reach) }

// The smallest rectangle that has all of the points, if there are any.
pub fn Rect.enclosing(points: [Point]) -> Rect? {
  (xs, ys) = (points.map(point => point.x), points.map(point => point.y))
  Rect { left: try xs.min(), top: try ys.min(), right: try xs.max(), bottom: try ys.max() }
}

pub fn Rect.grown(self, margin: Int) -> Rect {
  Rect {
    left: @left - margin,
    top: @top - margin,
    right: @right + margin,
    bottom: @bottom + margin,
  }
}

pub fn Rect.has(self, point: Point) -> Bool {
  @left <= point.x <= @right and @top <= point.y <= @bottom
}

pub fn Rect.has_on_edge(self, point: Point) -> Bool { @has(point) and not @grown(-1).has(point) }

pub fn Rect.center(self) -> Point { Point { x: (@left + @right) / 2, y: (@top + @bottom) / 2 } }

pub fn Rect.corners(self) -> List<Point> {
  [@left, @right].flat_map(x => [Point { x, y: @top }, Point { x, y: @bottom }])
}

// The squares on its edge, some of them more than once.
pub fn Rect.outline(self) -> List<Point> {
  claim every square: Point { result.has(square) == @has_on_edge(square) }

  if @left > @right or @top > @bottom { return [] }
  Rect { ..self, bottom: @top }.squares()
    + Rect { ..self, top: @bottom }.squares()
    + Rect { ..self, right: @left }.squares()
    + Rect { ..self, left: @right }.squares()
}

// Row by row, from the north-west.
pub fn Rect.squares(self) -> List<Point> {
  claim every square: Point { result.has(square) == @has(square) }

  var squares = List<Point>()
  for y in @top..=@bottom {
    for x in @left..=@right {
      invariant every square: Point {
        squares.has(square) == (@has(square) and (square.y < y or (square.y == y and square.x < x)))
      }

      squares.push(Point { x, y })
    }
  }

  squares
}

expect Heading.north.rightward() == Heading.east.forward()
expect Heading.east.rightward() == Heading.south.forward()
expect Heading.west.turned(:north) == :west and Heading.west.turned(:east) == :north
expect Rect.around(Point { x: 5, y: 5 }, 1).squares().size == 9

test "a square's index finds it again" {
  for index, square in all_squares() { expect square.index() == index }
}
