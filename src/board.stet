// The drawing board's own state. It holds nothing of the game, so it can't change that.
import ./grid { Heading, Point, Rect }

// At the ground's scale a square is two cells wide, and at the sketch's it's half a cell high.
pub type Scale = ground | sketch

// A room's outline, or a line if its opposite corners share a row or a column.
pub data Shape { edges: Rect }

pub fn Shape.between(a: Point, b: Point) -> Shape { Shape { edges: Rect.between(a, b) } }

// Only a room whose sides are both an even number of paces has a middle square.
fn Shape.dot(self) -> Point? {
  claim every square: Point { (result == square) == @has_dot_on(square) }

  (across, down) = (@edges.right - @edges.left, @edges.bottom - @edges.top)
  if across > 0 and down > 0 and across % 2 == 0 and down % 2 == 0 { @edges.center() } else { none }
}

fn Shape.covers(self, square: Point) -> Bool {
  claim result == @is_drawn_on(square)

  @edges.has_on_edge(square) or @dot() == square
}

spec fn Shape.is_drawn_on(self, square: Point) -> Bool {
  @has_side_on(square) or @has_dot_on(square)
}

spec fn Shape.has_side_on(self, square: Point) -> Bool {
  @edges.left <= square.x <= @edges.right
    and @edges.top <= square.y <= @edges.bottom
    and (square.x == @edges.left
      or square.x == @edges.right
      or square.y == @edges.top
      or square.y == @edges.bottom)
}

// Whether the square is inside it, and exactly halfway between both pairs of sides.
spec fn Shape.has_dot_on(self, square: Point) -> Bool {
  @edges.left < square.x
    and 2 * square.x == @edges.left + @edges.right
    and @edges.top < square.y
    and 2 * square.y == @edges.top + @edges.bottom
}

pub type Stroke = dot | line | unfinished

pub type Board {
  pub readonly pencil: Point = Point { x: 0, y: 0 },
  pub readonly scale: Scale = :ground,
  // Where the unfinished shape starts. The pencil is at its other end.
  pub readonly start: Point? = none,
  // Oldest first.
  pub readonly shapes: List<Shape> = [],
  // The squares of all the shapes, so that showing the board takes no longer for thousands of them.
  lines: Set<Point> = Set(),
  dots: Set<Point> = Set(),
}
  claim @pencil.is_in_parish()
  claim every square: Point {
    @lines.has(square) == @shapes.any(shape => shape.has_side_on(square))
  }
  claim every square: Point {
    @dots.has(square) == @shapes.any(shape => shape.has_dot_on(square))
  }

pub fn Board.new() -> Board { Board {} }

pub fn Board.open_at(edit self, square: Point) {
  require square.is_in_parish()

  (@pencil, @scale) = (square, :ground)
}

pub fn Board.drop_unfinished(edit self) { @start = none }

pub fn Board.move_pencil(edit self, heading: Heading) {
  target = @pencil.plus(heading.forward())
  if target.is_in_parish() { @pencil = target }
}

// Goes from one of the stops to the next, round and round, or from anywhere else to the first.
pub fn Board.move_to_next(edit self, stops: [Point]) {
  require not stops.is_empty()
  proved require every stop in stops { stop.is_in_parish() }

  @pencil = stops[if stops.find(@pencil) is some(index) { (index + 1) % stops.size } else { 0 }]
}

pub fn Board.switch_scale(edit self) {
  @scale = if @scale is :ground { :sketch } else { :ground }
}

pub fn Board.start_or_finish(edit self) {
  claim @start == if old @start is none { old @pencil } else { none }
  claim if old @start is some(from) and from != old @pencil {
    @shapes == old @shapes + [Shape.between(from, old @pencil)]
  } else {
    @shapes == old @shapes
  }

  start = @start.take() else {
    @start = @pencil
    return
  }

  if start != @pencil { @add(Shape.between(start, @pencil)) }
}

fn Board.add(edit self, shape: Shape) {
  @shapes.push(shape)
  @lines.extend(shape.edges.outline())
  if shape.dot() is some(middle) { _ = @dots.add(middle) }
}

pub fn Board.rub_out(edit self) {
  claim @start is none
  claim if old @start is none
      and old @shapes.find_last_where(shape => shape.is_drawn_on(old @pencil)) is some(index) {
    @shapes == (old @shapes)[..index] + (old @shapes)[index + 1..]
  } else {
    @shapes == old @shapes
  }

  if @start is not none { return @drop_unfinished() }
  newest = @shapes.find_last_where(shape => shape.covers(@pencil)) else return
  kept = @shapes[..newest] + @shapes[newest + 1..]
  self = Board { pencil: @pencil, scale: @scale }
  for done, shape in kept {
    invariant @shapes == kept[..done] and @start is none

    @add(shape)
  }
}

pub fn Board.stroke_at(self, square: Point) -> Stroke? {
  // Whatever shows as finished can be rubbed out from there, and no finished shape is invisible.
  claim (result is some(:dot | :line)) == @shapes.any(shape => shape.is_drawn_on(square))

  if @dots.has(square) { return :dot }
  if @lines.has(square) { return :line }
  if Rect.between(try @start, @pencil).has_on_edge(square) { :unfinished } else { none }
}
