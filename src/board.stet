// The drawing board's own state. It holds nothing of the game, so it can't change that.
import ./grid { Heading, Point }

pub type Board { pub readonly pencil: Point = Point { x: 0, y: 0 } }
  claim @pencil.is_in_parish()

pub fn Board.new() -> Board { Board {} }

pub fn Board.open_at(edit self, square: Point) {
  require square.is_in_parish()

  @pencil = square
}

pub fn Board.move_pencil(edit self, heading: Heading) {
  target = @pencil.plus(heading.forward())
  if target.is_in_parish() { @pencil = target }
}
