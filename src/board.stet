// The drawing board's own state. It holds nothing of the game, so it can't change that.
import ./grid { Heading, Point }

// At the ground's scale a square is two cells wide, and at the sketch's it's half a cell high.
pub type Scale = ground | sketch

pub type Board {
  pub readonly pencil: Point = Point { x: 0, y: 0 },
  pub readonly scale: Scale = :ground,
}
  claim @pencil.is_in_parish()

pub fn Board.new() -> Board { Board {} }

pub fn Board.open_at(edit self, square: Point) {
  require square.is_in_parish()

  (@pencil, @scale) = (square, :ground)
}

pub fn Board.move_pencil(edit self, heading: Heading) {
  target = @pencil.plus(heading.forward())
  if target.is_in_parish() { @pencil = target }
}

// The pegs are oldest first.
pub fn Board.move_to_next_peg(edit self, pegs: [Point]) {
  require not pegs.is_empty(), pegs.all(peg => peg.is_in_parish())

  @pencil = pegs[if pegs.find(@pencil) is some(index) { (index + 1) % pegs.size } else { 0 }]
}

pub fn Board.switch_scale(edit self) {
  @scale = if @scale is :ground { :sketch } else { :ground }
}
