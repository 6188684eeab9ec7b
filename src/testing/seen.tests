// A game after some keys, with its screen as the terminal shows it.
import ../app { App }
import ../grid { Point, Rect }
import ../palette { Scheme }
import ./cells { Cell, Cells, rounded_to_256 }
import ./games { playing }
import ./screen { type_keys }

pub data Seen { state: App, cells: Cells, text: Text }

// Types the keys into a new game of parish 1.
pub fn after(keys: Str, scheme: Scheme = :letters) -> Seen { going_on(playing(), keys, scheme) }

pub fn going_on(start: App, keys: Str, scheme: Scheme = :letters) -> Seen {
  var state = App { ..start, scheme }
  frame = type_keys(edit state, keys)
  cells = if scheme is :flat { rounded_to_256(frame) } else { Cells.of(frame) }
  Seen { state, cells, text: frame.text() }
}

// The fields are drawn around the player, and the board at the ground's scale around the pencil.
fn Seen.middle(self) -> Point {
  if @state.page == :board { @state.board.pencil } else { @state.game.at }
}

// The squares that fit on the screen at the ground's scale.
pub fn Seen.squares(self) -> List<Point> {
  corner = @middle().minus(Point { x: 13, y: 10 })
  Rect.between(corner, corner.plus(Point { x: 25, y: 20 })).squares()
}

// The two cells in which one of those squares is drawn.
pub fn Seen.cells_of(self, square: Point) -> [Cell; 2] {
  offset = square.minus(@middle())
  (column, row) = (26 + 2 * offset.x, 11 + offset.y)
  [@cells.at(column, row), @cells.at(column + 1, row)]
}
