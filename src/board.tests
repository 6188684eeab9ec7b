fn at(x: Int, y: Int) -> Point { Point { x, y } }

fn Board.go_to(edit self, square: Point) { @pencil = square }

fn Board.draw(edit self, from: Point, to: Point) {
  for end in [from, to] {
    @go_to(end)
    @start_or_finish()
  }
}

// The north-west corner of the board.
fn Board.picture(self) -> List<Text> {
  List.filled_by(
    5,
    y => List
      .filled_by(6, x => match @stroke_at(at(x, y)) {
        some(:dot) => "o"
        some(:line) => "*"
        some(:unfinished) => "-"
        none => "."
      })
      .join(""),
  )
}

test "a shape is a line or a room, whichever end it starts from" {
  (far, expected) = each(
    (at(4, 0), ["*****.", "......", "......", "......", "......"]),
    (at(0, 2), ["*.....", "*.....", "*.....", "......", "......"]),
    (at(1, 1), ["**....", "**....", "......", "......", "......"]),
    (at(2, 2), ["***...", "*o*...", "***...", "......", "......"]),
    (at(4, 2), ["*****.", "*.o.*.", "*****.", "......", "......"]),
    (at(4, 3), ["*****.", "*...*.", "*...*.", "*****.", "......"]),
    (at(5, 4), ["******", "*....*", "*....*", "*....*", "******"]),
  )
  (from, to) = each((at(0, 0), far), (far, at(0, 0)), (at(far.x, 0), at(0, far.y)))
  var sheet = Board.new()
  sheet.draw(from, to)
  expect sheet.picture().join("/") == expected.join("/") and sheet.start is none
}

test "finishing on the starting square draws nothing" {
  var sheet = Board.new()
  sheet.draw(at(0, 0), at(0, 0))
  expect sheet == Board.new()
}

test "rubbing out drops an unfinished shape, and leaves the finished one under the pencil" {
  var sheet = Board.new()
  sheet.draw(at(0, 0), at(2, 0))
  sheet.start_or_finish()
  sheet.go_to(at(2, 2))
  expect sheet.picture()[..3].join("/") == "***.../..-.../..-..."
  sheet.go_to(at(1, 0))
  sheet.rub_out()
  expect sheet.start is none and sheet.shapes.size == 1
}

test "rubbing out takes the newest shape whose line, outline or dot is under the pencil" {
  (room, line, other) = (
    Shape.between(at(0, 0), at(4, 4)),
    Shape.between(at(0, 2), at(2, 2)),
    Shape.between(at(5, 0), at(5, 4)),
  )
  var sheet = Board.new()
  for shape in [room, line, other] { sheet.add(shape) }
  sheet.go_to(at(1, 1))
  sheet.rub_out()
  expect sheet.shapes == [room, line, other]

  sheet.go_to(each(at(0, 2), at(2, 2)))
  sheet.rub_out()
  expect sheet.shapes == [room, other] and sheet.picture()[2] == "*.o.**"
  sheet.rub_out()
  expect sheet.shapes == [other] and sheet.picture()[2] == ".....*"
}
