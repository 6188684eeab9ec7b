// The drawing board: the pegs and the sketch on one sheet, and a panel about the pencil's square.
import extra/tui { Frame, Style }
import ./board { Board, Stroke }
import ./game { Game }
import ./grid { Point }
import ./land { Cover }
import ./mark_names { name_of }
import ./palette { Rgb, Scheme, hex }
import ./sketch_scale
import ./wording

const panel_columns = 28

// The board's colors are ones that a terminal with 256 has, so the flat scheme needs no others.
const blank_paper = hex(0xffffd7)
const blue_pencil = hex(0x005fff)

// What can be on a square. At the ground's scale the first two in this order show, and one that
// `fills` takes both cells when it's alone. At the sketch's, only the one with least `depth` does.
table Sign   | ink: Rgb      | paper: Rgb    | fills: Bool | depth: Int {
  player     | palette.black | palette.white | false       | 0
  peg        | palette.white | hex(0xd70000) | false       | 1
  mark(Text) | palette.black | hex(0xffd700) | false       | 11
  wall       | hex(0xd7d7af) | hex(0x3a3a3a) | true        | 5
  ditch      | hex(0xafffd7) | hex(0x00875f) | true        | 6
  pencil     | palette.black | hex(0x00d7ff) | false       | 7
  dot        | blue_pencil   | blank_paper   | false       | 2
  line       | blue_pencil   | blank_paper   | true        | 3
  unfinished | hex(0xaf00ff) | blank_paper   | true        | 4
  hedge      | hex(0x5f8700) | hex(0xafd787) | true        | 8
  outside    | hex(0x9e9e9e) | hex(0xd0d0d0) | true        | 9
  blank      | palette.black | blank_paper   | true        | 10
}

table letter_of(sign: Sign) -> Str {
  :player       => "@"
  :peg          => "P"
  :mark(letter) => letter
  :wall         => "#"
  :ditch        => "o"
  :pencil       => "+"
  :dot          => "•"
  :line         => "*"
  :unfinished   => "·"
  :hedge        => ":"
  :outside      => "/"
  :blank        => " "
}

table sign_for(stroke: Stroke) -> Sign {
  :dot        => :dot
  :line       => :line
  :unfinished => :unfinished
}

fn Sign.is_pencil_work(self) -> Bool { self is :dot | :line | :unfinished }

// Its color at the sketch's scale.
fn Sign.pixel(self) -> Rgb {
  if @is_pencil_work() { @ink } else { @paper }
}

fn Sign.style(self, scheme: Scheme) -> Style {
  if scheme.has_color {
    Style { color: @ink.color(), background: @paper.color() }
  } else {
    palette.plain
  }
}

fn pencil_style(scheme: Scheme) -> Style {
  if scheme.has_color { Sign.pencil.style(scheme) } else { Style { reverse: true } }
}

pub fn draw(edit frame: Frame, current: Game, sheet: Board, scheme: Scheme) {
  split = Size(frame.columns - panel_columns)
  var page = Frame.new((split, frame.rows))
  match sheet.scale {
    :ground => draw_at_ground_scale(edit page, current, sheet, scheme)
    :sketch => draw_at_sketch_scale(edit page, current, sheet, scheme)
  }

  frame.put_frame(0, 0, page)
  draw_panel(edit frame, split + 2, current, sheet)
}

// A square's signs, most important first. There's always at least one.
fn signs_at(current: Game, sheet: Board, square: Point, scheme: Scheme) -> List<Sign> {
  claim if square.is_in_parish() {
    result.has(:wall) == (current.plotted(square) == :pale)
      and result.has(:ditch) == (current.plotted(square) == :green)
      and result.has(:peg) == current.pegs.has(square)
  }

  // A mark's letter is among them at the ground's scale, and no other letter ever is.
  claim every letter: Text {
    result.has(:mark(letter))
      == (square.is_in_parish()
        and sheet.scale is :ground
        and letter_at(current, square, scheme) == letter)
  }

  if not square.is_in_parish() { return [:outside] }
  var signs = List<Sign>()
  if square == current.at { signs.push(:player) }
  if current.pegs.has(square) { signs.push(:peg) }
  if current.plotted(square) is some(mark) {
    if sheet.scale is :ground and letter_at(current, square, scheme) is some(letter) {
      signs.push(:mark(letter))
    }

    signs.push(if mark is :pale { :wall } else { :ditch })
  }

  if square == sheet.pencil { signs.push(:pencil) }
  if sheet.stroke_at(square) is some(stroke) { signs.push(sign_for(stroke)) }
  if current.land().cover_at(square) is :hedge | :gate { signs.push(:hedge) }
  if signs.is_empty() { [:blank] } else { signs }
}

fn draw_at_ground_scale(edit frame: Frame, current: Game, sheet: Board, scheme: Scheme) {
  (across, down) = (frame.columns / 2, frame.rows)
  corner = sheet.pencil.minus(Point { x: across / 2, y: down / 2 })
  for y in 0..down {
    for x in 0..across {
      signs = signs_at(current, sheet, corner.plus(Point { x, y }), scheme)
      draw_square(edit frame, 2 * x, y, signs, scheme)
    }
  }
}

// A name such as A2 doesn't fit in a cell. Without color, only its case tells mark P from a peg.
fn letter_at(current: Game, square: Point, scheme: Scheme) -> Text? {
  // Each plotted mark from A to Z has the sketch's letter, and no other square has any.
  claim if not current.has_plotted_mark_on(square) { result is none }
  claim every i in 0..current.notes.size {
    if current.notes[i].first.mark == square and current.plotted(square) is not none {
      if i >= 26 {
        result is none
      } else {
        result is some(letter)
          and if i == 15 and scheme is :letters { letter == "p" } else { letter == name_of(i) }
      }
    }
  }

  // Where there are only letters to go by, nobody takes a mark for a peg.
  claim if scheme is :letters and result is some(letter) { letter != letter_of(:peg) }

  name = name_of(try current.find_plotted_note(square))
  if name.size > 1 { return none }
  if name == letter_of(:peg) and not scheme.has_color { name.lower_ascii() } else { name }
}

// A square is two cells wide, so it has room for its two most important signs.
fn draw_square(edit frame: Frame, column: Int, row: Int, signs: [Sign], scheme: Scheme) {
  left = signs[0]
  right = signs.get(1) else if left.fills { left } else { Sign.blank }
  left_out = signs[min(2, signs.size)..]

  // A pencil that's left out lights up a cell instead. That's the player's if they're here, and
  // otherwise the right one, so it's never a peg's.
  is_left_lit = left is :pencil or (left_out.has(:pencil) and left is :player)
  is_right_lit = right is :pencil or (left_out.has(:pencil) and left is not :player)
  left_style = if is_left_lit { pencil_style(scheme) } else { left.style(scheme) }
  right_style = if is_right_lit { pencil_style(scheme) } else { right.style(scheme) }

  // Pencil work that's left out is an underline.
  underline = left_out.any(sign => sign.is_pencil_work())
  frame.put(column, row, letter_of(left), Style { ..left_style, underline })
  frame.put(column + 1, row, letter_of(right), Style { ..right_style, underline })
}

fn draw_at_sketch_scale(edit frame: Frame, current: Game, sheet: Board, scheme: Scheme) {
  // Centering on all of the sketch's walls would give away the place of those that aren't plotted.
  walls = grid.all_squares().filter(square => current.plotted(square) == :pale)
  corner = sketch_scale.corner_of_page(walls, sheet.pencil, frame.columns, 2 * frame.rows)
  for y in 0..frame.rows {
    for x in 0..frame.columns {
      upper = signs_at(current, sheet, corner.plus(Point { x, y: 2 * y }), scheme)
      lower = signs_at(current, sheet, corner.plus(Point { x, y: 2 * y + 1 }), scheme)
      draw_shared_cell(edit frame, x, y, upper, lower, scheme)
    }
  }
}

// In color each square has half of the cell, unless the player or the pencil needs all of it.
fn draw_shared_cell(
  edit frame: Frame,
  column: Int,
  row: Int,
  upper: [Sign],
  lower: [Sign],
  scheme: Scheme,
) {
  (top, bottom) = (topmost(upper), topmost(lower))
  chief = if top.depth <= bottom.depth { top } else { bottom }
  if upper.has(:pencil) or lower.has(:pencil) {
    sign = if chief is :player | :peg { chief } else { Sign.pencil }
    frame.put(column, row, letter_of(sign), pencil_style(scheme))
  } else if chief is :player or not scheme.has_color {
    frame.put(column, row, letter_of(chief), chief.style(scheme))
  } else {
    frame.put(column, row, "▀", Style {
      color: top.pixel().color(),
      background: bottom.pixel().color(),
    })
  }
}

// With room for only one sign, pencil work goes over walls and ditches, or a line that was drawn
// along a wall wouldn't show at all.
fn topmost(signs: [Sign]) -> read Sign {
  signs.min_by(sign => sign.depth) else panic("a square has no sign")
}

const advice = """
  Peg a mark with two lines
  to plot your sketch here.
  """

const key_help = """
  arrows move the pencil
  Shift  five at a time
  Space  start, or finish,
         a line or a room
  x      drop, or rub out
  Tab    to the next peg
  n      to the next mark
  z      change the scale
  g      walk to the pencil
  b      close the board
  """

fn draw_panel(edit frame: Frame, column: Int, current: Game, sheet: Board) {
  frame.put(column, 0, "Drawing board, north up", palette.heading)
  for row, line in advice.lines() { frame.put(column, 1 + row, line, palette.faint) }

  frame.put(column, 4, "Under the pencil (+)", palette.heading)
  for row, line in describe(current, sheet.pencil) {
    frame.put(column, 5 + row, line, palette.plain)
  }

  minutes = current.at.steps_to(sheet.pencil)
  frame.put(column, 9, "{minutes.with_noun("minute", "minutes")} to walk there", palette.plain)
  if sheet.start is some(start) {
    distance = if start == sheet.pencil { "0" } else { wording.tape(sheet.pencil.minus(start)) }
    frame.put(column, 10, "From the start: {distance}", palette.good)
  }

  for row, line in key_help.lines() { frame.put(column, 11 + row, line, Style { color: :cyan }) }
}

fn describe(current: Game, square: Point) -> List<Text> {
  var lines: List<Text> = [describe_cover(current.land().cover_at(square))]
  if current.plotted(square) is some(mark) {
    lines.push(if mark is :pale { "a wall" } else { "a ditch" })
  }

  if current.pegs.has(square) { lines.push("your peg") }
  if current.find_plotted_note(square) is some(index) {
    lines.push("mark {name_of(index)}: {wording.progress(current, current.notes[index])}")
  }

  lines
}

fn describe_cover(cover: Cover) -> Text {
  match cover {
    :crop(crop) =>
      "{crop.title}, {if crop.week is some(week) { "week {week}" } else { "never shows" }}"
    :hedge => "a hedge"
    :gate => "a gate in the hedge"
    :pond => "a pond"
    :hill => "rough grass"
  }
}

// A square's signs and its description are the same whatever is buried, sketched or noted, so long
// as the same thing is plotted there, and any plotted mark has the same entry in the notebook. So
// they can't say whether a peg or a shape is right.
pub proof fn board_hides_the_rest(a: Game, b: Game, sheet: Board, square: Point, scheme: Scheme) {
  require identical(a.land(), b.land()), a.at == b.at, a.pegs == b.pegs
  require a.plotted(square) == b.plotted(square)
  require if a.plotted(square) is not none { a.find_note(square) == b.find_note(square) }
  require if a.plotted(square) is not none and a.find_note(square) is some(index) {
    (a.notes[index].second is none) == (b.notes[index].second is none)
  }

  claim signs_at(a, sheet, square, scheme) == signs_at(b, sheet, square, scheme)
  claim letter_at(a, square, scheme) == letter_at(b, square, scheme)
  claim describe(a, square) == describe(b, square)
}
