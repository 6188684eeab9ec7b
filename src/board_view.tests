import ./app { App }
import ./grid { Rect }
import ./land { Viewpoint }
import ./parish { Parish }
import ./sketch_scale
import ./testing/cells { Cell }
import ./testing/colors { brightness, is_blue, is_green, parts_of }
import ./testing/games { aim_at_corner, first_peg, note_corner, two_marks, walk_to_corner }
import ./testing/screen { type_keys }
import ./testing/seen { Seen, after, going_on }

// The player is on mark A, pegged and chosen, at 11:51. Mark B has two lines, 6 paces east.
const two_close_marks: Text = "{two_marks}4 Jj {walk_to_corner}p"

// Mark A is pegged, and B has one line, 6 paces east.
const second_mark_unfixed: Text = "{two_marks}Hh4 {walk_to_corner}p"

// Mark A is pegged, and B has one line, 11 paces west and 6 north.
const second_mark_far: Text = "{aim_at_corner} HHhKk LLlJj4 {walk_to_corner}p"

// Mark A has a peg on it, but only one line.
const one_line_and_peg: Text = "{aim_at_corner} {walk_to_corner}p"

fn Seen.panel(self) -> Text {
  List
    .filled_by(21, row => List.filled_by(28, i => "{@cells.at(52 + i, 1 + row).letter}").join(""))
    .join("\n")
}

// The squares that show this letter, in paces east and south of the player.
fn Seen.places_of(self, letter: Char) -> Set<Point> {
  showing = @squares().filter(square => @cells_of(square).any(cell => cell.letter == letter))
  Set.of(showing.map(square => square.minus(@state.game.at)))
}

fn paces(east: Int, south: Int) -> Point { Point { x: east, y: south } }

fn run_of(from: Point, to: Point) -> List<Point> { Rect.between(from, to).squares() }

// The walls that the first peg plots, apart from the one under the player and the peg.
fn first_walls() -> Set<Point> {
  Set.of(
    run_of(paces(1, 0), paces(6, 0))
      + run_of(paces(0, -1), paces(0, -7))
      + run_of(paces(-7, -6), paces(4, -6))
      + [paces(-4, -7)]
  )
}

fn first_ditch() -> Set<Point> { Set.of(run_of(paces(-5, 3), paces(6, 3))) }

test "the first peg plots the walls and the ditch around it, and nothing else" {
  seen = after(first_peg + "b", each(Scheme.all))
  expect seen.places_of('#') == first_walls() and seen.places_of('o') == first_ditch()
  expect seen.places_of('@') == Set.of([paces(0, 0)]) and seen.places_of('P') == seen.places_of('@')
  expect seen.places_of('A').is_empty() and seen.panel().contains("a wall")
}

test "pulling up the peg takes its walls off the board" {
  seen = after(first_peg + "bbpb")
  expect seen.places_of('#').is_empty() and seen.places_of('o').is_empty()
  expect seen.places_of('P').is_empty() and not seen.panel().contains("wall")
}

test "a peg on a real corner plots nothing while its mark has one line" {
  seen = after(one_line_and_peg + "b")
  expect Parish.generate(1).villa.corners().has(seen.state.game.at)
  expect seen.places_of('P') == Set.of([paces(0, 0)])
  expect seen.places_of('#').is_empty() and seen.places_of('o').is_empty()
  expect not seen.panel().contains("wall")
}

test "what was sketched far from a pegged mark is neither on the board nor in its panel" {
  seen = after(second_mark_far + "b")
  expect seen.places_of('#') == first_walls() and seen.places_of('o') == first_ditch()

  on_b = after(second_mark_far + "bHHhKk")
  pencil = on_b.state.board.pencil
  expect on_b.state.game.notes[1].mark() == pencil and on_b.state.game.sketch.get(pencil) == :pale
  expect on_b.panel().contains("barley, week 1") and not on_b.panel().contains("wall")
}

test "the board shows the hedges where they are, and they're green" {
  scheme = each(Scheme.all)
  seen = after(first_peg + "bKK", scheme)
  hedges =
    seen.squares().filter(square => seen.state.game.land().cover_at(square) is :hedge | :gate)
  expect seen.places_of(':') == Set.of(hedges.map(square => square.minus(seen.state.game.at)))
  expect hedges.size > 20
  if scheme is not :letters {
    expect hedges.all(square => is_green(seen.cells_of(square)[1].style.background))
  }
}

fn is_lit(cell: Cell) -> Bool {
  if cell.style.background is :usual { return cell.style.reverse }
  parts_of(cell.style.background) is (0..100, 200..=255, 200..=255)
}

test "the pencil's square is the only one that's lit, whatever else is on it" {
  seen = after(first_peg + each("b", "bl", "blk", "bjjj", "jbk", "lb", "jb"), each(Scheme.all))
  expect seen.squares().filter(square => seen.cells_of(square).any(cell => is_lit(cell)))
    == [seen.state.board.pencil]
}

test "the pencil starts where the player stands each time, on the ground or up high" {
  state = after(each("b", "2b", "bKKbkb", "bKKmb", "sb", "?b")).state
  expect state.page == :board and state.board.pencil == state.game.at
}

test "arrows move the pencil north up, even from a viewpoint, and Shift moves it five" {
  (before, seen) = (after("2").state, after("2b\x1b[A\x1b[1;2DHj\x1b[AK"))
  expect seen.state.board.pencil.minus(before.game.at) == paces(-10, -6)
  expect seen.state.game == before.game and seen.state.crosshair == before.crosshair
}

test "the pencil stays in the parish, and in view" {
  (keys, corner) = each(("HK", paces(0, 0)), ("LJ", paces(grid.width - 1, grid.height - 1)))
  seen = after("b" + keys.repeat(20))
  expect seen.state.board.pencil == corner and seen.cells_of(corner)[0].letter == '+'
}

test "the panel says what's under the pencil, and how far it is" {
  expect after(first_peg + "bLl").panel().contains("6 minutes to walk")
  expect after(first_peg + "bLl").panel().contains("a wall")
  expect after(first_peg + "bjjj").panel().contains("a ditch")
  expect after(first_peg + "bj").panel().contains("1 minute to walk")

  var state = after("b").state
  for (cover, words) in [
    (Cover.hedge, "a hedge"),
    (Cover.gate, "a gate"),
    (Cover.pond, "a pond"),
    (Cover.hill, "rough grass"),
    (Cover.crop(:oats), "oats, week 4"),
    (Cover.crop(:pasture), "pasture, never"),
  ] {
    square = grid.all_squares().first_where(each => state.game.land().cover_at(each) == cover)
    state.board.open_at(square else panic("there's no {cover}"))
    expect type_keys(edit state, "").text().contains(words)
  }
}

test "the other keys do what they do on the map" {
  (place, key) = (each("", "3"), each("1", "3", "s", "?", "q", "w", "t", "p", "d", "y", "\x08"))
  expect after("{place}b{key}").text == after("{place}m{key}").text
}

test "b closes the board, and m turns to the map" {
  expect after("3bb").text == after("3mm").text and after("bm").text == after("m").text
}

// The squares of the page at the sketch's scale, in the order of its pixels.
fn Seen.small_squares(self) -> List<Point> {
  walls = grid.all_squares().filter(square => @state.game.plotted(square) == :pale)
  corner = sketch_scale.corner_of_page(walls, @state.board.pencil, 52, 42)
  Rect.between(corner, corner.plus(Point { x: 51, y: 41 })).squares()
}

// The squares that are drawn in a sign's color, in paces east and south of the first peg.
fn Seen.pixels_of(self, sign: Sign) -> Set<Point> {
  var places = Set<Point>()
  for i, square in @small_squares() {
    color = @cells.pixel(i % 52, i / 52) else continue
    if parts_of(color) == parts_of(sign.pixel().color()) {
      _ = places.add(square.minus(@state.game.pegs[0]))
    }
  }

  places
}

test "z switches to the sketch's scale and back, and leaves the field glasses alone" {
  expect after(first_peg + "bz").text != after(first_peg + "b").text
  expect after(first_peg + each("bzz", "bzbb")).text == after(first_peg + "b").text
  expect after("3bzb").state.zoom == after("3").state.zoom
}

test "at the sketch's scale, each wall, ditch and peg is one pixel in its true place" {
  seen = after(first_peg + "LLbzL", each(Scheme.true_color, Scheme.flat))
  expect seen.pixels_of(:wall) == first_walls()
  expect seen.pixels_of(:ditch) == first_ditch()
  expect seen.pixels_of(:peg) == Set.of([paces(0, 0)])
  expect seen.cells.find('+') == (seen.cells.find('@').0 + 5, seen.cells.find('@').1)
}

test "at the sketch's scale in letters, the pencil lights a peg without hiding it" {
  seen = after(first_peg + "LbzH")
  (column, row) = seen.cells.find('@')
  expect is_lit(seen.cells.at(column - 5, row)) and seen.text.lines()[row].contains("P####@#")
  expect seen.text.contains("o".repeat(12))
}

test "at the sketch's scale, the whole villa is on the page while the pencil is on any corner" {
  var seen = after(first_peg + "bz")
  corners = Parish.generate(1).villa.corners()
  for corner in corners {
    seen.state.board.open_at(corner)
    expect Set.of(seen.small_squares()).has_all(Set.of(corners))
  }
}

test "at the sketch's scale too, the board scrolls to keep the pencil in view" {
  seen = after(first_peg + "bz" + each("HK", "LK", "LJ", "HJ").repeat(20))
  expect seen.cells.find('+').0 < 52
}

test "at neither scale does the board give away what's sketched but not plotted" {
  keys = each("b", "bHH", "bz", "bzHH")
  (one, two) = (after(first_peg + keys), after(second_mark_far + keys))
  expect two.state.game.sketch.size > one.state.game.sketch.size

  // The header has the time, which differs.
  expect one.text.lines()[1..] == two.text.lines()[1..]
}

// Where the pencil is after each of some presses of Tab, in paces north of the first square.
fn tab_stops(keys: Str, presses: Int) -> List<Int> {
  var state = after(keys).state
  start = after("").state.game.at
  List.filled_by(presses, _ => {
    _ = type_keys(edit state, "\t")
    start.y - state.board.pencil.y
  })
}

test "Tab goes to the oldest peg, and from a peg to the next oldest, round and round" {
  three_pegs = "kkkpjjpkp"
  expect tab_stops(three_pegs + "lb", 5) == [3, 1, 2, 3, 1]
  expect tab_stops(three_pegs + "jb", 3) == [2, 3, 1]
  expect tab_stops(three_pegs + "lb\t\tl", 1) == [3]

  // The oldest is pulled up and put back.
  expect tab_stops(three_pegs + "kpplb", 3) == [1, 2, 3]
}

test "with no pegs, Tab says so, and the board stays as it is" {
  seen = after("bK\t")
  expect seen.text.contains("haven't put in any pegs") and seen.state.page == :board
  expect seen.state.board == after("bK").state.board
}

test "Tab on the board doesn't choose another mark" {
  expect after(two_marks + "dpb\t").state.selected == 1
}

const dining_room = "bLKKKK LlllJjjj"

test "the tape measures an unfinished shape, and an even room gets a dot" {
  expect after(first_peg + dining_room).panel().contains("→8 ↓8")
  expect after(first_peg + dining_room + "HHKK").panel().contains("↑2 ←2")
  expect after(first_peg + dining_room).places_of('·').size == 32

  seen = after(first_peg + dining_room + each(" ", "\r") + "hhhhkkkk")
  outline = Rect.between(paces(5, -20), paces(13, -12))
  expect seen.places_of('*') == Set.of(outline.squares().filter(each => outline.has_on_edge(each)))
  expect seen.places_of('•') == Set.of([paces(9, -16)])
  expect seen.places_of('+') == seen.places_of('•') and not seen.panel().contains("From the start")
  expect seen.panel().contains("pasture, never") and seen.panel().contains("25 minutes")
}

const long_line = "bKk HHhh "

test "a line along a wall leaves the wall in sight, stays all summer, and can be rubbed out" {
  scheme = each(Scheme.all)
  line = Set.of(run_of(paces(-12, -6), paces(0, -6)))
  drawn = after(first_peg + long_line, scheme)
  expect drawn.places_of('*') == line and drawn.text.contains("11:31")
  expect drawn.places_of('#').intersection(line) == Set.of(run_of(paces(-7, -6), paces(0, -6)))

  later = after(first_peg + long_line + "bwyb", scheme)
  expect later.text.contains("Week 2") and later.places_of('*') == line
  expect later.places_of('#') == first_walls()

  rubbed = after(first_peg + long_line + "bwybKkx", scheme)
  expect rubbed.places_of('*').is_empty() and rubbed.places_of('#') == first_walls()
}

test "however the board is left, an unfinished shape is dropped, and finished ones are kept" {
  seen = after("bK K L K" + each("b", "m", "s", "?", "3", "qn", "w", "\x08") + "b")
  expect seen.state.page == :board and seen.state.board.start is none
  expect seen.state.board.shapes.size == 1 and seen.places_of('·').is_empty()
}

test "Tab and z keep an unfinished shape" {
  expect after(first_peg + "bLK z\tz").panel().contains("↓5 ←5")
}

test "off the board, x and Space leave the drawing alone" {
  expect after("b K bx mxsx").state.board.shapes.size == 1
}

// Lines along every row, which leave no square near the player bare.
fn scribble() -> Text { "HHKK" + " LLLL j HHHH j".repeat(8) }

test "at the ground's scale, pencil work hides no wall, ditch or peg, and doesn't look like one" {
  (scheme, pegs) = (each(Scheme.all), first_peg + "lpjpjjpkkkkkh")
  bare = after(pegs + "b", scheme)
  covered = after(pegs + "b" + scribble() + "bb", scheme)
  for letter in ['#', 'o', 'P', '@'] { expect covered.places_of(letter) == bare.places_of(letter) }

  real = bare.squares()
    .flat_map(square => copy bare.cells_of(square)[..])
    .filter(cell => cell.letter is '#' | 'o' | 'P')
  expect Set.of(real.map(cell => cell.letter)).size == 3
  for place in Rect.between(paces(-10, -10), paces(10, 5)).squares() {
    square = place.plus(bare.state.game.at)
    (before, now) = (bare.cells_of(square), covered.cells_of(square))
    expect now.any(cell => cell.letter == '*' or cell.style.underline)
    if before[0].letter is '#' | 'o' | 'P' {
      expect Style { ..now[0].style, underline: false } == before[0].style
    }

    for cell in now.filter(each => each.letter == '*' and scheme is not :letters) {
      expect real.all(other => other.style.background != cell.style.background)
      expect is_blue(cell.style.color)
    }
  }
}

test "at the sketch's scale, pencil work has its own color or letter, and leaves pegs in sight" {
  // The room has a corner on the peg, and two sides along walls.
  keys = first_peg + "Jb\t LlKk HHHz"
  room = Rect.between(paces(0, 0), paces(6, -6))
  work = room.squares().filter(each => room.has_on_edge(each) and each != paces(0, 0))
  seen = after(keys, each(Scheme.true_color, Scheme.flat))
  expect seen.pixels_of(:line) == Set.of(work + [paces(3, -3)])
  expect seen.pixels_of(:peg) == Set.of([paces(0, 0)])
  expect seen.pixels_of(:wall) == first_walls().difference(Set.of(work))
  signs: List<Sign> = [
    :player,
    :peg,
    :mark("A"),
    :wall,
    :ditch,
    :pencil,
    :dot,
    :line,
    :unfinished,
    :hedge,
    :outside,
    :blank,
  ]
  for sign in signs {
    expect is_blue(sign.pixel().color()) == sign.is_pencil_work() or sign is :pencil
  }

  letters = after(keys).text
  expect letters.contains("P******") and letters.contains("*  •  *")
}

test "the board takes no daylight, and works at dusk" {
  dusk = "j" + "kj".repeat(267) + "p"
  (before, seen) = (after(dusk).state, after(dusk + "bK LK z\tz K x"))
  expect before.game.minutes_left == 0 and seen.state.game == before.game
  expect seen.state.board.shapes.size == 1 and seen.state.message == ""
}

test "g closes the board and walks to the pencil, and a guessed peg there plots no more" {
  seen = after(first_peg + "bLlgp")
  expect seen.state.page is none and seen.text.contains("11:42") and seen.text.contains("Mark A")
  expect seen.state.game.pegs.map(peg => peg.minus(seen.state.game.at))
    == [paces(-6, 0), paces(0, 0)]

  (one, two) = (after(first_peg).state.game, seen.state.game)
  expect grid.all_squares().all(square => one.plotted(square) == two.plotted(square))
  results = after(first_peg + "bLlgpty").text
  expect results.contains("135 of 960 points") and results.contains("Corners  100")
}

test "a room's dot leads to the whole mosaic" {
  keys = first_peg + dining_room + " hhhhkkkkg"
  expect after(keys).text.contains("11:56")
  results = after(keys + "ty").text
  expect results.contains("A dolphin, whole") and results.contains("410 of 960 points")
}

test "with too little daylight, g leaves the board open, and a shorter walk comes down first" {
  up_high = first_peg + "1242"
  expect after(up_high).text.contains("Up Windmill") and after(up_high).text.contains("17:25")
  before = after(up_high + each("b\t", "b \t", "bz \t"))
  expect before.state.board.pencil == before.state.game.pegs[0]
  expect before.panel().contains("62 minutes")

  var state = copy before.state
  expect type_keys(edit state, "g").text().contains("isn't enough daylight")
  expect state == App { ..before.state, message: state.message }

  arrival = type_keys(edit state, "bbHHHHHHHg").text()
  expect arrival.contains("In the beet")
    and arrival.contains("18:00")
    and state.game.lookout is none
}

test "g from the board keeps the chosen mark, even with the crosshair or the pencil on another" {
  // Mark B is chosen, and the crosshair is on A.
  var state = after(two_marks + "Hhb").state
  state.board.open_at(state.game.notes[0].mark())
  expect type_keys(edit state, " g").text().contains("Mark B: one line")
  expect state.game.at == state.game.notes[0].mark() and state.board.start is none
}

test "when g is refused on the board, doing as it says leads to a new day or to the trench" {
  (week, place) = (each(1, 6), each("", "3"))
  var state = after("wy".repeat(week - 1) + "k" + "jk".repeat(255) + place + "bKKKKKKKKg").state
  expect state.message.contains("isn't enough daylight") and state.message.size < 80

  (_, some(steps)) = state.message.cut_text("Press ") else panic("no advice")
  _ = type_keys(
    edit state,
    steps.replace(",", "").words().filter(word => word.size == 1).join("") + "y",
  )
  expect if week < 6 { state.game.week == week + 1 } else { state.game.ending is some(:dug(_)) }
}

test "the panel gives each of the board's keys, whole" {
  panel = after("b").panel()
  for line in key_help.lines() + advice.lines() { expect panel.contains(line) }
  for key in "arrows Shift Space x Tab n z g b".words() { expect panel.words().has(key) }
}

// The panel's lines about the pencil's square, and the walk to it.
fn Seen.under_pencil(self) -> Text {
  @panel().lines()[5..10].map(line => line.trim()).filter(line => line != "").join("; ")
}

test "at either scale, the panel names the mark under the pencil, and keeps all its other words" {
  scale = each("", "z")
  expect after(first_peg + "b" + scale).under_pencil()
    == "barley, week 1; a wall; your peg; mark A: pegged; 0 minutes to walk there"
  expect after(first_peg + "bblb" + scale).under_pencil()
    == "barley, week 1; a wall; 0 minutes to walk there"
  expect after(first_peg + "bblbh" + scale).under_pencil()
    == "barley, week 1; a wall; your peg; mark A: pegged; 1 minute to walk there"
  expect after(two_close_marks + "bLl" + scale).under_pencil()
    == "barley, week 1; a wall; mark B: two lines; 6 minutes to walk there"
}

test "a plotted mark with one line is named, and a peg on it isn't called right" {
  seen = after(second_mark_unfixed + each("bLl", "bLlgpb"))
  expect seen.panel().contains("mark B: one line")
}

test "the panel doesn't name a mark that isn't plotted, even under a peg" {
  seen = after(
    each(
      second_mark_far + "bHHhKk",
      second_mark_far + "bHHhKkgpb",
      one_line_and_peg + "b",
      first_peg + "pb",
    )
  )
  expect seen.state.game.find_note(seen.state.board.pencil) is not none
  expect not seen.under_pencil().contains("mark")
}

// What a mark's square reads, where A is 0.
fn Seen.reading(self, mark: Size) -> Text {
  @cells_of(@state.game.notes[mark].mark()).map(cell => "{cell.letter}").join("")
}

test "a mark's letter comes after @ and a peg, and before the wall, or else is left out" {
  (keys, mark, expected) = each(
    (first_peg + "b", 0, "@P"),
    (first_peg + "bblb", 0, "PA"),
    (first_peg + "bblbh", 0, "PA"),
    (two_close_marks + "b", 1, "B#"),
    (two_close_marks + "bLl", 1, "B#"),
    (two_close_marks + "Llb", 1, "@B"),
    (second_mark_unfixed + "b", 1, "B#"),
  )
  expect after(keys, each(Scheme.all)).reading(mark) == expected
}

test "a lettered square is still lit by the pencil, and underlined by pencil work" {
  (keys, scheme) = (two_close_marks + each("b", "jb", "Llb"), each(Scheme.all))
  seen = after(keys + "\t Ll ", scheme)
  mark = seen.state.game.notes[1].mark()
  expect seen.squares().filter(square => seen.cells_of(square).any(cell => is_lit(cell))) == [mark]
  expect seen.cells_of(mark).all(cell => cell.style.underline)
  expect seen.reading(1) == after(keys, scheme).reading(1)
}

test "a mark that isn't plotted has no letter" {
  expect after(second_mark_far + each("b", "bHHhKk")).places_of('B').is_empty()
  expect after(each(first_peg + "plb", one_line_and_peg + "lb")).places_of('A').is_empty()
}

// The first peg, and 27 more marks on the walls and the ditch that it plots, as far as B2. The
// player stands next to the peg.
fn with_many_marks() -> App {
  var state = after(first_peg).state
  peg = state.game.pegs[0]
  for viewpoint in [Viewpoint.church, Viewpoint.knoll] {
    state.handle(:climb(viewpoint))
    for place in first_ditch().union(first_walls()) {
      state.crosshair = peg.plus(place)
      is_new = state.game.find_note(state.crosshair) is none
      if is_new and state.game.notes.size < 28 { state.handle(:note_or_draw) }
    }
  }

  expect state.game.notes.size == 28
  state.game.wait_a_week()
  state.game.walk_to(peg.plus(paces(0, 1)))
  state
}

test "each letter from A to Z is on its own mark's square, and no other square has one" {
  scheme = each(Scheme.all)
  seen = going_on(with_many_marks(), "b", scheme)
  letters = "ABCDEFGHIJKLMNO{if scheme is :letters { "p" } else { "P" }}QRSTUVWXYZ".char_list()
  for index, note in seen.state.game.notes {
    under = if seen.state.game.sketch.get(note.mark()) == :pale { "#" } else { "o" }
    expect seen.reading(index) == match index {
      0 => "PA"
      1..=25 => "{letters[index]}{under}"
      else => under.repeat(2)
    }
  }

  for square in seen.squares().filter(each => seen.state.game.find_note(each) is none) {
    expect not seen.cells_of(square).any(cell => letters.has(cell.letter))
  }
}

test "the panel names each mark as the sketch's list does, past Z too" {
  var state = going_on(with_many_marks(), "b").state
  for index, note in copy state.game.notes {
    state.board.open_at(note.mark())
    sketch = going_on(App { ..state, selected: index }, "s")
    (name, progress) = (name_of(index), if index == 0 { "pegged" } else { "one line" })
    expect sketch.text.contains("{name.pad_end(3)}{progress}")
    expect going_on(state, "").under_pencil().contains("; mark {name}: {progress};")
  }

  expect going_on(state, "").panel().contains("mark B2: one line")
}

test "mark P doesn't pass for a peg in any colors, under the pencil, the player or a real peg" {
  (scheme, (keys, expected)) = (
    each(Scheme.all),
    each(("kb", "?#"), ("b", "@?"), ("kbj", "?#"), ("pkb", "P?"), ("pkbj", "P?")),
  )
  var state = with_many_marks()
  (peg, mark) = (state.game.pegs[0], state.game.notes[15].mark())
  state.game.walk_to(mark)
  seen = going_on(state, keys, scheme)
  expect seen.reading(15) == expected.replace("?", if scheme is :letters { "p" } else { "P" })

  // A peg is red, and the letter is on a much lighter color, even with the pencil lighting it.
  if scheme is not :letters {
    paper = seen.cells_of(mark)[expected.find('?') else panic("no letter")].style.background
    expect brightness(paper) > brightness(seen.cells_of(peg)[0].style.background) + 80
  }
}

test "the sheet at the sketch's scale has no letters" {
  scheme = each(Scheme.all)
  many = going_on(with_many_marks(), "bz", scheme)
  one = after(first_peg + "jbz", scheme)
  for row in 1..22 {
    for column in 0..52 {
      expect many.cells.at(column, row) == one.cells.at(column, row)
    }
  }

  expect not many.cells.rows[1..22].any(row => row.first_items(52).any(cell => cell.letter == 'A'))
}

test "n goes from mark to mark, round and round, and takes no time" {
  scale = each("", "z")
  on_b = after(two_close_marks + "b" + scale + "n")
  expect on_b.under_pencil().ends_with("mark B: two lines; 6 minutes to walk there")
  back = after(two_close_marks + "b" + scale + "nn")
  expect back.under_pencil().ends_with("mark A: pegged; 0 minutes to walk there")
  expect back.text.contains("11:51") and back.state == after(two_close_marks + "b" + scale).state
}

test "n and g lead to mark B, and leave A chosen" {
  pegged = after(two_close_marks + "bngp")
  expect pegged.text.contains("12:02") and pegged.text.contains("Mark A: pegged")
  seen = going_on(pegged.state, "b")
  expect seen.panel().contains("mark B: pegged") and seen.reading(0) == "PA"
}

test "n keeps an unfinished shape, so it can draw a line from mark to mark" {
  seen = after(two_close_marks + "bz n")
  expect seen.panel().contains("mark B: two lines") and seen.panel().contains("From the start: →6")
  expect not seen.cells.rows[1..22].any(
    row => row.first_items(52).any(cell => cell.letter is 'A' | 'B')
  )
  for line in key_help.lines() { expect seen.panel().contains(line) }

  marks = seen.state.game.notes.map(note => note.mark())
  expect going_on(seen.state, " ").state.board.shapes == [board.Shape.between(marks[0], marks[1])]
}

test "from anywhere else n goes to the first mark, even once it has faded" {
  seen = after(two_close_marks + "wyb" + each("KK", "Lll", "nk") + "n")
  expect seen.text.contains("Week 2") and seen.state.board.pencil == seen.state.game.notes[0].mark()
}

test "at the start of the summer, n leaves the pencil where the player stands" {
  seen = after("bn")
  expect seen.text.contains("no mark to go to") and seen.text.contains(" 9:00,")
  expect seen.state.page == :board and seen.state.board.pencil == seen.state.game.at
}

test "a peg isn't a mark, and n stays on the only mark" {
  expect after(first_peg + "kpb").under_pencil()
    == "barley, week 1; a wall; your peg; 0 minutes to walk there"
  seen = after(first_peg + "kpb" + each("n", "nn"))
  expect seen.under_pencil().ends_with("mark A: pegged; 1 minute to walk there")
  expect seen.state.message == ""
}

test "with no mark on the board, n says so, and the board stays as it is" {
  keys = each("b", "bz K", note_corner + "b", one_line_and_peg + "bK", first_peg + "pbK")
  (before, seen) = (after(keys), after(keys + "n"))
  expect seen.text.contains("There's no mark to go to.") and seen.state.message.size < 80
  expect seen.state == App { ..before.state, message: seen.state.message }
  expect seen.state.page == :board
}

test "n passes by a mark that isn't plotted, even from its own square" {
  // A is noted 11 paces west and 6 north of B, which is pegged. C is 6 paces east of B.
  keys = "{aim_at_corner}HHhKk LLlJj 4 3Ll Hh{walk_to_corner}pb"
  seen = after(keys + each("nn", "HHhKkn"))
  expect seen.state.game.notes.size == 3 and seen.panel().contains("mark B: pegged")
  expect seen.reading(2) == "C#" and seen.places_of('A').is_empty()
  expect going_on(seen.state, "n").panel().contains("mark C: one line")
}

test "n visits every mark in the order of the sketch's list, past Z too, and moves only the pencil" {
  before = going_on(with_many_marks(), "b K " + each("", "z L")).state
  var state = copy before
  for note in before.game.notes + [before.game.notes[0]] {
    _ = type_keys(edit state, "n")
    expect state.board.pencil == note.mark() and state == App { ..before, board: state.board }
    expect state.board.shapes == before.board.shapes and state.board.start == before.board.start
    expect state.board.scale == before.board.scale
  }
}

test "off the board, n does what a key with no use does" {
  keys = two_close_marks + each("", "3", "m", "s", "?", "w", "t", "bq", "ty")
  expect after(keys + "n").state == after(keys + "u").state
}
