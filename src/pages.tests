import random
import ./land { Field, Land }
import ./parish { Parish }
import ./testing/cells { Cells, rounded_to_256 }
import ./testing/colors { ColorCheck }
import ./testing/games { playing, with_a_full_notebook, with_first_corner_noted, with_forty_marks }
import ./testing/lettering { Lettering }
import ./testing/screen { type_keys }

test "the map is the same whether or not marks have been seen" {
  var seen = with_first_corner_noted(), unseen = playing()
  size = each((80, 24), (130, 40))
  (map, blank) = (type_keys(edit seen, "dm", size), type_keys(edit unseen, "4dm", size))

  // The header has the time, which differs.
  expect map.runs()[1..] == blank.runs()[1..]
}

test "at 256 colors, the map's crops are flat and its hedges are green" {
  (size, shrink) = each(((80, 24), 2), ((130, 40), 1))
  var state = App { ..playing(), scheme: :flat }
  cells = rounded_to_256(type_keys(edit state, "wy".repeat(each(0..6)) + "m", size))
  var check = ColorCheck.new(state)
  for y in 0..grid.height by shrink {
    for x in 0..grid.width by shrink {
      color = cells.pixel(1 + x / shrink, 2 + y / shrink) else continue
      squares = Rect { left: x, top: y, right: x + shrink - 1, bottom: y + shrink - 1 }.squares()
      check.see(squares, color)
    }
  }

  expect check.crops_seen() == 6 and check.greens > 0 and check.has_seen_damp()
}

test "the sketch draws each wall dark and each ditch green, north up, around the mark's letter" {
  var state = with_first_corner_noted()
  cells = Cells.of(type_keys(edit state, "s"))
  (column, row) = cells.find('A')

  // The letter covers two pixels, and the mark is in one of them.
  expect [0, 1].any(half => {
    corner = state.crosshair.minus(Point { x: column, y: 2 * (row - 1) + half })
    Rect { left: 0, top: 0, right: 57, bottom: 41 }.squares().all(pixel => {
      color = cells.pixel(pixel.x, pixel.y) else return pixel.x == column and 1 + pixel.y / 2 == row
      match state.game.sketch.get(corner.plus(pixel)) {
        some(:pale) => color is :rgb(0..100, 0..100, 0..100)
        some(:green) => color is :rgb(0..150, 150..=255, 0..150)
        none => color is :rgb(180..=255, 180..=255, 180..=255)
      }
    })
  })

  expect Set.of(state.game.sketch.values()).size == 2
}

// Notes a line through this mark, from the first viewpoint that offers one.
fn note_mark(edit state: App, mark: Point) {
  state.crosshair = mark
  for viewpoint in Viewpoint.all {
    if state.game.find_note(mark) is not none { return }
    state.handle(:climb(viewpoint))
    state.handle(:note)
  }
}

// The marks that show in this week and have a line through them.
fn marks_with_lines(site: Parish, week: Int) -> List<Point> {
  grid.all_squares().filter(square => {
    site.week_showing(square) == week
      and Viewpoint.all.any(viewpoint => not site.lines_from(viewpoint, square).is_empty())
  })
}

test "a ring ditch that's noted far from the villa is on the sketch" {
  var state = App { ..with_first_corner_noted(), scheme: :letters }
  corner = state.crosshair
  marks = marks_with_lines(Parish.generate(1), 1)
  note_mark(edit state, marks.max_by(mark => mark.squares_to(corner)) else panic("no marks"))
  expect state.selected == 1

  // It's in the list, and on the drawing.
  page = type_keys(edit state, "s").text().lines()[1..22].join("\n")
  expect page.count("B") == 2
}

test "the chosen letter isn't hidden by a mark that shares its cell" {
  var state = App { ..playing(4), scheme: :letters }
  _ = type_keys(edit state, "wywywy")
  for y in [29, 28] { note_mark(edit state, Point { x: 17, y }) }

  // Both are in the list, but the drawing has room for one.
  page = type_keys(edit state, "s\t").text().lines()[1..22].join("\n")
  expect page.count("A") == 2 and page.count("B") == 1
}

test "with 40 marks, the ditch's row of the sketch has U, V, W and N2, and only whole names" {
  var state = with_forty_marks()
  row = copy type_keys(edit state, "s").text().lines()[15]
  expect row.contains("▀F2H2UJ2V▀W▀N2▀")
}

test "whichever mark is chosen, each name on the sketch is whole and in its place, or left out" {
  set_time_limit(120s)
  var state = App {
    ..with_a_full_notebook(each(1..=3)),
    scheme: each(Scheme.true_color, Scheme.letters),
    page: :sketch,
  }

  walls = state.game.sketch.keys().filter(square => state.game.sketch.get(square) == :pale)
  for _ in 0..state.game.notes.size {
    cells = Cells.of(type_keys(edit state, "\t"))
    corner = sketch_scale.corner_of_page(walls, state.game.notes[state.selected].mark(), 58, 42)
    var wanted = Map<Lettering, Int>()
    for index, note in state.game.notes {
      pixel = note.mark().minus(corner)
      if pixel.x >= 58 { continue }
      name = Lettering {
        text: name_of(index),
        at: Point { x: pixel.x, y: 1 + pixel.y.floor_div(2) },
      }

      group = if index == state.selected { 0 } else if index < 26 { 1 } else { 2 }
      wanted[name] = group * state.game.notes.size - index
    }

    // A name at the paper's edge may run into the margin.
    lettering.check_names(cells, Rect { left: 0, top: 1, right: 59, bottom: 21 }, wanted)
  }
}

test "whichever mark is chosen, all that was sketched around it is on the page" {
  number = each(1..=10)
  site = Parish.generate(number)
  var state = playing(number), rng = random.new(number)
  for week in 1..=5 {
    for mark in rng.sample(marks_with_lines(site, week), 2) { note_mark(edit state, mark) }
    _ = type_keys(edit state, "wy")
  }

  expect state.game.notes.size >= 6
  _ = type_keys(edit state, "s")
  for _ in 0..state.game.notes.size {
    cells = Cells.of(type_keys(edit state, "\t"))
    mark = state.game.notes[state.selected].mark()
    page = Rect { left: 0, top: 0, right: 57, bottom: 41 }

    // The chosen letter covers two pixels, and the mark is in one of them.
    places = page.squares().filter(pixel => {
      cells.at(pixel.x, 1 + pixel.y / 2).style.background == palette.sighted.color()
    })

    expect places.any(place => state.game.sketch.all((square, _) => {
      pixel = place.plus(square.minus(mark))
      square.squares_to(mark) > 7
        or (page.has(pixel) and cells.pixel(pixel.x, pixel.y) != paper_color.color())
    }))
  }
}

test "the map's legend is whole on a terminal of any width" {
  var state = playing()
  _ = type_keys(edit state, "m")
  for columns in 80..=130 {
    screen = type_keys(edit state, "", (columns, 40)).text()
    expect screen.contains("Damp ground near ponds hides them.")
  }
}

// villa.tests finds that only one villa fits a parish's marks, of those that have these sizes.
test "the help gives all that a player has to know of the villa" {
  var state = playing()
  page = type_keys(edit state, "?").text().words().list().join(" ")
  for fact in [
    "Wall to wall, the long house is 6 paces deep and 22 to 26 long",
    "rooms are 6 or 8 paces each way, and only the mosaic's is 8 by 8",
    "The lone one is 5 or more from each end",
    "ditch is 3 paces beyond the outermost walls",
    "Ring ditches aren't part of the villa",
  ] {
    expect page.contains(fact)
  }
}

test "the help is whole at 80 by 24, with its twelve corners and its keys" {
  var state = playing()
  page = type_keys(edit state, "?").text()
  for line in story.lines() + steps.lines() { expect page.contains(line) }
  expect page.count("o─") + page.count("─o") - page.count("─o─") == 12
  for key in "1-4 arrows, z. Space Tab g p t hjkl Shift d w m s b ? q".words() {
    expect page.words().has(key)
  }
}

// A run of letters on the map, and the cell where it starts.
data Word { text: Text, column: Int, row: Int }

// The map's rows, as they're drawn in letters.
fn map_rows(state: App, size: (Int, Int), shrink: Int) -> List<Text> {
  var reading = App { ..state, page: :map, scheme: :letters }
  lines = type_keys(edit reading, "", size).text().lines().map(line => line.pad_end(size.0))
  lines[2..2 + grid.height / shrink / 2].map(line => Text(line[1..1 + grid.width / shrink]))
}

fn words_in(rows: [Text]) -> List<Word> {
  var words = List<Word>()
  for row, line in rows {
    var column = 0
    for run in line.bytes.chunks_by(letter => letter is 'a'..='z') {
      if run[0] is 'a'..='z' { words.push(Word { text: run.utf8_lossy(), column, row }) }
      column += run.size
    }
  }

  words
}

test "the small maps of parishes 1, 3 and 22 have 20 whole names, and their pins haven't moved" {
  (number, pins) = each(
    (1, [(19, 0), (40, 9), (18, 15), (1, 9)]),
    (3, [(19, 0), (40, 9), (22, 15), (1, 6)]),
    (22, [(22, 0), (40, 10), (25, 15), (1, 7)]),
  )
  rows = map_rows(playing(number), (80, 24), 2)
  words = words_in(rows)
  expect words.filter(word => Crop.from_name(word.text) is none) == [] and words.size == 20

  // The player starts in the church's cell, and hides its number.
  for i, (column, row) in pins { expect rows[row][column] == "12@4"[i] }
}

fn cell_showing(square: Point, shrink: Int) -> (Int, Int) {
  (square.x / shrink, square.y / (2 * shrink))
}

// The field whose crop covers most of each cell, for the cells that have one.
fn fields_by_cell(land: Land, shrink: Int) -> Map<(Int, Int), Field> {
  var counts = Map<((Int, Int), Field), Int>()
  for square in grid.all_squares().filter(each => land.cover_at(each) is :crop(_)) {
    field = land.fields.min_by(each => each.center.squared_distance(square)) else panic("no fields")
    counts.increment((cell_showing(square, shrink), field))
  }

  Map.of_pairs(counts.filter_map((key, count) => if count > shrink * shrink { key } else { none }))
}

// The field that a word's middle letter is over, or both of its middle letters.
fn field_under(word: Word, fields: Map<(Int, Int), Field>) -> Field? {
  left = try fields.get((word.column + (word.text.size - 1) / 2, word.row))
  right = try fields.get((word.column + word.text.size / 2, word.row))
  if left == right { left } else { none }
}

// Checks every name and pin on the map, and returns how many names there are.
fn check_map(state: App, size: (Int, Int), shrink: Int) -> Int {
  (land, rows) = (state.game.land(), map_rows(state, size, shrink))
  var pins = Map.of(state.game.pegs, peg => (cell_showing(peg, shrink), u8('P')))
  for i, viewpoint in Viewpoint.all {
    pins[cell_showing(land.foot_of(viewpoint), shrink)] = "1234"[i]
  }

  pins[cell_showing(state.game.at, shrink)] = '@'
  for (column, row), letter in pins { expect rows[row][column] == letter }

  // Two names that touched would be read as one word.
  fields = fields_by_cell(land, shrink)
  var named = Set<Field>()
  for word in words_in(rows) {
    expect field_under(word, fields) is some(field)
      and word.text == field.crop.title
      and named.add(field)
  }

  // Wherever a missing name might have gone, a pin is in the way.
  for field in land.fields.filter(each => not named.has(each)) {
    text = field.crop.title
    for row, line in rows {
      for column in 0..=line.size - text.size {
        if field_under(Word { text, column, row }, fields) != field { continue }
        expect pins.any((cell, _) => cell.1 == row and column <= cell.0 < column + text.size)
      }
    }
  }

  named.size
}

test "at either size of map, every field has its whole name over it" {
  set_time_limit(120s)
  state = playing(each(1..=100))
  expect check_map(state, (80, 24), 2) == 20 and check_map(state, (130, 40), 1) == 20
}

test "names make way for pegs and the player, and are left out only for want of a place" {
  set_time_limit(120s)
  number = each(1..=40)
  var state = playing(number), rng = random.new(number)
  field = rng.choice(state.game.land().fields) else panic("no fields")
  crowded = Rect.around(field.center, 6).squares().filter(square => square.is_in_parish())
  for square in rng.sample(crowded, 12) {
    state.game.walk_to(square)
    _ = (check_map(state, (80, 24), 2), check_map(state, (130, 40), 1))
    state.game.toggle_peg()
  }
}
