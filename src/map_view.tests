import random
import ./app { App }
import ./grid { Rect }
import ./land { Field, Land }
import ./testing/cells { rounded_to_256 }
import ./testing/colors { ColorCheck }
import ./testing/games { playing, with_first_corner_noted }
import ./testing/screen { type_keys }
import ./testing/seen { after }

test "the map is the same whether or not marks have been seen" {
  var seen = with_first_corner_noted(), unseen = playing()
  size = each((80, 24), (130, 40))
  (map, blank) = (type_keys(edit seen, "dm", size), type_keys(edit unseen, "4dm", size))

  // The header has the time, which differs.
  expect map.runs()[1..] == blank.runs()[1..]
}

test "at 256 colors, the map's crops are flat and its hedges are green" {
  (size, shrink) = each(((80, 24), 2), ((130, 40), 1))
  var state = App { ..playing(), scheme: :flat }
  cells = rounded_to_256(type_keys(edit state, "wy".repeat(each(0..6)) + "m", size))
  var check = ColorCheck.new(state)
  for y in 0..grid.height by shrink {
    for x in 0..grid.width by shrink {
      color = cells.pixel(1 + x / shrink, 2 + y / shrink) else continue
      squares = Rect { left: x, top: y, right: x + shrink - 1, bottom: y + shrink - 1 }.squares()
      check.see(squares, color)
    }
  }

  expect check.crops_seen() == 6 and check.greens > 0 and check.has_seen_damp()
}

test "the map's legend is whole on a terminal of any width" {
  var state = playing()
  _ = type_keys(edit state, "m")
  for columns in 80..=130 {
    screen = type_keys(edit state, "", (columns, 40)).text()
    expect screen.contains("Damp ground near ponds hides them.")
  }
}

// A run of letters on the map, and the cell where it starts.
data Word { text: Text, column: Int, row: Int }

// The map's rows, as they're drawn in letters.
fn map_rows(state: App, size: (Int, Int), shrink: Int) -> List<Text> {
  var reading = App { ..state, page: :map, scheme: :letters }
  lines = type_keys(edit reading, "", size).text().lines().map(line => line.pad_end(size.0))
  lines[2..2 + grid.height / shrink / 2].map(line => Text(line[1..1 + grid.width / shrink]))
}

fn words_in(rows: [Text]) -> List<Word> {
  var words = List<Word>()
  for row, line in rows {
    var column = 0
    for run in line.bytes.chunks_by(letter => letter is 'a'..='z') {
      if run[0] is 'a'..='z' { words.push(Word { text: run.utf8_lossy(), column, row }) }
      column += run.size
    }
  }

  words
}

test "the small maps of parishes 1, 3 and 22 have 20 whole names, and their pins haven't moved" {
  (number, pins) = each(
    (1, [(19, 0), (40, 9), (18, 15), (1, 9)]),
    (3, [(19, 0), (40, 9), (22, 15), (1, 6)]),
    (22, [(22, 0), (40, 10), (25, 15), (1, 7)]),
  )
  rows = map_rows(playing(number), (80, 24), 2)
  words = words_in(rows)
  expect words.filter(word => Crop.from_name(word.text) is none) == [] and words.size == 20

  // The player starts in the church's cell, and hides its number.
  for i, (column, row) in pins { expect rows[row][column] == "12@4"[i] }
}

fn cell_showing(square: Point, shrink: Int) -> (Int, Int) {
  (square.x / shrink, square.y / (2 * shrink))
}

// The field whose crop covers most of each cell, for the cells that have one.
fn fields_by_cell(land: Land, shrink: Int) -> Map<(Int, Int), Field> {
  var counts = Map<((Int, Int), Field), Int>()
  for square in grid.all_squares().filter(each => land.cover_at(each) is :crop(_)) {
    field = land.fields.min_by(each => each.center.squared_distance(square)) else panic("no fields")
    counts.increment((cell_showing(square, shrink), field))
  }

  Map.of_pairs(counts.filter_map((key, count) => if count > shrink * shrink { key } else { none }))
}

// The field that a word's middle letter is over, or both of its middle letters.
fn field_under(word: Word, fields: Map<(Int, Int), Field>) -> Field? {
  left = try fields.get((word.column + (word.text.size - 1) / 2, word.row))
  right = try fields.get((word.column + word.text.size / 2, word.row))
  if left == right { left } else { none }
}

// Checks every name and pin on the map, and returns how many names there are.
fn check_map(state: App, size: (Int, Int), shrink: Int) -> Int {
  (land, rows) = (state.game.land(), map_rows(state, size, shrink))
  var pins = Map.of(state.game.pegs, peg => (cell_showing(peg, shrink), u8('P')))
  for i, viewpoint in Viewpoint.all {
    pins[cell_showing(land.foot_of(viewpoint), shrink)] = "1234"[i]
  }

  pins[cell_showing(state.game.at, shrink)] = '@'
  for (column, row), letter in pins { expect rows[row][column] == letter }

  // Two names that touched would be read as one word.
  fields = fields_by_cell(land, shrink)
  var named = Set<Field>()
  for word in words_in(rows) {
    expect field_under(word, fields) is some(field)
      and word.text == field.crop.title
      and named.add(field)
  }

  // Wherever a missing name might have gone, a pin is in the way.
  for field in land.fields.filter(each => not named.has(each)) {
    text = field.crop.title
    for row, line in rows {
      for column in 0..=line.size - text.size {
        if field_under(Word { text, column, row }, fields) != field { continue }
        expect pins.any((cell, _) => cell.1 == row and column <= cell.0 < column + text.size)
      }
    }
  }

  named.size
}

test "at either size of map, every field has its whole name over it" {
  set_time_limit(120s)
  state = playing(each(1..=100))
  expect check_map(state, (80, 24), 2) == 20 and check_map(state, (130, 40), 1) == 20
}

test "names make way for pegs and the player, and are left out only for want of a place" {
  set_time_limit(120s)
  number = each(1..=40)
  var state = playing(number), rng = random.new(number)
  field = rng.choice(state.game.land().fields) else panic("no fields")
  crowded = Rect.around(field.center, 6).squares().filter(square => square.is_in_parish())
  for square in rng.sample(crowded, 12) {
    state.game.walk_to(square)
    _ = (check_map(state, (80, 24), 2), check_map(state, (130, 40), 1))
    state.game.toggle_peg()
  }
}

test "the map says when each crop shows, and a viewpoint can be chosen from it" {
  expect after("m", :true_color).text.contains("wheat    week 3")
  expect not after("mm", :true_color).text.contains("When marks show")
  expect after("m3", :true_color).text.contains("Facing north")
}
