import ./app { App }
import ./grid { Rect }
import ./parish { Parish }
import ./testing/cells { Cell, Cells, rounded_to_256 }
import ./testing/colors { ColorCheck, is_green }
import ./testing/games { playing, walk_to_corner, with_first_corner_noted }
import ./testing/screen { type_keys }

// The squares around the player that fit on a screen of 80 by 24.
fn squares_shown(state: App) -> List<Point> {
  corner = state.game.at.minus(Point { x: 13, y: 10 })
  Rect.between(corner, corner.plus(Point { x: 25, y: 20 })).squares()
}

// The two cells in which a square is drawn, going by where the player is.
fn cells_of(cells: Cells, state: App, square: Point) -> [Cell; 2] {
  (column, row) = cells.find('@')
  offset = square.minus(state.game.at)
  [
    cells.at(column + 2 * offset.x, row + offset.y),
    cells.at(column + 2 * offset.x + 1, row + offset.y),
  ]
}

test "on foot, marks that have been noted and sketched look like any other crop" {
  var state = with_first_corner_noted()
  state.game.walk_to(state.crosshair.plus(Point { x: 1, y: 1 }))
  cells = Cells.of(type_keys(edit state, ""))
  site = Parish.generate(1)
  var marks = 0
  for square in squares_shown(state) {
    if square == state.game.at or site.land.landmark_at(square) is not none { continue }
    :crop(crop) = site.land.cover_at(square) else continue
    [left, right] = cells_of(cells, state, square)
    paper = palette.ground_color(state.game, square, :true_color)
    expect stalks(crop).has("{left.letter}{right.letter}")
    expect left.style == Style { color: paper.darker(0.25).color(), background: paper.color() }
    if state.game.sketch.has(square) { marks += 1 }
  }

  expect marks > 20
}

test "at 256 colors on foot, crops are flat, and hedges, trees and woods are green" {
  var state = App { ..playing(), scheme: :flat }
  _ = type_keys(edit state, "wy".repeat(each(0..6)))
  var check = ColorCheck.new(state)
  land = copy state.game.land()
  for (x, y) in [(8, 8), (40, 10), (75, 30), (45, 40), (10, 56)] {
    state.game.walk_to(Point { x, y })
    cells = rounded_to_256(type_keys(edit state, ""))
    for square in squares_shown(state) {
      if square == state.game.at { continue }
      [cell, _] = cells_of(cells, state, square)
      if cell.letter is '♣' | '♠' | '▒' { expect is_green(cell.style.background) }
      if cell.letter == '▒' { expect is_green(cell.style.color) }
      if land.landmark_at(square) is none { check.see([square], cell.style.background) }
    }
  }

  expect check.crops_seen() == 6 and check.greens > 0 and check.has_seen_damp()
}

test "at 256 colors, a tree in a gauge is green" {
  var state = App { ..with_first_corner_noted(), scheme: :flat }
  cells = rounded_to_256(type_keys(edit state, "g"))
  expect cells.pixel(66, 11) is some(color) and is_green(color)
}

test "a peg and the noted landmarks are drawn on their own squares" {
  var state = with_first_corner_noted()
  _ = type_keys(edit state, walk_to_corner + "p")
  cells = Cells.of(type_keys(edit state, "jjl"))
  shown = squares_shown(state)
  expect shown.filter(square => cells_of(cells, state, square)[0].letter == 'P')
    == [state.crosshair]

  noted = state.game.notes[0].lines().flat_map(line => [line.near.at, line.far.at])
  lit = shown.filter(
    square => cells_of(cells, state, square)[0].style.background == palette.sighted.color()
  )
  expect Set.of(lit) == Set.of(noted.filter(square => shown.has(square))) and lit.size >= 2
}

test "the header says where the player is" {
  (keys, place, time) = each(
    ("", "On rough grass", "9:00"),
    ("j", "Below Church Tower", "9:01"),
    ("hhh", "In a hedge", "9:07"),
    ("bHHHHhhhKKg", "Wading in a pond", "9:33"),
  )
  var state = playing()
  header = copy type_keys(edit state, keys).text().lines()[0]
  expect header.starts_with(" Parish 1   {place}  ") and header.contains("   {time}, dusk in")
}
