import ./parish { Parish }
import ./testing/colors { ColorCheck, is_green }
import ./testing/games { first_peg, with_first_corner_noted }
import ./testing/seen { after, going_on }

test "on foot, marks that have been noted and sketched look like any other crop" {
  var state = with_first_corner_noted()
  state.game.walk_to(state.crosshair.plus(Point { x: 1, y: 1 }))
  seen = going_on(state, "", :true_color)
  site = Parish.generate(1)
  var marks = 0
  for square in seen.squares() {
    if square == state.game.at or site.land.landmark_at(square) is not none { continue }
    :crop(crop) = site.land.cover_at(square) else continue
    [left, right] = seen.cells_of(square)
    paper = palette.ground_color(state.game, square, :true_color)
    expect stalks(crop).has("{left.letter}{right.letter}")
    expect left.style == Style { color: paper.darker(0.25).color(), background: paper.color() }
    if state.game.sketch.has(square) { marks += 1 }
  }

  expect marks > 20
}

test "at 256 colors on foot, crops are flat, and hedges, trees and woods are green" {
  var state = after("wy".repeat(each(0..6))).state
  var check = ColorCheck.new(state)
  land = copy state.game.land()
  for (x, y) in [(8, 8), (40, 10), (75, 30), (45, 40), (10, 56)] {
    state.game.walk_to(Point { x, y })
    seen = going_on(state, "", :flat)
    for square in seen.squares() {
      if square == state.game.at { continue }
      [cell, _] = seen.cells_of(square)
      if cell.letter is '♣' | '♠' | '▒' { expect is_green(cell.style.background) }
      if cell.letter == '▒' { expect is_green(cell.style.color) }
      if land.landmark_at(square) is none { check.see([square], cell.style.background) }
    }
  }

  expect check.crops_seen() == 6 and check.greens > 0 and check.has_seen_damp()
}

test "at 256 colors, a tree in a gauge is green" {
  cells = going_on(with_first_corner_noted(), "g", :flat).cells
  expect cells.pixel(66, 11) is some(color) and is_green(color)
}

test "the player, a peg and the noted landmarks are drawn on their own squares" {
  seen = after(first_peg + "jjl", :true_color)
  (state, shown) = (seen.state, seen.squares())
  expect shown.filter(square => seen.cells_of(square)[0].letter == '@') == [state.game.at]
  expect shown.filter(square => seen.cells_of(square)[0].letter == 'P') == [state.crosshair]

  noted = state.game.notes[0].lines().flat_map(line => [line.near.at, line.far.at])
  lit = shown.filter(square => seen.cells_of(square)[0].style.background == palette.sighted.color())
  expect Set.of(lit) == Set.of(noted.filter(square => shown.has(square))) and lit.size >= 2
}

test "the header says where the player is" {
  (keys, place, time) = each(
    ("", "On rough grass", "9:00"),
    ("j", "Below Church Tower", "9:01"),
    ("hhh", "In a hedge", "9:07"),
    ("bHHHHhhhKKg", "Wading in a pond", "9:33"),
  )
  header = copy after(keys, :true_color).text.lines()[0]
  expect header.starts_with(" Parish 1   {place}  ") and header.contains("   {time}, dusk in")
}
