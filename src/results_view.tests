import random
import extra/tui { Color }
import ./app { App }
import ./grid { Heading, Rect }
import ./testing/cells { Cells, rounded_to_256, trench_pixels }
import ./testing/colors { is_brown }
import ./testing/games { first_peg, playing }
import ./testing/screen { type_keys }

test "the headline says what the trench found" {
  (walk, found, points) = each(
    ("jjj", "Only the silt of an old ditch.", "56 of 960 points: Rambler"),
    ("kkklll", "A plain Roman floor, but no mosaic.", "95 of 960 points: Rambler"),
    ("LllllKKKkk", "Part of a mosaic runs under the edge!", "305 of 960 points: Field walker"),
  )
  var state = playing()
  results = type_keys(edit state, first_peg + walk + "ty").text()
  expect results.contains(found) and results.contains(" {points}")
}

test "with the whole mosaic, the rank goes by how many corners are pegged" {
  (pegs, points) = each(
    (5, "610 of 960 points: Antiquary"),
    (6, "660 of 960 points: Surveyor"),
    (10, "860 of 960 points: Surveyor"),
    (11, "910 of 960 points: County archaeologist"),
  )
  var state = playing()
  house = Parish.generate(1).villa
  for corner in house.corners()[..pegs] {
    state.game.walk_to(corner)
    state.game.toggle_peg()
  }

  expect dig_at(state, house.mosaic().center()).text().contains(points)
}

test "the results show a corner's ~ and the peg one pace north of it" {
  var state = App { ..playing(), scheme: each(Scheme.true_color, Scheme.letters) }
  frame = type_keys(edit state, first_peg + "pkpKKKty")
  expect frame.text().contains("30 of 960 points")

  cells = Cells.of(frame)
  (column, row) = cells.find('~')
  expect column <= plan_columns
  if state.scheme is not :letters {
    expect cells.at(column, row - 1).style.color == palette.peg.color()
  } else {
    expect cells.at(column, row - 1).letter == '|'
  }
}

// Pegs these squares, waits for the harvest, and looks for every peg and every sign on the plan.
fn check_plan(number: Int, pegs: [Point]) {
  var state = playing(number)
  for peg in pegs {
    state.game.walk_to(peg)
    state.game.toggle_peg()
  }

  colors = Cells.of(type_keys(edit state, "wy".repeat(6)))
  state.scheme = :letters
  letters = Cells.of(type_keys(edit state, ""))
  house = (state.game.revealed() else panic("the game isn't over")).villa
  origin = house.yard().center().minus(Point { x: 20, y: 21 })
  for peg in pegs.filter(each => not house.corners().has(each)) {
    pixel = peg.minus(origin)
    expect colors.pixel(pixel.x, pixel.y) == palette.peg.color()
    expect letters.at(pixel.x, 1 + pixel.y / 2).letter == '|'
  }

  plan = Rect { left: 1, top: 1, right: plan_columns, bottom: 21 }.squares()
  signs = plan.filter(cell => letters.at(cell.x, cell.y).letter is '✓' | '~' | '?')
  expect signs.size == 12
  for corner in house.corners() {
    pixel = corner.minus(origin)
    own = Point { x: pixel.x, y: 1 + pixel.y / 2 }
    off = pegs.map(peg => peg.squares_to(corner)).min() else 3
    letter = if off == 0 { '✓' } else if off <= 2 { '~' } else { '?' }
    reach = if pegs.has(corner.plus(Point { x: 0, y: 1 - 2 * (pixel.y % 2) })) { 2 } else { 0 }
    expect signs.any(cell => {
      cell.squares_to(own) <= reach and letters.at(cell.x, cell.y).letter == letter
    })
  }
}

test "a peg that just missed is in its true place beside its corner's sign, on any side" {
  (number, miss) = (each(1, 2), each(Rect.around(Point { x: 0, y: 0 }, 1).squares()))
  check_plan(number, Parish.generate(number).villa.corners().map(corner => corner.plus(miss)))
}

test "with all twelve pegs crowded round one corner, every peg and every sign still shows" {
  number = each(1..=24)
  var rng = random.new(number)
  corner = Parish.generate(number).villa.corners()[number % 12]
  crowded = Rect { ..Rect.around(corner, 2), left: corner.x - 1, right: corner.x + 1 }
  check_plan(number, rng.sample(crowded.squares(), 12))
}

// The one color that the plan has for each kind of remains, at 256 colors.
fn plan_colors(site: Parish, number: Int) -> Map<Remains, Color> {
  var state = App { ..playing(number), scheme: :flat }, colors = Map<Remains, Color>()
  cells = rounded_to_256(type_keys(edit state, "wy".repeat(6)))
  origin = site.villa.yard().center().minus(Point { x: 20, y: 21 })
  for pixel in Rect { left: 1, top: 0, right: plan_columns, bottom: 41 }.squares() {
    color = cells.pixel(pixel.x, pixel.y) else continue
    expect colors.get_or_insert(site.remains_at(origin.plus(pixel)), color) == color
  }

  colors
}

// Digs here, and returns the results.
fn dig_at(take state: App, square: Point) -> Frame {
  state.game.walk_to(square)
  type_keys(edit state, "ty")
}

// The color of each pixel of the trench, counting from its own top left.
fn trench_colors(cells: Cells) -> Map<Point, Color> {
  corner = Point { x: trench_pixels.left, y: trench_pixels.top }
  Map.of(trench_pixels.squares(), pixel => {
    (pixel.minus(corner), cells.pixel(pixel.x, pixel.y) else panic("there's no trench"))
  })
}

test "at 256 colors, whatever a trench finds is flat, in its own color on the plan" {
  number = each(1..=3)
  (site, start) = (Parish.generate(number), App { ..playing(number), scheme: :flat })
  colors = plan_colors(site, number)
  expect Set.of(colors.values()).size == Remains.all.size
  expect colors.get(:nothing) is some(soil) and is_brown(soil)

  // These trenches run right across the yard, through the mosaic.
  var found = Set<Remains>()
  for center in site.villa.yard().squares().filter(each => each.y == site.villa.mosaic().top) {
    cells = rounded_to_256(dig_at(start, center))
    for pixel, color in trench_colors(cells) {
      remains = site.remains_at(center.plus(Point { x: pixel.x / 6 - 1, y: pixel.y / 6 - 1 }))
      if remains is not :mosaic { expect color == colors.get(remains) }
      found.add(remains)
    }
  }

  expect found == Set.of(Remains.all)
}

test "at 256 colors, the mosaic has its dolphin, with a color for each kind of tile" {
  center = Parish.generate(1).villa.mosaic().center()
  cells = rounded_to_256(dig_at(App { ..playing(), scheme: :flat }, center))
  var colors = Map<u8, Color>()
  for pixel, color in trench_colors(cells) {
    expect colors.get_or_insert(mosaic[pixel.y][pixel.x], color) == color
  }

  expect Set.of(colors.values()).size == 6
}

test "the results count the pegs and show the mosaic" {
  var state = playing()
  house = Parish.generate(1).villa
  for square in [house.corners()[0], house.corners()[1].plus(Heading.east.forward())] {
    state.game.walk_to(square)
    _ = type_keys(edit state, "p")
  }

  state.game.walk_to(house.mosaic().center())
  screen = type_keys(edit state, "tykp3").text()
  expect screen.contains("1 exact (✓), 1 near (~), 10 missed (?)")
  expect screen.contains("A dolphin") and screen.contains("440 of 960 points")
}

test "the results put each corner's sign where the walls turn" {
  var state = App { ..playing(), scheme: :letters }
  house = Parish.generate(1).villa
  exact = house.corners()[each(0, 7)]
  state.game.walk_to(exact)
  cells = Cells.of(type_keys(edit state, "p" + "wy".repeat(6)))
  (column, row) = cells.find('✓')

  // A cell is two squares high, and the pegged corner is in one of them.
  expect [0, 1].any(half => house.yard().squares().all(square => {
    offset = square.minus(exact)
    letter = cells.at(column + offset.x, row + (offset.y + half).floor_div(2)).letter
    if house.corners().has(square) {
      letter is '✓' | '?'
    } else {
      house.remains_at(square) is not :wall or letter is '#' | '✓' | '?'
    }
  }))
}
