fn visible_count(game: Game) -> Int {
  grid.all_squares().count(square => game.visible_mark(square) is not none)
}

test "marks show from high ground, and vanish on the way down" {
  var game = Game.new(1), seen = 0
  for viewpoint in Viewpoint.all {
    game.climb(viewpoint)
    seen += visible_count(game)
    game.descend()
    expect visible_count(game) == 0
  }

  expect seen > 0
}

test "a step takes a minute, and five through a hedge" {
  var game = Game.new(1)
  hedge = grid.all_squares().first_where(square => {
    square.y > 20
      and square.x > 0
      and game.land().cover_at(square) is :hedge
      and game.land().cover_at(square.plus(Heading.west.forward())) is :crop(_)
  }) else panic("no hedge")

  game.walk_to(hedge)
  before = game.minutes_left
  game.step(:west)
  expect game.minutes_left == before - 1
  game.step(:east)
  expect game.minutes_left == before - 6 and game.at == hedge
}

test "the player can't leave the parish, or step off a tower" {
  var game = Game.new(1)
  game.climb(:church)
  expect game.step(:north) fails :up_high
  game.walk_to(Point { x: 0, y: 0 })
  expect game.step(each(Heading.north, Heading.west)) fails :boundary
}

test "daylight runs out, and comes back next week" {
  var game = Game.new(1)
  for minute in 0..day_minutes {
    game.step(if minute % 2 == 0 { :south } else { :north })
  }

  expect game.minutes_left == 0
  expect game.step(:south) fails :no_daylight
  expect game.climb(:church) fails :no_daylight
  game.wait_a_week()
  expect game.week == 2 and game.minutes_left == day_minutes
}

test "the harvest comes after the sixth week" {
  var game = Game.new(1)
  for _ in 0..5 { game.wait_a_week() }
  expect game.week == 6 and game.ending is none
  game.wait_a_week()
  expect game.ending == :harvested
  expect game.step(:north) fails :game_over
}

// Climbs the first viewpoint that offers a line through a corner.
fn first_line(edit game: Game) -> Alignment {
  for viewpoint in Viewpoint.all {
    game.climb(viewpoint)
    for corner in game.parish.villa.corners() {
      if game.lines_through(corner).first() is some(line) { return line }
    }
  }

  panic("no corner has a line in the first week")
}

test "a line is noted once, and sketches only marks that show" {
  var game = Game.new(1)
  line = first_line(edit game)
  before = game.minutes_left
  expect game.note(line) == 0 and game.minutes_left == before - 10
  expect game.note(line) fails :already_noted
  expect game.sketch.get(line.mark) == :pale
  expect game.sketch.all((square, mark) => game.visible_mark(square) == mark)
}

test "a line can't be noted from the ground, or after its week" {
  var game = Game.new(1)
  line = first_line(edit game)
  if each(true, false) { game.descend() } else { game.wait_a_week() }
  expect game.note(line) fails :not_in_line
}

test "there are twelve pegs, and one that's pulled up can be used again" {
  var game = Game.new(1)
  for _ in 0..12 {
    game.step(:north)
    game.toggle_peg()
  }

  game.step(:north)
  expect game.toggle_peg() fails :no_pegs
  game.step(:south)
  game.toggle_peg()
  game.step(:north)
  game.toggle_peg()
  expect game.pegs.size == 12 and game.pegs.has(game.at)
}

test "there's one trench, and none after the harvest" {
  var game = Game.new(1)
  expect game.score() is none and game.revealed() is none
  if each(true, false) {
    game.dig()
  } else {
    for _ in 0..6 { game.wait_a_week() }
  }

  expect game.dig() fails :game_over
  expect game.score()?.total() == 0
}

test "a trench that's one square out finds two thirds of the mosaic" {
  var game = Game.new(1)
  game.walk_to(game.parish.villa.mosaic().center().plus(each(Heading.all).forward()))
  game.dig()
  expect game.score()?.for_trench() == 6 * 40 + 3 * 5
}

fn trench_points(center: Point) -> Int? {
  var game = Game.new(1)
  game.walk_to(center)
  game.dig()
  game.score()?.total()
}

test "a trench earns 10 for each square of wall, 5 for floor and 2 for ditch" {
  house = Game.new(1).parish.villa
  yard = house.yard()
  expect trench_points(house.corners()[0]) == 3 * 10 + 5
  expect trench_points(Point { x: yard.left, y: yard.top }) == 3 * 2
}

fn step_to(edit game: Game, to: Point) {
  while game.at != to {
    game.step(
      Heading.all.min_by(heading => game.at.plus(heading.forward()).steps_to(to)) else :north
    )
  }
}

// Starts at the near landmark, and backs along the first line until the second closes. It doesn't
// look at where the mark is.
fn walk_the_lines(edit game: Game, note: Note) {
  direction = note.first.direction()
  parts = direction.x.gcd(direction.y)
  back = Point { x: -direction.x / parts, y: -direction.y / parts }
  game.walk_to(note.first.near.at)
  while not note.is_fixed_at(game.at) { step_to(edit game, game.at.plus(back)) }
}

fn next_line(game: Game, corner: Point) -> Alignment? {
  index = game.find_note(corner) else return game.lines_through(corner).first()
  note = game.notes[index]
  if note.second is not none { return none }
  game.lines_through(corner).first_where(line => not note.has(line))
}

// Climbs all four viewpoints, as a player who didn't know where to look would, and notes corners.
fn survey(edit game: Game) {
  for viewpoint in [Viewpoint.church, Viewpoint.knoll, Viewpoint.beacon, Viewpoint.windmill] {
    game.climb(viewpoint)
    for corner in game.parish.villa.corners() {
      while next_line(game, corner) is some(line) { _ = game.note(line) }
    }
  }
}

// Pegs the marks that have been fixed, for as long as the daylight lasts.
fn peg_out(edit game: Game) {
  for note in copy game.notes {
    if note.second is none or game.pegs.has(note.mark()) { continue }
    (walk_the_lines(edit game, note)) catch :no_daylight { return }
    game.toggle_peg() catch :no_daylight { return }
  }
}

fn plotted_squares(game: Game) -> Set<Point> {
  Set.of(grid.all_squares().filter(square => game.plotted(square) is not none))
}

fn sketched_near(game: Game, centers: [Point]) -> Set<Point> {
  Set.of(game.sketch.keys()
    .filter(square => { centers.any(center => Rect.around(center, 7).has(square)) }))
}

test "a mark with one line plots nothing, even with a peg on it" {
  var game = Game.new(1)
  line = first_line(edit game)
  _ = game.note(line)
  game.walk_to(line.mark)
  game.toggle_peg()
  expect plotted_squares(game).is_empty()
}

test "each pegged mark plots all weeks' sketches around it, until its own peg is pulled up" {
  var game = Game.new(each(1..=5))
  for _ in 1..crops.last_week {
    survey(edit game)
    peg_out(edit game)
    game.wait_a_week()
  }

  expect game.pegs.size >= 6
  while game.pegs.first() is some(oldest) {
    expect plotted_squares(game) == sketched_near(game, game.pegs)
    game.walk_to(oldest)
    game.toggle_peg()
  }

  // A peg that's a pace out doesn't do.
  game.walk_to(game.at.plus(Point { x: 1, y: 0 }))
  game.toggle_peg()
  expect plotted_squares(game).is_empty()
}

// This makes only the moves that keys do. summer.tests plays by the screen too, which is slower.
test "a careful player can get every point before the harvest" {
  var game = Game.new(each(1..=60))
  corners = game.parish.villa.corners()
  for _ in 1..crops.last_week {
    survey(edit game)
    peg_out(edit game)
    game.wait_a_week()
  }

  peg_out(edit game)
  game.descend()

  // A corner that never showed is where the walls from the pegs on either side of it meet.
  for i, corner in corners {
    if game.pegs.has(corner) { continue }
    (before, after) = (corners[(i + 11) % 12], corners[(i + 1) % 12])
    expect game.pegs.has(before) and game.pegs.has(after)
    expect corner == Point { x: before.x, y: after.y }
      or corner == Point { x: after.x, y: before.y }
    step_to(edit game, corner)
    game.toggle_peg()
  }

  step_to(edit game, game.parish.villa.mosaic().center())
  game.dig()
  expect game.score()?.total() == score.best_total
}
