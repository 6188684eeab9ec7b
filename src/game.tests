fn visible_count(game: Game) -> Int {
  grid.all_squares().count(square => game.visible_mark(square) is not none)
}

test "marks show from high ground, and vanish on the way down" {
  var game = Game.new(1), seen = 0
  for viewpoint in Viewpoint.all {
    game.climb(viewpoint)
    seen += visible_count(game)
    game.descend()
    expect visible_count(game) == 0
  }

  expect seen > 0
}

test "a step takes a minute, and five through a hedge" {
  var game = Game.new(1)
  hedge = grid.all_squares().first_where(square => {
    square.y > 20
      and square.x > 0
      and game.land().cover_at(square) is :hedge
      and game.land().cover_at(square.plus(Heading.west.forward())) is :crop(_)
  }) else panic("no hedge")

  game.walk_to(hedge)
  before = game.minutes_left
  game.step(:west)
  expect game.minutes_left == before - 1
  game.step(:east)
  expect game.minutes_left == before - 6 and game.at == hedge
}

test "the player can't leave the parish, or step off a tower" {
  var game = Game.new(1)
  game.climb(:church)
  expect game.step(:north) fails :up_high
  game.walk_to(Point { x: 0, y: 0 })
  expect game.step(each(Heading.north, Heading.west)) fails :boundary
}

test "daylight runs out, and comes back next week" {
  var game = Game.new(1)
  for minute in 0..day_minutes {
    game.step(if minute % 2 == 0 { :south } else { :north })
  }

  expect game.minutes_left == 0
  expect game.step(:south) fails :no_daylight
  expect game.climb(:church) fails :no_daylight
  game.wait_a_week()
  expect game.week == 2 and game.minutes_left == day_minutes
}

test "the harvest comes after the sixth week" {
  var game = Game.new(1)
  for _ in 0..5 { game.wait_a_week() }
  expect game.week == 6 and game.ending is none
  game.wait_a_week()
  expect game.ending == :harvested
  expect game.step(:north) fails :game_over
}
