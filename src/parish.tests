// Rule 1 of NOTES.md, written out apart from the game's own tables.
fn expected_mark(parish: Parish, square: Point, week: Week) -> Mark? {
  limit = match (parish.land.cover_at(square), week) {
    (:crop(:barley), 1) => 50
    (:crop(:peas), 2) => 48
    (:crop(:wheat), 3) => 44
    (:crop(:oats), 4) => 42
    (:crop(:beet), 5) => 38
    else => return none
  }

  rain = [30, 26, 22, 18, 14][week - 1] + if week == parish.weather.storm_week { 14 } else { 0 }
  if rain + parish.land.dampness_at(square) >= limit { return none }
  match parish.remains_at(square) {
    :wall => :pale
    :ditch => :green
    else => none
  }
}

test "every square shows what its remains, crop and moisture call for, in every week" {
  parish = Parish.generate(each(1..=5))
  for week in 1..=crops.last_week {
    for square in grid.all_squares() {
      expect parish.mark_at(square, week) == expected_mark(parish, square, week)
    }
  }
}

test "damp ground hides some walls that would otherwise show" {
  expect List.filled_by(10, number => Parish.generate(number)).any(parish => {
    parish.villa.yard().squares().any(square => {
      parish.remains_at(square) is :wall
        and parish.land.cover_at(square) is :crop(crop)
        and crop is not :pasture
        and parish.week_showing(square) is none
    })
  })
}

test "a number always gives the same parish, and another number another" {
  expect Parish.generate(7) == Parish.generate(7)
  expect Parish.generate(7).villa != Parish.generate(8).villa
}

test "the extreme numbers give parishes too" {
  expect Parish.generate(each(0, -1, Int.min_value(), Int.max_value())).is_fair()
}

test "the first week never shows the whole dining room" {
  parish = Parish.generate(each(1..=30))
  room = parish.villa.dining_room()
  expect room.squares()
    .any(square => room.has_on_edge(square) and parish.mark_at(square, 1) is none)
}

test "ring ditches never cut into the villa's yard" {
  parish = Parish.generate(each(1..=10))
  for square in parish.villa.yard().squares() {
    expect parish.remains_at(square) == parish.villa.remains_at(square)
  }
}

test "enough proposals are fair that a game starts at once" {
  var rng = random.new(1)
  expect List.filled_by(100, _ => Parish.propose(edit rng)).count(parish => parish.is_fair()) >= 10
}

test "ring ditches lie outside the yard, and show as green marks" {
  expect List.filled_by(5, number => Parish.generate(number)).any(parish => {
    grid.all_squares().any(square => {
      not parish.villa.yard().has(square) and parish.mark_at(square, 1) == :green
    })
  })
}

test "the storm comes in a week from 2 to 5" {
  var rng = random.new(1)
  weeks = List.filled_by(40, _ => Int(Parish.propose(edit rng).weather.storm_week))
  expect Set.of(weeks) == Set.of([2, 3, 4, 5])
}

// The weeks in which a square's mark can be made out from some viewpoint.
fn weeks_seen(parish: Parish, square: Point) -> List<Int> {
  if not Viewpoint.all.any(viewpoint => parish.land.is_in_sight(viewpoint, square)) { return [] }
  List.filled_by(6, i => i + 1).filter(week => expected_mark(parish, square, week) is not none)
}

// This doesn't call `is_fair`, which is all that the claim on `generate` knows of fairness.
test "each parish leaves something to find, to come back for and to work out" {
  parish = Parish.generate(each(1..=60))
  weeks = parish.villa.corners().map(corner => weeks_seen(parish, corner))
  expect weeks.count(seen => seen.has(1)) >= 2
  expect Set.of(weeks.flat_map(seen => seen)).size >= 3
  expect weeks.any(seen => seen.is_empty())
  for i, seen in weeks {
    expect not (seen.is_empty() and weeks[(i + 1) % 12].is_empty())
  }

  dining = parish.villa.dining_room()
  expect dining.corners().count(corner => weeks_seen(parish, corner).has(1)) <= 2
}

// A checksum of where a parish's corners and mosaic are, and of every mark and its lines.
fn fingerprint(number: Int) -> u32 {
  parish = Parish.generate(number)
  var facts = "{parish.villa.corners()} {parish.villa.mosaic()}", sum: u32 = 0
  for square in grid.all_squares() {
    week = parish.week_showing(square) else continue
    facts.add("{square} {week} {parish.remains_at(square)}")
    for line in Viewpoint.all.flat_map(viewpoint => parish.lines_from(viewpoint, square)) {
      facts.add("{line.near} {line.far}")
    }
  }

  for byte in facts.bytes { sum = sum *% 31 +% u32(byte) }
  sum
}

// Players pass parishes on by number, so these must never change.
test fingerprint {
  1      => 452084688
  145    => 3555087816
  3684   => 2088861173
  99_999 => 271243496
}
