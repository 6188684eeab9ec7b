// A whole parish, above and below ground, made from its number.
import random { Rng }
import ./alignment { Alignment }
import ./crops { Mark, Weather, Week }
import ./grid { Heading, Point, Rect }
import ./land { Land, Viewpoint }
import ./villa { Remains, Villa }

const ring_ditch_count = 3
const ring_ditch_radius = 4

pub type Parish {
  pub readonly land: Land,
  pub readonly villa: Villa,
  pub readonly weather: Weather,
  // The centers of plowed-out burial mounds, which have nothing to do with the villa.
  ring_ditches: List<Point>,
}

pub fn Parish.remains_at(self, square: Point) -> Remains {
  if @ring_ditches.any(center => is_on_ring(center, square)) { return :ditch }
  @villa.remains_at(square)
}

fn is_on_ring(center: Point, square: Point) -> Bool {
  (center.squared_distance(square) - ring_ditch_radius * ring_ditch_radius).abs() <= 3
}

pub fn Parish.moisture_at(self, square: Point, week: Week) -> Int {
  @weather.moisture(week) + @land.dampness_at(square)
}

pub fn Parish.mark_at(self, square: Point, week: Week) -> Mark? {
  spec is_showing = @land.cover_at(square) is :crop(sown)
    and sown.week == week
    and @moisture_at(square, week) < sown.thirsty_below
  claim (result == :pale) == (is_showing and @remains_at(square) is :wall)
  claim (result == :green) == (is_showing and @remains_at(square) is :ditch)

  :crop(crop) = @land.cover_at(square) else return none
  crops.mark_over(@remains_at(square), crop, week, @moisture_at(square, week))
}

// The week of the storm, once it has come.
pub spec fn Parish.storm_by(self, today: Week) -> Week? {
  if today >= @weather.storm_week { @weather.storm_week } else { none }
}

// Whether the soil is too wet for a wall to show in its crop's own week. A storm that's still to
// come doesn't count.
pub fn Parish.is_damp(self, square: Point, today: Week) -> Bool {
  spec cover = @land.cover_at(square)
  claim if cover is :crop(sown) and sown.week is some(own_week) {
    soil = if @storm_by(today) == own_week {
      @weather.moisture(own_week)
    } else {
      crops.usual_moisture(own_week)
    }

    result == (crops.mark_over(:wall, sown, own_week, soil + @land.dampness_at(square)) is none)
  } else {
    not result
  }

  // Nobody gives up on ground that would show a mark, or takes a hidden wall for empty ground.
  claim if result {
    every any_week: Week { @mark_at(square, any_week) is none }
  }

  claim if not result and cover is :crop(sown) and sown.week == today {
    (@mark_at(square, today) is none) == (@remains_at(square) is not :wall | :ditch)
  }

  :crop(crop) = @land.cover_at(square) else return false
  week = crop.week else return false
  has_storm_come = today >= @weather.storm_week
  moisture = if has_storm_come { @weather.moisture(week) } else { crops.usual_moisture(week) }
  moisture + @land.dampness_at(square) >= crop.thirsty_below
}

// What's called damp gives away nothing that's buried, and no storm that's still to come.
pub proof fn damp_hides_the_rest(a: Parish, b: Parish, square: Point, today: Week) {
  require square.is_in_parish(), identical(a.land, b.land), a.storm_by(today) == b.storm_by(today)

  claim a.is_damp(square, today) == b.is_damp(square, today)
}

// The week in which a square shows a mark, if it ever does.
pub fn Parish.week_showing(self, square: Point) -> Week? {
  :crop(crop) = @land.cover_at(square) else return none
  week = try crop.week
  if @mark_at(square, week) is none { none } else { week }
}

pub fn Parish.lines_from(self, viewpoint: Viewpoint, mark: Point) -> List<Alignment> {
  if not @land.is_in_sight(viewpoint, mark) { return [] }
  alignment.find(@land.landmarks, mark, viewpoint.facing)
}

// Parishes are drawn until one is fair, which takes a few tries.
pub fn Parish.generate(number: Int) -> Parish {
  claim result.is_fair()

  var rng = random.new(number)
  loop {
    parish = Parish.propose(edit rng)
    if parish.is_fair() { return parish }
  }
}

fn Parish.propose(edit rng: Rng) -> Parish {
  heart = land.random_square(edit rng, 20)
  villa = Villa.generate(edit rng, heart)
  var parish = Parish {
    land: Land.generate(edit rng, heart),
    weather: Weather { storm_week: rng.between(2, crops.last_week - 1) },
    ring_ditches: place_ring_ditches(edit rng, villa.yard()),
    villa,
  }

  for corner in parish.villa.corners() {
    if parish.week_showing(corner) is none { continue }
    for facing in [Heading.north, Heading.east] { parish.provide_line(edit rng, corner, facing) }
  }

  parish
}

fn place_ring_ditches(edit rng: Rng, yard: Rect) -> List<Point> {
  List
    .filled_by(ring_ditch_count, _ => land.random_square(edit rng, ring_ditch_radius + 2))
    .filter(center => not yard.grown(ring_ditch_radius + 1).has(center))
}

// Exact alignments are rare by chance, so if a corner has none that runs this way, the fewest trees
// that make one are planted. They go in hedges where they can.
fn Parish.provide_line(edit self, edit rng: Rng, corner: Point, facing: Heading) {
  if not alignment.find(@land.landmarks, corner, facing).is_empty() { return }

  var steps = Rect.around(Point { x: 0, y: 0 }, 4).squares()
  steps.retain(step => step.x.gcd(step.y) == 1 and not alignment.can_judge(step, across(facing)))
  rng.shuffle(edit steps)
  pairs = steps.map(step => @best_spots(corner, step)).filter(spots => spots.size == 2)
  best = pairs.min_by(spots => spots.sum(spot => @planting_cost(spot))) else return
  for spot in best { @land.plant_tree(spot) }
}

fn across(facing: Heading) -> Heading {
  if facing is :north | :south { :east } else { :north }
}

// Up to two squares for landmarks, at multiples of `step` from the corner.
fn Parish.best_spots(self, corner: Point, step: Point) -> List<Point> {
  candidates = List
    .filled_by(alignment.reach, i => corner.plus(step.times(i + 1)))
    .filter(spot => spot.is_within(alignment.reach, corner) and @can_hold_landmark(spot))
    .sorted_by(spot => @planting_cost(spot))
  first = candidates.first() else return []
  second = candidates.first_where(spot => spot.squares_to(first) >= 3) else return [first]
  [first, second]
}

// A new tree is kept off the villa, where it would hide the marks.
fn Parish.can_hold_landmark(self, spot: Point) -> Bool {
  if not spot.is_in_parish() or @land.cover_at(spot) is :pond | :hill { return false }
  @land.landmark_at(spot) is not none or not @villa.yard().grown(-2).has(spot)
}

fn Parish.planting_cost(self, spot: Point) -> Int {
  if @land.landmark_at(spot) is not none {
    0
  } else if @land.cover_at(spot) is :hedge {
    2
  } else {
    3
  }
}

// Whether a square shows in some week, and has two crossing lines that can be noted then.
pub fn Parish.can_be_fixed(self, square: Point) -> Bool {
  lines = Viewpoint.all.flat_map(viewpoint => @lines_from(viewpoint, square))
  @week_showing(square) is not none and lines.any(line => line.crosses(lines[0]))
}

// Every corner that shows can be fixed, and any other is at the end of two straight walls from
// corners that do. There's something to find in the first week, something to come back for, and
// something to work out. The first week doesn't give the dining room away, but the whole summer
// leaves no room's size or place to a guess.
pub fn Parish.is_fair(self) -> Bool {
  claim if result {
    every i in 0..12 {
      @can_be_fixed(@villa.corners()[i]) or @can_be_fixed(@villa.corners()[(i + 1) % 12])
    }
  }

  corners = @villa.corners()
  weeks = corners.map(corner => @week_showing(corner))
  for i, corner in corners {
    if weeks[i] is none and weeks[(i + 1) % corners.size] is none { return false }
    if weeks[i] is not none and not @can_be_fixed(corner) { return false }
  }

  weeks.count(week => week == 1) >= 2
    and Set.of(weeks.filter_map(week => week)).size >= 3
    and weeks.any(week => week is none)
    and @villa.dining_room().corners().count(corner => @week_showing(corner) == 1) <= 2
    and @villa.yard().squares().all(square => @is_believable(square))
    and @villa.near_misses().all(other => @can_rule_out(other))
}

// Whether some square of the yard would show differently, if `other` were buried here instead.
fn Parish.can_rule_out(self, other: Villa) -> Bool {
  imagined = Parish { ..self, villa: other }
  @villa.yard().squares().any(square => imagined.week_showing(square) != @week_showing(square))
}

// The house isn't under a pond or a hill.
fn Parish.is_believable(self, square: Point) -> Bool {
  if not square.is_in_parish() { return false }
  @land.cover_at(square) is not :pond | :hill or @villa.remains_at(square) is :nothing | :ditch
}
