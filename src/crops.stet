// The crops, the summer's weather, and the rule that turns buried remains into marks.
import ./villa { Remains }

// Nothing shows in the last week, which is left for pegging out and digging.
pub const last_week = 6

pub type Week = Int where 1 <= it <= last_week

// A crop shows marks in its week, where the soil's moisture is below `thirsty_below`.
pub table Crop | title: Str | week: Week? | thirsty_below: Int {
  barley       | "barley"   | 1           | 50
  peas         | "peas"     | 2           | 48
  wheat        | "wheat"    | 3           | 44
  oats         | "oats"     | 4           | 42
  beet         | "beet"     | 5           | 38
  pasture      | "pasture"  | none        | 0
}

pub fn turning_in(week: Week) -> Crop? { Crop.all.first_where(crop => crop.week == week) }

pub type Mark = pale | green

// The soil dries out week by week, apart from one week's thunderstorm.
pub data Weather { storm_week: Week }

const storm_moisture = 14

// The moisture of well-drained soil in a week with no storm. Ground near a pond has more.
pub fn usual_moisture(week: Week) -> Int { 34 - 4 * week }

pub fn Weather.moisture(self, week: Week) -> Int {
  usual_moisture(week) + if week == @storm_week { storm_moisture } else { 0 }
}

pub fn mark_over(remains: Remains, crop: Crop, week: Week, moisture: Int) -> Mark? {
  spec is_showing = crop.week == week and moisture < crop.thirsty_below
  claim (result == :pale) == (remains is :wall and is_showing)
  claim (result == :green) == (remains is :ditch and is_showing)

  // Nobody is sent to peg out empty ground, and the mosaic never gives itself away.
  claim if remains is :nothing | :floor | :mosaic { result is none }

  if crop.week != week or moisture >= crop.thirsty_below { return none }
  match remains {
    :wall => :pale
    :ditch => :green
    :nothing | :floor | :mosaic => none
  }
}

// No two crops show in the same week.
claim every a: Crop {
  every b: Crop {
    if a != b and a.week is not none { a.week != b.week }
  }
}

expect mark_over(:wall, :barley, 1, 49) == :pale
expect mark_over(:ditch, :barley, 1, 49) == :green
expect mark_over(:wall, :barley, 1, 50) is none
expect mark_over(:wall, :barley, 2, 0) is none

test "on well-drained soil every crop but pasture shows in its week, even after the storm" {
  crop = each(Crop.all)
  week = crop.week else return
  expect mark_over(:wall, crop, week, Weather { storm_week: week }.moisture(week)) == :pale
}
