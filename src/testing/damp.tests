// The tests' own model of damp ground, which has to stay apart from `Parish.is_damp`.
import ../crops { Weather }
import ../grid { Point }
import ../parish { Parish }

// Whether a wall under this square's crop would fail to show in the crop's own week, going by the
// weather up to `today`.
pub fn would_hide_wall(site: Parish, square: Point, today: Int) -> Bool {
  :crop(crop) = site.land.cover_at(square) else return false
  week = crop.week else return false

  // No crop shows in week 6, so a storm then is as good as none.
  weather = if today >= site.weather.storm_week { site.weather } else { Weather { storm_week: 6 } }
  crops.mark_over(:wall, crop, week, weather.moisture(week) + site.land.dampness_at(square)) is none
}
