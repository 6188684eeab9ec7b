// Judging colors as a player would. This doesn't ask the palette, which might be wrong.
import extra/tui { Color }
import ../app { App }
import ../crops { Crop }
import ../grid { Point }
import ../parish { Parish }
import ./damp { would_hide_wall }

// The red, green and blue that xterm shows for a color.
pub fn parts_of(color: Color) -> (Int, Int, Int) {
  levels = [0, 95, 135, 175, 215, 255]
  match color {
    :rgb(red, green, blue) => (red, green, blue)
    :numbered(number) if number >= 232 => {
      gray = 8 + 10 * (Int(number) - 232)
      (gray, gray, gray)
    }
    :numbered(number) if number >= 16 => {
      index = Int(number) - 16
      (levels[index / 36], levels[index / 6 % 6], levels[index % 6])
    }
    else => panic("{color} depends on the terminal's theme")
  }
}

// From 0 to 255.
pub fn brightness(color: Color) -> Int {
  (red, green, blue) = parts_of(color)
  (30 * red + 59 * green + 11 * blue) / 100
}

pub fn is_green(color: Color) -> Bool {
  (red, green, blue) = parts_of(color)
  green >= max(red, blue) + 30
}

// Pink has as much blue as green.
pub fn is_brown(color: Color) -> Bool {
  (red, green, blue) = parts_of(color)
  red > green and green >= blue + 30 and brightness(color) < 128
}

pub fn is_blue(color: Color) -> Bool {
  (red, green, blue) = parts_of(color)
  blue >= max(red, green) + 60
}

// Checks each color that's seen in one week against those that came before it.
pub type ColorCheck {
  site: Parish,
  week: Int,
  dry_crops: Map<Crop, Color> = Map(),
  damp_crops: Map<Crop, Color> = Map(),
  pub readonly greens: Int = 0,
}

pub fn ColorCheck.new(state: App) -> ColorCheck {
  ColorCheck { site: Parish.generate(state.game.number), week: state.game.week }
}

// A crop that has no mark is one color wherever it's dry, and a bluer one wherever it would hide a
// wall. Hedges and woods are green.
pub fn ColorCheck.see(edit self, squares: [Point], color: Color) {
  [first, ..] = squares else return
  if squares.all(square => not square.is_in_parish() or @site.land.cover_at(square) is :hedge) {
    expect is_green(color)
    @greens += 1
  } else if squares.all(square => square.is_in_parish()) {
    :crop(crop) = @site.land.cover_at(first) else return
    if squares.any(square => @site.land.cover_at(square) != :crop(crop)) { return }
    damp_squares = squares.count(square => would_hide_wall(@site, square, @week))
    if damp_squares == 0 { expect @dry_crops.get_or_insert(crop, color) == color }
    if damp_squares == squares.size { expect @damp_crops.get_or_insert(crop, color) == color }
    if @dry_crops.get(crop) is some(dry) and @damp_crops.get(crop) is some(damp) {
      expect parts_of(damp).2 > parts_of(dry).2
    }
  }
}

pub fn ColorCheck.crops_seen(self) -> Int { @dry_crops.size }

pub fn ColorCheck.has_seen_damp(self) -> Bool { not @damp_crops.is_empty() }
