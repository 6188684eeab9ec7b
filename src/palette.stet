// The colors of the parish as the summer goes on.
import extra/tui { Color, Style }
import ./crops { Crop, Week }
import ./grid { Point }
import ./land { Land }

// Each part is from 0 to 255.
pub data Rgb { red: F64, green: F64, blue: F64 }

pub fn hex(code: Int) -> Rgb {
  Rgb { red: F64(code >> 16), green: F64((code >> 8) & 0xff), blue: F64(code & 0xff) }
}

// Goes `amount` of the way to `other`, from 0 to 1.
pub fn Rgb.toward(self, other: Rgb, amount: F64) -> Rgb {
  Rgb {
    red: @red + (other.red - @red) * amount,
    green: @green + (other.green - @green) * amount,
    blue: @blue + (other.blue - @blue) * amount,
  }
}

pub fn Rgb.darker(self, amount: F64) -> Rgb { @toward(black, amount) }

pub fn Rgb.color(self) -> Color { :rgb(channel(@red), channel(@green), channel(@blue)) }

fn channel(value: F64) -> u8 { u8(value.round().to_int_clamped(0, 255)) }

pub const black = hex(0x000000)
pub const white = hex(0xffffff)
pub const hedge = hex(0x35492a)
pub const foliage = hex(0x1f3d24)
pub const woods = hex(0x465c3c)
pub const peg = hex(0xe0301e)
pub const sighted = hex(0x30e0ff)
pub const pale_mark = hex(0xfff3bd)
pub const green_mark = hex(0x17753a)

const water = hex(0x4f8fbf)
pub const turf = hex(0x86a86a)
const track = hex(0x9a8058)
const rushes = hex(0x4f8a72)

pub const plain = Style {}
pub const faint = Style { dim: true }
pub const heading = Style { color: :yellow, bold: true }
pub const good = Style { color: :green, bold: true }

// Black lettering on a patch of color.
pub fn label(paper: Rgb) -> Style { Style { color: black.color(), background: paper.color() } }

// A crop's color before and after it ripens.
table shades(crop: Crop) -> (Int, Int) {
  :barley  => (0x9fb04e, 0xdcbf6a)
  :peas    => (0x6fa858, 0xa9a568)
  :wheat   => (0x7fa545, 0xcfa040)
  :oats    => (0x80ad7c, 0xc9bd8c)
  :beet    => (0x5c9c4a, 0x86a444)
  :pasture => (0x6c9450, 0x8c9a58)
}

// A crop is just turning in the week that it shows marks, and is ripe two weeks later.
pub fn crop_color(crop: Crop, week: Week) -> Rgb {
  (young, ripe) = shades(crop)
  weeks_ripening = week - (crop.week else crops.last_week - 1)
  hex(young).toward(hex(ripe), (0.2 + 0.4 * F64(weeks_ripening)).clamp(0.0, 1.0))
}

// What a square looks like without any mark.
pub fn ground_color(land: Land, square: Point, week: Week) -> Rgb {
  base = match land.cover_at(square) {
    :crop(crop) => crop_color(crop, week).toward(rushes, F64(land.dampness_at(square)) / 90.0)
    :hedge => hedge
    :gate => track
    :pond => water
    :hill => turf
  }

  base.darker(0.05 * speckle(square))
}

// A fixed number from 0 to 1 for each square, which gives the ground some texture.
pub fn speckle(square: Point) -> F64 {
  mixed = (u32.wrap(square.x) *% 0x9e3779b1) ^ (u32.wrap(square.y) *% 0x85ebca6b)
  F64(((mixed ^ (mixed >> 15)) *% 0x2c1b3c6d) >> 24) / 255.0
}
