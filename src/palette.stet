// The colors of the parish as the summer goes on.
import extra/tui { Color, Style }
import ./crops { Crop, Mark, Week }
import ./game { Game }
import ./grid { Point }

// Each part is from 0 to 255.
pub data Rgb { red: F64, green: F64, blue: F64 }

pub fn hex(code: Int) -> Rgb {
  Rgb { red: F64(code >> 16), green: F64((code >> 8) & 0xff), blue: F64(code & 0xff) }
}

// Goes `amount` of the way to `other`, from 0 to 1.
pub fn Rgb.toward(self, other: Rgb, amount: F64) -> Rgb {
  Rgb {
    red: @red + (other.red - @red) * amount,
    green: @green + (other.green - @green) * amount,
    blue: @blue + (other.blue - @blue) * amount,
  }
}

pub fn Rgb.darker(self, amount: F64) -> Rgb { @toward(black, amount) }

pub fn Rgb.color(self) -> Color { :rgb(channel(@red), channel(@green), channel(@blue)) }

fn channel(value: F64) -> u8 { u8(value.round().to_int_clamped(0, 255)) }

// A terminal with 256 colors shows the nearest that it has. That turns faint shading into blotches,
// and a dull green into gray, so the flat scheme has no shading and uses the terminal's own colors.
// With fewer colors than that, pictures are drawn in letters.
pub table Scheme | has_color: Bool | hedge: Rgb    | foliage: Rgb  | bark: Rgb     | shading: F64 {
  true_color     | true            | hex(0x35492a) | hex(0x1f3d24) | hex(0x4a3420) | 1.0
  flat           | true            | hex(0x5f8700) | hex(0x005f00) | hex(0x5f5f00) | 0.0
  letters        | false           | hex(0x35492a) | hex(0x1f3d24) | hex(0x4a3420) | 1.0
}

// Leaves true color as it is. For the flat scheme, it's the nearest in the terminal's color cube.
pub fn Scheme.fit(self, color: Rgb) -> Rgb {
  if self is not :flat { return color }
  Rgb { red: cube_level(color.red), green: cube_level(color.green), blue: cube_level(color.blue) }
}

fn cube_level(value: F64) -> F64 {
  if value < 47.5 {
    0.0
  } else {
    95.0 + 40.0 * ((value - 95.0) / 40.0).round().clamp(0.0, 4.0)
  }
}

pub const black = hex(0x000000)
pub const white = hex(0xffffff)
pub const woods = hex(0x465c3c)
pub const peg = hex(0xe0301e)
pub const sighted = hex(0x30e0ff)

const water = hex(0x4f8fbf)
pub const turf = hex(0x86a86a)
const track = hex(0x9a8058)
const rushes = hex(0x4f8a72)
const flat_damp = hex(0x5fafaf)

pub const plain = Style {}
pub const faint = Style { dim: true }
pub const heading = Style { color: :yellow, bold: true }
pub const good = Style { color: :green, bold: true }

// Black lettering on a patch of color.
pub fn label(paper: Rgb) -> Style { Style { color: black.color(), background: paper.color() } }

// A crop's color before and after it ripens.
table shades(crop: Crop) -> (Int, Int) {
  :barley  => (0x9fb04e, 0xdcbf6a)
  :peas    => (0x6fa858, 0xa9a568)
  :wheat   => (0x7fa545, 0xcfa040)
  :oats    => (0x80ad7c, 0xc9bd8c)
  :beet    => (0x5c9c4a, 0x86a444)
  :pasture => (0x6c9450, 0x8c9a58)
}

// A crop is just turning in the week that it shows marks, and is ripe two weeks later.
pub fn crop_color(crop: Crop, week: Week, scheme: Scheme) -> Rgb {
  (young, ripe) = shades(crop)
  weeks_ripening = week - (crop.week else crops.last_week - 1)
  scheme.fit(hex(young).toward(hex(ripe), (0.2 + 0.4 * F64(weeks_ripening)).clamp(0.0, 1.0)))
}

// Flat damp is one bluish patch, since rings of darker shades would look like a ring ditch.
fn dampened(dry: Rgb, current: Game, square: Point, scheme: Scheme) -> Rgb {
  match scheme {
    :true_color | :letters => dry.toward(rushes, F64(current.land().dampness_at(square)) / 90.0)
    :flat => if current.is_damp(square) { dry.toward(flat_damp, 0.55) } else { dry }
  }
}

// What a mark looks like, in a crop of this color.
pub fn mark_color(mark: Mark, crop: Rgb, scheme: Scheme) -> Rgb {
  match (scheme, mark) {
    (:true_color | :letters, :pale) => crop.toward(hex(0xfff3bd), 0.9)
    (:true_color | :letters, :green) => crop.toward(hex(0x17753a), 0.9)
    (:flat, :pale) => hex(0xffffaf)
    (:flat, :green) => hex(0x00875f)
  }
}

// What a square looks like without any mark.
pub fn ground_color(current: Game, square: Point, scheme: Scheme) -> Rgb {
  base = match current.land().cover_at(square) {
    :crop(crop) => dampened(crop_color(crop, current.week, scheme), current, square, scheme)
    :hedge => scheme.hedge
    :gate => track
    :pond => water
    :hill => turf
  }

  scheme.fit(base.darker(0.05 * scheme.shading * speckle(square)))
}

// A fixed number from 0 to 1 for each square, which gives the ground some texture.
pub fn speckle(square: Point) -> F64 {
  mixed = (u32.wrap(square.x) *% 0x9e3779b1) ^ (u32.wrap(square.y) *% 0x85ebca6b)
  F64(((mixed ^ (mixed >> 15)) *% 0x2c1b3c6d) >> 24) / 255.0
}
