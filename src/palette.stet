// The three ways to draw, and the colors of the parish as the summer goes on. No other module
// picks a color by asking which scheme it is.
import extra/tui { Color, Style }
import ./crops { Crop, Mark, Week }
import ./game { Game }
import ./grid { Point }
import ./land { Cover }

// Each part is from 0 to 255.
pub data Rgb { red: F64, green: F64, blue: F64 }

pub fn hex(code: Int) -> Rgb {
  Rgb { red: F64(code >> 16), green: F64((code >> 8) & 0xff), blue: F64(code & 0xff) }
}

// Goes `amount` of the way to `other`, from 0 to 1.
pub fn Rgb.toward(self, other: Rgb, amount: F64) -> Rgb {
  Rgb {
    red: @red + (other.red - @red) * amount,
    green: @green + (other.green - @green) * amount,
    blue: @blue + (other.blue - @blue) * amount,
  }
}

pub fn Rgb.darker(self, amount: F64) -> Rgb { @toward(black, amount) }

pub fn Rgb.color(self) -> Color { :rgb(channel(@red), channel(@green), channel(@blue)) }

fn channel(value: F64) -> u8 { u8(value.round().to_int_clamped(0, 255)) }

// A terminal with 256 colors shows the nearest that it has, which turns faint shading into blotches
// and a dull green into gray. So the flat scheme differs from true color in three ways:
// - It has no shading, no speckle, and no blending at the edges of things.
// - It has its own `Paint`s, which are colors that the terminal has, and it rounds a mixed color
//   to one of those.
// - Damp ground is one patch, and not a tint that deepens toward a pond.
//
// With fewer colors, pictures are drawn in letters. Names still ask for true color's patches, and
// the terminal shows what it can of those.
pub table Scheme | has_color: Bool | has_shading: Bool {
  true_color     | true            | true
  flat           | true            | false
  letters        | false           | true
}

// `thicket` is the woods beyond the parish as they're seen on foot, and `woods` from high ground.
// Flat foliage is the darkest green that there is, so a flat thicket's leaves are lighter. Merely
// rounded, a hill would have a young crop's green, and soil would be pink.
pub table Paint  | true_color: Rgb           | flat: Rgb {
  hedge          | hex(0x35492a)             | hex(0x5f8700)
  foliage        | hex(0x1f3d24)             | hex(0x005f00)
  bark           | hex(0x4a3420)             | hex(0x5f5f00)
  woods          | hex(0x465c3c)             | hex(0x005f00)
  thicket        | hex(0x1f3d24).darker(0.4) | hex(0x005f00)
  thicket_leaves | hex(0x1f3d24)             | hex(0x5f8700)
  hill           | turf                      | hex(0x5faf00)
  soil           | hex(0x7a5c3c)             | hex(0x875f00)
  pale_mark      | hex(0xfff3bd)             | hex(0xffffaf)
  green_mark     | hex(0x17753a)             | hex(0x00875f)
}

pub fn Scheme.color_of(self, paint: Paint) -> Rgb {
  if self is :flat { paint.flat } else { paint.true_color }
}

// Goes `amount` of the way from `color` to `other`, unless the scheme has no shading.
pub fn Scheme.shade(self, color: Rgb, amount: F64, other: Rgb = black) -> Rgb {
  if @has_shading { color.toward(other, amount) } else { color }
}

// For the flat scheme, this is the nearest color in the terminal's color cube.
pub fn Scheme.fit(self, color: Rgb) -> Rgb {
  if self is not :flat { return color }
  Rgb { red: cube_level(color.red), green: cube_level(color.green), blue: cube_level(color.blue) }
}

fn cube_level(value: F64) -> F64 {
  if value < 47.5 {
    0.0
  } else {
    95.0 + 40.0 * ((value - 95.0) / 40.0).round().clamp(0.0, 4.0)
  }
}

pub const black = hex(0x000000)
pub const white = hex(0xffffff)
pub const peg = hex(0xe0301e)
pub const sighted = hex(0x30e0ff)

const water = hex(0x4f8fbf)
const turf = hex(0x86a86a)
const track = hex(0x9a8058)
const rushes = hex(0x4f8a72)
const flat_damp = hex(0x5fafaf)

pub const plain = Style {}
pub const faint = Style { dim: true }
pub const heading = Style { color: :yellow, bold: true }
pub const good = Style { color: :green, bold: true }

// Black lettering on a patch of color.
pub fn black_on(paper: Rgb) -> Style { Style { color: black.color(), background: paper.color() } }

// A crop's color before and after it ripens.
table shades(crop: Crop) -> (Int, Int) {
  :barley  => (0x9fb04e, 0xdcbf6a)
  :peas    => (0x6fa858, 0xa9a568)
  :wheat   => (0x7fa545, 0xcfa040)
  :oats    => (0x80ad7c, 0xc9bd8c)
  :beet    => (0x5c9c4a, 0x86a444)
  :pasture => (0x6c9450, 0x8c9a58)
}

// A crop is just turning in the week that it shows marks, and is ripe two weeks later.
pub fn crop_color(crop: Crop, week: Week, scheme: Scheme) -> Rgb {
  (young, ripe) = shades(crop)
  weeks_ripening = week - (crop.week else crops.last_week - 1)
  scheme.fit(hex(young).toward(hex(ripe), (0.2 + 0.4 * F64(weeks_ripening)).clamp(0.0, 1.0)))
}

// Flat damp is one bluish patch, since rings of darker shades would look like a ring ditch.
fn dampened(dry: Rgb, current: Game, square: Point, scheme: Scheme) -> Rgb {
  match scheme {
    :true_color | :letters => dry.toward(rushes, F64(current.land().dampness_at(square)) / 90.0)
    :flat => if current.is_damp(square) { dry.toward(flat_damp, 0.55) } else { dry }
  }
}

// What a mark looks like, in a crop of this color.
pub fn mark_color(mark: Mark, crop: Rgb, scheme: Scheme) -> Rgb {
  paint: Paint = if mark is :pale { :pale_mark } else { :green_mark }
  if scheme is :flat { paint.flat } else { crop.toward(paint.true_color, 0.9) }
}

// What a square looks like without any mark.
pub fn ground_color(current: Game, square: Point, scheme: Scheme) -> Rgb {
  base = match current.land().cover_at(square) {
    :crop(crop) => dampened(crop_color(crop, current.week, scheme), current, square, scheme)
    :hedge => scheme.color_of(:hedge)
    :gate => track
    :pond => water
    :hill => turf
  }

  scheme.fit(scheme.shade(base, 0.05 * speckle(square)))
}

// What a square's stalks or leaves are drawn in on foot, over ground of this color. A darker shade
// of the flat hedge wouldn't be green.
pub fn texture_color(cover: Cover, ground: Rgb, scheme: Scheme) -> Rgb {
  if scheme is :flat and cover is :hedge { Paint.foliage.flat } else { ground.darker(0.25) }
}

// A fixed number from 0 to 1 for each square, which gives the ground some texture.
pub fn speckle(square: Point) -> F64 {
  mixed = (u32.wrap(square.x) *% 0x9e3779b1) ^ (u32.wrap(square.y) *% 0x85ebca6b)
  F64(((mixed ^ (mixed >> 15)) *% 0x2c1b3c6d) >> 24) / 255.0
}
