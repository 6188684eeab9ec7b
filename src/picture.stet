// Pictures with two square pixels in each of the terminal's cells.
import extra/tui { Frame, Style }
import ./grid { Point }
import ./land { Cover }
import ./palette { Rgb, Scheme }

// What a pixel shows, for a terminal without colors. Of a cell's two, the later case wins.
pub table Ink | letter: Str {
  blank       | " "
  crop        | "."
  hill        | "^"
  water       | "~"
  hedge       | ":"
  green_mark  | "o"
  pale_mark   | "#"
  line        | "*"
  tree        | "&"
  post        | "|"
  building    | "H"
}

pub table cover_ink(cover: Cover) -> Ink {
  :crop(_)        => :crop
  :hedge or :gate => :hedge
  :pond           => :water
  :hill           => :hill
}

pub data Pixel { color: Rgb, ink: Ink }

pub type Picture { pub readonly width: Size, pub readonly height: Size, pixels: List<Pixel> }

// A picture that will fill a frame of this size.
pub fn Picture.new(columns: Size, rows: Size, background: Rgb) -> Picture {
  pixels = List.filled(columns * rows * 2, Pixel { color: background, ink: :blank })
  Picture { width: columns, height: rows * 2, pixels }
}

// Whatever falls outside the picture is left out.
pub fn Picture.set(edit self, x: Int, y: Int, pixel: Pixel) {
  if 0 <= x < @width and 0 <= y < @height { @pixels[y * @width + x] = pixel }
}

// The pixel that a position falls in. One far outside the picture stays outside it.
pub fn pixel_at(position: F64) -> Int { position.floor().to_int_clamped(-100_000, 100_000) }

// The cell that a pixel is in, counting from the picture's own top left.
pub fn cell_of(pixel: Point) -> Point { Point { x: pixel.x, y: pixel.y.floor_div(2) } }

// A box stands on (x, y), and is at least one pixel each way.
pub fn Picture.fill_box(edit self, x: F64, y: F64, width: F64, height: F64, pixel: Pixel) {
  (columns, rows) = (max(1, pixel_at(width + 0.5)), max(1, pixel_at(height + 0.5)))
  left = pixel_at(x - F64(columns - 1) / 2.0)
  for row in 0..rows {
    for column in 0..columns { @set(left + column, pixel_at(y) - row, pixel) }
  }
}

// The oval is lit from the upper left, if the scheme has shading. It always covers its center.
pub fn Picture.fill_oval(
  edit self,
  x: F64,
  y: F64,
  x_radius: F64,
  y_radius: F64,
  pixel: Pixel,
  scheme: Scheme,
) {
  @set(pixel_at(x), pixel_at(y), pixel)
  for row in pixel_at(y - y_radius)..=pixel_at(y + y_radius) {
    for column in pixel_at(x - x_radius)..=pixel_at(x + x_radius) {
      (across, down) = ((F64(column) + 0.5 - x) / x_radius, (F64(row) + 0.5 - y) / y_radius)
      if across * across + down * down > 1.0 { continue }
      light = (-0.12 * (across + down)).clamp(0.0, 1.0)
      @set(column, row, Pixel { ..pixel, color: scheme.shade(pixel.color, light, palette.white) })
    }
  }
}

pub fn Picture.paint(self, edit frame: Frame, column: Int, row: Int, scheme: Scheme) {
  for y in 0..@height / 2 {
    for x in 0..@width {
      (upper, lower) = (@pixels[2 * y * @width + x], @pixels[(2 * y + 1) * @width + x])
      if scheme.has_color {
        style = Style { color: upper.color.color(), background: lower.color.color() }
        frame.put(column + x, row + y, "▀", style)
      } else {
        ink = if Int(upper.ink) > Int(lower.ink) { upper.ink } else { lower.ink }
        frame.put(column + x, row + y, ink.letter, palette.plain)
      }
    }
  }
}

test "without color, each cell shows the more important of its pixels" {
  var picture = Picture.new(3, 1, palette.black), frame = Frame.new((3, 1))
  picture.fill_box(1.5, 1.5, 9.0, 9.0, Pixel { color: palette.white, ink: :crop })
  picture.set(1, 1, Pixel { color: palette.white, ink: :pale_mark })
  picture.paint(edit frame, 0, 0, :letters)
  expect frame.text().trim() == ".#."
}
