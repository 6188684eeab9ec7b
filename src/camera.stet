// The perspective from a viewpoint. It treats the valley as flat, so a line that's straight on the
// ground is straight in the picture.
import ./grid { Heading, Point }
import ./picture

// The eye is higher and farther back than a real one, so that a wall is at least a pixel deep.
const eye_height = 32.0
const setback = 16.0

// `pixels` is how many a pace takes at the crosshair, on the smallest screen.
pub table Zoom | title: Str      | pixels: F64? {
  wide         | "naked eye"     | none
  glasses      | "field glasses" | 1.6
  telescope    | "telescope"     | 3.0
}

pub fn Zoom.next(self) -> Zoom { Zoom.all[(Int(self) + 1) % Zoom.all.size] }

const smallest_height = 38.0

pub type Camera {
  foot: Point,
  facing: Heading,
  focal_length: F64,
  // Where the point straight ahead, at an endless distance, falls in the picture.
  vanishing_x: F64 = 0.0,
  vanishing_y: F64 = 0.0,
}

// The glasses are centered on `target`. The naked eye takes in the valley, and turns only as far as
// it must to keep `target` in view.
pub fn Camera.aim(
  foot: Point,
  facing: Heading,
  target: Point,
  zoom: Zoom,
  width: F64,
  height: F64,
) -> Camera {
  var camera = Camera { foot, facing, focal_length: 1.1 * height }
  if zoom.pixels is some(pixels) {
    camera.focal_length = pixels * height / smallest_height * camera.depth(target)
  }

  (x, y) = camera.project(target)
  if zoom is :wide {
    skyline = camera.focal_length * eye_height / camera.far_depth()
    camera.vanishing_x = (width / 2.0 + x).clamp(3.0, width - 3.0) - x
    camera.vanishing_y = min(0.24 * height - skyline + y, height - 3.0) - y
  } else {
    (camera.vanishing_x, camera.vanishing_y) = (width / 2.0 + 0.5 - x, height / 2.0 + 0.5 - y)
  }

  camera
}

pub fn Camera.depth(self, square: Point) -> F64 {
  F64(square.minus(@foot).dot(@facing.forward())) + setback
}

// Where the valley ends and the downs begin.
fn Camera.far_depth(self) -> F64 {
  F64(if @facing is :north | :south { grid.height } else { grid.width }) + setback
}

pub fn Camera.skyline(self) -> F64 { @vanishing_y + @focal_length * eye_height / @far_depth() }

// How far right of straight ahead a column of the picture looks, as a slope.
pub fn Camera.bearing(self, x: F64) -> F64 { (x - @vanishing_x) / @focal_length }

// Pixels to a pace, at this square.
pub fn Camera.scale_at(self, square: Point) -> F64 { @focal_length / @depth(square) }

// Where the middle of a square falls in the picture.
pub fn Camera.project(self, square: Point) -> (F64, F64) {
  scale = @scale_at(square)
  across = F64(square.minus(@foot).dot(@facing.rightward()))
  (@vanishing_x + across * scale, @vanishing_y + eye_height * scale)
}

// The square that's seen at a place in the picture, or none above the skyline.
pub fn Camera.square_at(self, x: F64, y: F64) -> Point? {
  if y < @skyline() { return none }
  depth = @focal_length * eye_height / (y - @vanishing_y)
  ahead = picture.pixel_at(depth - setback + 0.5)
  across = picture.pixel_at(@bearing(x) * depth + 0.5)
  @foot.plus(@facing.forward().times(ahead)).plus(@facing.rightward().times(across))
}
