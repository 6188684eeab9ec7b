// Things that stand up from the ground. Each stands on (x, y), with `scale` pixels to a pace.
import ./land { LandmarkKind, Viewpoint }
import ./palette { Rgb, Scheme }
import ./picture { Picture, Pixel }

const stone = Pixel { color: palette.hex(0x9c968a), ink: :building }
const slate = Pixel { color: palette.hex(0x4c5260), ink: :building }
const sail = Pixel { color: palette.white, ink: :building }

pub fn usual_color(kind: LandmarkKind, scheme: Scheme) -> Rgb {
  if kind is :gatepost { palette.hex(0x8a4a2c) } else { scheme.color_of(:foliage) }
}

pub fn draw_landmark(
  edit canvas: Picture,
  kind: LandmarkKind,
  color: Rgb,
  x: F64,
  y: F64,
  scale: F64,
  scheme: Scheme,
) {
  leaves = Pixel { color, ink: :tree }
  trunk = Pixel { color: scheme.color_of(:bark), ink: :post }
  if kind is not :gatepost {
    canvas.fill_box(x, y, 0.3 * scale, scale, if scale < 1.2 { leaves } else { trunk })
  }

  match kind {
    :gatepost => canvas.fill_box(x, y, 0.4 * scale, 1.3 * scale, Pixel { color, ink: :post })
    :tree => canvas.fill_oval(x, y - 1.3 * scale, 0.95 * scale, 0.8 * scale, leaves, scheme)
    :poplar => canvas.fill_oval(x, y - 1.6 * scale, 0.5 * scale, 1.25 * scale, leaves, scheme)
  }
}

pub fn draw_viewpoint(
  edit canvas: Picture,
  viewpoint: Viewpoint,
  x: F64,
  y: F64,
  scale: F64,
  scheme: Scheme,
) {
  match viewpoint {
    :beacon | :knoll => draw_hill(edit canvas, x, y + scale, scale, scheme)
    :church => {
      canvas.fill_box(x + 3.0 * scale, y, 6.0 * scale, 3.5 * scale, slate)
      canvas.fill_box(x + 3.0 * scale, y, 6.0 * scale, 2.0 * scale, stone)
      canvas.fill_box(x, y, scale, 10.0 * scale, slate)
      canvas.fill_box(x, y, 2.6 * scale, 7.0 * scale, stone)
    }
    :windmill => {
      canvas.fill_box(x, y, 2.6 * scale, 6.0 * scale, slate)
      for step in -6..=6 {
        reach = F64(step) * 0.5 * scale
        for side in [-1.0, 1.0] {
          canvas.fill_box(x + side * reach, y - 6.0 * scale + reach, 0.5 * scale, 0.5 * scale, sail)
        }
      }
    }
  }
}

fn draw_hill(edit canvas: Picture, x: F64, y: F64, scale: F64, scheme: Scheme) {
  reach = picture.pixel_at(8.0 * scale)
  for column in -reach..=reach {
    across = F64(column) / (8.0 * scale)
    height = 7.0 * scale * (1.0 - across * across).powi(2)
    color = scheme.shade(scheme.color_of(:hill), 0.2 + 0.25 * across.clamp(-0.8, 0.8))
    canvas.fill_box(x + F64(column), y, 1.0, height, Pixel { color, ink: :hill })
  }
}
