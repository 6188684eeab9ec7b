// The parish from the top of a viewpoint, where the marks show.
import extra/tui { Frame, Style }
import ./alignment { Alignment }
import ./app { App }
import ./camera { Camera }
import ./crops { Mark }
import ./game { Game }
import ./grid { Point, Rect }
import ./land { Viewpoint }
import ./mark_names { Name, name_of }
import ./palette { Rgb, Scheme }
import ./picture { Picture, Pixel }
import ./sprites

const caption_rows = 2

const zenith = palette.hex(0x5f9bd8)
const haze = palette.hex(0xcfdde2)
const downs = palette.hex(0x8ba69c)

// Where a pixel is sampled. A far wall is thinner than a pixel, and one sample could miss it.
const samples = [(0.375, 0.125), (0.875, 0.375), (0.125, 0.625), (0.625, 0.875)]

pub fn draw(edit frame: Frame, state: App, viewpoint: Viewpoint) {
  var canvas = Picture.new(frame.columns, frame.rows - caption_rows, haze)
  foot = state.game.land().foot_of(viewpoint)
  (width, height) = (F64(canvas.width), F64(canvas.height))
  lens = Camera.aim(foot, viewpoint.facing, state.crosshair, state.zoom, width, height)
  draw_ground(edit canvas, lens, state.game, viewpoint, state.scheme)
  if state.offered_line() is some(line) { draw_line(edit canvas, lens, line) }
  draw_standing_things(edit canvas, lens, state, viewpoint)
  canvas.paint(edit frame, 0, 0, state.scheme)
  draw_labels(edit frame, lens, state.game, state.crosshair)
  draw_crosshair(edit frame, lens, state.crosshair)
  draw_caption(edit frame, state, viewpoint)
}

fn square_pixel(current: Game, viewpoint: Viewpoint, square: Point, scheme: Scheme) -> Pixel {
  claim if current.lookout == viewpoint {
    (result.ink is :pale_mark) == (current.visible_mark(square) == :pale)
      and (result.ink is :green_mark) == (current.visible_mark(square) == :green)
  }

  land = current.land()
  ground = palette.ground_color(current, square, scheme)
  if not land.is_in_sight(viewpoint, square) {
    color = scheme.fit(ground.toward(haze, 0.45))
    return Pixel { color, ink: picture.cover_ink(land.cover_at(square)) }
  }

  match current.visible_mark(square) {
    some(:pale) => Pixel { color: palette.mark_color(:pale, ground, scheme), ink: :pale_mark }
    some(:green) => Pixel { color: palette.mark_color(:green, ground, scheme), ink: :green_mark }
    none => Pixel { color: ground, ink: picture.cover_ink(land.cover_at(square)) }
  }
}

fn draw_ground(
  edit canvas: Picture,
  lens: Camera,
  current: Game,
  viewpoint: Viewpoint,
  scheme: Scheme,
) {
  pixels = grid.all_squares().map(square => square_pixel(current, viewpoint, square, scheme))
  for y in 0..canvas.height {
    for x in 0..canvas.width {
      var blend = palette.black, chief = Pixel { color: palette.black, ink: :blank }
      for i, (dx, dy) in samples {
        seen = pixel_seen(lens, pixels, F64(x) + dx, F64(y) + dy, scheme)
        blend = blend.toward(seen.color, 1.0 / F64(i + 1))
        if Int(seen.ink) >= Int(chief.ink) { chief = seen }
      }

      // In a flat picture, a blend could lose a thin mark, or make a hedge's edge look like one.
      canvas.set(x, y, if scheme.has_shading { Pixel { ..chief, color: blend } } else { chief })
    }
  }
}

fn pixel_seen(lens: Camera, pixels: [Pixel], x: F64, y: F64, scheme: Scheme) -> Pixel {
  square = lens.square_at(x, y) else return Pixel { color: sky_color(lens, x, y), ink: :blank }
  if square.is_in_parish() { return pixels[square.index()] }
  woods = scheme.shade(scheme.color_of(:woods), 0.25 * palette.speckle(square))
  hazing = (lens.depth(square) / 250.0).clamp(0.0, 1.0)
  Pixel { color: scheme.shade(woods, hazing, haze), ink: :blank }
}

fn sky_color(lens: Camera, x: F64, y: F64) -> Rgb {
  bearing = lens.bearing(x)
  rise = lens.bearing(lens.skyline()) - lens.bearing(y)
  ridge = 0.05 + 0.025 * (bearing * 5.0).sin() + 0.012 * (bearing * 13.0 + 1.0).sin()
  if rise < ridge { downs } else { haze.toward(zenith, (rise * 4.0).clamp(0.0, 1.0)) }
}

fn draw_line(edit canvas: Picture, lens: Camera, line: Alignment) {
  ((x, y), (far_x, far_y)) = (lens.project(line.mark), lens.project(line.far.at))
  dots = picture.pixel_at(max((far_x - x).abs(), (far_y - y).abs()) / 2.0)
  for dot in 1..=dots {
    part = F64(dot) / F64(dots)
    pixel = Pixel { color: palette.white, ink: :line }
    canvas.fill_box(x + (far_x - x) * part, y + (far_y - y) * part, 1.0, 1.0, pixel)
  }
}

fn draw_standing_things(edit canvas: Picture, lens: Camera, state: App, viewpoint: Viewpoint) {
  land = state.game.land()
  for other in Viewpoint.all.filter(each => each != viewpoint) {
    (x, y) = lens.project(land.foot_of(other))
    scale = lens.scale_at(land.foot_of(other))
    sprites.draw_viewpoint(edit canvas, other, x, y, scale, state.scheme)
  }

  offered = state.offered_line()
  for landmark in land.landmarks.sorted_by(each => -lens.depth(each.at)) {
    (x, y) = lens.project(landmark.at)
    hazing = if land.is_in_sight(viewpoint, landmark.at) { 0.0 } else { 0.35 }
    is_sighted = offered is some(line) and (line.near == landmark or line.far == landmark)
    color = if is_sighted {
      palette.sighted
    } else {
      sprites.usual_color(landmark.kind, state.scheme).toward(haze, hazing)
    }

    sprites.draw_landmark(
      edit canvas,
      landmark.kind,
      color,
      x,
      y,
      lens.scale_at(landmark.at),
      state.scheme,
    )
  }
}

// The column and row of the terminal in which a square is seen.
fn cell_of(lens: Camera, square: Point) -> Point {
  (x, y) = lens.project(square)
  Point { x: picture.pixel_at(x), y: picture.pixel_at(y / 2.0) }
}

// A mark's name is white once it has two lines. The crosshair comes first, and then the newest.
fn draw_labels(edit frame: Frame, lens: Camera, current: Game, crosshair: Point) {
  names = List.filled_by(
    current.notes.size,
    index => Name(index, cell_of(lens, current.notes[index].mark())),
  )
  area = Rect { left: 0, top: 0, right: frame.columns - 1, bottom: frame.rows - caption_rows - 1 }
  for name in mark_names.lay_out(names.reversed(), area, [cell_of(lens, crosshair)]) {
    paper = if current.notes[name.index].has_two_lines() { palette.white } else { palette.sighted }
    frame.put(name.start.x, name.start.y, name.text, palette.black_on(paper))
  }
}

fn draw_crosshair(edit frame: Frame, lens: Camera, target: Point) {
  cell = cell_of(lens, target)
  frame.put(cell.x, cell.y, "+", Style {
    color: palette.white.color(),
    background: palette.peg.color(),
    bold: true,
  })
}

fn draw_caption(edit frame: Frame, state: App, viewpoint: Viewpoint) {
  row = frame.rows - caption_rows
  frame.put(1, row, describe(state.game, viewpoint, state.crosshair), Style { bold: true })
  aim = "Facing {viewpoint.facing.name}, {state.zoom.title} "
  frame.put(frame.columns - aim.size, row, aim, palette.faint)
  if state.game.visible_mark(state.crosshair) is not none {
    frame.put(1, row + 1, describe_lines(state), Style { color: :cyan })
  }
}

fn describe_lines(state: App) -> Text {
  noted = state.game.find_note(state.crosshair)
  if noted is some(index)
      and state.game.notes[index].has_two_lines()
      and state.new_lines().is_empty() {
    return "Mark {name_of(index)} is fixed by two lines."
  }

  line = state.offered_line() else {
    return if noted is none {
      "Nothing lines up with this spot from here."
    } else {
      "Nothing else lines up from here. Try another side of the parish."
    }
  }

  count = state.new_lines().size
  others = if count > 1 { " ({state.line_choice % count + 1} of {count})" } else { "" }
  "In line with the {line.near.name} and the {line.far.name}{others}"
}

// What the caption says of a square.
pub fn describe(current: Game, viewpoint: Viewpoint, square: Point) -> Text {
  land = current.land()
  if not land.is_in_sight(viewpoint, square) { return "Too far off to make out from here" }
  if land.landmark_at(square) is some(landmark) {
    return "The {landmark.name}{under_landmark(current.visible_mark(square))}"
  }

  match (land.cover_at(square), current.visible_mark(square)) {
    (:crop(crop), some(:pale)) => "A pale mark in the {crop.title}: a wall"
    (:crop(crop), some(:green)) => "A green mark in the {crop.title}: a ditch"
    (:crop(crop), none) => {
      damp = if current.is_damp(square) { " on damp ground" } else { "" }
      showing = if crop.week is some(week) { "week {week}" } else { "never shows marks" }
      "Plain {crop.title}{damp} ({showing})"
    }
    (:hedge, _) | (:gate, _) => "A hedge"
    (:pond, _) => "A pond"
    (:hill, _) => "Rough grass"
  }
}

table under_landmark(mark: Mark?) -> Str {
  some(:pale)  => ", on a pale mark: a wall"
  some(:green) => ", on a green mark: a ditch"
  none         => ""
}
