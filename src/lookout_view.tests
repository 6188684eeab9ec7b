// These tests read the whole screen, at 80 by 24, as the player would see it.
import extra/tui { Color }
import ./camera { Zoom }
import ./crops { Mark }
import ./grid { Rect }
import ./land { Landmark }
import ./parish { Parish }
import ./screen { Cells, playing, type_keys }

const picture_width = 80
const picture_height = 38

fn key_for(viewpoint: Viewpoint) -> Text { "{Int(viewpoint) + 1}" }

fn looking_from(viewpoint: Viewpoint, week: Int) -> App {
  var state = playing()
  _ = type_keys(edit state, "wy".repeat(week - 1) + key_for(viewpoint))
  state
}

fn lens_for(state: App) -> Camera {
  viewpoint = state.game.lookout else panic("on the ground")
  foot = state.game.land().foot_of(viewpoint)
  (width, height) = (F64(picture_width), F64(picture_height))
  Camera.aim(foot, viewpoint.facing, state.crosshair, state.zoom, width, height)
}

// The squares that may be seen in a column of pixels, this many high. There are none in the sky.
fn squares_under(lens: Camera, x: Int, y: Int, height: Int) -> List<Point> {
  edges = [(x, y), (x + 1, y), (x, y + height), (x + 1, y + height)].filter_map(
    ((left, top)) => lens.square_at(F64(left), F64(top))
  )
  Rect.enclosing(edges)?.squares() else []
}

// What a player would call a color. This doesn't ask the palette, which might be wrong.
fn mark_of_color(color: Color?) -> Mark? {
  some(:rgb(red, green, blue)) = color else return none
  if red >= 230 and green >= 220 and blue <= 200 { return :pale }
  if red <= 50 and green >= 100 and blue <= 80 { :green } else { none }
}

table mark_of_letter(letter: Char) -> Mark? {
  '#'  => :pale
  'o'  => :green
  else => none
}

// Has a letter in each cell where a tree, a hill, the offered line or the crosshair hides ground.
fn obstructions(state: App, viewpoint: Viewpoint) -> Cells {
  var canvas = Picture.new(picture_width, picture_height / 2, haze), frame = Frame.new((80, 24))
  lens = lens_for(state)
  if state.offered_line() is some(line) { draw_line(edit canvas, lens, line) }
  draw_standing_things(edit canvas, lens, state, viewpoint)
  canvas.paint(edit frame, 0, 0, has_color: false)
  draw_crosshair(edit frame, lens, state.crosshair)
  Cells.of(frame)
}

// Checks each pixel, or each letter, against the squares under it. Returns the marks that it saw.
fn check_picture(edit state: App, viewpoint: Viewpoint, marks: Map<Point, Mark>) -> Set<Mark> {
  cells = Cells.of(type_keys(edit state, ""))
  (lens, hidden) = (lens_for(state), obstructions(state, viewpoint))
  height = if state.has_color { 1 } else { 2 }
  var seen = Set<Mark>()
  for y in 0..picture_height by height {
    for x in 0..picture_width {
      shown = if state.has_color {
        mark_of_color(cells.pixel(x, y))
      } else {
        mark_of_letter(cells.at(x, 1 + y / 2).letter)
      }

      under = squares_under(lens, x, y, height).map(square => marks.get(square))
      if shown is some(mark) {
        expect under.has(mark)
        seen.add(mark)
      }

      if under.first() is some(only)
          and under.all(each => each == only)
          and hidden.at(x, y / 2).letter == ' ' {
        expect shown == only
      }
    }
  }

  seen
}

fn marks_in_sight(site: Parish, viewpoint: Viewpoint, week: Int) -> Map<Point, Mark> {
  var marks = Map<Point, Mark>()
  for square in grid.all_squares() {
    if site.land.is_in_sight(viewpoint, square) and site.mark_at(square, week) is some(mark) {
      marks[square] = mark
    }
  }

  marks
}

test "walls are drawn pale and ditches green, each on its own square and nowhere else" {
  viewpoint = each(Viewpoint.all)
  has_color = each(true, false)
  site = Parish.generate(1)
  var seen = Set<Mark>()
  for week in 1..=6 {
    marks = marks_in_sight(site, viewpoint, week)
    var state = App { ..looking_from(viewpoint, week), has_color }
    state.crosshair = site.villa.yard().center()
    for zoom in Zoom.all {
      state.zoom = zoom
      seen.add_all(check_picture(edit state, viewpoint, marks))
    }
  }

  expect seen == Set.of(Mark.all)
}

test "the crosshair is drawn on its own square, and so is each landmark" {
  var state = App { ..looking_from(each(Viewpoint.all), 6), has_color: false, zoom: :telescope }
  var standing = 0
  for corner in Parish.generate(1).villa.corners() {
    state.crosshair = corner
    (cells, lens) = (Cells.of(type_keys(edit state, "")), lens_for(state))
    (column, row) = cells.find('+')
    expect lens.square_at(F64(column) + 0.5, F64(2 * (row - 1)) + 1.5) == corner

    for landmark in state.game.land().landmarks {
      (x, y) = lens.project(landmark.at)
      if not (0.0 <= x < F64(picture_width) and 0.0 <= y < F64(picture_height)) { continue }
      expect cells.at(picture.pixel_at(x), 1 + picture.pixel_at(y) / 2).letter is '|' | '&' | 'H'
        | '+'
      standing += 1
    }
  }

  expect standing >= 12
}

test "the crosshair moves across the picture the way that its arrow points" {
  var state = App { ..looking_from(each(Viewpoint.all), 6), has_color: false }
  (column, row) = Cells.of(type_keys(edit state, "")).find('+')
  expect Cells.of(type_keys(edit state, "L")).find('+').0 > column
  expect Cells.of(type_keys(edit state, "HH")).find('+').0 < column
  expect Cells.of(type_keys(edit state, "JJ")).find('+').1 > row
  expect Cells.of(type_keys(edit state, "KKKKK")).find('+').1 < row
}

test "the caption names a mark only where there is one" {
  (viewpoint, week) = (each(Viewpoint.all), each(1..=6))
  site = Parish.generate(1)
  (marks, current) = (marks_in_sight(site, viewpoint, week), looking_from(viewpoint, week).game)
  for square in grid.all_squares().filter(each => site.land.landmark_at(each) is none) {
    caption = describe(current, viewpoint, square)
    match marks.get(square) {
      some(:pale) => expect caption.starts_with("A pale mark") and caption.ends_with("a wall")
      some(:green) => expect caption.starts_with("A green mark") and caption.ends_with("a ditch")
      none => expect not caption.contains(" mark in ")
    }
  }
}

fn landmark_named(state: App, name: Str) -> Landmark {
  state.game.land().landmarks.first_where(each => each.name == name) else panic("no {name}")
}

// The near and far landmarks that the caption names, if it offers a line.
fn captioned_pair(edit state: App, keys: Str) -> (Landmark, Landmark)? {
  caption = copy type_keys(edit state, keys).text().lines()[21]
  (near, rest) = (try caption.strip_prefix(" In line with the ")).cut_text(" and the ")
  (far, _) = (try rest).cut_text(" (")
  (landmark_named(state, near), landmark_named(state, far))
}

// Whether a pixel in the sighting color is above the landmark's foot, by two paces at most.
fn is_lit(cells: Cells, lens: Camera, landmark: Landmark) -> Bool {
  (x, y) = lens.project(landmark.at)
  top = picture.pixel_at(y - 2.0 * lens.scale_at(landmark.at))
  for row in top..=picture.pixel_at(y) {
    if cells.pixel(picture.pixel_at(x), row) is some(:rgb(0..=110, 200..=255, 255)) { return true }
  }

  false
}

test "the caption names two landmarks in line with the crosshair, and Space notes those two" {
  viewpoint = each(Viewpoint.all)
  site = Parish.generate(1)
  var lines_noted = 0
  for corner in site.villa.corners() {
    week = site.week_showing(corner) else continue
    var state = App { ..looking_from(viewpoint, week), crosshair: corner }
    (near, far) = captioned_pair(edit state, "\t") else continue
    (to_near, to_far) = (near.at.minus(corner), far.at.minus(corner))
    expect to_near.x * to_far.y == to_near.y * to_far.x
    expect 0 < to_near.dot(to_near) < to_near.dot(to_far)

    panel = type_keys(edit state, " d").text()
    expect panel.contains("near: {near.name}\n") and panel.contains("far:  {far.name}\n")
    lines_noted += 1
  }

  expect lines_noted > 0
}

test "Tab offers each line in turn, and the picture lights up the pair that's named" {
  site = Parish.generate(1)
  var state = looking_from(:church, 1)
  state.crosshair = grid.all_squares().max_by(square => state.game.lines_through(square).size)
    else panic("no squares")
  count = site.lines_from(:church, state.crosshair).size
  var named = Set<Text>()
  for _ in 0..count {
    (near, far) = captioned_pair(edit state, "\t") else panic("no line is offered")
    (cells, lens) = (Cells.of(type_keys(edit state, "")), lens_for(state))
    expect is_lit(cells, lens, near) and is_lit(cells, lens, far)
    named.add(far.name)
  }

  expect named.size == count and count > 1
}
