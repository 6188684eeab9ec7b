// These tests read the whole screen, at 80 by 24, as the player would see it.
import random
import extra/tui { Color }
import ./camera { Zoom }
import ./crops { Crop }
import ./land { Landmark }
import ./parish { Parish }
import ./testing/cells { Cells, rounded_to_256 }
import ./testing/colors { ColorCheck, brightness, is_green, parts_of }
import ./testing/damp { would_hide_wall }
import ./testing/games {
  aim_at_corner, note_corner, playing, with_a_full_notebook, with_forty_marks,
}
import ./testing/lettering { Lettering }
import ./testing/screen { type_keys }
import ./testing/seen { after }

const picture_width = 80
const picture_height = 38

fn key_for(viewpoint: Viewpoint) -> Text { "{Int(viewpoint) + 1}" }

fn looking_from(viewpoint: Viewpoint, week: Int) -> App {
  var state = playing()
  _ = type_keys(edit state, "wy".repeat(week - 1) + key_for(viewpoint))
  state
}

fn lens_for(state: App) -> Camera {
  viewpoint = state.game.lookout else panic("on the ground")
  foot = state.game.land().foot_of(viewpoint)
  (width, height) = (F64(picture_width), F64(picture_height))
  Camera.aim(foot, viewpoint.facing, state.crosshair, state.zoom, width, height)
}

// The squares that may be seen in a column of pixels, this many high. There are none in the sky.
fn squares_under(lens: Camera, x: Int, y: Int, height: Int) -> List<Point> {
  edges = [(x, y), (x + 1, y), (x, y + height), (x + 1, y + height)].filter_map(
    ((left, top)) => lens.square_at(F64(left), F64(top))
  )
  Rect.enclosing(edges)?.squares() else []
}

// What a player would call a color. This doesn't ask the palette, which might be wrong.
fn mark_of_color(color: Color?) -> Mark? {
  (red, green, blue) = parts_of(try color)
  if red >= 230 and green >= 220 and blue <= 200 { return :pale }

  // With 256 colors, there's no level between 0 and 95.
  most_blue = if color is some(:numbered(_)) { 95 } else { 80 }
  if red <= 50 and green >= 100 and blue <= most_blue { :green } else { none }
}

table mark_of_letter(letter: Char) -> Mark? {
  '#'  => :pale
  'o'  => :green
  else => none
}

// Has a letter in each cell where a tree, a hill, the offered line or the crosshair hides ground.
fn obstructions(state: App, viewpoint: Viewpoint) -> Cells {
  var canvas = Picture.new(picture_width, picture_height / 2, haze), frame = Frame.new((80, 24))
  lens = lens_for(state)
  if state.offered_line() is some(line) { draw_line(edit canvas, lens, line) }
  draw_standing_things(edit canvas, lens, state, viewpoint)
  canvas.paint(edit frame, 0, 0, :letters)
  draw_crosshair(edit frame, lens, state.crosshair)
  Cells.of(frame)
}

// Checks each pixel, or each letter, against the squares under it. Returns the marks that it saw.
fn check_picture(
  cells: Cells,
  state: App,
  viewpoint: Viewpoint,
  marks: Map<Point, Mark>,
) -> Set<Mark> {
  (lens, hidden) = (lens_for(state), obstructions(state, viewpoint))
  height = if state.scheme is not :letters { 1 } else { 2 }
  var seen = Set<Mark>()
  for y in 0..picture_height by height {
    for x in 0..picture_width {
      shown = if state.scheme is not :letters {
        mark_of_color(cells.pixel(x, y))
      } else {
        mark_of_letter(cells.at(x, 1 + y / 2).letter)
      }

      under = squares_under(lens, x, y, height).map(square => marks.get(square))
      if shown is some(mark) {
        expect under.has(mark)
        seen.add(mark)
      }

      if under.first() is some(only)
          and under.all(each => each == only)
          and hidden.at(x, y / 2).letter == ' ' {
        expect shown == only
      }
    }
  }

  seen
}

fn marks_in_sight(site: Parish, viewpoint: Viewpoint, week: Int) -> Map<Point, Mark> {
  var marks = Map<Point, Mark>()
  for square in grid.all_squares() {
    if site.land.is_in_sight(viewpoint, square) and site.mark_at(square, week) is some(mark) {
      marks[square] = mark
    }
  }

  marks
}

test "walls are drawn pale and ditches green, each on its own square and nowhere else" {
  viewpoint = each(Viewpoint.all)
  scheme = each(Scheme.true_color, Scheme.letters)
  site = Parish.generate(1)
  var seen = Set<Mark>()
  for week in 1..=6 {
    marks = marks_in_sight(site, viewpoint, week)
    var state = App { ..looking_from(viewpoint, week), scheme }
    state.crosshair = site.villa.yard().center()
    for zoom in Zoom.all {
      state.zoom = zoom
      cells = Cells.of(type_keys(edit state, ""))
      seen.add_all(check_picture(cells, state, viewpoint, marks))
    }
  }

  expect seen == Set.of(Mark.all)
}

// A patch of ground that's in plain view, and the color of its pixel.
data Patch { squares: List<Point>, color: Color }

fn patches_in(cells: Cells, state: App, viewpoint: Viewpoint) -> List<Patch> {
  (lens, hidden) = (lens_for(state), obstructions(state, viewpoint))
  pixels = Rect { left: 0, top: 0, right: picture_width - 1, bottom: picture_height - 1 }.squares()
  pixels.filter_map(pixel => {
    if F64(pixel.y) < lens.skyline() or hidden.at(pixel.x, pixel.y / 2).letter != ' ' {
      return none
    }

    Patch {
      squares: squares_under(lens, pixel.x, pixel.y, 1),
      color: try cells.pixel(pixel.x, pixel.y),
    }
  })
}

test "at 256 colors, crops are flat, hedges and woods are green, and only marks look like marks" {
  set_time_limit(120s)
  (viewpoint, week) = (each(Viewpoint.all), each(1..=6))
  site = Parish.generate(1)
  marks = marks_in_sight(site, viewpoint, week)
  var state = App { ..looking_from(viewpoint, week), scheme: :flat }
  var clear = ColorCheck.new(state), hazy = ColorCheck.new(state)
  state.crosshair = site.villa.yard().center()
  for zoom in Zoom.all {
    state.zoom = zoom
    cells = rounded_to_256(type_keys(edit state, ""))
    _ = check_picture(cells, state, viewpoint, marks)
    for patch in patches_in(cells, state, viewpoint) {
      if patch.squares.any(square => marks.has(square)) { continue }
      in_sight = patch.squares.count(square => site.land.is_in_sight(viewpoint, square))
      if in_sight == patch.squares.size { clear.see(patch.squares, patch.color) }
      if in_sight == 0 { hazy.see(patch.squares, patch.color) }
    }
  }

  expect clear.crops_seen() >= 4 and hazy.crops_seen() >= 1 and clear.greens > 0 and hazy.greens > 0
  expect clear.has_seen_damp() or hazy.has_seen_damp()
}

// Every pixel of the crop is either close to the crop's own brightness, or is plainly a mark. So no
// mark is too faint to see, even where it's thinner than a pixel or the ground is damp.
test "at 256 colors, walls and ditches stand out from each crop in its week" {
  set_time_limit(120s)
  crop = each(Crop.all)
  week = crop.week else return
  var plain = Set<Int>(), walls = Set<Int>(), ditches = Set<Int>()
  for number in 1..=4 {
    site = Parish.generate(number)
    var state = App { ..playing(number), scheme: :flat }
    _ = type_keys(edit state, "wy".repeat(week - 1))
    for viewpoint in Viewpoint.all {
      cells = rounded_to_256(type_keys(edit state, key_for(viewpoint)))
      for patch in patches_in(cells, state, viewpoint) {
        if not patch.squares.all(square => {
          site.land.is_in_sight(viewpoint, square) and site.land.cover_at(square) == :crop(crop)
        }) {
          continue
        }

        level = brightness(patch.color)
        _ = match mark_of_color(patch.color) {
          some(:pale) => walls.add(level)
          some(:green) => ditches.add(level)
          none => plain.add(level)
        }
      }
    }
  }

  expect not plain.is_empty() and not walls.is_empty() and not ditches.is_empty()
  for usual in plain {
    expect plain.all(other => (other - usual).abs() <= 20)
    expect walls.all(wall => wall >= usual + 50) and ditches.all(ditch => ditch <= usual - 40)
  }
}

// The trees, hills and towers on a black ground, as a terminal with 256 colors shows them.
fn standing_things_at_256(state: App, viewpoint: Viewpoint) -> Cells {
  var canvas = Picture.new(picture_width, picture_height / 2, palette.black)
  var frame = Frame.new((80, 24))
  draw_standing_things(edit canvas, lens_for(state), state, viewpoint)
  canvas.paint(edit frame, 0, 1, :flat)
  rounded_to_256(frame)
}

test "at 256 colors, trees are green, near and far" {
  viewpoint = each(Viewpoint.all)
  var state = App { ..looking_from(viewpoint, 6), scheme: :flat }, trees = 0
  for zoom in Zoom.all {
    state.zoom = zoom
    (cells, letters) = (standing_things_at_256(state, viewpoint), obstructions(state, viewpoint))
    for y in 0..picture_height by 2 {
      for x in 0..picture_width {
        if letters.at(x, y / 2).letter != '&' { continue }
        expect [y, y + 1].any(row => cells.pixel(x, row) is some(color) and is_green(color))
        trees += 1
      }
    }
  }

  expect trees > 20
}

test "at 256 colors, every hill is one green, which no mark or other ground has" {
  (viewpoint, week) = (each(Viewpoint.all), each(1..=6))
  var state = App { ..looking_from(viewpoint, week), scheme: :flat }, colors = Set<Color>()
  for hill in Viewpoint.all.filter(other => not other.is_tower and other != viewpoint) {
    state.crosshair = state.game.land().foot_of(hill)
    for zoom in Zoom.all {
      state.zoom = zoom
      (cells, letters) = (standing_things_at_256(state, viewpoint), obstructions(state, viewpoint))
      for y in 0..picture_height {
        for x in 0..picture_width {
          if letters.at(x, y / 2).letter != '^' { continue }
          color = cells.pixel(x, y) else panic("there's no picture")
          if brightness(color) > 0 { colors.add(color) }
        }
      }
    }
  }

  [grass] = colors.keys() else panic("the hills have {colors.size} colors")
  expect is_green(grass) and mark_of_color(grass) is none
  for square in grid.all_squares() {
    ground = square_pixel(state.game, viewpoint, square, :flat).color.color()
    expect parts_of(ground) != parts_of(grass)
  }
}

test "the crosshair is drawn on its own square, and so is each landmark" {
  var state = App { ..looking_from(each(Viewpoint.all), 6), scheme: :letters, zoom: :telescope }
  var standing = 0
  for corner in Parish.generate(1).villa.corners() {
    state.crosshair = corner
    (cells, lens) = (Cells.of(type_keys(edit state, "")), lens_for(state))
    (column, row) = cells.find('+')
    expect lens.square_at(F64(column) + 0.5, F64(2 * (row - 1)) + 1.5) == corner

    for landmark in state.game.land().landmarks {
      (x, y) = lens.project(landmark.at)
      if not (0.0 <= x < F64(picture_width) and 0.0 <= y < F64(picture_height)) { continue }
      expect cells.at(picture.pixel_at(x), 1 + picture.pixel_at(y) / 2).letter is '|' | '&' | 'H'
        | '+'
      standing += 1
    }
  }

  expect standing >= 12
}

test "the crosshair moves across the picture the way that its arrow points" {
  var state = App { ..looking_from(each(Viewpoint.all), 6), scheme: :letters }
  (column, row) = Cells.of(type_keys(edit state, "")).find('+')
  expect Cells.of(type_keys(edit state, "L")).find('+').0 > column
  expect Cells.of(type_keys(edit state, "HH")).find('+').0 < column
  expect Cells.of(type_keys(edit state, "JJ")).find('+').1 > row
  expect Cells.of(type_keys(edit state, "KKKKK")).find('+').1 < row
}

test "the caption names a mark exactly where one shows, whatever stands on it" {
  (viewpoint, week) = (each(Viewpoint.all), each(1..=6))
  site = Parish.generate(1)
  (marks, current) = (marks_in_sight(site, viewpoint, week), looking_from(viewpoint, week).game)
  for square in grid.all_squares() {
    caption = describe(current, viewpoint, square)
    if site.land.is_in_sight(viewpoint, square)
        and site.land.landmark_at(square) is some(landmark) {
      expect caption
        == "The {landmark.name}" + match marks.get(square) {
          some(:pale) => ", on a pale mark: a wall"
          some(:green) => ", on a green mark: a ditch"
          none => ""
        }

      continue
    }

    match marks.get(square) {
      some(:pale) => expect caption.starts_with("A pale mark") and caption.ends_with("a wall")
      some(:green) => expect caption.starts_with("A green mark") and caption.ends_with("a ditch")
      none => expect not caption.contains(" mark in ")
    }
  }
}

test "a landmark on a mark has its whole caption on the screen, at any zoom" {
  var seen = 0
  for number in 1..=20 {
    (site, start) = (Parish.generate(number), playing(number))
    for landmark in site.land.landmarks {
      week = site.week_showing(landmark.at) else continue
      viewpoint =
        Viewpoint.all.first_where(each => site.land.is_in_sight(each, landmark.at)) else continue
      var state = App { ..start, crosshair: landmark.at }
      for keys in ["wy".repeat(week - 1) + key_for(viewpoint), "z", "z"] {
        // Trees are never planted over walls.
        expect caption_after(edit state, keys) == "The {landmark.name}, on a green mark: a ditch"
      }

      seen += 1
    }
  }

  expect seen >= 10
}

expect under_landmark(:pale) == ", on a pale mark: a wall"

fn landmark_named(state: App, name: Str) -> Landmark {
  state.game.land().landmarks.first_where(each => each.name == name) else panic("no {name}")
}

// The near and far landmarks that the caption names, if it offers a line.
fn captioned_pair(edit state: App, keys: Str) -> (Landmark, Landmark)? {
  caption = copy type_keys(edit state, keys).text().lines()[21]
  (near, rest) = (try caption.strip_prefix(" In line with the ")).cut_text(" and the ")
  (far, _) = (try rest).cut_text(" (")
  (landmark_named(state, near), landmark_named(state, far))
}

// Whether a pixel in the sighting color is above the landmark's foot, by two paces at most.
fn is_lit(cells: Cells, lens: Camera, landmark: Landmark) -> Bool {
  (x, y) = lens.project(landmark.at)
  top = picture.pixel_at(y - 2.0 * lens.scale_at(landmark.at))
  for row in top..=picture.pixel_at(y) {
    if cells.pixel(picture.pixel_at(x), row) is some(:rgb(0..=110, 200..=255, 255)) { return true }
  }

  false
}

test "the caption names two landmarks in line with the crosshair, and Space notes those two" {
  viewpoint = each(Viewpoint.all)
  site = Parish.generate(1)
  var lines_noted = 0
  for corner in site.villa.corners() {
    week = site.week_showing(corner) else continue
    var state = App { ..looking_from(viewpoint, week), crosshair: corner }
    (near, far) = captioned_pair(edit state, "\t") else continue
    (to_near, to_far) = (near.at.minus(corner), far.at.minus(corner))
    expect to_near.x * to_far.y == to_near.y * to_far.x
    expect 0 < to_near.dot(to_near) < to_near.dot(to_far)

    panel = type_keys(edit state, " d").text()
    expect panel.contains("near: {near.name}\n") and panel.contains("far:  {far.name}\n")
    lines_noted += 1
  }

  expect lines_noted > 0
}

test "Tab offers each line in turn, and the picture lights up the pair that's named" {
  site = Parish.generate(1)
  var state = looking_from(:church, 1)
  state.crosshair = grid.all_squares().max_by(square => state.game.lines_through(square).size)
    else panic("no squares")
  count = site.lines_from(:church, state.crosshair).size
  var named = Set<Text>()
  for _ in 0..count {
    (near, far) = captioned_pair(edit state, "\t") else panic("no line is offered")
    (cells, lens) = (Cells.of(type_keys(edit state, "")), lens_for(state))
    expect is_lit(cells, lens, near) and is_lit(cells, lens, far)
    named.add(far.name)
  }

  expect named.size == count and count > 1
}

// What's said of the square under the crosshair, without the way that the player faces.
fn caption_after(edit state: App, keys: Str) -> Text {
  type_keys(edit state, keys).text().lines()[20].cut_text("Facing ").0.trim()
}

test "the caption makes out a crop as far as 50 paces, and no farther" {
  var state = playing()
  expect caption_after(edit state, "3KKKK") == "Plain peas (week 2)"
  expect caption_after(edit state, "k") == "Too far off to make out from here"
}

test "the line under the caption says when a mark is fixed" {
  var state = playing()
  expect type_keys(edit state, note_corner).text().lines()[21] == " Mark A is fixed by two lines."
}

test "in parish 3684, the barley where the wing's wall stops isn't called damp" {
  var state = playing(3684)
  expect caption_after(edit state, "3Khhhh") == "A pale mark in the barley: a wall"
  expect caption_after(edit state, "h") == "Plain barley (week 1)"
}

test "in parish 3684 at 256 colors, that square is the color of dry barley" {
  var state = App { ..playing(3684), scheme: :flat }
  _ = type_keys(edit state, "3Khhhhh")
  square = copy state.crosshair
  cells = rounded_to_256(type_keys(edit state, "Lzz"))
  (x, y) = lens_for(state).project(square)
  color = cells.pixel(picture.pixel_at(x), picture.pixel_at(y)) else panic("it's covered")
  expect parts_of(color) == (0xaf, 0xaf, 0x5f)
}

test "in parish 145, only the squares that could hide a wall are called damp" {
  var state = playing(145)
  expect caption_after(edit state, "3Kkhhh") == "Plain barley (week 1)"
  for has_wall in [false, true] {
    expect caption_after(edit state, "k") == "Plain barley on damp ground (week 1)"
    expect (Parish.generate(145).remains_at(state.crosshair) is :wall) == has_wall
  }
}

test "in parish 1, the storm makes wheat damp from week 3 on" {
  var state = playing()
  expect caption_after(edit state, "3HHHHHHJJJJJ") == "Plain wheat (week 3)"
  expect caption_after(edit state, "wy") == "Plain wheat (week 3)"
  expect caption_after(edit state, "wy") == "Plain wheat on damp ground (week 3)"
  expect caption_after(edit state, "wy") == "Plain wheat on damp ground (week 3)"
}

test "pasture beside a pond isn't called damp" {
  var state = playing()
  expect caption_after(edit state, "3HHHHHHhhJJ") == "Plain pasture (never shows marks)"
}

test "in every week, a crop is called damp exactly where it would hide a wall" {
  set_time_limit(120s)
  storm_week = each(2..=5)
  var number = 1
  while Parish.generate(number).weather.storm_week != storm_week { number += 1 }
  site = Parish.generate(number)
  var current = Game.new(number)
  for week in 1..=6 {
    for viewpoint in Viewpoint.all {
      current.climb(viewpoint)
      for square in grid.all_squares().filter(each => site.land.is_in_sight(viewpoint, each)) {
        is_damp = would_hide_wall(site, square, week)
        expect describe(current, viewpoint, square).contains("damp")
          == (is_damp and site.land.landmark_at(square) is none)
      }
    }

    current.wait_a_week()
  }
}

test "in parish 1, the caption names the ditch under the piper's poplar while it shows" {
  var state = playing()
  expect caption_after(edit state, "1LLlKKKk") == "The piper's poplar, on a green mark: a ditch"
  expect caption_after(edit state, "wy") == "The piper's poplar"
}

test "a mark's name is black on light blue with one line, and black on white with two" {
  (keys, paper) = each((aim_at_corner + " ", (0x30, 0xe0, 0xff)), (note_corner, (255, 255, 255)))
  var state = playing()
  cells = Cells.of(type_keys(edit state, keys + "L"))
  [name] = cells.rows[1..20].flat_map(row => row.filter(cell => cell.letter == 'A'))
    else panic("there isn't just one A")
  expect parts_of(name.style.color) == (0, 0, 0) and parts_of(name.style.background) == paper
}

test "with 40 marks, no name has lost its letter from Hare Knoll" {
  var state = with_forty_marks()
  for _ in Zoom.all {
    view = type_keys(edit state, "z").text().lines()[1..20].join("\n")
    expect view.contains("2") and ["22", "+2", "▀2"].all(part => not view.contains(part))
  }
}

// Checks the names and the crosshair at each zoom.
fn check_names(edit state: App) {
  for _ in Zoom.all {
    (cells, lens) = (Cells.of(type_keys(edit state, "z")), lens_for(state))
    var wanted = Map.of_pairs([(lettering_on(lens, state.crosshair, "+"), 0)])
    for index, note in state.game.notes {
      wanted[lettering_on(lens, note.mark(), name_of(index))] = state.game.notes.size - index
    }

    lettering.check_names(cells, Rect { left: 0, top: 1, right: 79, bottom: 19 }, wanted)
  }
}

fn lettering_on(lens: Camera, square: Point, text: Str) -> Lettering {
  Lettering { text, at: cell_of(lens, square).plus(Point { x: 0, y: 1 }) }
}

test "with 40 marks, every name is whole from Hare Knoll" {
  var state = App { ..with_forty_marks(), scheme: each(Scheme.true_color, Scheme.letters) }
  check_names(edit state)
}

// Aiming all over the parish also puts names across both edges of the screen.
test "wherever the crosshair is, each name is whole and in its place, or left out" {
  set_time_limit(120s)
  var state = with_a_full_notebook(1), rng = random.new(1)
  state.handle(:climb(each(Viewpoint.all)))
  marks = state.game.notes.map(note => note.mark())
  for square in rng.sample(marks, 10) + rng.sample(grid.all_squares(), 30) {
    state.crosshair = square
    check_names(edit state)
  }
}

test "walls show from a viewpoint, but not on the ground, nor once the crops are past it" {
  expect ["1", "2", "3", "4"].any(key => after(key, :letters).text.contains("###"))
  for key in ["1", "2", "3", "4"] {
    expect not after("{key}d", :letters).text.contains("#")
    expect not after("{key}wywywywywy", :letters).text.contains("#")
  }
}

test "the up arrow moves the crosshair away from the viewpoint, and it stays in the parish" {
  var state = playing()
  start = state.crosshair
  _ = type_keys(edit state, "2kkl")
  expect state.crosshair.minus(start) == Point { x: -2, y: -1 }
  _ = type_keys(edit state, "K".repeat(20))
  expect state.crosshair.x == 0
}
