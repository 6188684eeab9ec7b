import random { Rng }
import ./grid { Heading, Rect }
import ./land { Landmark, LandmarkKind }
import ./testing/games { playing, walk_to_corner, with_first_corner_noted, with_mark_fixed }
import ./testing/screen { type_keys }

const mark = Point { x: 40, y: 30 }

// A line from the mark, with a landmark one step along it and another at two.
fn line_along(step: Point, near: LandmarkKind = :tree, far: LandmarkKind = :tree) -> Alignment {
  landmarks = [
    Landmark { name: "near", kind: near, at: mark.plus(step) },
    Landmark { name: "far", kind: far, at: mark.plus(step.times(2)) },
  ]
  facing: Heading = if step.x.abs() > step.y.abs() { :east } else { :north }
  alignment.find(landmarks, mark, facing).first() else panic("no line")
}

// The gauge as it's drawn in letters: two names, four rows of picture and the verdict.
fn gauge_rows_for(line: Alignment, state: App) -> List<Text> {
  var frame = Frame.new((columns, gauge_rows))
  draw_gauge(edit frame, 0, line, alignment.Note.new(line).goal(), state)
  frame.text().lines().map(row => row.pad_end(2 + sight_columns)[2..])
}

fn standing_at(square: Point) -> App {
  var state = App { ..playing(), scheme: :letters }
  state.game.walk_to(square)
  state
}

// Only the near landmark reaches the picture's bottom row. This is how far right of center it is.
fn near_offset(rows: [Text]) -> Int {
  left = rows[5].bytes.find_where(letter => letter != '.') else panic("no landmark")
  right = rows[5].bytes.find_last_where(letter => letter != '.') else panic("no landmark")
  (left + right) / 2 - sight_columns / 2
}

test "the picture has one landmark behind the other on the line, and nowhere else" {
  line = line_along(Point { x: 7, y: -6 }, each(LandmarkKind.all), each(LandmarkKind.all))
  start = standing_at(mark)
  for square in Rect.around(mark, 7).squares() {
    var state = copy start
    state.game.walk_to(square)
    rows = gauge_rows_for(line, state)
    is_on_line = 6 * (square.x - mark.x) + 7 * (square.y - mark.y) == 0
    expect rows[2..6].all(row => row.bytes.reversed() == row.bytes) == is_on_line
    expect rows[6].starts_with("IN LINE") == is_on_line
  }
}

test "the near landmark slides the other way from the player, and farther the more they stray" {
  facing = each(Heading.all)
  side = each(1, -1)
  line = line_along(facing.forward().times(5))
  gaps = [0, 1, 2, 4, 9].map(paces => {
    state = standing_at(mark.plus(facing.rightward().times(side * paces)))
    -side * near_offset(gauge_rows_for(line, state))
  })

  expect gaps[0] == 0 and gaps.is_sorted() and Set.of(gaps).size == gaps.size
}

table key_for(advice: Str) -> Str {
  "↑ north" => "\x1b[A"
  "↓ south" => "\x1b[B"
  "→ east"  => "\x1b[C"
  "← west"  => "\x1b[D"
  else      => ""
}

test "pressing the arrow key that the gauge shows brings the player nearer the line" {
  (x, y) = each((0, 3), (3, 0), (0, -3), (-3, 0), (2, 2), (-2, 2), (1, 4), (4, -1), (-3, -2))
  line = line_along(Point { x, y })
  var state = standing_at(mark.plus(Point { x: y, y: -x }.times(each(1, -1))))
  before = state.game.at.minus(mark)
  (_, some(advice)) = gauge_rows_for(line, state)[6].cut_text(": ") else panic("no advice")
  _ = type_keys(edit state, key_for(advice.trim()))
  after = state.game.at.minus(mark)
  expect (x * after.y - y * after.x).abs() < (x * before.y - y * before.x).abs()
}

test "the tape gives the way to the nearest other peg" {
  var state = standing_at(mark)
  expect type_keys(edit state, "pKKphhj").text().contains("Tape to a peg: ↑1 →2")
  expect type_keys(edit state, "Jjjlllp").text().contains("Tape to a peg: ↓2 ←1")
}

// The verdict of the first gauge or the second, from a screen of 80 by 24.
fn verdict_shown(edit state: App, gauge: Int) -> Text {
  row = copy type_keys(edit state, "").text().lines()[9 + 8 * gauge]
  row.char_list()[54..].map(letter => "{letter}").join("")
}

// Presses the arrow key that a gauge shows. Returns false if it says IN LINE instead.
fn follow_arrow(edit state: App, gauge: Int) -> Bool {
  shown = verdict_shown(edit state, gauge)
  if shown == "IN LINE" { return false }
  (_, some(advice)) = shown.cut_text(": ") else panic("no advice in {shown}")
  _ = type_keys(edit state, key_for(advice))
  true
}

test "one step off README.md's first line, the arrow leads back to a square that's in line" {
  var state = with_first_corner_noted()
  _ = type_keys(edit state, "gk")
  for _ in 0..20 { _ = follow_arrow(edit state, 0) }
  expect verdict_shown(edit state, 0) == "IN LINE"
}

// A game with this many lines noted through one of the first week's marks.
fn with_lines_noted(edit rng: Rng, count: Int) -> App {
  start = App { ..playing(rng.between(1, 99_999)), scheme: :letters }
  for square in rng.sample(grid.all_squares(), grid.width * grid.height) {
    var state = App { ..start, crosshair: square }
    for viewpoint in Viewpoint.all {
      state.handle(:climb(viewpoint))
      state.handle(:note_or_draw)
      if state.selected_note()?.lines().size == count { return state }
    }
  }

  panic("no mark has {count} lines")
}

test "from any square, following a gauge's arrow ends in line, without going over old ground" {
  set_time_limit(120s)
  var rng = random.new(each(1..=10))
  (count, gauge) = each((1, 0), (2, 0), (2, 1))
  noted = with_lines_noted(edit rng, count)
  nearby = Rect.around(noted.crosshair, 2).squares().filter(square => square.is_in_parish())
  for start in rng.sample(nearby, 4) + rng.sample(grid.all_squares(), 2) {
    var state = copy noted
    state.game.walk_to(start)
    state.game.wait_a_week()
    var trodden = Set.of([start])
    while follow_arrow(edit state, gauge) {
      expect not trodden.has(state.game.at)
      trodden.add(state.game.at)
    }
  }
}

test "a gauge says how far out the player is, and which way to go" {
  (paces, first, second) = each(
    (1, "Close: ← west", "A hair out: ← west"),
    (3, "Open: ← west", "Close: ← west"),
    (8, "Wide open: ← west", "Open: ← west"),
  )
  var state = with_first_corner_noted()
  _ = type_keys(edit state, walk_to_corner + "l".repeat(paces))
  expect verdict_shown(edit state, 0) == first and verdict_shown(edit state, 1) == second
}

test "the panel and the map both give the minutes to each viewpoint" {
  var state = playing()
  page = type_keys(edit state, each("", "m")).text()
  for line in [
    "1 Beacon Hill     75 min",
    "2 Windmill        81 min",
    "3 Church Tower    16 min",
    "4 Hare Knoll      71 min",
  ] {
    expect page.contains(line)
  }
}

test "both gauges close on the mark, and on no square around it" {
  var state = with_mark_fixed()
  for square in Rect.around(state.crosshair, 2).squares() {
    state.game.walk_to(square)
    screen = type_keys(edit state, "").text()
    is_mark = square == state.crosshair
    expect (screen.count("IN LINE") == 2) == is_mark
    expect screen.contains("this is it!") == is_mark
  }
}
