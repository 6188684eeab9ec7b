// Rule 7 of NOTES.md: a whole summer, played by keys alone.
import ./grid { Heading, Point, Rect }
import ./testing/player { Dusk, Player, key_for }

// What the player knows of the corners, which are numbered round the plan on the help page.
type Findings {
  // The letter of each corner that has two lines.
  letters: Map<Int, Text> = Map(),
  pegs: Map<Int, Point> = Map(),
}

const inner_corners = [1, 4, 8, 9]

// Opposite corners of each of the three rooms that jut out.
const jutting_rooms = [(1, 3), (6, 8), (9, 11)]

// The keys that go this far across the ground, for someone who faces this way.
fn keys_for(offset: Point, facing: Heading) -> Text {
  (ahead, right) = (offset.dot(facing.forward()), offset.dot(facing.rightward()))
  key_for(if ahead > 0 { :north } else { :south }).repeat(ahead.abs())
    + key_for(if right > 0 { :east } else { :west }).repeat(right.abs())
}

// Climbs all four viewpoints, as a player who didn't know where to look would, and notes corners.
fn survey(edit player: Player, edit found: Findings) {
  for key in ["3", "4", "1", "2"] {
    player.press(key)
    facing = Heading.from_name(player.read_between("Facing ", ",") else "") else panic("not up")
    for corner in 0..12 {
      if found.letters.has(corner) { continue }
      player.press(keys_for(player.spot_corner(corner) else continue, facing))
      while player.screen.contains("In line with") and not found.letters.has(corner) {
        player.press(" ")
        if player.read_between("Two lines cross at mark ", ".") is some(letter) {
          found.letters[corner] = letter
        }
      }
    }
  }
}

// The way that the first gauge points, unless it says that the player is in line.
fn first_arrow(player: Player) -> Heading? {
  verdict = copy player.screen.lines()[9]
  Heading.all.first_where(heading => verdict.ends_with(" {heading.name}"))
}

// Goes to the near landmark, and backs away by the first gauge's arrow until both lines close.
fn walk_the_lines(edit player: Player) {
  player.press("g")
  bearing = player.read_between("Back away ", " from") else panic("no bearing")
  away = Heading.from_name(bearing.cut('-').0) else panic("no way called {bearing}")
  while not player.screen.contains("this is it!") {
    player.press(key_for(first_arrow(player) else away))
  }
}

fn peg_out(edit player: Player, edit found: Findings) {
  player.press("d")
  for corner in 0..12 {
    if found.pegs.has(corner) { continue }
    letter = found.letters.get(corner) else continue
    for _ in 0..12 {
      if not player.screen.contains("Mark {letter}:") { player.press("\t") }
    }

    walk_the_lines(edit player)
    player.press("p")
    found.pegs[corner] = player.at()
  }
}

// It makes no effort to go round hedges and ponds.
fn walk_to(edit player: Player, to: Point) { player.press(keys_for(to.minus(player.at()), :north)) }

// A corner that never showed is where the walls from the pegs on either side of it meet. There are
// two such places, and the plan says which way the walls turn.
fn work_out(corner: Int, pegs: Map<Int, Point>) -> Point {
  before = pegs.get((corner + 11) % 12) else panic("the corner before {corner} has no peg")
  after = pegs.get((corner + 1) % 12) else panic("the corner after {corner} has no peg")
  turns_right = (after.x - before.x) * (after.y - before.y) > 0
  if turns_right == inner_corners.has(corner) {
    Point { x: after.x, y: before.y }
  } else {
    Point { x: before.x, y: after.y }
  }
}

fn play_summer(edit player: Player) {
  var found = Findings {}
  for _ in 1..=5 {
    survey(edit player, edit found) catch Dusk(_) {}
    peg_out(edit player, edit found) catch Dusk(_) {}
    player.press("wy")
  }

  peg_out(edit player, edit found)
  for corner in 0..12 {
    if found.pegs.has(corner) { continue }
    walk_to(edit player, work_out(corner, found.pegs))
    player.press("p")
    found.pegs[corner] = player.at()
  }

  rooms = jutting_rooms.map(((a, b)) => Rect.between(found.pegs[a], found.pegs[b]))
  largest = rooms.max_by(room => room.squares().size) else panic("no rooms")
  walk_to(edit player, largest.center())
  player.press("ty")
}

test "a player who only presses keys and reads the screen can get every point" {
  set_time_limit(120s)
  var player = Player.new(each(1..=20))
  play_summer(edit player)
  expect player.screen.contains("960 of 960 points")
}
