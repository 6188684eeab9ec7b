// One summer's play. The parish is private, so until the game is over, the screen learns what's
// buried only from marks: those that show now (`visible_mark`), those that were noted or sketched
// while they showed (`notes` and `sketch`), and the part of the sketch on the board (`plotted`).
import ./alignment { Alignment, Note }
import ./crops { Mark, Week }
import ./grid { Heading, Point, Rect }
import ./land { Cover, Land, Viewpoint }
import ./parish { Parish }
import ./score { Score }
import ./villa { Remains }

// The player has one day in each week, from 9:00 to 18:00.
pub const day_start = 9 * 60
pub const day_minutes = 9 * 60

const climb_minutes = 15
const note_minutes = 10
const peg_minutes = 5

// Noting a line also sketches the marks within this many squares of its mark.
pub const sketch_reach = 7

table step_minutes(cover: Cover) -> Size {
  :hedge or :pond            => 5
  :crop(_) or :gate or :hill => 1
}

pub table Refusal | message: Str {
  game_over       | "The summer is over."
  no_daylight     | "There isn't enough daylight left for that."
  boundary        | "That's the parish boundary."
  up_high         | "You'll have to come down first."
  not_in_line     | "There's no such line to be seen from here."
  already_noted   | "That line is already in your notebook."
  no_pegs         | "All twelve pegs are in the ground. Stand on one and press p to pull it up."
}

pub type Ending = dug(center: Point) | harvested

pub type Game {
  parish: Frozen<Parish>,
  pub readonly number: Int,
  pub readonly week: Week = 1,
  pub readonly minutes_left: Size = day_minutes,
  pub readonly at: Point,
  // The viewpoint that the player is on top of.
  pub readonly lookout: Viewpoint? = none,
  pub readonly notes: List<Note> = [],
  pub readonly sketch: Map<Point, Mark> = Map(),
  pub readonly pegs: List<Point> = [],
  pub readonly ending: Ending? = none,
}
  claim @at.is_in_parish()
  claim @pegs.size <= villa.corner_count
  claim every peg in @pegs { peg.is_in_parish() }
  claim every note in @notes { note.mark().is_in_parish() }
  // No mark is noted twice, so none has two letters.
  claim every i in 0..@notes.size {
    every j in 0..i { @notes[i].mark() != @notes[j].mark() }
  }
  // The sketch never sends anyone to empty ground, or passes a ditch off as a wall.
  claim every square, mark in @sketch {
    @parish.remains_at(square) == if mark is :pale { Remains.wall } else { Remains.ditch }
  }
  // The villa never moves, and nor does anything else in the parish.
  claim every method { identical(@parish, old @parish) }
  // Nothing can be changed once the game has ended, and what's refused costs nothing.
  claim every method {
    if old @ending is not none or fails { identical(self, old self) }
  }
  // Time never runs backward, so only a new week brings more daylight.
  claim every method {
    @week == old @week + 1 or (@week == old @week and @minutes_left <= old @minutes_left)
  }

// The claims below give each cost as NOTES.md does, and not by the constants that the code uses.
spec fn paces_between(a: Point, b: Point) -> Int { (a.x - b.x).abs() + (a.y - b.y).abs() }

spec fn Game.is_walking(self) -> Bool { @ending is none and @lookout is none }

// Whether it's this many minutes later than `before`, on the same day of a game that goes on.
spec fn Game.took(self, minutes: Int, before: Game) -> Bool {
  @minutes_left == before.minutes_left - minutes and @week == before.week and @ending is none
}

// Whether the notes, the sketch and the pegs are as they were.
spec fn Game.has_kept_work(self, before: Game) -> Bool {
  @notes == before.notes and identical(@sketch, before.sketch) and @pegs == before.pegs
}

pub fn Game.new(number: Int) -> Game {
  claim result.week == 1 and result.minutes_left == 540 and result.ending is none

  parish = Parish.generate(number)
  at = parish.land.foot_of(:church).plus(Heading.north.forward())
  if not at.is_in_parish() { panic("the church is outside the parish") }
  Game { parish: Frozen.of(parish), number, at }
}

pub fn Game.land(self) -> read Land { @parish.land }

// The whole parish, for claims only.
pub spec fn Game.site(self) -> Parish { @parish.value }

pub fn Game.is_storm_week(self) -> Bool { @week == @parish.weather.storm_week }

pub fn Game.is_damp(self, square: Point) -> Bool { @parish.is_damp(square, @week) }

pub fn Game.visible_mark(self, square: Point) -> Mark? {
  claim if @lookout is none { result is none }
  claim if @lookout is some(viewpoint) and @parish.land.is_in_sight(viewpoint, square) {
    result == @parish.mark_at(square, @week)
  } else {
    result is none
  }

  viewpoint = try @lookout
  if @parish.land.is_in_sight(viewpoint, square) { @parish.mark_at(square, @week) } else { none }
}

fn Game.check_playing(self) {
  if @ending is not none { fail Refusal.game_over }
}

pub fn Game.check_on_ground(self) {
  @check_playing()
  if @lookout is not none { fail Refusal.up_high }
}

// Each action calls this after its other checks, so that a refusal never costs time.
fn Game.spend(edit self, minutes: Size) {
  @check_playing()
  @minutes_left = Size.of(@minutes_left - minutes) else fail Refusal.no_daylight
}

fn Game.move(edit self, to: Point, minutes: Size) {
  if not to.is_in_parish() { fail Refusal.boundary }
  @spend(minutes)
  (@at, @lookout) = (to, none)
}

pub fn Game.step(edit self, heading: Heading) {
  spec next = Point { x: old @at.x + heading.dx, y: old @at.y + heading.dy }
  spec cost = if next.is_in_parish() and old @land().cover_at(next) is :hedge | :pond {
    5
  } else {
    1
  }

  claim succeeds == (old @is_walking() and next.is_in_parish() and old @minutes_left >= cost)
  claim if succeeds { @at == next and @lookout is none and @took(cost, old self) }
  claim @has_kept_work(old self)

  @check_on_ground()
  to = @at.plus(heading.forward())
  if not to.is_in_parish() { fail Refusal.boundary }
  @move(to, step_minutes(@land().cover_at(to)))
}

// A long walk goes by the field paths, which take a minute for each pace.
pub fn Game.walk_to(edit self, to: Point) {
  spec cost = paces_between(old @at, to)
  claim succeeds == (old @ending is none and to.is_in_parish() and old @minutes_left >= cost)
  claim if succeeds { @at == to and @lookout is none and @took(cost, old self) }
  claim @has_kept_work(old self)

  @move(to, @at.steps_to(to))
}

pub fn Game.minutes_to_climb(self, viewpoint: Viewpoint) -> Int {
  if @lookout == viewpoint { return 0 }
  @at.steps_to(@land().foot_of(viewpoint)) + climb_minutes
}

pub fn Game.climb(edit self, viewpoint: Viewpoint) {
  spec foot = old @land().foot_of(viewpoint)
  spec cost = if old @lookout == viewpoint { 0 } else { paces_between(old @at, foot) + 15 }
  claim succeeds == (old @ending is none and foot.is_in_parish() and old @minutes_left >= cost)
  claim if succeeds {
    @at == foot and @lookout == viewpoint and @took(cost, old self)
  }

  claim @has_kept_work(old self)

  @move(@land().foot_of(viewpoint), @minutes_to_climb(viewpoint))
  @lookout = viewpoint
}

pub fn Game.descend(edit self) {
  claim succeeds == (old @ending is none)
  claim if succeeds { @at == old @at and @lookout is none and @took(0, old self) }
  claim @has_kept_work(old self)

  @check_playing()
  @lookout = none
}

// The player starts the next week where they left off. After the last week comes the harvest.
pub fn Game.wait_a_week(edit self) {
  claim succeeds == (old @ending is none)
  claim if succeeds and old @week == 6 { @ending == :harvested }
  claim if succeeds and old @week < 6 {
    @week == old @week + 1 and @minutes_left == 540 and @ending is none
  }

  claim @at == old @at and @lookout == old @lookout
  claim @has_kept_work(old self)

  @check_playing()
  if Week.of(@week + 1) is some(next) {
    (@week, @minutes_left) = (next, day_minutes)
  } else {
    @ending = :harvested
  }
}

// The lines that can be noted through a mark, from where the player is now.
pub fn Game.lines_through(self, square: Point) -> List<Alignment> {
  claim if @visible_mark(square) is none { result.is_empty() }
  claim every line in result { line.runs_from(square, @parish.land.landmarks) }

  viewpoint = @lookout else return []
  if @visible_mark(square) is none { [] } else { @parish.lines_from(viewpoint, square) }
}

pub fn Game.find_note(self, mark: Point) -> Size? { @notes.find_where(note => note.mark() == mark) }

// Returns the position of the mark's entry in `notes`.
pub fn Game.note(edit self, line: Alignment) -> Size {
  claim succeeds
    == (old @ending is none
      and old @minutes_left >= 10
      and old @lines_through(line.mark).has(line)
      and not (old @find_note(line.mark) is some(index) and old @notes[index].has(line)))
  claim if succeeds { @took(10, old self) }
  claim @at == old @at and @lookout == old @lookout and @pegs == old @pegs

  // The line goes in the notebook, and no other mark's entry is touched.
  claim if succeeds { result < @notes.size and @notes[result].lines().has(line) }
  claim if succeeds {
    @notes.size >= old @notes.size and every i in 0..old @notes.size {
      @notes[i] == (old @notes)[i] or (i == result and (old @notes)[i].mark() == line.mark)
    }
  }

  claim if succeeds { @has_sketched(line.mark, old self) }

  @check_playing()
  if not @lines_through(line.mark).has(line) { fail Refusal.not_in_line }
  existing = @find_note(line.mark)
  if existing is some(index) and @notes[index].has(line) { fail Refusal.already_noted }
  @spend(note_minutes)
  @sketch_around(line.mark)

  if existing is some(index) {
    @notes[index].add(line)
    return index
  }

  @notes.push(Note.new(line))
  @notes.size - 1
}

// Whether the sketch has gained the marks that show within 7 squares, and nothing else.
spec fn Game.has_sketched(self, center: Point, before: Game) -> Bool {
  every square: Point {
    is_near = (square.x - center.x).abs() <= 7 and (square.y - center.y).abs() <= 7
    shown = if is_near { before.visible_mark(square) } else { none }
    @sketch.get(square) == (shown else before.sketch.get(square))
  }
}

fn Game.sketch_around(edit self, center: Point) {
  require @ending is none

  claim @has_sketched(center, old self)
  claim identical(self, Game { ..old self, sketch: @sketch })

  squares = Rect.around(center, sketch_reach).squares()
  for done, square in squares {
    invariant every each: Point {
      shown = if squares[..done].has(each) { (old self).visible_mark(each) } else { none }
      @sketch.get(each) == (shown else (old @sketch).get(each))
    }

    if @visible_mark(square) is some(mark) { @sketch[square] = mark }
  }
}

// Puts in a peg where the player stands, or pulls up the one that's there.
pub fn Game.toggle_peg(edit self) {
  claim if succeeds { @pegs.has(@at) != (old @pegs).has(@at) }
  claim every square: Point {
    if square != @at { @pegs.has(square) == (old @pegs).has(square) }
  }

  spec is_pulling = old @pegs.has(@at)
  claim succeeds
    == (old @is_walking() and (is_pulling or (old @pegs.size < 12 and old @minutes_left >= 5)))
  claim if succeeds {
    @at == old @at and @took(if is_pulling { 0 } else { 5 }, old self)
  }

  claim @notes == old @notes and identical(@sketch, old @sketch)

  @check_on_ground()
  here = @at
  if @pegs.has(here) {
    @pegs.retain(peg => peg != here)
    return
  }

  if @pegs.size == villa.corner_count { fail Refusal.no_pegs }
  @spend(peg_minutes)
  @pegs.push(here)
}

// A peg on a mark with one line doesn't count, since that would give the mark's place away.
pub fn Game.is_pegged(self, note: Note) -> Bool { note.has_two_lines() and @pegs.has(note.mark()) }

// What the drawing board shows of the sketch. A pegged mark ties what's around it to the ground.
pub fn Game.plotted(self, square: Point) -> Mark? {
  spec is_near_pegged_mark = any note in @notes {
    mark = note.first.mark
    note.second is not none
      and @pegs.has(mark)
      and (square.x - mark.x).abs() <= 7
      and (square.y - mark.y).abs() <= 7
  }

  claim result == if is_near_pegged_mark { @sketch.get(square) } else { none }

  // Nobody is sent to peg out a wall that isn't there, or takes a ditch for one.
  claim if result == :pale { @parish.remains_at(square) is :wall }
  claim if result == :green { @parish.remains_at(square) is :ditch }

  sketched = try @sketch.get(square)
  is_placed =
    @notes.any(note => note.mark().squares_to(square) <= sketch_reach and @is_pegged(note))
  if is_placed { sketched } else { none }
}

// A noted mark is on the board only where its square is plotted. Anywhere else, showing it would
// give away its place.
pub fn Game.find_plotted_note(self, square: Point) -> Size? {
  if @plotted(square) is none { none } else { @find_note(square) }
}

pub spec fn Game.has_plotted_mark_on(self, square: Point) -> Bool {
  @plotted(square) is not none and @notes.any(note => note.first.mark == square)
}

// The squares of the marks that are on the board, in the order of the notebook.
pub fn Game.plotted_marks(self) -> List<Point> {
  claim every square: Point { result.has(square) == @has_plotted_mark_on(square) }

  @notes.map(note => note.mark()).filter(square => @plotted(square) is not none)
}

// Choosing the trench takes no daylight, so running out of it never costs the player their dig.
pub fn Game.dig(edit self) {
  claim succeeds == (old @ending is none and old @lookout is none)
  claim if succeeds { @ending == :dug(old @at) }
  claim @minutes_left == old @minutes_left
  claim @has_kept_work(old self)

  @check_on_ground()
  @ending = :dug(@at)
}

// The whole parish, buried parts included, once the game is over.
pub fn Game.revealed(self) -> read Parish? {
  claim (result is none) == (@ending is none)

  if @ending is none { return none }
  @parish.value
}

pub fn Game.score(self) -> Score? {
  claim (result is none) == (@ending is none)
  claim if result is some(earned) {
    earned.corners.size == villa.corner_count and every i in 0..villa.corner_count {
      earned.corners[i] == score.corner_points(@parish.villa.corners()[i], @pegs)
    }
  }

  // The finds are what's under the nine squares around where the player dug.
  claim if result is some(earned) and @ending is some(:dug(center)) {
    earned.finds.size == 9 and every i in 0..9 {
      earned.finds[i]
        == @parish.remains_at(Point { x: center.x + i % 3 - 1, y: center.y + i / 3 - 1 })
    }
  }

  claim if result is some(earned) and @ending == :harvested { earned.finds.is_empty() }

  // Nobody ends with less than nothing, or with more than the best score that's shown beside
  // theirs.
  claim if result is some(earned) { 0 <= earned.total() <= score.best_total }

  finds: List<Remains> = match try @ending {
    :dug(center) => score.trench_at(center).squares().map(square => @parish.remains_at(square))
    :harvested => []
  }

  Score {
    corners: @parish.villa.corners().map(corner => score.corner_points(corner, @pegs)),
    finds,
  }
}
