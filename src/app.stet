// The state of the interface, and what each command does to it.
import ./alignment { Alignment, Note }
import ./board { Board }
import ./camera { Zoom }
import ./crops
import ./game { Game }
import ./grid { Heading, Point }
import ./land { Viewpoint }
import ./mark_names { name_of }
import ./palette { Scheme }

pub type Command =
  | move(Heading, paces: Int)
  | climb(Viewpoint)
  | descend
  | zoom
  // Offers another line from a viewpoint, chooses another mark on the ground or the sketch, and
  // takes the pencil to another peg on the board.
  | next
  | pencil_to_mark
  // Notes a line from a viewpoint, and starts or finishes a shape on the board.
  | note_or_draw
  | rub_out
  | go
  | peg
  | dig
  | open(Page)
  | wait
  | quit
  | yes
  | other

pub type Page = help | map | sketch | board

// What can't be undone is asked about first.
pub type Question = wait | dig | quit

pub data App {
  game: Game,
  scheme: Scheme = :true_color,
  // The page of the notebook that covers the parish, if one is open.
  page: Page? = none,
  question: Question? = none,
  // The square that the player is looking at from a viewpoint.
  crosshair: Point = Point { x: grid.width / 2, y: grid.height / 2 },
  zoom: Zoom = :wide,
  // Which of the lines through the crosshair is on offer, counting round and round.
  line_choice: Size = 0,
  // The position in the game's notes of the mark that's being looked for on the ground.
  selected: Size = 0,
  board: Board = Board.new(),
  message: Text = "",
  has_quit: Bool = false,
}

pub fn App.new(number: Int) -> App {
  game = Game.new(number)
  App { page: :help, game }
}

pub fn App.handle(edit self, command: Command) {
  // No command swaps the parish for another, or changes a game that's over.
  claim identical(@game.site(), old @game.site())
  claim if old @game.ending is not none { identical(@game, old @game) }

  // Nobody loses a week, their trench or their game except by saying yes to that question.
  spec agreed_to = if command is :yes { old @question } else { none }
  claim if @game.week != old @game.week { agreed_to == :wait }
  claim if @game.ending != old @game.ending {
    agreed_to == if @game.ending == :harvested { Question.wait } else { Question.dig }
  }

  claim if @has_quit and not old @has_quit and old @game.ending is none { agreed_to == :quit }

  // Work on the board changes nothing but the board.
  spec is_on_board = old @page == :board and old @question is none and old @game.ending is none
  claim if is_on_board
      and command is :move(_, _) | :zoom | :next | :pencil_to_mark | :note_or_draw | :rub_out {
    identical(self, App { ..old self, board: @board, message: @message })
  }

  // On the board itself, n moves only the pencil. That ends on a plotted mark if there is one, and
  // otherwise stays put, so it can't give a hidden mark's place away.
  claim if is_on_board and command is :pencil_to_mark {
    @board.start == old @board.start and @board.scale == old @board.scale
  }

  claim if is_on_board and command is :pencil_to_mark {
    if @game.notes.any(note => @game.plotted(note.first.mark) is not none) {
      @game.has_plotted_mark_on(@board.pencil)
    } else {
      @board.pencil == old @board.pencil
    }
  }

  // Nobody loses a finished shape except by rubbing it out, and an unfinished one isn't left
  // behind.
  claim if @board.shapes != old @board.shapes {
    is_on_board and command is :note_or_draw | :rub_out
  }

  claim if is_on_board and @page != :board { @board.start is none }

  // From the board, g walks to the pencil at a minute a pace, or else changes nothing.
  spec walk =
    (old @board.pencil.x - old @game.at.x).abs() + (old @board.pencil.y - old @game.at.y).abs()
  claim if is_on_board and command is :go {
    if walk <= old @game.minutes_left {
      @page is none
        and @game.at == old @board.pencil
        and @game.lookout is none
        and @game.minutes_left == old @game.minutes_left - walk
        and @selected == old @selected
    } else {
      identical(self, App { ..old self, message: @message })
    }
  }

  @message = ""
  @obey(command) catch refusal {
    @message = refusal.message
    if refusal is :no_daylight { @message.add(" {@advice_at_dusk()}") }
  }
}

fn App.advice_at_dusk(self) -> Str {
  (has_next_week, is_up_high) = (@game.week < crops.last_week, @game.lookout is not none)

  // On the board, each of these keys would only close it.
  if @page is some(:board) {
    if has_next_week { return "Press b, then w for next week." }
    return if is_up_high { "Press b, then d, then t to dig." } else { "Press b, then t to dig." }
  }

  if has_next_week { return "Press w to come back next week." }
  if is_up_high { "Press d to come down, and t to dig." } else { "Press t where you want to dig." }
}

fn App.obey(edit self, command: Command) {
  if @game.ending is not none {
    @has_quit = command is :quit
    return
  }

  if @question.take() is some(question) {
    if command is :yes { @confirm(question) }
    return
  }

  match @page {
    none => @obey_outdoors(command)
    some(:board) => @obey_on_board(command)
    some(:sketch) if command is :next => @select_next_mark()
    some(page) => @leave_page(page, command)
  }
}

fn App.obey_outdoors(edit self, command: Command) {
  match command {
    :move(arrow, paces) => for _ in 0..paces { @move(arrow) }
    :climb(viewpoint) => @climb(viewpoint)
    :descend => @game.descend()
    :zoom => @zoom = @zoom.next()
    :next => @choose_next()
    :note_or_draw => @note_line()
    :go => @go_to_landmark()
    :peg => @game.toggle_peg()
    :open(page) => @open(page)
    :dig => {
      @game.check_on_ground()
      @question = :dig
    }
    :wait => @question = :wait
    :quit => @question = :quit
    :pencil_to_mark | :rub_out | :yes | :other => {}
  }
}

fn App.obey_on_board(edit self, command: Command) {
  match command {
    :move(arrow, paces) => for _ in 0..paces { @board.move_pencil(arrow) }
    :zoom => @board.switch_scale()
    :next if @game.pegs.is_empty() => @message = "You haven't put in any pegs yet."
    :next => @board.move_to_next(@game.pegs)
    :pencil_to_mark => @move_pencil_to_next_mark()
    :note_or_draw => @board.start_or_finish()
    :rub_out => @board.rub_out()
    :go => {
      @game.walk_to(@board.pencil)
      @close_page()
    }
    else => @leave_page(:board, command)
  }
}

// Any key that a page has no use for closes it. Only a few then have their usual effect too.
fn App.leave_page(edit self, page: Page, command: Command) {
  @close_page()
  if page is :help { @message = week_news(@game) }
  match command {
    :open(other) if other != page => @open(other)
    :climb(_) | :quit => @obey_outdoors(command)
    else => {}
  }
}

fn App.open(edit self, page: Page) {
  @page = page
  if page is :board { @board.open_at(@game.at) }
}

fn App.close_page(edit self) {
  @page = none
  @board.drop_unfinished()
}

fn App.move_pencil_to_next_mark(edit self) {
  marks = @game.plotted_marks()
  if marks.is_empty() {
    @message = "There's no mark to go to. Peg one with two lines, to put it on the board."
    return
  }

  @board.move_to_next(marks)
}

// The arrows move the player on the ground, and the crosshair from a viewpoint.
fn App.move(edit self, arrow: Heading) {
  viewpoint = @game.lookout else return @game.step(arrow)
  target = @crosshair.plus(viewpoint.facing.turned(arrow).forward())
  if target.is_in_parish() { (@crosshair, @line_choice) = (target, 0) }
}

fn App.climb(edit self, viewpoint: Viewpoint) {
  @game.climb(viewpoint)
  @zoom = :wide
  @message = week_news(@game)
}

// The lines through the crosshair that aren't in the notebook yet.
pub fn App.new_lines(self) -> List<Alignment> {
  lines = @game.lines_through(@crosshair)
  lines.filter(line => not @game.notes.any(note => note.has(line)))
}

pub fn App.offered_line(self) -> Alignment? {
  lines = @new_lines()
  if lines.is_empty() { none } else { lines[@line_choice % lines.size] }
}

pub fn App.selected_note(self) -> read Note? { @game.notes.get(@selected) }

fn App.choose_next(edit self) {
  if @game.lookout is none { @select_next_mark() } else { @line_choice += 1 }
}

fn App.select_next_mark(edit self) {
  if not @game.notes.is_empty() { @selected = (@selected + 1) % @game.notes.size }
}

fn App.note_line(edit self) {
  line = @offered_line() else {
    @message = "To note a line, aim at a mark from a viewpoint, where two landmarks line up."
    return
  }

  @selected = @game.note(line)
  @message = if @game.notes[@selected].has_two_lines() {
    "Two lines cross at mark {name_of(@selected)}. Press g to go down and walk them."
  } else {
    "Noted as mark {name_of(@selected)}. It needs a second line, to cross this one."
  }
}

fn App.go_to_landmark(edit self) {
  // From a viewpoint, a noted mark under the crosshair comes before the chosen one.
  spec is_aimed_at_note =
    old @game.lookout is not none and old @game.notes.any(note => note.mark() == old @crosshair)
  claim if succeeds and is_aimed_at_note { @selected_note()?.mark() == old @crosshair }
  claim if not is_aimed_at_note { @selected == old @selected }

  // The player never arrives at one mark's landmark with another mark in the panel.
  claim if succeeds and @selected_note() is some(chosen) { @game.at == chosen.first.near.at }
  claim if fails { identical(self, old self) }

  aimed_at = if @game.lookout is none { none } else { @game.find_note(@crosshair) }
  index = aimed_at else @selected
  note = @game.notes.get(index) else {
    @message = "You haven't noted any lines yet."
    return
  }

  line = copy note.first
  @game.walk_to(line.near.at)
  @selected = index
  away = bearing(line.direction().times(-1))
  @message = "Back away {away} from the {line.far.name}, keeping in line."
}

// The nearest of the eight points of the compass.
fn bearing(direction: Point) -> Text {
  longest = max(direction.x.abs(), direction.y.abs())
  [Heading.north, Heading.south, Heading.east, Heading.west]
    .filter(heading => 5 * direction.dot(heading.forward()) > 2 * longest)
    .map(heading => heading.name)
    .join("-")
}

fn App.confirm(edit self, question: Question) {
  match question {
    :wait => {
      @game.wait_a_week()
      if @game.ending is none { @message = week_news(@game) }
    }
    :dig => @game.dig()
    :quit => @has_quit = true
  }
}

pub fn Question.prompt(self, current: Game) -> Str {
  match self {
    :wait if current.week == crops.last_week => "Let the harvest come, with no trench dug?"
    :wait => "Go home until next week? This week's marks will be gone."
    :dig => "Dig your one trench here, 3 paces square? That ends the summer."
    :quit => "Give up this summer? It won't be saved."
  }
}

fn week_news(current: Game) -> Text {
  turning = crops.turning_in(current.week)
    else return "The combines come on Monday. Finish your pegs, and press t to dig."
  if current.is_storm_week() {
    "A storm has wet the soil. The {turning.title} will show marks only on dry ground."
  } else {
    "Hot and dry. Look for marks in the {turning.title} this week."
  }
}

expect bearing(Point { x: 1, y: -4 }) == "north" and bearing(Point { x: -3, y: 2 }) == "south-west"
