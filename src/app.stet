// The state of the interface, and what each command does to it.
import ./camera { Zoom }
import ./game { Game }
import ./grid { Heading, Point }
import ./land { Viewpoint }
import ./crops

pub type Command =
  | move(Heading, paces: Int)
  | climb(Viewpoint)
  | descend
  | zoom
  | wait
  | quit
  | yes
  | other

// What can't be undone is asked about first.
pub type Question = wait | quit

pub data App {
  game: Game,
  // False on a terminal with too few colors for pictures, which are then drawn in letters.
  has_color: Bool = true,
  question: Question? = none,
  // The square that the player is looking at from a viewpoint.
  crosshair: Point = Point { x: grid.width / 2, y: grid.height / 2 },
  zoom: Zoom = :wide,
  message: Text = "",
  has_quit: Bool = false,
}

pub fn App.new(number: Int) -> App {
  game = Game.new(number)
  App { message: week_news(game), game }
}

pub fn App.handle(edit self, command: Command) {
  @message = ""
  @obey(command) catch refusal { @message = refusal.message }
}

fn App.obey(edit self, command: Command) {
  if @question.take() is some(question) {
    if command is :yes { @confirm(question) }
    return
  }

  match command {
    :move(arrow, paces) => for _ in 0..paces { @move(arrow) }
    :climb(viewpoint) => @climb(viewpoint)
    :descend => @game.descend()
    :zoom => @zoom = @zoom.next()
    :wait => @question = :wait
    :quit => @question = :quit
    :yes | :other => {}
  }
}

// The arrows move the player on the ground, and the crosshair from a viewpoint.
fn App.move(edit self, arrow: Heading) {
  viewpoint = @game.lookout else return @game.step(arrow)
  target = @crosshair.plus(viewpoint.facing.turned(arrow).forward())
  if target.is_in_parish() { @crosshair = target }
}

fn App.climb(edit self, viewpoint: Viewpoint) {
  @game.climb(viewpoint)
  @zoom = :wide
  @message = week_news(@game)
}

fn App.confirm(edit self, question: Question) {
  match question {
    :wait => {
      @game.wait_a_week()
      @message = week_news(@game)
    }
    :quit => @has_quit = true
  }
}

pub fn Question.prompt(self, current: Game) -> Str {
  match self {
    :wait if current.week == crops.last_week => "Let the harvest come, with no trench dug?"
    :wait => "Go home until next week? This week's marks will be gone."
    :quit => "Give up this summer? It won't be saved."
  }
}

fn week_news(current: Game) -> Text {
  turning = crops.turning_in(current.week)
    else return "The combines come on Monday. Finish your pegs, and press t to dig."
  if current.is_after_storm() {
    "A storm has wet the soil. The {turning.title} will show marks only on dry ground."
  } else {
    "Hot and dry. Look for marks in the {turning.title} this week."
  }
}
