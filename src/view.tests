import ./app
import ./palette { Scheme }
import ./parish
import ./testing/cells { Cells }
import ./testing/games { aim_at_corner, playing, two_marks, with_first_corner_noted }
import ./testing/screen { type_keys }
import ./testing/seen { after }

test "arrows and letters walk, and Shift goes five paces" {
  var state = playing()
  start = state.game.at
  _ = type_keys(edit state, "\x1b[Ak\x1b[1;2AKlh\x1b[C")
  expect state.game.at.minus(start) == grid.Point { x: 1, y: -12 }
}

test "the header has the week and the time" {
  expect after("k", :true_color).text.contains("Week 1 of 6   9:01, dusk in 8h59")
}

test "each key takes the time that NOTES.md gives it" {
  var state = playing()
  for (keys, time) in [
    ("p", "9:05"),
    ("pm?s\t tnwn", "9:05"),
    ("3", "9:21"),
    ("{aim_at_corner}\t\t", "9:21"),
    (" ", "9:31"),
    ("d", "9:31"),
    ("3", "9:46"),
    ("wy", "9:00"),
  ] {
    expect type_keys(edit state, keys).text().contains("   {time}, dusk in")
  }
}

test "at dusk the player can still pull up a peg and dig, but not walk or peg" {
  var state = playing()
  expect type_keys(edit state, "j" + "kj".repeat(267) + "p").text().contains("18:00, dusk in 0h00")
  expect type_keys(edit state, "p").text().contains("Pegs placed: 0 of 12")
  expect type_keys(edit state, each("k", "p")).text().contains("isn't enough daylight")
  expect type_keys(edit state, "ty").text().contains("of 960 points")
}

test "at dusk in the last week, the player isn't told to come back next week" {
  screen = after("wy".repeat(5) + "13".repeat(5), :true_color).text
  expect screen.contains("isn't enough daylight") and not screen.contains("next week")
}

test "whenever daylight runs out, doing as the game says leads to a new day or to the trench" {
  (week, place) = (each(1..=6), each("", "3"))
  var state = playing()
  _ = type_keys(edit state, "wy".repeat(week - 1) + "k" + "jk".repeat(255) + place)
  _ = type_keys(edit state, if place == "" { "jk".repeat(20) } else { "1" })
  expect state.message.contains("isn't enough daylight") and state.message.size < 80

  (_, some(advice)) = state.message.cut_text("Press ") else panic("no advice")
  keys = advice.words().filter(word => word.size == 1).join("")
  _ = type_keys(edit state, keys + "y")
  expect if week < 6 { state.game.week == week + 1 } else { state.game.ending is some(:dug(_)) }
}

test "the line of keys on the ground is whole at any width, and names b" {
  var state = playing()
  for columns in 80..=90 {
    keys = type_keys(edit state, "", (columns, 24)).text().lines()[23].words().list().join(" ")
    expect keys == "arrows walk Tab mark g go p peg t trench m map s sketch b board w week ? help"
  }
}

test "a refusal is explained" {
  expect after("J", :true_color).text.contains("parish boundary")
}

test "a week passes only after y" {
  expect after("w", :true_color).text.contains("Go home until next week?")
  expect after("wny", :true_color).text.contains("Week 1")
  expect after("wy", :true_color).text.contains("Week 2")
}

test "each week starts with its news, and only the storm's own week tells of the storm" {
  (week, news) = each(
    (3, "A storm has wet the soil. The wheat will show marks only on dry ground."),
    (4, "Hot and dry. Look for marks in the oats this week."),
    (6, "The combines come on Monday. Finish your pegs, and press t to dig."),
  )
  expect after("wy".repeat(week - 1), :true_color).text.lines()[22] == " {news}"
}

test "any key but y means no" {
  question = each("w", "t", "q")
  for key in ["Y", "n", "k", "1", "d", "g", "p", "t", "w", "q", "m", " ", "\r", "\t"] {
    var state = playing()
    before = copy state.game
    _ = type_keys(edit state, "{question}{key}y")
    expect state.game == before and not state.has_quit
  }
}

// What a terminal sends for each ASCII key, and for an arrow or F5 with each set of modifiers.
fn every_key() -> List<Text> {
  List.filled_by(128, code => "{Char(u8(code))}")
    + List.filled_by(8, mods => "\x1b[1;{mods + 1}A")
    + List.filled_by(8, mods => "\x1b[15;{mods + 1}~")
}

test "every key closes a question or a page, except Ctrl-C, Ctrl-L and Ctrl-Z" {
  var opened = playing()
  _ = type_keys(edit opened, each("w", "t", "q", "m"))
  ignored = every_key().filter(key => {
    var state = copy opened
    _ = type_keys(edit state, key)
    state.question == opened.question and state.page == opened.page
  })

  expect ignored == ["\x03", "\x0c", "\x1a"]
}

test "a page names every key that spends daylight or changes the game there" {
  var opened = with_first_corner_noted()
  _ = type_keys(edit opened, each("", "d"))
  opened.handle(:open(each(app.Page.all)))

  // This gives g somewhere to walk to from the board.
  opened.board.move_pencil(:east)
  page = type_keys(edit opened, "").text()
  for key in every_key() {
    var state = copy opened
    _ = type_keys(edit state, key)
    if state.game == opened.game { continue }
    expect page.contains(if "1234".contains(key) { "1-4 climb" } else { " {key} " })
  }
}

// Some terminals send Ctrl-H for Backspace.
test "Ctrl-H takes back a t" {
  expect not after("t\x08y", :true_color).text.contains("points")
}

test "a small terminal is asked to grow" {
  var state = playing()
  expect type_keys(edit state, "", (79, 24)).text().contains("Enlarge")
}

test "keys stop when the terminal shrinks, and work again as soon as it grows" {
  var state = playing(), session = ui.Session.new((80, 24))
  for (size, time_taken) in [((80, 24), 1), ((80, 23), 1), ((80, 24), 2)] {
    session.resize(size)
    session.send_keys("k")
    _ = session.render((edit provider) => with ui.View = edit provider { show(edit state) })
    expect state.game.minutes_left == game.day_minutes - time_taken
  }
}

test "trying to resize a small terminal with stty doesn't dig the trench" {
  var state = playing()
  _ = type_keys(edit state, "stty rows 24\r", (80, 23))
  expect state.game.ending is none
}

test "walls show from a viewpoint, but not on the ground, nor once the crops are past it" {
  expect ["1", "2", "3", "4"].any(key => after(key, :letters).text.contains("###"))
  for key in ["1", "2", "3", "4"] {
    expect not after("{key}d", :letters).text.contains("#")
    expect not after("{key}wywywywywy", :letters).text.contains("#")
  }
}

test "the up arrow moves the crosshair away from the viewpoint, and it stays in the parish" {
  var state = playing()
  start = state.crosshair
  _ = type_keys(edit state, "2kkl")
  expect state.crosshair.minus(start) == grid.Point { x: -2, y: -1 }
  _ = type_keys(edit state, "K".repeat(20))
  expect state.crosshair.x == 0
}

// Notes the first pale mark that has crossing lines from the church and the windmill.
fn with_mark_fixed() -> App {
  var state = playing()
  site = parish.Parish.generate(1)
  state.crosshair = grid.all_squares().first_where(square => {
    site.mark_at(square, 1) == :pale
      and site.lines_from(:church, square).first() is some(line)
      and site.lines_from(:windmill, square).first() is some(other)
      and line.crosses(other)
  }) else panic("no mark has two lines")

  expect type_keys(edit state, "3").text().contains("In line with the")
  expect type_keys(edit state, " ").text().contains("Noted as mark A")
  expect type_keys(edit state, "2 ").text().contains("Two lines cross at mark A")
  state
}

test "both gauges close on the mark, and on no square around it" {
  var state = with_mark_fixed()
  for square in grid.Rect.around(state.crosshair, 2).squares() {
    state.game.walk_to(square)
    screen = type_keys(edit state, "").text()
    is_mark = square == state.crosshair
    expect (screen.count("IN LINE") == 2) == is_mark
    expect screen.contains("this is it!") == is_mark
  }
}

test "g goes down to the first line's near landmark, and p pegs the square" {
  var state = with_mark_fixed()
  near = copy state.game.notes[0].first.near
  screen = type_keys(edit state, "gp").text()
  expect screen.contains("At the {near.name}") and screen.contains("IN LINE")
  expect state.game.pegs == [near.at] and screen.contains("Pegs placed: 1 of 12")
}

test "from a viewpoint, g goes to the noted mark under the crosshair, and chooses it" {
  screen = after(two_marks + "Hhg", :true_color).text
  expect screen.contains("At the mossy elm") and screen.contains(" 9:59,")
  expect screen.contains("Mark A: one line")
}

test "g goes to the mark under the crosshair even when it has faded" {
  screen = after(two_marks + "Hhwyg", :true_color).text
  expect screen.contains("At the mossy elm") and screen.contains("Mark A: one line")
}

test "with the crosshair on no noted mark, or on the ground, g goes to the chosen mark" {
  screen = after(two_marks + each("kg", "Hhkg", "Hhdg"), :true_color).text
  expect screen.contains("At the squat thorn") and screen.contains(" 9:54,")
  expect screen.contains("Mark B: one line")
}

test "with too little daylight for the walk, g doesn't even choose the mark" {
  var state = playing()

  // This leaves 20 minutes, which would do for mark B's walk of 18, but not for mark A's 23.
  _ = type_keys(edit state, two_marks + "Hh" + "d3".repeat(31) + "d" + "kj".repeat(2) + "3")
  before = copy state
  expect type_keys(edit state, "g").text().contains("isn't enough daylight")
  expect state == App { ..before, message: state.message }
  expect state.game.minutes_left == 20 and state.selected == 1
}

test "Space and g explain themselves when there's no line" {
  expect after(" ", :true_color).text.contains("To note a line")
  expect after("g", :true_color).text.contains("haven't noted")
}

test "the game opens on the help, and the key that closes it does nothing else" {
  var state = App.new(1)
  expect type_keys(edit state, "").text().contains("THE VILLA IN THE BARLEY")
  expect type_keys(edit state, "k").text().contains("Look for marks in the barley")
  expect state.game.minutes_left == game.day_minutes
}

test "the map says when each crop shows, and a viewpoint can be chosen from it" {
  expect after("m", :true_color).text.contains("wheat    week 3")
  expect not after("mm", :true_color).text.contains("When marks show")
  expect after("m3", :true_color).text.contains("Facing north")
}

test "the sketch fills in as lines are noted, and doesn't show where the player is" {
  expect after("s", :true_color).text.contains("The page is blank")
  var state = App { ..with_mark_fixed(), scheme: :letters }
  screen = type_keys(edit state, "gs").text()
  expect screen.contains("####") and screen.contains("A  two lines") and not screen.contains("@")
}

test "the sketch's line of keys says that 1 to 4 climb, and they do" {
  var state = playing()
  keys = copy type_keys(edit state, aim_at_corner + " s").text().lines()[23]
  expect keys.contains("Tab") and keys.contains("1-4 climb a viewpoint")

  screen = type_keys(edit state, "4").text()
  expect screen.contains("Up Hare Knoll") and screen.contains(" 10:38,")
}

test "the trench is dug only on the ground, and only after y" {
  expect after("3t", :true_color).text.contains("come down first")
  expect not after("tn", :true_color).text.contains("points")
  expect after("ty", :true_color).text.contains("Nothing but soil")
}

test "the harvest ends the game, after a warning" {
  expect after("wy".repeat(5) + "w", :true_color).text.contains("no trench dug?")
  expect after("wy".repeat(6), :true_color).text.contains("The combines came")
}

test "the results count the pegs and show the mosaic" {
  var state = playing()
  house = parish.Parish.generate(1).villa
  for square in [house.corners()[0], house.corners()[1].plus(Heading.east.forward())] {
    state.game.walk_to(square)
    _ = type_keys(edit state, "p")
  }

  state.game.walk_to(house.mosaic().center())
  screen = type_keys(edit state, "tykp3").text()
  expect screen.contains("1 exact (✓), 1 near (~), 10 missed (?)")
  expect screen.contains("A dolphin") and screen.contains("440 of 960 points")
}

test "the results put each corner's sign where the walls turn" {
  var state = App { ..playing(), scheme: :letters }
  house = parish.Parish.generate(1).villa
  exact = house.corners()[each(0, 7)]
  state.game.walk_to(exact)
  cells = Cells.of(type_keys(edit state, "p" + "wy".repeat(6)))
  (column, row) = cells.find('✓')

  // A cell is two squares high, and the pegged corner is in one of them.
  expect [0, 1].any(half => house.yard().squares().all(square => {
    offset = square.minus(exact)
    letter = cells.at(column + offset.x, row + (offset.y + half).floor_div(2)).letter
    if house.corners().has(square) {
      letter is '✓' | '?'
    } else {
      house.remains_at(square) is not :wall or letter is '#' | '✓' | '?'
    }
  }))
}

const some_keys = [
  "h", "j", "k", "l", "HHHH", "JJJJ", "KKKK", "LLLL", "1", "2", "3", "4", "d", "z", "\t", " ",
  "g", "p", "t", "ty", "w", "wy", "y", "m", "s", "?", "n", "\x1b[15~", "b", "b ", "bz", "x",
]

type KeyIndex = Int where 0 <= it < 32
type Extra = Int where 0 <= it <= 60

test "any keys can be pressed, on a screen of any size" (
  choices: List<KeyIndex>,
  wider: Extra,
  taller: Extra,
  scheme: Scheme,
) {
  set_time_limit(120s)
  var state = App { ..with_mark_fixed(), scheme }
  for choice in choices.first_items(20) {
    _ = type_keys(edit state, some_keys[choice], (78 + wider, 23 + taller / 2))
  }

  expect state.game.land() == Game.new(1).land()

  // u has no use, so it closes any page or question.
  _ = type_keys(edit state, "uu" + "wy".repeat(6))
  expect state.game.revealed() is some(site) and site == parish.Parish.generate(1)
}

test "no key does anything while the game can't be seen" {
  var state = with_mark_fixed()
  _ = type_keys(edit state, each("", "d", "m", "dt", "w", "q", "dty"))
  before = copy state
  for size in [(79, 24), (80, 23), (200, 5), (20, 60)] {
    for key in some_keys[..] + ["q"] {
      expect type_keys(edit state, key, size).text().contains("Enlarge") and state == before
    }
  }
}
