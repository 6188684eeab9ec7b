import ./app
import ./palette { Scheme }
import ./parish
import ./testing/games {
  aim_at_corner, playing, two_marks, with_first_corner_noted, with_mark_fixed,
}
import ./testing/screen { type_keys }
import ./testing/seen { after }

test "arrows and letters walk, and Shift goes five paces" {
  var state = playing()
  start = state.game.at
  _ = type_keys(edit state, "\x1b[Ak\x1b[1;2AKlh\x1b[C")
  expect state.game.at.minus(start) == grid.Point { x: 1, y: -12 }
}

test "the header has the week and the time" {
  expect after("k", :true_color).text.contains("Week 1 of 6   9:01, dusk in 8h59")
}

test "each key takes the time that NOTES.md gives it" {
  var state = playing()
  for (keys, time) in [
    ("p", "9:05"),
    ("pm?s\t tnwn", "9:05"),
    ("3", "9:21"),
    ("{aim_at_corner}\t\t", "9:21"),
    (" ", "9:31"),
    ("d", "9:31"),
    ("3", "9:46"),
    ("wy", "9:00"),
  ] {
    expect type_keys(edit state, keys).text().contains("   {time}, dusk in")
  }
}

test "at dusk the player can still pull up a peg and dig, but not walk or peg" {
  var state = playing()
  expect type_keys(edit state, "j" + "kj".repeat(267) + "p").text().contains("18:00, dusk in 0h00")
  expect type_keys(edit state, "p").text().contains("Pegs placed: 0 of 12")
  expect type_keys(edit state, each("k", "p")).text().contains("isn't enough daylight")
  expect type_keys(edit state, "ty").text().contains("of 960 points")
}

test "at dusk in the last week, the player isn't told to come back next week" {
  screen = after("wy".repeat(5) + "13".repeat(5), :true_color).text
  expect screen.contains("isn't enough daylight") and not screen.contains("next week")
}

test "whenever daylight runs out, doing as the game says leads to a new day or to the trench" {
  (week, place) = (each(1..=6), each("", "3"))
  var state = playing()
  _ = type_keys(edit state, "wy".repeat(week - 1) + "k" + "jk".repeat(255) + place)
  _ = type_keys(edit state, if place == "" { "jk".repeat(20) } else { "1" })
  expect state.message.contains("isn't enough daylight") and state.message.size < 80

  (_, some(advice)) = state.message.cut_text("Press ") else panic("no advice")
  keys = advice.words().filter(word => word.size == 1).join("")
  _ = type_keys(edit state, keys + "y")
  expect if week < 6 { state.game.week == week + 1 } else { state.game.ending is some(:dug(_)) }
}

test "the line of keys on the ground is whole at any width, and names b" {
  var state = playing()
  for columns in 80..=90 {
    keys = type_keys(edit state, "", (columns, 24)).text().lines()[23].words().list().join(" ")
    expect keys == "arrows walk Tab mark g go p peg t trench m map s sketch b board w week ? help"
  }
}

test "a refusal is explained" {
  expect after("J", :true_color).text.contains("parish boundary")
}

test "a week passes only after y" {
  expect after("w", :true_color).text.contains("Go home until next week?")
  expect after("wny", :true_color).text.contains("Week 1")
  expect after("wy", :true_color).text.contains("Week 2")
}

test "each week starts with its news, and only the storm's own week tells of the storm" {
  (week, news) = each(
    (3, "A storm has wet the soil. The wheat will show marks only on dry ground."),
    (4, "Hot and dry. Look for marks in the oats this week."),
    (6, "The combines come on Monday. Finish your pegs, and press t to dig."),
  )
  expect after("wy".repeat(week - 1), :true_color).text.lines()[22] == " {news}"
}

test "any key but y means no" {
  question = each("w", "t", "q")
  for key in ["Y", "n", "k", "1", "d", "g", "p", "t", "w", "q", "m", " ", "\r", "\t"] {
    var state = playing()
    before = copy state.game
    _ = type_keys(edit state, "{question}{key}y")
    expect state.game == before and not state.has_quit
  }
}

// What a terminal sends for each ASCII key, and for an arrow or F5 with each set of modifiers.
fn every_key() -> List<Text> {
  List.filled_by(128, code => "{Char(u8(code))}")
    + List.filled_by(8, mods => "\x1b[1;{mods + 1}A")
    + List.filled_by(8, mods => "\x1b[15;{mods + 1}~")
}

test "every key closes a question or a page, except Ctrl-C, Ctrl-L and Ctrl-Z" {
  var opened = playing()
  _ = type_keys(edit opened, each("w", "t", "q", "m"))
  ignored = every_key().filter(key => {
    var state = copy opened
    _ = type_keys(edit state, key)
    state.question == opened.question and state.page == opened.page
  })

  expect ignored == ["\x03", "\x0c", "\x1a"]
}

test "a page names every key that spends daylight or changes the game there" {
  var opened = with_first_corner_noted()
  _ = type_keys(edit opened, each("", "d"))
  opened.handle(:open(each(app.Page.all)))

  // This gives g somewhere to walk to from the board.
  opened.board.move_pencil(:east)
  page = type_keys(edit opened, "").text()
  for key in every_key() {
    var state = copy opened
    _ = type_keys(edit state, key)
    if state.game == opened.game { continue }
    expect page.contains(if "1234".contains(key) { "1-4 climb" } else { " {key} " })
  }
}

// Some terminals send Ctrl-H for Backspace.
test "Ctrl-H takes back a t" {
  expect not after("t\x08y", :true_color).text.contains("points")
}

test "a small terminal is asked to grow" {
  var state = playing()
  expect type_keys(edit state, "", (79, 24)).text().contains("Enlarge")
}

test "keys stop when the terminal shrinks, and work again as soon as it grows" {
  var state = playing(), session = ui.Session.new((80, 24))
  for (size, time_taken) in [((80, 24), 1), ((80, 23), 1), ((80, 24), 2)] {
    session.resize(size)
    session.send_keys("k")
    _ = session.render((edit provider) => with ui.View = edit provider { show(edit state) })
    expect state.game.minutes_left == game.day_minutes - time_taken
  }
}

test "trying to resize a small terminal with stty doesn't dig the trench" {
  var state = playing()
  _ = type_keys(edit state, "stty rows 24\r", (80, 23))
  expect state.game.ending is none
}

test "g goes down to the first line's near landmark, and p pegs the square" {
  var state = with_mark_fixed()
  near = copy state.game.notes[0].first.near
  screen = type_keys(edit state, "gp").text()
  expect screen.contains("At the {near.name}") and screen.contains("IN LINE")
  expect state.game.pegs == [near.at] and screen.contains("Pegs placed: 1 of 12")
}

test "from a viewpoint, g goes to the noted mark under the crosshair, and chooses it" {
  screen = after(two_marks + "Hhg", :true_color).text
  expect screen.contains("At the mossy elm") and screen.contains(" 9:59,")
  expect screen.contains("Mark A: one line")
}

test "g goes to the mark under the crosshair even when it has faded" {
  screen = after(two_marks + "Hhwyg", :true_color).text
  expect screen.contains("At the mossy elm") and screen.contains("Mark A: one line")
}

test "with the crosshair on no noted mark, or on the ground, g goes to the chosen mark" {
  screen = after(two_marks + each("kg", "Hhkg", "Hhdg"), :true_color).text
  expect screen.contains("At the squat thorn") and screen.contains(" 9:54,")
  expect screen.contains("Mark B: one line")
}

test "with too little daylight for the walk, g doesn't even choose the mark" {
  var state = playing()

  // This leaves 20 minutes, which would do for mark B's walk of 18, but not for mark A's 23.
  _ = type_keys(edit state, two_marks + "Hh" + "d3".repeat(31) + "d" + "kj".repeat(2) + "3")
  before = copy state
  expect type_keys(edit state, "g").text().contains("isn't enough daylight")
  expect state == App { ..before, message: state.message }
  expect state.game.minutes_left == 20 and state.selected == 1
}

test "Space and g explain themselves when there's no line" {
  expect after(" ", :true_color).text.contains("To note a line")
  expect after("g", :true_color).text.contains("haven't noted")
}

test "the trench is dug only on the ground, and only after y" {
  expect after("3t", :true_color).text.contains("come down first")
  expect not after("tn", :true_color).text.contains("points")
  expect after("ty", :true_color).text.contains("Nothing but soil")
}

test "the harvest ends the game, after a warning" {
  expect after("wy".repeat(5) + "w", :true_color).text.contains("no trench dug?")
  expect after("wy".repeat(6), :true_color).text.contains("The combines came")
}

const some_keys = [
  "h", "j", "k", "l", "HHHH", "JJJJ", "KKKK", "LLLL", "1", "2", "3", "4", "d", "z", "\t", " ",
  "g", "p", "t", "ty", "w", "wy", "y", "m", "s", "?", "n", "\x1b[15~", "b", "b ", "bz", "x",
]

type KeyIndex = Int where 0 <= it < 32
type Extra = Int where 0 <= it <= 60

test "any keys can be pressed, on a screen of any size" (
  choices: List<KeyIndex>,
  wider: Extra,
  taller: Extra,
  scheme: Scheme,
) {
  set_time_limit(120s)
  var state = App { ..with_mark_fixed(), scheme }
  for choice in choices.first_items(20) {
    _ = type_keys(edit state, some_keys[choice], (78 + wider, 23 + taller / 2))
  }

  expect state.game.land() == Game.new(1).land()

  // u has no use, so it closes any page or question.
  _ = type_keys(edit state, "uu" + "wy".repeat(6))
  expect state.game.revealed() is some(site) and site == parish.Parish.generate(1)
}

test "no key does anything while the game can't be seen" {
  var state = with_mark_fixed()
  _ = type_keys(edit state, each("", "d", "m", "dt", "w", "q", "dty"))
  before = copy state
  for size in [(79, 24), (80, 23), (200, 5), (20, 60)] {
    for key in some_keys[..] + ["q"] {
      expect type_keys(edit state, key, size).text().contains("Enlarge") and state == before
    }
  }
}
