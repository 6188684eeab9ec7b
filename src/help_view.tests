import ./app { App }
import ./game
import ./testing/games { playing }
import ./testing/screen { type_keys }

// solver.tests finds that only one villa fits a parish's marks, of those that have these sizes.
test "the help gives all that a player has to know of the villa" {
  var state = playing()
  page = type_keys(edit state, "?").text().words().list().join(" ")
  for fact in [
    "Wall to wall, the long house is 6 paces deep and 22 to 26 long",
    "rooms are 6 or 8 paces each way, and only the mosaic's is 8 by 8",
    "The lone one is 5 or more from each end",
    "ditch is 3 paces beyond the outermost walls",
    "Ring ditches aren't part of the villa",
  ] {
    expect page.contains(fact)
  }
}

test "the help is whole at 80 by 24, with its twelve corners and its keys" {
  var state = playing()
  page = type_keys(edit state, "?").text()
  for line in story.lines() + steps.lines() { expect page.contains(line) }
  expect page.count("o─") + page.count("─o") - page.count("─o─") == 12
  for key in "1-4 arrows, z. Space Tab g p t hjkl Shift d w m s b ? q".words() {
    expect page.words().has(key)
  }
}

test "the game opens on the help, and the key that closes it does nothing else" {
  var state = App.new(1)
  expect type_keys(edit state, "").text().contains("THE VILLA IN THE BARLEY")
  expect type_keys(edit state, "k").text().contains("Look for marks in the barley")
  expect state.game.minutes_left == game.day_minutes
}
