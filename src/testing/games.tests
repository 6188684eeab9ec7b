// Games for tests to start from.
import ../app { App }
import ../grid
import ../land { Viewpoint }
import ../parish { Parish }
import ./screen { type_keys }

// The keys of README.md's first corner, in parish 1. These climb the church tower and aim at it.
pub const aim_at_corner = "3zHHHhJJjjj"

// It becomes mark A, with one line from there and a second from Hare Knoll.
pub const note_corner: Text = "{aim_at_corner} 4 "

// These go to its first line, and walk that as far as the corner.
pub const walk_to_corner = "gkkhk"

// This leaves the player on mark A, pegged, at 11:31.
pub const first_peg: Text = "{note_corner}{walk_to_corner}p"

// Notes marks A and B from the church tower. B is chosen, and the crosshair is on it, 6 paces east.
pub const two_marks: Text = "{aim_at_corner} Ll "

// A new game, with the help page closed.
pub fn playing(number: Int = 1) -> App { App { ..App.new(number), page: none } }

// README.md's first corner, noted from the church tower and from Hare Knoll.
pub fn with_first_corner_noted() -> App {
  var state = playing()
  expect type_keys(edit state, note_corner).text().contains("Two lines cross at mark A")
  state
}

// Climbs each viewpoint, and notes one line through each new mark that has one, row by row.
pub fn note_every_mark(edit state: App, viewpoints: [Viewpoint]) {
  for viewpoint in viewpoints {
    state.handle(:climb(viewpoint))
    for square in grid.all_squares() {
      if state.game.lines_through(square).is_empty() or state.game.find_note(square) is not none {
        continue
      }

      state.crosshair = square
      state.handle(:note_or_draw)
    }
  }
}

// Parish 1 in its first week, from Hare Knoll, with marks A to N2.
pub fn with_forty_marks() -> App {
  var state = playing()
  note_every_mark(edit state, [:church, :knoll])
  expect state.game.notes.size == 40 and state.selected == 39
  state
}

// Every mark that one summer has the daylight to note.
pub fn with_a_full_notebook(number: Int) -> App {
  var state = playing(number)
  for _ in 1..=5 {
    note_every_mark(edit state, Viewpoint.all)
    _ = type_keys(edit state, "wy")
  }

  expect state.game.notes.size > 3 * 26
  state
}

// Notes the first pale mark that has crossing lines from the church and the windmill.
pub fn with_mark_fixed() -> App {
  var state = playing()
  site = Parish.generate(1)
  state.crosshair = grid.all_squares().first_where(square => {
    site.mark_at(square, 1) == :pale
      and site.lines_from(:church, square).first() is some(line)
      and site.lines_from(:windmill, square).first() is some(other)
      and line.crosses(other)
  }) else panic("no mark has two lines")

  expect type_keys(edit state, "3").text().contains("In line with the")
  expect type_keys(edit state, " ").text().contains("Noted as mark A")
  expect type_keys(edit state, "2 ").text().contains("Two lines cross at mark A")
  state
}
