// Words that more than one screen uses.
import ./alignment { Note }
import ./game { Game }
import ./grid { Heading, Point }
import ./land { Viewpoint }

// How far the player has got with a mark.
pub fn progress(current: Game, note: Note) -> Str {
  if not note.has_two_lines() { return "one line" }
  if current.is_pegged(note) { "pegged" } else { "two lines" }
}

pub table arrow(heading: Heading) -> Str {
  :north => "↑"
  :east  => "→"
  :south => "↓"
  :west  => "←"
}

// A viewpoint's key, its name, and how long it would take to get to the top.
pub fn viewpoint_line(current: Game, viewpoint: Viewpoint) -> Text {
  minutes = "{current.minutes_to_climb(viewpoint)}".pad_start(3)
  "{Int(viewpoint) + 1} {viewpoint.title.pad_end(14)} {minutes} min"
}

// An offset in paces, as a tape measure would give it.
pub fn tape(offset: Point) -> Text {
  Heading.all
    .filter(heading => offset.dot(heading.forward()) > 0)
    .map(heading => "{arrow(heading)}{offset.dot(heading.forward())}")
    .join(" ")
}

expect tape(Point { x: -3, y: 4 }) == "↓4 ←3"
expect tape(Point { x: 0, y: -2 }) == "↑2"
