// The help page: how to play, and all that a player has to know of the villa.
import extra/tui { Frame, Style }
import ./palette

const story = """
  A Roman villa lies under these fields. Its walls turn the        o───o
  crop pale, and its ditches keep it green. Each crop shows        │   │
  them for one week, and only from high ground. You have     o───┬─o─┬─o─┬───o
  six Saturdays. Ring ditches aren't part of the villa.      │   │   │   │   │
                                                             ├───o───┴───o───┤
  Villas here look like this, but face any way. Peg the      │   │       │   │
  12 corners (o). Then dig in the middle of the largest      o───o       │   │
  of the three rooms that jut out: it has the mosaic.                    o───o
  Wall to wall, the long house is 6 paces deep and 22 to 26 long. Those rooms
  are 6 or 8 paces each way, and only the mosaic's is 8 by 8. The lone one is 5
  or more from each end. The yard's ditch is 3 paces beyond the outermost walls.
  """

const steps = """
  1-4    Climb a viewpoint. Aim at a corner with the arrows, and zoom with z.
  Space  Note two landmarks that line up with it. Tab offers another pair.
         Note a second line through the same spot, usually from another side.
  g      Go to the first line. Walk until both are IN LINE. Tab changes mark.
  p      Put in a peg, or pull it up. A corner that never shows is square
         with the corners on either side of it.
  t      Dig your one trench, 3 paces square, where you stand. This ends it.
  hjkl are arrows too, and Shift goes five paces.   d come down   w next week
  m parish map   s your sketch   b drawing board   ? this page   q quit
  """

pub fn draw(edit frame: Frame) {
  frame.put(1, 0, "THE VILLA IN THE BARLEY", palette.heading)
  for row, line in story.lines() { frame.put(1, 1 + row, line, palette.plain) }
  for row, line in steps.lines() { frame.put(1, 12 + row, line, Style { color: :cyan }) }
}
