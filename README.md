# The Villa in the Barley

The Villa in the Barley is a puzzle game for the terminal, written in Stet.

A Roman villa lies under a farming parish. In a dry summer its walls turn the crop pale and its
ditches keep it green, but each crop shows these marks in a different week, and only from high
ground. From a viewpoint you note which trees and gateposts line up with a mark, and then you come
down and walk those lines to find it. You have six Saturdays to peg out the villa's twelve corners,
and to choose one trench. The mosaic is in the middle of the largest room.

To build the game and start it, run these from the top of the project:

    stet build
    tmp/main        # a parish chosen at random
    tmp/main 1      # parish 1, which is the same every time

It needs a terminal of at least 80 by 24, and looks better on a larger one with true color. With 256
colors its pictures are flat, with no shading in the fields, the hills or the trench. With fewer, or
with `NO_COLOR` set, it draws in letters: `#` is a wall and `o` a ditch.

## Playing

| Key | From a viewpoint | On the ground |
|-|-|-|
| Arrows or `hjkl`, with Shift for five | Aim | Walk |
| `1` to `4` | Go to a viewpoint and climb it | The same |
| `z` | Zoom | |
| Space or Enter | Note the two landmarks that line up with the mark | |
| Tab | Offer another line | Look for another mark |
| `d` | Come down | |
| `g` | Choose the noted mark under the crosshair, if any, and go as on the ground | Go to the near landmark of the chosen mark's first line |
| `p` | | Put in a peg, or pull it up |
| `t` | | Dig the trench, which ends the game |

`m` opens the parish map, `s` your sketch of the marks, `b` the drawing board and `?` the help. `w`
waits for next week, and `q` quits.

It takes two lines to fix a mark, usually from two sides of the parish. On the ground, each line has
a picture of its landmarks, which slide together as you near it. Some corners never show, so work
those out from their neighbors. The help page gives the villa's sizes and the distance to the
yard's ditch, which some parishes can't be solved without.

The caption calls a crop damp exactly where a wall under it wouldn't show in that crop's week, so a
crop that's plain and dry in its own week has no wall under it. A storm makes more of that week's
crop damp. At 256 colors, damp ground is a bluish patch.

Marks are named A to Z, then A2 and so on. On the sketch and from a viewpoint, a name that has no
room is left out. Choosing a mark with Tab always brings its name up on the sketch.

A corner earns 50 points for a peg that's exactly on it, 30 for one a square away and 10 for two.
Each of the trench's nine squares earns 40 for mosaic, 10 for wall, 5 for floor and 2 for ditch.

### A first corner

Start parish 1 with `tmp/main 1`, and press Space to close the help.

1. Press `3` to climb the church tower, and `z` for the field glasses.
2. Aim at the nearest corner of the pale marks with `HHHhJJjjj`, and press Space.
3. Press `4` for Hare Knoll, and Space again.
4. Press `g`, walk `kkhk` until both lines say IN LINE, and press `p`.

### The drawing board

The board has the hedges (`:`), your pegs (`P`), you (`@`) and a pencil (`+`) on one sheet. Once a
mark has two lines and a peg exactly on it, the walls (`#`) and ditches (`o`) that you sketched
within 7 squares of it are plotted in their true places. Draw the rest yourself. It takes no
daylight, and nothing says whether you're right.

A mark that you noted is on the board once its square is plotted. The panel names the one under the
pencil, as in "mark A: pegged". At the ground's scale its square has its letter if there's room, so
mark A with a peg on it reads `PA`. A mark past Z is named only in the panel. In color the letters
are black on gold, and without it mark P is written `p`, so that it can't pass for a peg.

| Key | On the board |
|-|-|
| Arrows or `hjkl`, with Shift for five | Move the pencil |
| Tab | Move it to the oldest peg, or from a peg to the next oldest |
| `n` | Move it to the first mark on the board, or from a mark to the next in the sketch's list |
| `z` | Switch between the ground's scale and the sketch's |
| Space or Enter | Start a shape, or finish it as a line or a room's outline |
| `x` | Drop an unfinished shape, or else rub out the newest one under the pencil |
| `g` | Close the board and walk to the pencil, at a minute a pace |
| `b` | Close the board |

Shapes are drawn with `*`, or `·` until they're finished. A room whose sides are both an even number
of paces gets a `•` in its middle. A square that's too full to show your drawing is underlined.

## What's proved and what's only tested

    stet prove --thorough            # proves the claims in the code
    stet test --thorough --scripts   # runs the tests, and plays the built game on a terminal

A change has to pass both, which takes a few minutes. The proofs are about the rules, which NOTES.md
lists. It's only tested that each key makes its move, and that the screen shows the outcome in the
right words, colors and places, mostly in parish 1 at 80 by 24. It isn't proved that the program
never crashes.

**You can trust the marks.** It's proved that a mark is pale over a wall and green over a ditch,
exactly when it's the crop's week and the soil is dry enough. A viewpoint shows those in range,
though something may stand in front of one, and the ground shows none. A crop is damp exactly where
a wall wouldn't show in its week, going by the weather so far, and that gives away nothing buried
and no coming storm. What's under each square, how moist it is, each crop's week and need for water,
and that the game asks about damp for the current week are only tested.

**A noted line holds on the ground.** It's proved that a line runs exactly through two landmarks and
a mark that showed. A gauge says IN LINE only on its line, and elsewhere its arrow points toward the
line and never sends you in circles. A mark's two lines meet only on that mark. That you're offered
every line that can be noted, and that `g` walks to one whenever there's time, are only tested.

**The sketch and the board don't mislead you.** It's proved that each wall or ditch on them is real,
that a square is plotted exactly as described above, and that neither a square of the board nor the
panel's words for it give away anything else that's buried. The letters A to Z are on their own
plotted marks, and without color none is a peg's `P`. Names on the sketch and in a view never
overlap or run off the picture. Where those names and the picture's edges are, the map's names, that
the board's scrolling gives nothing away, and that pencil work can't pass for a wall, a ditch or a
peg are only tested.

**Your work is safe.** It's proved that walking, climbing, waiting and digging leave your notes,
sketch and pegs alone, and that pencil work changes nothing in the game. Only rubbing out removes a
finished shape. A refused move changes nothing in the game, though a walk with Shift is five moves.
You pass a week, dig or quit mid-game only by saying yes, or quit by Ctrl-C. Where the arrows and
Tab take the pencil, and the order in which `n` visits the marks, are only tested.

**The clock and the score are fair.** It's proved that each move takes the time that NOTES.md gives,
and isn't refused for want of daylight while that much is left. The villa never moves, pegs and the
trench earn the points above, no peg counts for two corners, and nothing changes once the game has
ended. Each corner is on one of the villa's walls, but that the walls turn there, and that no ring
ditch cuts through them, is only tested.

**Your parish can be solved.** This isn't proved. Each parish is checked as it's made, and drawn
again unless every corner can be fixed by two lines or lies between two that can, and the marks show
the size and place of each room that juts out. The tests find that only one villa fits the captions
in 66 parishes, for a player who can tell a ring ditch from the yard's. Scripted players get every
point in time, in 20 parishes by keys and screen alone and in 60 without a screen. They're told
which marks are corners, so nothing tests how hard those are to pick out.

## The code

| In src/ | What's there |
|-|-|
| grid, villa, crops, land, parish | The world, and how it's made from a number |
| alignment, score, game | The rules of play |
| app, board, view, main | The interface's state, the board's state, the keys and layout, and the terminal |
| ground_view, gauge_view, lookout_view, results_view | The screens on foot, from a viewpoint and at the end |
| help_view, map_view, sketch_view, board_view | The pages of the notebook |
| palette | The three ways to draw, and their colors |
| camera, picture, sprites, sketch_scale | Pictures, and which squares are in them |
| wording, mark_names, map_names | Words that the screens share, and where names go |
| testing/ | The tests' helpers |

A module's tests are beside it, in a .tests file of the same name or at its own end. summer.tests
plays whole games by keys, solver.tests works out the villa from the captions, and test/run.stet
plays the first corner in the built program.
