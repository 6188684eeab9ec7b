# The Villa in the Barley

A Roman villa lies under a farming parish. In a dry summer its walls turn the crop pale and its
ditches keep it green, but each crop shows them in a different week, and only from high ground.
You have six Saturdays to peg out its twelve corners, and to choose one trench. The mosaic is in
the middle of the largest room.

    stet build
    tmp/main        # a parish chosen at random
    tmp/main 1      # parish 1, which is the same every time

It needs a terminal of at least 80 by 24, and looks better on a larger one with true color. With
256 colors its pictures are flat, with no shading in the fields. With fewer, or with `NO_COLOR` set,
it draws in letters: `#` is a wall and `o` a ditch.

## Playing

| Key | From a viewpoint | On the ground |
|-|-|-|
| Arrows or `hjkl`, with Shift for five | Aim | Walk |
| `1` to `4` | Go to a viewpoint and climb it | The same |
| `z` | Zoom | |
| Space or Enter | Note the two landmarks that line up with the mark | |
| Tab | Offer another line | Look for another mark |
| `d` | Come down | |
| `g` | Choose the noted mark under the crosshair, if any, and go as on the ground | Go to the near landmark of the chosen mark's first line |
| `p` | | Put in a peg, or pull it up |
| `t` | | Dig the trench, which ends the game |

`m` opens the parish map, `s` your sketch of the marks, `b` the drawing board and `?` the help. `w`
waits for next week, and `q` quits.

It takes two lines to fix a mark, usually from two sides of the parish. On the ground, each line has
a picture of its landmarks, which slide together as you near it. Some corners never show, so work
those out from their neighbors. The help page gives the villa's sizes and the distance to the
yard's ditch, which some parishes can't be solved without.

For a first corner in parish 1:

1. Press `3` to climb the church tower, and `z` for the field glasses.
2. Aim at the nearest corner of the pale marks with `HHHhJJjjj`, and press Space.
3. Press `4` for Hare Knoll, and Space again.
4. Press `g`, walk `kkhk` until both lines say IN LINE, and press `p`.

A corner earns 50 points for a peg that's exactly on it, 30 for one a square away and 10 for two.
Each of the trench's nine squares earns 40 for mosaic, 10 for wall, 5 for floor and 2 for ditch.

### The drawing board

The board has the hedges (`:`), your pegs (`P`), you (`@`) and a pencil (`+`) on one sheet. Once a
mark has two lines and a peg exactly on it, the walls (`#`) and ditches (`o`) that you sketched
within 7 squares of it are plotted in their true places. Draw the rest yourself. It takes no
daylight, and nothing says whether you're right.

A mark that you noted is on the board once its square is plotted. The panel names the one under the
pencil, as in "mark A: pegged". At the ground's scale its square has its letter if there's room, so
mark A with a peg on it reads `PA`. A mark past Z is named only in the panel. In color the letters
are black on gold, and without it mark P is written `p`, so that it can't pass for a peg.

| Key | On the board |
|-|-|
| Arrows or `hjkl`, with Shift for five | Move the pencil |
| Tab | Move it to the oldest peg, or from a peg to the next oldest |
| `n` | Move it to the first mark on the board, or from a mark to the next in the sketch's list |
| `z` | Switch between the ground's scale and the sketch's |
| Space or Enter | Start a shape, or finish it as a line or a room's outline |
| `x` | Drop an unfinished shape, or else rub out the newest one under the pencil |
| `g` | Close the board and walk to the pencil, at a minute a pace |
| `b` | Close the board |

Shapes are drawn with `*`, or `·` until they're finished. A room whose sides are both an even number
of paces gets a `•` in its middle. A square that's too full to show your drawing is underlined.

## What's proved

Each proof is followed by where it stops.

- **Marks.** A square has a pale mark exactly when a wall lies under a crop whose week it is, in
  soil that's dry enough for that crop, and a green one likewise for a ditch. No two crops share a
  week. What's under each square, how moist it is, and each crop's week and limit are only tested.
- **Seeing them.** The game gives the screen no mark while you're on the ground, and each square
  there looks the same whatever is buried or sketched. From a viewpoint, it gives exactly the marks
  within 50 paces. Their colors and their places in the picture are only tested.
- **Lines.** A line is offered only through a mark that you can see, and two of the parish's
  landmarks that are within 24 paces and exactly in line with it. A gauge's verdict is IN LINE on
  that line and nowhere else, and the gap that it works out for its picture is zero only there. Off
  the line, its heading is toward the line, and takes you a step nearer to one square that's on it.
  That square is the mark, once it has two lines. A mark's two lines both close on that mark and
  nowhere else. That no line is missed is only tested, and so is drawing the names, the pictures
  and the arrows.
- **The notebook.** Noting a line leaves other marks' notes alone, and sketches exactly the marks
  that show within 7 squares. The sketch has pale marks only over walls, and green ones only over
  ditches. Walking, climbing, waiting and digging leave your notes, sketch and pegs alone. Drawing
  the sketch is only tested.
- **Going to a line.** Off the board, if `g` takes you anywhere, it's to the chosen mark's first near
  landmark. From a viewpoint, a noted mark under the crosshair becomes the chosen one, and otherwise
  the choice stays. A walk that's refused leaves it alone too. That `g` walks when it can is only
  tested.
- **The board's plot.** A square is plotted exactly when you sketched it, and it's within 7 squares
  of a mark that has two lines and a peg on it. What's plotted as a wall or a ditch really is one. A
  square's signs, its letter and the panel's words for what's on it depend on nothing else that's
  buried, sketched or noted, apart from a plotted mark's own name and count of lines. Putting the
  signs on the screen is only tested, and so are scrolling, and that pencil work doesn't hide or
  look like a wall, a ditch or a peg.
- **The board's letters.** No mark is noted twice. A square is given a letter exactly when it's
  plotted and one of marks A to Z is noted there, and it's that mark's letter. Without color it's
  never a peg's `P`, since mark P's is `p`. Fitting the letter into its square is only tested, and so
  are its colors, the panel's name for the mark, and that the sketch's list shows the same name.
- **Going to a mark.** On the board, `n` changes nothing but the pencil's place and the message. The
  pencil ends on a plotted mark if there is one, and otherwise stays put. That it takes the marks in
  order is only tested.
- **Drawing.** Moving the pencil, changing the scale, drawing and rubbing out change nothing in the
  game, and not the chosen mark. Finishing a shape adds just that shape, unless it ends where it
  began. Rubbing out drops an unfinished shape, or else removes just the newest one under the
  pencil. No other command changes the finished shapes, and leaving the board drops an unfinished
  one. A square has finished pencil work exactly when a shape's side or middle is on it. Where the
  arrows and Tab take the pencil is only tested, apart from its staying in the parish.
- **Going to the pencil.** If there's a minute left for each pace, `g` closes the board and puts you
  on the ground at the pencil, that much later, with the same mark chosen. Otherwise nothing changes
  but the message.
- **The clock.** Each week starts with nine hours, and no move wins time back. A step, a long walk,
  a climb, a note, a peg and the trench each take the time that NOTES.md gives, and are refused for
  want of daylight only if less than that is left. Which key makes which move is only tested.
- **The score.** Each of the villa's corners is on a wall, and earns the points above for your best
  peg. No peg scores for two corners. The trench earns the points above for the nine squares around
  where you dug. The total is the sum of those, from 0 to 960. That the corners are where the
  buried walls turn is only tested, and so is the results screen.
- **The villa.** No move or command changes the villa or anything else in the parish. A move that's
  refused changes nothing in the game. A walk with Shift counts as five moves.
- **The end.** Digging ends the game, and so does waiting past the sixth week. No move or command
  changes the game after that. A command passes a week, digs or quits mid-game only if it's a yes
  to that question. That the question is on the screen is only tested. Ctrl-C doesn't ask.

These cover calls that return. It isn't proved that the program never panics.

## What's checked or tested

Each parish is checked as it's made, and drawn again unless every corner either can be fixed by two
lines or lies between two corners that can, and the marks show the size and place of each room that
juts out. It's only tested that no other villa with the help page's sizes fits the same marks, in 60
parishes, and that a good parish turns up quickly.

Having enough daylight is only tested too. Two scripted players get every point:

- One only presses keys and reads the screen, in 20 parishes. It follows the gauges, walks through
  hedges, and works out the hidden corners and the mosaic from its own pegs.
- A faster one makes the same kinds of move without a screen, in 60 parishes.

Both are told which marks are corners, so nothing tests how hard a person finds it to pick those out.
In one longer run, outside the usual tests, the first won parishes 1 to 2,000, and the second 1 to
100,000, which includes all that are chosen at random. In each of those, only one villa fit the marks.

The view from high ground is compared pixel by pixel with the squares under it, in color and in
letters, from each viewpoint, in each week and at each zoom. That's in parish 1, at 80 by 24, as are
most of the other tests of screens and keys. At 256 colors, the tests read the colors that the
terminal is sent. They check that crops are flat, that hedges, trees and woods are green, and that
both kinds of mark stand out from each crop in its week.

The map's names are only tested: at both sizes in 100 parishes, and among pegs in 40.

The board is read back from the screen in true color, 256 colors and letters, and the built program
draws 2,000 rooms on it. Its letters and `n` are tested with 28 marks, which takes in P and two past
Z. That the results show each near miss beside its corner's sign is tested for misses on every side,
and with all twelve pegs round one corner.

## The code

| In src/ | What's there |
|-|-|
| grid, villa, crops, land, parish | The world, and how it's made from a number |
| alignment, score, game | The rules of play |
| app, board, view, main | The interface's state, the drawing, the keys and layout, and the terminal |
| ground_view, gauge_view, lookout_view, board_view, pages, results_view | The screens |
| camera, picture, sprites, palette, map_names | Drawing |
