# The Villa in the Barley

A Roman villa lies under a farming parish. In a dry summer its walls turn the crop pale and its
ditches keep it green, but each crop shows them in a different week, and only from high ground.
You have six Saturdays to peg out its twelve corners, and to choose one trench. The mosaic is in
the middle of the largest room.

    stet build
    tmp/main        # a parish chosen at random
    tmp/main 1      # parish 1, which is the same every time

It needs a terminal of at least 80 by 24, and looks better on a larger one with true color. With 256
colors its pictures are flat, with no shading in the fields, the hills or the trench. With fewer, or
with `NO_COLOR` set, it draws in letters: `#` is a wall and `o` a ditch.

## Playing

| Key | From a viewpoint | On the ground |
|-|-|-|
| Arrows or `hjkl`, with Shift for five | Aim | Walk |
| `1` to `4` | Go to a viewpoint and climb it | The same |
| `z` | Zoom | |
| Space or Enter | Note the two landmarks that line up with the mark | |
| Tab | Offer another line | Look for another mark |
| `d` | Come down | |
| `g` | Choose the noted mark under the crosshair, if any, and go as on the ground | Go to the near landmark of the chosen mark's first line |
| `p` | | Put in a peg, or pull it up |
| `t` | | Dig the trench, which ends the game |

`m` opens the parish map, `s` your sketch of the marks, `b` the drawing board and `?` the help. `w`
waits for next week, and `q` quits.

It takes two lines to fix a mark, usually from two sides of the parish. On the ground, each line has
a picture of its landmarks, which slide together as you near it. Some corners never show, so work
those out from their neighbors. The help page gives the villa's sizes and the distance to the
yard's ditch, which some parishes can't be solved without.

The caption calls a crop damp exactly where a wall under it wouldn't show in that crop's week, so a
crop that's plain and dry in its own week has no wall under it. A storm makes more of that week's
crop damp. At 256 colors, damp ground is a bluish patch.

Marks are named A to Z, then A2 and so on. On the sketch and from a viewpoint, a name that has no
room is left out. Choosing a mark with Tab always brings its name up on the sketch.

For a first corner in parish 1:

1. Press `3` to climb the church tower, and `z` for the field glasses.
2. Aim at the nearest corner of the pale marks with `HHHhJJjjj`, and press Space.
3. Press `4` for Hare Knoll, and Space again.
4. Press `g`, walk `kkhk` until both lines say IN LINE, and press `p`.

A corner earns 50 points for a peg that's exactly on it, 30 for one a square away and 10 for two.
Each of the trench's nine squares earns 40 for mosaic, 10 for wall, 5 for floor and 2 for ditch.

### The drawing board

The board has the hedges (`:`), your pegs (`P`), you (`@`) and a pencil (`+`) on one sheet. Once a
mark has two lines and a peg exactly on it, the walls (`#`) and ditches (`o`) that you sketched
within 7 squares of it are plotted in their true places. Draw the rest yourself. It takes no
daylight, and nothing says whether you're right.

A mark that you noted is on the board once its square is plotted. The panel names the one under the
pencil, as in "mark A: pegged". At the ground's scale its square has its letter if there's room, so
mark A with a peg on it reads `PA`. A mark past Z is named only in the panel. In color the letters
are black on gold, and without it mark P is written `p`, so that it can't pass for a peg.

| Key | On the board |
|-|-|
| Arrows or `hjkl`, with Shift for five | Move the pencil |
| Tab | Move it to the oldest peg, or from a peg to the next oldest |
| `n` | Move it to the first mark on the board, or from a mark to the next in the sketch's list |
| `z` | Switch between the ground's scale and the sketch's |
| Space or Enter | Start a shape, or finish it as a line or a room's outline |
| `x` | Drop an unfinished shape, or else rub out the newest one under the pencil |
| `g` | Close the board and walk to the pencil, at a minute a pace |
| `b` | Close the board |

Shapes are drawn with `*`, or `·` until they're finished. A room whose sides are both an even number
of paces gets a `•` in its middle. A square that's too full to show your drawing is underlined.

## What's proved

The proofs are about the game's rules. For every rule below, two things are only tested: that each
key makes the move that it should, and that the screen shows the outcome in the right words, colors
and places. It isn't proved that the program never crashes. Any other gap is given with its rule.

- **Marks.** A square has a pale mark exactly when there's a wall under it, it's that crop's week,
  and the soil is dry enough for the crop. A ditch makes a green mark in the same way. No two crops
  share a week. What's under each square, how moist it is, and each crop's week and need for water
  are only tested.
- **Damp ground.** A crop is damp exactly where a wall under it wouldn't show in its own week,
  counting a storm only once it has come. Pasture never is. Damp ground never shows a mark, and
  other crop that's plain in its own week has no wall or ditch under it. Whether a square is damp
  gives away nothing that's buried, and no storm that's still to come. How wet the weather and the
  ponds make the soil is only tested, and so is that the game asks about the week that you're in.
- **Seeing them.** On the ground, no mark shows, and a square looks the same whatever is under it.
  From a viewpoint, exactly the marks within 50 paces show, though a tree, a hill or a tower may
  stand in front of one.
- **Lines.** You can note a line only through a mark that shows. It runs exactly through two of the
  parish's landmarks, each within 24 paces of the mark. That the lines on offer are all the ones
  that you can note, and no others, is only tested.
- **Walking a line.** A gauge says IN LINE on its line and nowhere else, and only there does the gap
  between its landmarks close. Off the line, its arrow points toward the line, and never sends you
  in circles. Once a mark has two lines, the arrows lead toward it, and it's the only square that's
  on both.
- **The notebook.** Noting a line leaves other marks' notes alone, and sketches exactly the marks
  that show within 7 squares. The sketch has pale marks only over walls, and green ones only over
  ditches. Walking, climbing, waiting and digging leave your notes, sketch and pegs alone.
- **Marks' names.** Of the names that are picked for the sketch or a view, no two share a cell, and
  none runs off the picture or under the crosshair. One that has room is left out only for another
  that comes before it and is in its way. Each name's place, which comes first, and where the edges
  and the crosshair are, are only tested.
- **Going to a line.** The walk ends at the near landmark of the chosen mark's first line. From a
  viewpoint, a noted mark under the crosshair becomes the chosen one. Otherwise, or if the walk is
  refused, the choice stays. That you do walk whenever there's time is only tested.
- **The board's plot.** A square is plotted exactly when you sketched it, and it's within 7 squares
  of a mark that has two lines and a peg on it. What's plotted as a wall or a ditch really is one.
  Neither a square nor the panel's words for it give away anything else that's buried. That the
  board's scrolling gives nothing away is only tested, and so is that pencil work can't hide or pass
  for a wall, a ditch or a peg.
- **The board's letters.** No mark is noted twice. Each of the first 26 marks gets its letter on its
  own square once that's plotted, and no other square gets one. Without color, mark P is `p`, and no
  letter is a peg's `P`. That each mark has a name of its own, and that the sketch and the panel use
  the same one, is only tested.
- **Going to a mark.** On the board, `n` changes only the pencil's place and the message. The pencil
  ends on a plotted mark if there is one, and otherwise stays put. That it takes the marks in order
  is only tested.
- **Pencil work.** Using the pencil or the scale changes nothing in the game, nor the chosen mark.
  Finishing a shape adds one shape, unless it ends where it began. Rubbing out drops an unfinished
  shape, or else just the newest one under the pencil. Nothing else changes the finished shapes, and
  leaving the board drops an unfinished one. Finished work is on just the squares of the shapes'
  sides and middles, and the pencil stays in the parish. That a shape runs between the two squares
  that you chose is only tested, and so is where the arrows and Tab take the pencil.
- **Going to the pencil.** If there's a minute left for each pace, `g` closes the board and puts you
  on the ground at the pencil, that much later, with the same mark chosen. Otherwise nothing changes
  but the message.
- **The clock.** Each week starts with nine hours, and no move wins time back. A step, a long walk,
  a climb, a note, a peg and the trench each take the time that NOTES.md gives. None is refused for
  want of daylight while that much is left.
- **The score.** Each corner earns the points above for your best peg, and no peg scores for two
  corners. The trench earns the points above for the nine squares around where you dug. The total is
  their sum, from 0 to 960. Each corner is on one of the villa's walls. That the walls turn there,
  and that no ring ditch cuts through them, is only tested.
- **The villa.** Nothing that you do changes the villa, or anything else in the parish.
- **Refusals.** A move that's refused changes nothing in the game. A walk with Shift is five moves,
  so it can stop partway.
- **The end.** Digging ends the game, and so does waiting past the sixth week. Nothing changes the
  game after that. You pass a week, dig or quit mid-game only by saying yes when you're asked,
  though Ctrl-C quits without asking.

## What's checked or tested

Each parish is checked as it's made, and drawn again unless every corner either can be fixed by two
lines or lies between two corners that can, and the marks show the size and place of each room that
juts out. It's only tested that no other villa with the help page's sizes fits what the captions say,
in 66 parishes, that a good parish turns up quickly, and that four parishes haven't changed.

Having enough daylight is only tested too. Two scripted players get every point:

- One only presses keys and reads the screen, in 20 parishes. It follows the gauges, walks through
  hedges, and works out the hidden corners and the mosaic from its own pegs.
- A faster one makes the same kinds of move without a screen, in 60 parishes.

Both are told which marks are corners, so nothing tests how hard a person finds it to pick those
out. In one longer run, outside the usual tests, the first won parishes 1 to 2,000, and the second 1
to 100,000, which includes all that are chosen at random. In each of those, only one villa fit what
the captions say, for a player who can tell a ring ditch from the yard's.

The view from high ground is compared pixel by pixel with the squares under it, in color and in
letters, from each viewpoint, in each week and at each zoom. That's in parish 1, at 80 by 24, as are
most of the other tests of screens and keys. At 256 colors, the tests read the colors that the
terminal is sent. They check that crops are flat, and bluer exactly where they're damp, that hedges,
trees, woods and hills are green, and that both kinds of mark stand out from each crop in its week.
Trenches across three yards are compared with the plan, pixel by pixel.

The map's names are only tested: at both sizes in 100 parishes, and among pegs in 40. The marks'
names are read back from the sketch and from each viewpoint, with more than 78 marks noted.

The board is read back from the screen in true color, 256 colors and letters, and the built program
draws 2,000 rooms on it. Its letters and `n` are tested with 28 marks, which takes in P and two past
Z. That the results show each near miss beside its corner's sign is tested for misses on every side,
and with all twelve pegs round one corner.

## The code

| In src/ | What's there |
|-|-|
| grid, villa, crops, land, parish | The world, and how it's made from a number |
| alignment, score, game | The rules of play |
| app, board, view, main | The interface's state, the drawing, the keys and layout, and the terminal |
| ground_view, gauge_view, lookout_view, board_view, pages, results_view | The screens |
| camera, picture, sprites, palette, map_names, mark_names | Drawing |
