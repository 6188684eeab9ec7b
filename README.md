# The Villa in the Barley

A Roman villa lies under a farming parish. In a dry summer its walls turn the crop pale and its
ditches keep it green, but each crop shows them in a different week, and only from high ground.
You have six Saturdays to peg out its twelve corners, and to choose one trench. The mosaic is in
the middle of the largest room.

    stet build
    tmp/main        # a parish chosen at random
    tmp/main 1      # parish 1, which is the same every time

It needs a terminal of at least 80 by 24, and looks better on a larger one with true color. With
fewer than 256 colors, or with `NO_COLOR` set, it draws in letters: `#` is a wall and `o` a ditch.

## Playing

| Key | From a viewpoint | On the ground |
|-|-|-|
| Arrows or `hjkl`, with Shift for five | Aim | Walk |
| `1` to `4` | Go to a viewpoint and climb it | The same |
| `z` | Zoom | |
| Space or Enter | Note the two landmarks that line up with the mark | |
| Tab | Offer another line | Look for another mark |
| `d` | Come down | |
| `g` | Go to the near landmark of the mark's first line | The same |
| `p` | | Put in a peg, or pull it up |
| `t` | | Dig the trench, which ends the game |

`m` opens the parish map, `s` your sketch of the marks, and `?` the help. `w` waits for next week,
and `q` quits.

It takes two lines to fix a mark, usually from two sides of the parish. On the ground, each line has
a picture of its landmarks, which slide together as you near it. Some corners never show, so work
those out from their neighbors.

For a first corner in parish 1:

1. Press `3` to climb the church tower, and `z` for the field glasses.
2. Aim at the nearest corner of the pale marks with `HHHhJJjjj`, and press Space.
3. Press `4` for Hare Knoll, and Space again.
4. Press `g`, walk `kkhk` until both lines say IN LINE, and press `p`.

A corner earns 50 points for a peg that's exactly on it, 30 for one a square away and 10 for two.
Each of the trench's nine squares earns 40 for mosaic, 10 for wall, 5 for floor and 2 for ditch.

## What's proved

- A square has a pale mark exactly when a wall lies under a crop whose week it is, in soil that's
  dry enough for that crop, and a green one likewise for a ditch. No two crops share a week. What's
  under each square, and how moist it is, are only tested.
- The game gives the screen no mark while you're on the ground. From a viewpoint, it gives exactly
  the marks that are in sight.
- A noted mark and its two landmarks are exactly in line. The reading behind a line's gauge is zero
  on that line and nowhere else, and a mark's two lines both close on that mark and nowhere else.
  Finding the lines to offer is only tested.
- Each of the villa's corners is scored by your best peg for it, and gets full points only if a peg
  is on it. No peg scores for two corners. That those corners are where the buried walls turn is
  only tested, and so are the trench's points and the total.
- No move in the game changes the villa or anything else in the parish. One that's refused changes
  nothing at all.
- Digging ends the game, and so does waiting past the sixth week. No move changes anything after that.

These cover calls that return. It isn't proved that the program never panics.

Each parish is checked as it's made, and drawn again unless every corner either can be fixed by two
lines or lies between two corners that can. That a good one turns up quickly is only tested. So is
there being enough daylight, by a scripted player who knows which marks are corners and gets every
point in 60 parishes. The screens and the keys are only tested.

## The code

| In src/ | What's there |
|-|-|
| grid, villa, crops, land, parish | The world, and how it's made from a number |
| alignment, score, game | The rules of play |
| app, view, main | The interface's state, its keys and layout, and the terminal |
| ground_view, gauge_view, lookout_view, pages, results_view | The screens |
| camera, picture, sprites, palette | Drawing |
