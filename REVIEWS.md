# Reviews

## 2027-01-09

One bug, which is cosmetic. I found no wrong score, lost work, panic or slow key. Keys below are
typed at 80 by 24, after closing the help.

### Bug: at 256 colors, the picture of the trench is blotched, in the wrong colors

- **Input:** with `TERM=xterm-256color` and no `COLORTERM`, start parish 1 and type `ty`. For a
  trench on a floor, type `3zHHHhJJjjj`, Space, `4`, Space, `gkkhkkkklllty`.
- **Right answer:** one flat color for soil, and another for floor. README.md says "With 256 colors
  its pictures are flat".
- **What it did:** under "Nothing but soil." the trench is three grays with pink spots (38 of its
  324 pixels). On the plan beside it, soil is that pink, and gray means a ditch. The floor is mostly
  the pink of the plan's soil, with red and tan blotches. A wall is a mix of six creams and grays.
  The words and the points are right, and true color looks fine.

### For the owner to decide

- **Trees can hide a corner from every viewpoint.** NOTES.md lets a tree hide a mark, but such a
  corner still counts as one that shows. In parish 1818, `wywy1LLllllzz` aims at one that's behind
  trees from all three viewpoints in range. The caption still calls it a wall, and it can be noted.
  That happens in 2 of the first 5,000 parishes, through the telescope. Should they be drawn again?
- **A corner can show as one pale square, with neither of its walls.** README.md says that nothing
  tests whether a person can pick out the corners. In parish 17, `wywy1JJJJhzz` aims at such a one.
  There's at least one in 626 of the first 5,000 parishes. A player who doesn't note it that week
  has to work it out from the other marks. Is that fair?
- **Past Z, neighboring marks' names overwrite each other on the sketch.** With 81 marks noted in
  parish 1, it read `I3333` and `PQ3`, so that mark P3 looked like a second mark P. The chosen
  mark's name is drawn on top, and the board's panel names each one. Is that enough?

### What I tried

- The built program on a terminal, in letters, 256 colors and true color: README.md's first corner,
  each page, the board at both scales, and trenches on soil, ditch, wall, floor and mosaic.
- 81 marks, including P, where `n` takes under 2 ms at 200 by 60. Shrinking the terminal with a
  shape unfinished, typing `gty` unseen, and growing it again.
- Parish 0, -5 and the largest number, bad arguments, odd values of `TERM`, and no terminal.
- 400 games of 400 random steps, with notes, pegs and a trench, at sizes up to 220 by 90. None
  panicked.
- Parishes 1 to 99,999: each is made in under half a second, and its small map's names are placed
  in under a tenth, with no pegs or with one on each corner.
- Parishes 100,001 to 135,000, beyond README.md's longer run: only one villa fits each one's marks.
- Five deliberate slips, in a copy, which left every claim proved: mark B lettered A, shapes drawn a
  square too large, ring ditches put on the villa, lines offered where no mark shows, and `g`
  walking to the crosshair. Those parts are only tested.

## 2027-01-09, second review

One bug: about one parish in 400 needs a guess. I looked where the first review didn't, and its bug
is still there. Keys below are typed at 80 by 24, after closing the help.

### Bug: where a wall runs into damp ground, a room's size can be left to a guess

- **Input:** in parish 3684, `3Khhhh` aims at the west end of a wing's north wall. `h` aims at the
  next square, which reads "Plain barley on damp ground (week 1)". The wing's end wall and its
  other corner never show, since they're under pasture, a hedge or damp ground.
- **Right answer:** the player can tell whether that wing is 6 or 8 paces long. Rule 7 says that
  every parish can be solved without a guess, and rule 10 that the game tells all that's needed.
- **What it did:** both lengths fit the help page and every mark of the summer. Only that one plain
  square rules out 8, and the map says of marks that "Damp ground near ponds hides them." In fact
  some damp squares would show a wall and others wouldn't, but the game calls them all the same.
  In parish 145, `3Kkhhh` and then `kk` aim at two squares with that very caption. The second has
  the back room's wall under it and the first has nothing, and there too either could be the wall.
  In both parishes, I pegged out each of the two villas and dug the mosaic, for 960 and 880 points.
- **How often:** in 248 of parishes 1 to 99,999, only plain squares that are called damp rule out a
  second villa. The first are 145, 206, 340, 504 and 767. In 24 of them, including 3684, those
  squares are damper than any that shows a mark, so comparing distances from the ponds can't help
  either. The mosaic's place is never in doubt. README.md's "only one villa fit the marks" holds
  only for a player who knows which damp squares would have shown a wall.

### For the owner to decide

- **The sketch says "any other key closes this page", but `1` to `4` also climb.** In parish 1,
  `3zHHHhJJjjj`, Space, `s4` spends 72 minutes going up Hare Knoll. The map, the help and the board
  all name those keys. Should the sketch?
- **At 256 colors, hills are striped.** In parish 1, `3KKKKKKKzz` shows Beacon Hill in upright bands
  of green, khaki and dark gray. README.md says that pictures are flat there, though it names only
  the fields. Does that cover hills?

### What I tried

- Parishes 1 to 99,999 again, using only what a player can know: a plain square says nothing if it's
  called damp, and nor does one with a landmark on it. Landmarks never left a second villa.
- The small map's names among 13 random pins in 100,000 parishes, and 3,000 tries at the worst pins
  in each of 40. The search never took more than 24 steps.
- On the built program: a third line on a pegged mark, pulling up its peg and putting it back,
  walking two lines after their mark had faded, and letting the harvest come.
- Ctrl-Z with a shape unfinished, then resizing, `bg` and `fg`. Closing the terminal, piping the
  output, and sizes from 0 by 0 to 1,000 by 300.
- Pasted text, function keys, Alt, other terminals' arrows, mouse reports and bytes that aren't
  UTF-8. The map's names and the crosshair at 16 colors, and views of four other parishes at
  256 colors and in true color.
