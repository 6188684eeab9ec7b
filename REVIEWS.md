# Reviews

## 2027-01-09

One bug, which is cosmetic. I found no wrong score, lost work, panic or slow key. Keys below are
typed at 80 by 24, after closing the help.

### Bug: at 256 colors, the picture of the trench is blotched, in the wrong colors

- **Input:** with `TERM=xterm-256color` and no `COLORTERM`, start parish 1 and type `ty`. For a
  trench on a floor, type `3zHHHhJJjjj`, Space, `4`, Space, `gkkhkkkklllty`.
- **Right answer:** one flat color for soil, and another for floor. README.md says "With 256 colors
  its pictures are flat".
- **What it did:** under "Nothing but soil." the trench is three grays with pink spots (38 of its
  324 pixels). On the plan beside it, soil is that pink, and gray means a ditch. The floor is mostly
  the pink of the plan's soil, with red and tan blotches. A wall is a mix of six creams and grays.
  The words and the points are right, and true color looks fine.

### For the owner to decide

- **Trees can hide a corner from every viewpoint.** NOTES.md lets a tree hide a mark, but such a
  corner still counts as one that shows. In parish 1818, `wywy1LLllllzz` aims at one that's behind
  trees from all three viewpoints in range. The caption still calls it a wall, and it can be noted.
  That happens in 2 of the first 5,000 parishes, through the telescope. Should they be drawn again?
- **A corner can show as one pale square, with neither of its walls.** README.md says that nothing
  tests whether a person can pick out the corners. In parish 17, `wywy1JJJJhzz` aims at such a one.
  There's at least one in 626 of the first 5,000 parishes. A player who doesn't note it that week
  has to work it out from the other marks. Is that fair?
- **Past Z, neighboring marks' names overwrite each other on the sketch.** With 81 marks noted in
  parish 1, it read `I3333` and `PQ3`, so that mark P3 looked like a second mark P. The chosen
  mark's name is drawn on top, and the board's panel names each one. Is that enough?

### What I tried

- The built program on a terminal, in letters, 256 colors and true color: README.md's first corner,
  each page, the board at both scales, and trenches on soil, ditch, wall, floor and mosaic.
- 81 marks, including P, where `n` takes under 2 ms at 200 by 60. Shrinking the terminal with a
  shape unfinished, typing `gty` unseen, and growing it again.
- Parish 0, -5 and the largest number, bad arguments, odd values of `TERM`, and no terminal.
- 400 games of 400 random steps, with notes, pegs and a trench, at sizes up to 220 by 90. None
  panicked.
- Parishes 1 to 99,999: each is made in under half a second, and its small map's names are placed
  in under a tenth, with no pegs or with one on each corner.
- Parishes 100,001 to 135,000, beyond README.md's longer run: only one villa fits each one's marks.
- Five deliberate slips, in a copy, which left every claim proved: mark B lettered A, shapes drawn a
  square too large, ring ditches put on the villa, lines offered where no mark shows, and `g`
  walking to the crosshair. Those parts are only tested.
