# Notes

## Rules that must always hold
1. A mark never lies. I see one exactly where there's a wall or a ditch, under a crop whose week it is, in soil that's dry enough. Walls are pale and ditches are green.
2. I can't see any mark from the ground.
3. A line that I noted holds exactly on the ground. Where both of a mark's lines close, I'm standing on that mark and nowhere else.
4. My pegs are scored against the real corners, and no peg counts for two.
5. The villa never moves, and a number always gives the same parish, with the same marks, lines and points.
6. I get one trench, and only before harvest.
7. Every parish can be solved in the time that I have, without a guess, from what the game itself shows and tells me. Only one villa fits all of that over the summer, without my knowing how moist any square is. It's fair for a corner to show as one pale square, or for trees to hide it from every viewpoint, since the caption still finds it.
8. In any colors, what looks like a mark is a mark, and a mark stands out from its crop.
9. A crop is called damp exactly where a wall under it wouldn't show in that crop's own week, whatever is really buried there. The storm counts from the week that it comes, and only for that week's crop. Pasture is never called damp.
10. A crop's name on the map is whole, and names the field that it's on.
11. On the sketch and from a viewpoint, no part of a mark's name passes for another mark's. A name is whole and in its usual place, or it's left out.
12. The board plots a wall or a ditch exactly where I sketched one within 7 squares of a pegged mark, which is one with two lines and a peg exactly on it. It letters, names and visits only a mark on a plotted square, and gives away nothing else that's buried.
13. Drawing and rubbing out change only the drawing, and `n` moves only the pencil. None of them changes my notes, pegs, daylight, score or chosen mark.
14. In any colors, pencil work never passes for a wall, a ditch or a peg, and mark P never passes for a peg. At the ground's scale, pencil work never hides a wall, a ditch or a peg.
15. A letter on the board is on its own mark's square, and is the one that the sketch gives that mark, except that without color mark P is `p`.
16. A page names every key that spends daylight there.

## Other rules that a player would notice

### The parish
- Barley shows in week 1, peas in 2, wheat in 3, oats in 4 and beet in 5. Pasture and hedges never show, and nothing does in week 6.
- Damp ground lies near ponds. There's one storm, in a week from 2 to 5.
- The first week shows at least two of the villa's corners, but no more than two of the dining room's. Corners show in at least three different weeks, and at least one never shows.
- Ring ditches show too, but aren't part of the villa.

### Time
- Each week has nine hours of daylight. A step takes 1 minute, or 5 into a hedge or a pond. Going to a viewpoint, a landmark or the pencil takes 1 for each pace, a climb 15, a note 10 and a peg 5.
- Looking, coming down, pulling up a peg and choosing the trench take no time, so they can be done at dusk.
- A walk with Shift stops at the first step that's refused, and keeps the steps before it.
- A week passes only when the player asks, and they start the next where they stood.

### Marks and lines
- Marks can be made out up to 50 paces from a viewpoint. A tree, a hill or a tower hides the ground behind it, marks included.
- Where a mark shows on a landmark's square, the caption names both, as in "The piper's poplar, on a green mark: a ditch". Otherwise it names only the landmark, even on damp ground.
- A line's two landmarks are on the same side of the mark, within 24 paces of it. It can be noted only if it runs away from the viewpoint at least as much as across.
- A mark keeps two lines, and a third replaces the oldest. Notes stay good after their marks have faded.
- The chosen mark is the one last noted, gone to or picked with Tab. From a viewpoint, `g` chooses a noted mark only on the crosshair's own square, even a faded one. If there's too little daylight for the walk, it chooses nothing.
- Following a gauge's arrow always ends IN LINE, though it may cross a slanting line on the way. With two lines the arrows lead toward the mark. With one they lead away from the landmarks, and don't give the mark's place away.

### The help, the map and the sketch
- The help is one page at 80 by 24. Besides the sizes, it has the villa's plan, a warning about ring ditches, and the keys. It also says that the back room is 5 paces or more from each end of the house, which a few parishes need.
- On the map, a name's middle letter (or both, if it has two) is in a cell that's mostly its own field's crop. Names in a row are at least a cell apart, and move out of the way of viewpoints' numbers, pegs and `@`. One is left out only if no arrangement has room for it.
- Noting a line sketches the marks within 7 squares. The sketch shows no hedges, pegs or player. If it doesn't all fit, it slides to show the chosen mark.
- Where marks' names would overlap on the sketch, the chosen mark comes first, then marks A to Z, then the rest. From a viewpoint, the crosshair comes first. Between equals, the one that was noted later is drawn. Names may touch, but not run off the screen.

### The drawing board
- The board opens at the ground's scale each time, with the pencil where the player stands. `b` also opens it from the map, the sketch and the help.
- At the ground's scale the pencil stays in the middle. At the sketch's, the plotted walls are in the middle, until the board has to slide to show 7 squares around the pencil.
- A square has room for two signs, taken in this order: `@`, a peg, a mark's letter, a wall or ditch, the pencil, pencil work, a hedge. The pencil's square is always lit.
- At the sketch's scale no mark is lettered, and pencil work covers walls and ditches, but not pegs. `@` and the pencil each take a whole cell, which is two squares.
- A plotted mark with one line is on the board like any other. The panel names it at either scale, in the words of the sketch's list.
- Tab and `n` go round and round. With nowhere to go, they say so and the board stays open. A peg that's pulled up and put back is the newest.
- Tab, `n` and `z` keep an unfinished shape, and leaving the board drops it. Finishing on the starting square draws nothing. There's no limit on shapes, and they stay all summer.
- A line never gets a dot. `x` finds a shape by its line, its outline or its dot.
- `g` comes down from a viewpoint first, and leaves the chosen mark alone. With too little daylight nothing changes, and the board stays open with any unfinished shape.
- The board's other keys are the map's: `1` to `4` climb, `m`, `s` and `?` turn to their pages, `q` asks to quit, and the rest only close it.

### The results
- There are twelve pegs. If the harvest comes with no trench dug, they're still scored.
- A corner's sign covers no peg but the one that's exactly on it. If it would, the peg stays in its true place, and the sign moves to the nearest free cell, on the far side of the corner if it can. In color, the corner's own square then has the sign's color.

### The terminal
- In true color, the ground's tint shows only how near a pond is.
- At 256 colors, plain, dry crop is the same color from a viewpoint, on the ground and on the map, though haze makes it paler. Two crops can share a color. Walls are cream, ditches a deep blue-green, hedges olive green, and trees and woods dark green. A hill is one bright green, which no field or mark has.
- At 256 colors, the trench's soil, ditch, floor and wall are all different, and the same as on the plan. Soil is brown, and the mosaic keeps its dolphin.
- Below 87 columns, the line of keys on the ground has single spaces, and its keys are bold.
- While the terminal is too small to show the game, keys do nothing in it.
- Waiting, digging and quitting mid-game ask first, and any key but y means no. Ctrl-C, Ctrl-L and Ctrl-Z keep their usual meanings.
- There are no saved games, so a parish's number brings it back from the start of the summer.
