# Notes

## Open questions about the spec
- It doesn't say what the trench is for. Here it's to find the dining room's mosaic, which shows no mark of its own, so it has to be worked out from the plan.
- It doesn't ask for saved games, so there are none. A parish's number brings back the same parish, from the start of the summer.

## Rules that must always hold
1. A mark never lies. I see one exactly where there's a wall or a ditch, under a crop whose week it is, in soil that's dry enough. Walls are pale and ditches are green.
2. I can't see any mark from the ground.
3. A line that I noted holds exactly on the ground. Where both of a mark's lines close, I'm standing on that mark and nowhere else.
4. My pegs are scored against the real corners, and no peg counts for two.
5. The villa never moves.
6. I get one trench, and only before harvest.
7. Every parish can be solved in the time that I have.
