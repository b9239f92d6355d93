# Notes

## Open questions about the spec
- **Should the slab on four columns with `top 0 0` get about 3.2 x, as the ticket on false zeros says?** It gets 2.559 x. 3.225 x is only its weakest dish, and fans around its columns are weaker. With `top 1e-6 1e-6` it gets 2.507 x, so it can't carry more with no top bars at all. Rule 4 says that the lowest load governs, so it stays at 2.559 x.

## Rules that must always hold
1. The panels of every pattern, lifting or not, cover my slab, with no gap and no overlap.
2. Each hinge inside the slab borders exactly two panels.
3. A simple support or a free edge absorbs no work, and no pattern that I'm shown has a hinge along one. README.md says how near that is. The one exception is that a crack along an edge may govern if nothing else is as weak.
4. The lowest load that was found is the one that governs. Doing without a hinge along an edge may raise it by 0.1% at most.
5. That load is always labeled an upper bound on the true strength.
6. It really is an upper bound: the panels stay joined, the slab stays on its supports, and the hinges absorb just the work that the loads do.
7. In no pattern does any point of a column or a wall drop or lift.
8. The collapse load is 0 only if a load really drops while the hinges absorb nothing.
9. The governing pattern stays under `--hinges`, however many hinges it has.
10. No slab with up to 100 each of corners, loads and inner supports takes over 1 GB, however its lines are ordered.

## Other rules
- All the loads grow by one factor, self-weight included, and the collapse load is their total at that factor.
- A support holds the slab down, so nothing lifts off it. A slab that merely rests on its walls can be weaker, even if it isn't warned that it would tip over. That warning goes by the supports and loads as the 1 mm rule leaves them.
- A slab and its mirror image needn't get the same load, so only one of them may be told that it CANNOT CARRY its loads. Nor need the same lines in another order. README.md says how far apart they've been.
- A large floor can get a load that's 10% above that of a pattern within a part of it.
- Patterns with top cracks between moving panels, or panels that lift, are shown only if one of them is over 0.1% weaker than every pattern without.
- A slab whose load factor is 1, to within rounding, may or may not be told that it CANNOT CARRY its loads.
- The reinforcement that governs is the layer of bars (bottom or top, along x or y) that absorbs the most work in the weakest pattern.
- The top steel covers the whole slab. Where top bars stop short of midspan, a real slab can crack at their ends under a lower load.
- Whatever stays still counts as one panel, even if it's in several corners. So does whatever moves in one plane, and its letter is drawn once.
- A hinge sags if it cracks the underside, even beside the still panel or a fixed edge, as where a panel lifts from one.
- A hinge along a fixed edge isn't inside the slab, and borders one panel and the support. One over an inner wall or at a column's face is inside it, and borders two panels, of which one may be the still one.
- Positions are rounded to a micron, and must be within 10 km of the origin. Loads and strengths are from 1e-6 to 1e9, and a strength may be 0.
- The 1 mm rule is in README.md. A corner, a load, a point column or a wall's end that it moves goes to the nearest point of the side, so a line load or a wall may swing a little. A patch never stands on an edge or a wall.
- A patch that stands on a column may overhang it by 1 mm, and columns that touch count as one.
- An edge, a load, a wall or a cast-in column that the 1 mm rule leaves with no size is left out.
- A run of free edges that bulges slightly is made straight before anything else, so loads, columns and walls are measured from the straight edge. If that leaves the slab no area, it's refused.
- A wall that joins a side is a supported edge, and so ends a run of free edges. But it only joins an outline that has no dent of over 1 mm. A column or an inner wall ends no run.
- A wall that joins a side adds a corner only where the support changes. It joins before any point column is left out.
- The limit of 100 columns and walls counts every one that's written, even if it joins a side or is left out.
- A column's W and D are rounded to a micron, and one that rounds to 0 isn't positive.
- The legends only explain columns and walls if one remains.
- A slab is refused if a load reaches over 1 mm off it, if it has no support, or if all of its loads stand on supports. So is one that floats can't resolve, which is about a billion times narrower than its distance from the origin.
- A pattern is left out if it has a panel so steep that floats can't give its drop to about five digits, or if its loads drop so little that floats can't give their work to about three. Its load doesn't count as found.
- A load on a support does no work, but counts in the total.
- A crack doesn't count as along an edge if it's under half a micron long, or overlaps the edge by at most 1% of the shorter of the two.
- A pattern can keep idle panels, which all but lie in a neighbor's plane. Their hinges absorb next to nothing, but have rows, and count against `--hinges`. Only a pattern that's one dish loses the panels that lower its load by less than a millionth, and then only those that turn about no support.
- Of patterns whose drops differ by less than 8% of the greatest drop, only the weakest is shown, so there may be fewer than `--show` asks for. With `--hinges N`, it's the weakest of them that has N hinges or fewer, even if it looks like the governing pattern.
- `--hinges` counts the numbered rows of a pattern's table, and so not the row that tiny hinges share. Like `--show`, it refuses a number that doesn't fit in 64 bits.
- A governing pattern with too many hinges counts toward `--show`, and a line on standard error says why it's shown. If a pattern with few enough has exactly the same load, that one governs in its place.
- Layers of bars whose work is within 0.1% of the greatest all govern.
- A hinge that's under 0.5 mm long and absorbs at most 0.01% of the work has no row, but counts in the total. If such hinges add up to more than that, they share a row.
- A plan leaves out a label that it has no room for. In the terminal, a column is drawn in place of a point load or a wall at the same spot.
- `--svg` replaces its file, unless that's the slab's own or an exact copy of it, even if the slab came on standard input.
