# Notes

## Open questions about the spec
- **Should the search try panels that lift, or the report warn of slabs on short walls?** Today it does neither, and such a slab can pass for stronger than it is. Take 8 m by 4 m, with a simple pad 0.2 m long at each end of each long side, all bars 30 and `uniform 5`. It gets 1.310 x its loads. Yet one crack at midspan, with the ends lifting and a 45° top crack beside each pad, fails at 1.000 x. Trying that needs a new kind of pattern, and new proofs of the panels. A warning needs a rule for which walls are short.
- **Should a position within a micron or so of a slanted side count as on it?** Today only an exact one does. On the side from (0, 0) to (3, 1), a corner at (2, 0.666667) is refused as not convex, and a point load at (1, 0.333333) as off the slab. One at (1, 0.333334) bends the slab, though a wall is meant to carry it, and gives too low a load. Snapping would mend these, but would move what the engineer wrote.
- **Is two minutes too long for an outline of 360 sides?** The time grows about as the cube of their number. Fewer guesses for such outlines would be quicker, but could miss a pattern.
- **May the governing pattern have a crack along an edge, if nothing else is as weak?** Rules 3 and 4 clash where a layer of bars has no strength. With `top 0 0` and a point load 2 mm from a free edge, a 4 mm sliver breaks away at 0.18 kN, and the next pattern carries 90 kN. With `bottom 30 0` on four simple supports, the slab tears right beside two of them. Hiding such a crack would overstate the strength, so rule 4 wins.
- **Must a slab and its mirror image get the same load, and how much time is that worth?** Today they needn't, and README.md has the figures. Retrying the weakest patterns took up to twice as long, at best halved the number that differ by over 1%, and left the worst as it was. Searching the image too would double the time, for one mirror. Always turning a slab the same way first would be free, but would raise as many of today's loads as it lowered. So the search is unchanged.

## Rules that must always hold
1. The panels of every pattern cover my slab, with no gap and no overlap.
2. Each hinge inside the slab borders exactly two panels.
3. A simple support or a free edge absorbs no work, and no pattern that I'm shown has a hinge along one. README.md says how near that is, and gives the one exception.
4. The lowest load that was found is the one that governs. Doing without a hinge along an edge may raise it by 0.1% at most.
5. That load is always labeled an upper bound on the true strength.
6. It really is an upper bound: the panels stay joined, the slab stays on its supports, and the hinges absorb just the work that the loads do.

## Other rules
- All the loads grow by one factor, self-weight included, and the collapse load is their total at that factor.
- A simple support holds the slab down, so corners can't lift. A slab that merely rests on its walls can be weaker.
- A slab whose load factor is 1, to within rounding, may or may not be told that it CANNOT CARRY its loads.
- The reinforcement that governs is the layer of bars (bottom or top, along x or y) that absorbs the most work in the weakest pattern.
- The top steel covers the whole slab. Where top bars stop short of midspan, a real slab can crack at their ends under a lower load.
- Whatever stays still counts as one panel, even if it's in several corners.
- A hinge along a fixed edge isn't inside the slab, and borders one panel and the support.
- Positions are rounded to a micron, and must be within 10 km of the origin. Loads and strengths are from 1e-6 to 1e9, and a strength may be 0.
- A slab is refused if a load reaches off it, if it has no support, or if all of its loads stand on supports. So is one that floats can't resolve, which is about a billion times narrower than its distance from the origin.
- A pattern is left out if it has a panel so steep that floats can't give its drop to about five digits. Its load doesn't count as found.
- A load on a support does no work, but counts in the total.
- A crack doesn't count as along an edge if it's under half a micron long, or overlaps the edge by at most 1% of the shorter of the two.
- Before a pattern is ranked, panels that lower its load by less than a millionth are taken out.
- Of patterns whose drops differ by less than 8% of the greatest drop, only the weakest is shown, so there may be fewer than `--show` asks for.
- Layers of bars whose work is within 0.1% of the greatest all govern.
- A hinge that's under 0.5 mm long and absorbs at most 0.01% of the work has no row, but counts in the total. If such hinges add up to more than that, they share a row.
- A plan leaves out a label that it has no room for.
- `--svg` replaces its file, unless that's the slab's own or an exact copy of it, even if the slab came on standard input.
