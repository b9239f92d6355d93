# Notes

## Open questions about the spec
- **Do all the loads grow together?** The spec speaks of one collapse load but of several loads. They all grow by one factor, self-weight included, and the collapse load is their total at that factor.
- **Does a simple support hold the slab down?** It does here, so corners can't lift. A slab that merely rests on its walls can be weaker.
- **What is "the reinforcement that governs"?** It's taken as the layer of bars (bottom or top, along x or y) that absorbs the most work in the weakest pattern.

## Rules that must always hold
1. The panels of every pattern cover my slab, with no gap and no overlap.
2. Each hinge inside the slab borders exactly two panels.
3. A free edge absorbs no work.
4. The lowest load that was found is the one that governs.
5. That load is always labeled an upper bound on the true strength.
6. It really is an upper bound: the panels stay joined, the slab stays on its supports, and the hinges absorb just the work that the loads do.
