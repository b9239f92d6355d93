# slabfold

Finds how a concrete slab would give way, by yield-line analysis. It builds patterns of rigid panels that fold along straight hinges, and moves the hinges to where the collapse load is lowest. It then draws the weakest patterns, with the work that each hinge absorbs and the reinforcement that governs.

**Its answer is an upper bound on the true strength.** It can show that a slab is too weak, but not that it's safe. It knows only bending, and not shear, punching or deflection, and it applies no safety factors.

    stet build -o tmp/slabfold
    tmp/slabfold examples/mezzanine.slab
    tmp/slabfold examples/mezzanine.slab --show 1 --svg tmp/mezzanine.svg

It shows up to three patterns, unless `--show` says otherwise. `--svg` also saves the report with color plans. This is part of what it prints:

```
Collapse load: 557.3 kN, 1.478 x the given loads (upper bound on the true strength)
This doesn't show that the slab is safe: a pattern that wasn't found may be weaker.
Governing reinforcement: bottom bars along x (53.7% of the work)

  ⡆ ⡆ ⡆ ⡆ ⡆ ⡆ ⡆ ⡆ ⡆ ⡆ ⡆ ⡆ ⡆ ⡆ ⡆ ⡆ ⡆ ⡆ ⡆ ⡆ ⡆ ⡆ ⡆ ⡆ ⡆ ⡆ ⡆ ⡆ ⡆ ⡆ ⡆ ⡆ ⡆
  ⡏⠉⠉⠉⠉⠉⠉⠉⠉⣉⡉⠩⠝⠉⠋⡏⠉⠉⠉⠉⠉⠉⠉⠉⠉⠉⠉⠉⠉⠉⠉⠉⠉⠉⠉⠉⠉⢉⠏⠙⠛⠉⢭⠍⡉⠉⠉⠉⠉⠉⠉⠉⠉⠉⠉⠉⠉⠉⠉⠉⠉⠉⠉⠉⡇
  ⡇     ⢀ ⠊⠸⡀    ⢱                     ⡸    ⡜ ⠈ ⠤⡀                ⡇
  ⡇   ⣄⠈⠁   ⢱    ⠈⡆                    ⡇   ⢠⠃   ⢠⠋⠒               ⡇
  ⡇ ⢀⠈ ⢣     ⢣    ⢱                   ⢸    ⡎   ⢀⠇   ⢱⠂            ⡇
  ⣇⠐⠁   ⠱⡀    ⢇   ⠈⡆                  ⡎   ⢰⠁   ⡎   ⢠⠃ ⠑⠄          ⡇
  ⡗⢄     ⠘⡄   ⠈⢆   ⢱                 ⢠⠃   ⡇   ⡸   ⢀⠎    ⢢         ⡇
  ⡇ ⠣⡀    ⠈⢆   ⠘⡄ G⠈⡆       F        ⡸   ⡸   ⢰⠁  ⢀⠎       ⡄       ⡇
  ⡇  ⠈⠢⡀   ⠈⢢ H ⠸⡀  ⢱               ⢀⠇  ⢠⠃  ⢠⠃  ⢀⠎        ⠈⢀      ⡇
  ⡇    ⠈⢆  I ⠱⡀  ⠱⡀ ⠈⡆              ⢸ D ⡜ C ⡎  ⢀⠎           ⠑     ⡇
  ⡇      ⠑⢄   ⠑⡄  ⢣  ⢱              ⡇  ⢰⠁  ⡜  ⢀⠎             ⠈⠢   ⡇
  ⡇        ⠑⡄  ⠈⢆  ⢣ ⠈⡆            ⣼⠁  ⡎  ⡜ B⢀⠎                ⠐⡄ ⡇
  ⡇         ⠈⠢⡀ ⠈⢢ ⠈⢆ ⢱          ⢀⠎⡸  ⢸  ⢰⠁  ⡎                   ⢠⡇
  ⡇           ⠈⠢⡀ ⠱⡀⠘⡄⠈⡆        ⢀⠎ ⡇ ⢀⠇ ⢠⠃  ⡜                     ⠁
  ⡇             ⠑⢄ ⠑⡄⠘⡄⢱       ⢠⠃ ⢰⠁ ⡸ ⢀⠎  ⡜       A            ⠁
  ⡇               ⠑⢄⠘⢄⠱⡈⡆     ⡠⠃  ⡜ ⢠⠃ ⡜  ⡜                   ⠁
  ⡇        J        ⠣⡈⢢⢱⢱    ⡰⠁   ⡇ ⡎ ⡰⠁ ⡜                  ⠁
  ⡇                  ⠈⠢⡣⣫⡆  ⡰⠁ E ⢸ ⢰⠁⢠⠃ ⡜                 ⠁
  ⡇                    ⠈⢟⣷ ⡜     ⡜ ⡇⢀⠇ ⡜                ⠁
  ⡇                      ⠙*     ⢀⠇⡸ ⡎ ⡰⠁              ⠁
  ⡇                        ⢣    ⢸⢀⠇⡸ ⡰⠁             ⠁
  ⠁ ⠁ ⠁ ⠁ ⠁ ⠁ ⠁ ⠁ ⠁ ⠁ ⠁ ⠁ ⠁ ⠁ ⠁ ⠉⠈⠁⠁⠁⠁⠁ ⠁ ⠁ ⠁ ⠁ ⠁ ⠁

As the deepest point drops 1 m, the given loads do 130.4 kNm of work and the hinges absorb 192.8 kNm.

No.  Hinge    Between    From            To              Length m  Turn rad  Work kNm   Share
1    sagging  J/I        (3.000, 0.400)  (0.000, 3.726)     4.479    0.1971     35.25   18.3%
2    hogging  F/support  (4.748, 5.000)  (1.838, 5.000)     2.910    0.2004     23.32   12.1%
3    hogging  A/still    (8.000, 2.000)  (6.368, 4.160)     2.708    0.2288     16.89    8.8%
```

## Describing a slab
The slab comes from a file such as [examples/mezzanine.slab](examples/mezzanine.slab), or from standard input. Units are m and kN, and `#` starts a comment.

| Line | Meaning |
|-|-|
| `corner X Y SUPPORT` | The corners of a convex outline, in order, either way around. The edge to the next corner is `free`, `simple` or `fixed`. To change the support partway along a side, put a corner there. |
| `bottom MX MY` | Sagging strength in kNm/m, from the bars that run along x and those along y. |
| `top MX MY` | Hogging strength, likewise. It applies over the whole slab and at fixed edges. With no top bars, write `top 0 0`. |
| `uniform Q` | kN/m² on the whole slab. Self-weight isn't added for you. |
| `point P at X Y` | kN. |
| `line W from X Y to X Y` | kN/m. |
| `patch Q from X Y to X Y` | kN/m² on a rectangle with these opposite corners. |

There may be any number of loads. They all act downward, and grow together until the slab collapses. Supports hold the slab down as well as up.

It exits with 0 after an analysis, whatever that found, 1 for a mistake in the slab, 2 for a wrong option or an unreadable file, and 3 if output couldn't be written.

## What it searches
It tries panels that turn about the supports, corner levers and corner fans, fans around loads and at free edges, sagging over openings in walls, and overhangs and corners that snap off.

In all of these, one convex part of the slab dishes downward, and the top cracks only around that part. **It doesn't try a top crack between two moving panels, or a panel that lifts.** So it may overestimate most for a slab on very short walls, or one that overhangs its walls.

| Case | Theory | Found |
|-|-|-|
| Simply supported square, uniform load | 24 m/L² | 24.00 |
| Fixed square, uniform load | 42.851 m/L² | under 1% more |
| Point load, fixed edges | 2π (m + m') | under 0.4% more |
| Point load on a free edge, by a partial fan | (π + 2) m | under 0.4% more |

An ordinary slab takes well under a second, even with 400 point loads. An outline of 200 sides takes about 15 s on four cores, but one on simple supports took 100 s.

## Hinges along an edge
A slab turns freely at a simple support or a free edge. If a pattern has a hinge along one, its panel is made to turn about the edge itself and the pattern is adjusted again, or else the pattern is left out.

A hinge counts as **along an edge** if the stretch of it that's beside the edge stays **within 10 mm** of it, and within a twentieth of that stretch's own length. So a crack that meets a support or cuts off a corner more steeply than 1 in 20 is kept. So is a sagging crack that reaches over a tenth of the way out to the far side of a point, line or patch load, however near the edge that load stands.

There's one exception. Where a layer of bars has no strength, the weakest crack really can be that near: a slab with `bottom 30 0` tears beside its north and south walls, and one with `top 0 0` sheds a sliver of a loaded free edge. The same goes for a slab that's only millimeters wide. If every pattern without such a crack is over 0.1% stronger, the weakest one governs and is shown as it is. No other pattern is excepted.

## How far it's checked
**Proved:**
- A free edge or a simple support is given no work. Deciding which sides of a panel lie on such an edge is only tested.
- The search returns at most one pattern with a hinge along such an edge, and only if all its others are over 0.1% stronger. Leaving patterns out for this never raises the governing load by more than 0.1%. Deciding which hinges lie along an edge is only tested.
- Of all the patterns that the search returns, one with the lowest load is ranked first, and both reports are given the lowest first. That they call it the governing one is only tested.
- The summary's first line and every pattern's heading end with "(upper bound on the true strength)". Printing them is only tested.

**Checked on every pattern as the program runs,** in exact arithmetic. It would stop rather than report one that failed.
- The panels cover the slab with no gap or overlap.
- Each hinge inside the slab borders exactly two panels.
- The slab stays on its supports.

**Only tested:** the work and the loads, which are computed in floats, against textbook results and an independent model; how low the search gets; reading the file; and the drawings.
