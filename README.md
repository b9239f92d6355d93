# slabfold

Finds how a concrete slab would give way, by yield-line analysis. It builds patterns of rigid panels that fold along straight hinges, and moves the hinges to where the collapse load is lowest. It then draws the weakest patterns, with the work that each hinge absorbs and the reinforcement that governs.

**Its answer is an upper bound on the true strength.** It can show that a slab is too weak, but not that it's safe. It knows only bending, and not shear, punching or deflection, and it applies no safety factors.

    stet build -o tmp/slabfold
    tmp/slabfold examples/mezzanine.slab
    tmp/slabfold examples/mezzanine.slab --show 1 --svg tmp/mezzanine.svg

It shows up to three patterns, unless `--show` says otherwise. `--svg` also saves the report with color plans. This is part of what it prints:

```
Collapse load: 557.3 kN, 1.478 x the given loads (upper bound on the true strength)
This doesn't show that the slab is safe: a pattern that wasn't found may be weaker.
Governing reinforcement: bottom bars along x (53.7% of the work)

  ⡆ ⡆ ⡆ ⡆ ⡆ ⡆ ⡆ ⡆ ⡆ ⡆ ⡆ ⡆ ⡆ ⡆ ⡆ ⡆ ⡆ ⡆ ⡆ ⡆ ⡆ ⡆ ⡆ ⡆ ⡆ ⡆ ⡆ ⡆ ⡆ ⡆ ⡆ ⡆ ⡆
  ⡏⠉⠉⠉⠉⠉⠉⠉⠉⣉⡉⠩⠝⠉⠋⡏⠉⠉⠉⠉⠉⠉⠉⠉⠉⠉⠉⠉⠉⠉⠉⠉⠉⠉⠉⠉⠉⢉⠏⠙⠛⠉⢭⠍⡉⠉⠉⠉⠉⠉⠉⠉⠉⠉⠉⠉⠉⠉⠉⠉⠉⠉⠉⠉⡇
  ⡇     ⢀ ⠊⠸⡀    ⢱                     ⡸    ⡜ ⠈ ⠤⡀                ⡇
  ⡇   ⣄⠈⠁   ⢱    ⠈⡆                    ⡇   ⢠⠃   ⢠⠋⠒               ⡇
  ⡇ ⢀⠈ ⢣     ⢣    ⢱                   ⢸    ⡎   ⢀⠇   ⢱⠂            ⡇
  ⣇⠐⠁   ⠱⡀    ⢇   ⠈⡆                  ⡎   ⢰⠁   ⡎   ⢠⠃ ⠑⠄          ⡇
  ⡗⢄     ⠘⡄   ⠈⢆   ⢱                 ⢠⠃   ⡇   ⡸   ⢀⠎    ⢢         ⡇
  ⡇ ⠣⡀    ⠈⢆   ⠘⡄ G⠈⡆       F        ⡸   ⡸   ⢰⠁  ⢀⠎       ⡄       ⡇
  ⡇  ⠈⠢⡀   ⠈⢢ H ⠸⡀  ⢱               ⢀⠇  ⢠⠃  ⢠⠃  ⢀⠎        ⠈⢀      ⡇
  ⡇    ⠈⢆  I ⠱⡀  ⠱⡀ ⠈⡆              ⢸ D ⡜ C ⡎  ⢀⠎           ⠑     ⡇
  ⡇      ⠑⢄   ⠑⡄  ⢣  ⢱              ⡇  ⢰⠁  ⡜  ⢀⠎             ⠈⠢   ⡇
  ⡇        ⠑⡄  ⠈⢆  ⢣ ⠈⡆            ⣼⠁  ⡎  ⡜ B⢀⠎                ⠐⡄ ⡇
  ⡇         ⠈⠢⡀ ⠈⢢ ⠈⢆ ⢱          ⢀⠎⡸  ⢸  ⢰⠁  ⡎                   ⢠⡇
  ⡇           ⠈⠢⡀ ⠱⡀⠘⡄⠈⡆        ⢀⠎ ⡇ ⢀⠇ ⢠⠃  ⡜                     ⠁
  ⡇             ⠑⢄ ⠑⡄⠘⡄⢱       ⢠⠃ ⢰⠁ ⡸ ⢀⠎  ⡜       A            ⠁
  ⡇               ⠑⢄⠘⢄⠱⡈⡆     ⡠⠃  ⡜ ⢠⠃ ⡜  ⡜                   ⠁
  ⡇        J        ⠣⡈⢢⢱⢱    ⡰⠁   ⡇ ⡎ ⡰⠁ ⡜                  ⠁
  ⡇                  ⠈⠢⡣⣫⡆  ⡰⠁ E ⢸ ⢰⠁⢠⠃ ⡜                 ⠁
  ⡇                    ⠈⢟⣷ ⡜     ⡜ ⡇⢀⠇ ⡜                ⠁
  ⡇                      ⠙*     ⢀⠇⡸ ⡎ ⡰⠁              ⠁
  ⡇                        ⢣    ⢸⢀⠇⡸ ⡰⠁             ⠁
  ⠁ ⠁ ⠁ ⠁ ⠁ ⠁ ⠁ ⠁ ⠁ ⠁ ⠁ ⠁ ⠁ ⠁ ⠁ ⠉⠈⠁⠁⠁⠁⠁ ⠁ ⠁ ⠁ ⠁ ⠁ ⠁

As the deepest point drops 1 m, the given loads do 130.4 kNm of work and the hinges absorb 192.8 kNm.

No.  Hinge    Between    From            To              Length m  Turn rad  Work kNm   Share
1    sagging  J/I        (3.000, 0.400)  (0.000, 3.726)     4.479    0.1971     35.25   18.3%
2    hogging  F/support  (4.748, 5.000)  (1.838, 5.000)     2.910    0.2004     23.32   12.1%
3    hogging  A/still    (8.000, 2.000)  (6.368, 4.160)     2.708    0.2288     16.89    8.8%
```

## Describing a slab
The slab comes from a file such as [examples/mezzanine.slab](examples/mezzanine.slab), or from standard input. Units are m and kN, and `#` starts a comment.

| Line | Meaning |
|-|-|
| `corner X Y SUPPORT` | The corners of a convex outline, in order, either way around. The edge to the next corner is `free`, `simple` or `fixed`. To change the support partway along a side, put a corner there. |
| `bottom MX MY` | Sagging strength in kNm/m, from the bars that run along x and those along y. |
| `top MX MY` | Hogging strength, likewise. It applies over the whole slab and at fixed edges. With no top bars, write `top 0 0`. |
| `uniform Q` | kN/m² on the whole slab. Self-weight isn't added for you. |
| `point P at X Y` | kN. |
| `line W from X Y to X Y` | kN/m. |
| `patch Q from X Y to X Y` | kN/m² on a rectangle with these opposite corners. |

There may be any number of loads. They all act downward, and grow together until the slab collapses. Supports hold the slab down as well as up.

It exits with 0 after an analysis, whatever that found, 1 for a mistake in the slab, 2 for a wrong option or an unreadable file, and 3 if output couldn't be written.

## What it searches
It tries panels that turn about the supports, corner levers and corner fans, fans around loads, into supports and at free edges, sagging over openings in walls, and overhangs, corners and slivers of a free edge that snap off.

In all of these, one convex part of the slab dishes downward, and the top cracks only around that part. **It doesn't try a top crack between two moving panels, or a panel that lifts.** So it may overestimate most for a slab on very short walls, or one that overhangs its walls. An 8 m by 4 m slab on four 0.2 m corner pads gets a load 31% above that of a simple pattern whose ends lift. NOTES.md has that case.

| Case | Theory | Found |
|-|-|-|
| Simply supported square, uniform load | 24 m/L² | 24.00 |
| Fixed square, uniform load | 42.851 m/L² | under 1% more |
| Point load, fixed edges | 2π (m + m') | under 0.4% more |
| Point load near a simple support, by a partial fan | (3π + 2) m | under 0.4% more |
| Point load on a free edge, by a partial fan | (π + 2) m | under 0.4% more |

An ordinary slab takes well under a second, and one with 400 point loads a second or two. On four cores, an outline of 200 sides takes from 15 s to 100 s, and one of 360 took two minutes. For a round slab, 48 sides come within 0.5% in under a second.

## Hinges along an edge
A slab turns freely at a simple support or a free edge. If a pattern has a hinge along one, its panel is made to turn about the edge itself and the pattern is adjusted again, or else the pattern is left out.

A hinge counts as **along an edge** if the stretch of it that's beside the edge stays **within 10 mm** of it, and within a twentieth of that stretch's own length. So a crack that meets a support or cuts off a corner more steeply than 1 in 20 is kept. So is a sagging crack that reaches over a tenth of the way out to the far side of a point, line or patch load, however near the edge that load stands.

There's one exception. Where a layer of bars has no strength, the weakest crack really can be that near: a slab with `bottom 30 0` tears beside its north and south walls, and one with `top 0 0` sheds a sliver of a loaded free edge. The same goes for a slab that's only millimeters wide. If every pattern without such a crack is over 0.1% stronger, the weakest one governs and is shown as it is. No other pattern is excepted.

## How far it's checked
Panels and hinges are worked out exactly, and then rounded to floats for the work and the drawings. The proofs about geometry stop at that rounding.

**Proved, for every slab and whatever the search tries:**
- The panels cover the slab with no gap or overlap: every point of it is in exactly one panel, unless it's on a line where the slab can fold. No panel reaches off the slab.
- Wherever two panels touch, they drop by the same amount, and no point of a supported edge drops or lifts.
- The moving panels that a pattern holds, for its loads and its plans, have those panels' corners, rounded. Rounding and scaling their slopes is only tested.
- The load factor is the hinges' work over the loads' work. Each hinge absorbs what Johansen's rule gives for the slab's bars and the turn between the panels that it names, from the bottom bars if it sags and the top ones if it hogs. That it names the right panels and is counted once is only tested, as is working out the loads' work and their total.
- The search returns at most one pattern with a hinge along a simple support or a free edge, and only if all its others are over 0.1% stronger. Deciding which hinges are near enough to count as along an edge is only tested.
- No pattern that the search builds is lost, unless one that it returns is as weak, to within 0.1%. A guess can be dropped before it's built, because it moves no load or floats can't resolve it. That this spares the weakest is only tested.
- Every run that succeeds prints a report that opens with the lowest load that the search returned, and gives that load under "Pattern 1 governs". In both reports, the summary and a heading that says "governs" are only ever made for a pattern with the lowest load. The patterns are ranked from weakest to strongest. Writing a number's digits, and putting the text on the SVG page, are only tested.
- The summary's first line and every pattern's heading end with "(upper bound on the true strength)", and the summary says "CANNOT CARRY" just when the load factor is below 1.

**Checked on every pattern as the program runs:** that the panels' sides pair up, and that those left over run around the outline. It would stop rather than report a pattern that failed. That none fails is only tested, but it's proved that in one that passes:
- Each hinge inside the slab is a whole side of exactly two different panels, and every side of a moving panel is a hinge or lies on an edge.
- A side is given an edge's support only if it lies on that edge, between its ends, and any other side is clear of the outline. A side that's given a free edge or a simple support absorbs no work.

The proofs also rest on a check, each time that a corner is put in lowest terms, that the division is exact.

**Only tested:** the loads' work, against an independent model, for every pattern of some 60 slabs; which bars govern; reading the file; the tables and the drawings; and how low the search gets, against textbook results and mirror images.

**A slab and its mirror image can get different loads,** since the search can settle in a different pattern for each. Both are upper bounds, so the lower is the better answer. Of 300 four-sided slabs, 2 differed by over 1%. In a harder set of 1,000, with corner pads and some with no top bars, 20 did. The worst difference that's been seen is 11.5%. Two that agree can both be too high: one slender slab on three short walls got a load 30% above that of the same slab with more support.
