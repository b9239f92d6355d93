# slabfold

Finds how a concrete slab would give way, by yield-line analysis. It builds patterns of rigid panels that fold along straight hinges, and moves the hinges to where the collapse load is lowest. It then draws the weakest patterns, with the work that each hinge absorbs and the reinforcement that governs.

**Its answer is an upper bound on the true strength.** It can show that a slab is too weak, but not that it's safe. It knows only bending, and not shear, punching or deflection, and it applies no safety factors.

    stet build -o tmp/slabfold
    tmp/slabfold examples/mezzanine.slab
    tmp/slabfold examples/mezzanine.slab --show 1 --svg tmp/mezzanine.svg
    tmp/slabfold examples/mezzanine.slab --hinges 12

It shows up to three patterns, unless `--show` says otherwise. `--svg` also saves the report with color plans. This is part of what it prints:

```
Collapse load: 555.0 kN, 1.472 x the given loads (upper bound on the true strength)
This doesn't show that the slab is safe: a pattern that wasn't found may be weaker.
Governing reinforcement: bottom bars along x (53.1% of the work)

  ⡆ ⡆ ⡆ ⡆ ⡆ ⡆ ⡆ ⡆ ⡆ ⡆ ⡆ ⡆ ⡆ ⡆ ⡆ ⡆ ⡆ ⡆ ⡆ ⡆ ⡆ ⡆ ⡆ ⡆ ⡆ ⡆ ⡆ ⡆ ⡆ ⡆ ⡆ ⡆ ⡆
  ⡏⠉⠉⠉⠉⠉⠉⠉⠉⠉⣉⡭⠉⠛⡏⠉⢹⠉⠉⠉⠉⠉⠉⠉⠉⠉⠉⠉⠉⠉⠉⠉⠉⠉⠉⠉⠉⢹⠉⠙⢻⠋⠩⢍⡉⠉⠉⠉⠉⠉⠉⠉⠉⠉⠉⠉⠉⠉⠉⠉⠉⠉⠉⠉⡇
  ⡇     ⢀⠐⠊⢆ ⠘⡄ ⢣ ⠈⡆                   ⡇  ⡇  ⡎⠈ ⢢⢄                ⡇
  ⡇   ⣠⠈⠉⢆ ⠘⡄ ⢱ ⠈⡆ ⢣                  ⢰⠁ ⢸  ⡸  ⢠⠇  ⢢⡀             ⡇
  ⡇ ⣄⠈ ⠣⡀⠈⢆ ⠘⡄ ⢇ ⢱ ⠸⡀                 ⡸  ⡇ ⢀⠇ ⢠⠃F ⡰⠁⠈ ⢄           ⡇
  ⣧  ⠱⡀ ⠱⡀ ⢣ ⠸⡀⠘⡄⠈⡆ ⡇                 ⡇ ⢸  ⡜ ⢠⠃ ⢀⠜ D ⣀⠜⠢          ⡇
  ⡗⢄⡀ ⠈⢆ ⠘⢄ ⢣ ⠱⡀⠸⡀⢸ ⢸                ⢸  ⡎ ⢰⠁ ⡎ ⢱⠣  ⢀⠜   ⠐⡄        ⡇
  ⡇ ⠈⢆  ⠣⡀⠈⢆ ⢣ ⢣N⢣M⢇L⡇               ⡎ ⢰⠁⢀⠇ ⡸ ⢀⠎ ⠈⡱⠥      ⢄       ⡇
  ⡇ ⡀⠊⠑⢄⡀⠘⢄ ⢣P⢣O⢣⠈⢆⠸⡀⢱              ⢀⠇ ⡎ ⡜ ⢠⠃ ⡜  ⡜⠁  ⠒⠄  A ⠁⡄     ⡇
  ⡇⠊    ⠑⢄R⠣Q⠱⡀⠣⡀⢇⠘⡄⢣⠘⡄      K      ⢸J⢰I⢠⠃ ⡎ ⡰⠁ ⡜ ⠢⠄   B⠢   ⠈⢀    ⡇
  ⡗⢄      ⠑⡄⠑⢄⠘⡄⠱⡈⢆⢱⠘⡄⢇             ⡇ ⡇ ⡎H⡸ ⢠⠃ ⡰⠁   ⠈⠑ ⠤⡀ ⠑⠄  ⠃   ⡇
  ⡇ ⠑⢄     ⠈⠢⡈⠢⡈⢆⠱⡘⡄⢇⢱⢸            ⢠⠃⢸ ⢸ ⢠⠃⢀⠎ ⢠⠃         ⠈⠒ ⣈⡒ ⠘⠄ ⡇
  ⡇   ⠑⢄     ⠘⢄⠑⡌⢢⠱⡘⡌⡎⡆⡇           ⡸ ⡎⢀⠇ ⡎G⡜ ⢀⠇               ⠐⠫⠂⣢⡇
  ⡇     ⠑⢄     ⠑⢌⢢⠱⡱⡸⡸⣸⢸           ⡇⢰⠁⡜ ⡜ ⡰E ⡜                   ⠈⠁
  ⡇       ⠑⢄  S ⠈⠢⡱⡑⡵⡱⣣⢏⡆         ⢰⠁⡎⢠⠃⢰⠁⢠⠃ ⡸                   ⠁
  ⡇         ⠑⢄    ⠈⢎⢎⢞⣵⢿⣣         ⡜⢰⠁⡎⢀⠇⢀⠎ ⢰⠁      C          ⠁
  ⡇           ⠑⢄⡀   ⠑⢽⣺⣿⣿⡀        ⡇⡎⢸ ⡜ ⡜ ⢀⠇                ⠁
  ⡇      U      ⠈⠢⡀   ⠻⣿⣿⣇       ⢸⢰⢁⠇⢰⠁⡰⠁ ⡎               ⠁
  ⡇               ⠈⠢⡀  ⠈⢻⣿       ⡎⡜⡜⢀⠇⢠⠃ ⡜              ⠁
  ⡇                 ⠈⠢⡀  ⠙*     ⢀⢧⢳⠁⡜⢀⠎ ⢰⠁            ⠁
  ⡇                   ⠈⠢⡀  ⢣    ⢸⡜⡎⢰⠁⡜ ⢠⠃           ⠁
  ⠁ ⠁ ⠁ ⠁ ⠁ ⠁ ⠁ ⠁ ⠁ ⠁ ⠁ ⠉ ⠁ ⠁ ⠁ ⠁⠉⠁⠁⠁⠁⠁⠈⠁ ⠁ ⠁ ⠁ ⠁ ⠁

As the deepest point drops 1 m, the given loads do 131.2 kNm of work and the hinges absorb 193.1 kNm.

No.  Hinge    Between    From            To              Length m  Turn rad  Work kNm   Share
1    sagging  S/R        (3.000, 0.400)  (0.462, 3.338)     3.882    0.1694     26.51   13.7%
2    hogging  K/support  (4.693, 5.000)  (2.030, 5.000)     2.663    0.2000     21.30   11.0%
3    hogging  A/still    (6.592, 4.009)  (8.000, 2.000)     2.453    0.2094     13.66    7.1%
```

In the tables, a hinge's or a layer's work is `0` if it's under a millionth of the pattern's total. If such a hinge turns by over 1,000 rad, its turn is `tears`. A turn under 0.01 rad has four significant digits, as work does.

## Patterns to check by hand
`--hinges N` leaves out the patterns with more than N hinges, which are the numbered rows of a pattern's table. N is a whole number, 1 or more. The search is the same, and so are each pattern's load, plan and tables.
- The patterns that remain are shown weakest first, and numbered without gaps. `--show` counts only those, so there may be fewer than it asks for.
- Of patterns that look alike, it shows the weakest that has N hinges or fewer. So it can show a plainer version of a pattern, which would otherwise be hidden.
- `--svg` saves the same patterns, under the same numbers.
- A pattern can keep **idle panels**, which all but lie in a neighbor's plane. Their hinges turn by next to nothing, but still have rows. So `--hinges` can leave out a pattern that would be plain enough without them. About one slab in seven has had such rows among its first 30 patterns.

**The pattern that governs is never left out,** since a plainer one would overstate the slab's strength. If it has more than N hinges, it's still Pattern 1 and counts toward `--show`, and a line on standard error says so. With `--hinges 12`, the mezzanine above shows its 41 hinges at 555.0 kN, and then two patterns that are short enough, at 559.5 and 570.5 kN.

## Describing a slab
The slab comes from a file such as [examples/mezzanine.slab](examples/mezzanine.slab), or from standard input. Units are m and kN, and `#` starts a comment.

| Line | Meaning |
|-|-|
| `corner X Y SUPPORT` | The corners of a convex outline, in order, either way around. The edge to the next corner is `free`, `simple` or `fixed`. To change the support partway along a side, put a corner there. |
| `column at X Y` | A point, on which the slab turns freely. |
| `column W by D at X Y` | Cast in, W along x and D along y about that center. The slab stays still over all of it. |
| `wall from X Y to X Y` | A line. The slab runs on over it, and may turn about it. |
| `bottom MX MY` | Sagging strength in kNm/m, from the bars that run along x and those along y. |
| `top MX MY` | Hogging strength, likewise. It applies over the whole slab and at fixed edges. With no top bars, write `top 0 0`. |
| `uniform Q` | kN/m² on the whole slab. Self-weight isn't added for you. |
| `point P at X Y` | kN. |
| `line W from X Y to X Y` | kN/m. |
| `patch Q from X Y to X Y` | kN/m² on a rectangle with these opposite corners. |

There may be any number of loads. They all act downward, and grow together until the slab collapses. Supports hold the slab down as well as up.

**What's within 1 mm of a side is on it,** on any side, so positions can be written to the millimeter:
- A corner that dents the outline by 1 mm or less lies on the straight side. That side runs between the corners that bulge, so dents don't add up to more.
- A run of free edges from one supported edge to the next is one straight edge, if any of its corners bulges and all are within 1 mm of the line between its ends. The report is as if those corners weren't written. Other bulges stay.
- A load that reaches off the slab by 1 mm or less ends at its edge.
- A point load, or a whole line load, within 1 mm of supports stands on them. It counts in the total, but doesn't bend the slab.

A deeper dent, or a load that reaches further off, is refused.

**A slab that merely rests on its supports may tip over.** The third line of both summaries is `The slab would tip over unless its supports hold it down.` if the center of all the loads, including those on supports, is over 1 mm outside the smallest convex shape around the supports. It's left out if an edge is fixed, a column is cast in, or the collapse load is 0. The loads and patterns still take the slab to be held down.

It exits with 0 after an analysis, whatever that found, 1 for a mistake in the slab, 2 for a wrong option or an unreadable file, and 3 if output couldn't be written.

## Columns and inner walls
A slab can stand on up to 100 of them, and then every edge may be free. They may touch, cross or overlap, and they hold the slab down as well as up. [examples/columns.slab](examples/columns.slab) has each kind:

```
corner 0 0 free
corner 12 0 free
corner 12 7 free
corner 0 7 free

column 0.4 by 0.4 at 1 1         # cast in
column 0.4 by 0.4 at 6 1
column 0.4 by 0.4 at 11 1
column at 1 6                    # steel posts
column at 6 6
wall from 10 4.5 to 10 7         # beside the stair

bottom 30 30
top 30 30

uniform 7.5
point 40 at 3.5 3.5              # a pallet
```

```
Collapse load: 1243 kN, 1.855 x the given loads (upper bound on the true strength)
This doesn't show that the slab is safe: a pattern that wasn't found may be weaker.
Governing reinforcement: bottom bars along x (43.6% of the work)
Punching shear at the columns isn't checked, and may govern.

Under the slab, o is a point column, # is a cast-in column, and a row of = is a wall.

  ⠁ ⠁ ⠁ ⠁ ⠁ ⠁ ⠁ ⠁ ⠁ ⠁⢀⠇ ⠁ ⠁ ⠁ ⠁ ⠁⠸⠁ ⠁ ⠁ ⠁ ⠁ ⠁ ⠁ ⠁ ⠁ ⠁ ⠁ ⠁=⠁ ⠁ ⠁ ⠁ ⠁ ⠃
  ⠁                  ⢸            ⢢                                 ⠂
  ⠁    o             ⡸             o                     =          ⠂
  ⠁                  ⡇             ⢁                                ⠂
  ⠁        D        ⢀⠇             ⠈⠂                    =          ⠂
  ⠁                 ⢸       B       ⠸                               ⠂
  ⠁                 ⢸                ⡆                              ⠂
  ⠁                 ⡇                ⠠⡀                  =          ⠂
  ⠁          ⢀⣀⣀⠤⠤⠤⠒⢇           ⣀⣀⣀⣀⠤⠤⢅                             ⠂
  ⢁⣀⣀⠤⠤⠤⠒⠒⠊⠉⠉⠁      ⠈*⣤⣤⣤⣒⣒⣒⣊⣉⣉⣉A⣀⣀⣀⣀⣀⣈                             ⠂
  ⠁                  ⢸  ⠉⠉⠑⠒⠒⠤⠤⢄H⣀    ⠊                             ⠂
  ⠁                  ⢸            ⠉⠉⠉⢲⠃                             ⠂
  ⠣⡀         F        ⡇             ⢀⠄                              ⠂
  ⠁ ⢄                 ⡇             ⡈                               ⠂
  ⠁  ⠁⢀⡀              ⢣     G      ⠘                                ⠂
  ⠁ C  ⡜⢄  ⣀⡀⢀⣀ ⡠⠄⠠⠤ ⠤⢼           ⠸                                 ⠂
  ⠁  ⡠###⠏            ⢸          ⡰###                        ###    ⠂
  ⢁⠔⠉ ### ⠒⠄     E    ⠸⡀        ⢠ ###                        ###    ⠂
  ⠁         ⢆          ⡇       ⢀⠁                                   ⠂
  ⠃ ⠂ ⠂ ⠂ ⠂ ⠂ ⠂ ⠂ ⠂ ⠂ ⠂⠃⠂ ⠂ ⠂ ⠂⠊⠂ ⠂ ⠂ ⠂ ⠂ ⠂ ⠂ ⠂ ⠂ ⠂ ⠂ ⠂ ⠂ ⠂ ⠂ ⠂ ⠂ ⠂ ⠂
```

In the SVG they're purple. A hinge over a wall or at a column's face is inside the slab, so it borders two panels and absorbs work.

The 1 mm rule covers them:
- One that reaches off the slab by 1 mm or less ends at its edge. One that reaches further is refused.
- Loads stand on them as on other supports, and so does a patch that's wholly on cast-in columns.
- A wall that's wholly within 1 mm of one side joins it: free stretches become simple, and supported ones stay. A point column within 1 mm of a supported edge is left out. The report is just as if the corners had said so.
- If any remain, but all the supports lie within 1 mm of one line, and none is fixed or cast in, the slab would tip and is refused.

## What it searches
It first tries patterns in which one convex part of the slab dishes downward: panels that turn about the supports, corner levers and corner fans, fans around loads, into supports and at free edges, sagging over openings in walls, and overhangs, corners and slivers of a free edge that snap off.

It then tries patterns of any shape, with **top cracks between moving panels, and panels that lift.** That's how a slab fails on piers and short walls. It lays six nets of about 24 to 110 points over the slab, and finds the very weakest pattern whose hinges run between each net's points, by linear programming. It moves those hinges freely, and refines the weakest patterns on up to three more rounds of nets.

A top crack between moving panels is a hogging hinge that names both. A load does negative work where it's lifted, and supports still hold the slab down. If a panel rises anywhere by over 1 mm as the deepest point drops 1 m, both reports have a line such as `Panels that lift: A, C` under the sentence on work.

On columns and inner walls it also tries folds across whole rows of bays, overhangs that snap off, and a dish in each bay and under each load. It lays a finer net over each of the weakest rows and bays. And it lets the floor sink between **fans around its columns** and the ends of its walls: all of it at once, or what's around the widest bay or one of the three heaviest loads.

**What's still not tried:**
- Top cracks between moving panels, or lifting, in a pattern that no net hints at, such as one that's much smaller than a net's spacing and away from the corners and the heaviest loads. Only twelve places of loads get a point of their own.
- Such patterns that are very intricate, with over about 50 panels, or about 100 on columns and walls. A fan of top cracks gets only a few panels, so a finer one may be a little weaker.
- Refining such a pattern if it starts over 5% stronger than the weakest dish, or if the outline has over 90 main corners. Those are its corners but for most of those along a straight side or a free curve.
- Punching shear, and a column or a wall that crushes, bends or settles.
- A net of over 200 points. So on more than about 25 cast-in columns, or walls that cross often, no net covers the whole floor. Only the weakest rows and bays get one: six, and one more for every four columns and walls.
- Fans around many columns at once, other than the groups above, or with over 16 panels each. A finer fan is up to 1.3% weaker, and a floor of dozens of fans may stop short of its best shape. With dozens of long walls that cross or stand close together, the whole floor isn't let sink.
- Curved hinges, and a slab that comes away from its supports.

| Case | Theory | Found |
|-|-|-|
| Simply supported square, uniform load | 24 m/L² | 24.00 |
| Fixed square, uniform load | 42.851 m/L² | under 1% more |
| Point load, fixed edges | 2π (m + m') | under 0.4% more |
| Point load near a simple support, by a partial fan | (3π + 2) m | under 0.4% more |
| Point load on a free edge, by a partial fan | (π + 2) m | under 0.4% more |
| Four corner pads, by one crack and lifting ends | worked by hand | under 0.2% more, or less |
| End row of a floor on point columns, as a propped span | (6 + 4√2) m/L² | under 0.1% more |
| Nine point columns, by a fan around each | worked by hand | under 1% more |

On four cores, an ordinary slab takes about half a second and seldom over 1.5 s, and one with 400 point loads about 2 s. An outline of 200 supported sides takes from half a minute to a few minutes, and the time grows about as the cube of their number. For a round slab, 48 sides come within 0.5% in 2 s. Twelve columns and walls take 1 to 5 s, thirty up to about 20 s, and a hundred up to about 70 s, or two minutes if they're long walls. With 100 corners and 100 loads as well, it can take five minutes.

## Hinges along an edge
A slab turns freely at a simple support or a free edge. If a pattern has a hinge along one, the pattern is left out. If it's one dish, its panel is first made to turn about the edge itself, and it's adjusted again.

A hinge counts as **along an edge** if the stretch of it that's beside the edge stays **within 10 mm** of it, and within a twentieth of that stretch's own length. So a crack that meets a support or cuts off a corner more steeply than 1 in 20 is kept. So is a sagging crack that reaches over a tenth of the way out to the far side of a point, line or patch load, however near the edge that load stands, unless the 1 mm rule puts it on a support.

There's one exception: a crack along an edge may govern if nothing else is as weak. Where a layer of bars has no strength, the weakest crack really can be that near: a slab with `bottom 30 0` tears beside its north and south walls, and one with `top 0 0` sheds a sliver of a loaded free edge. The same goes for a slab that's only millimeters wide. If every pattern without such a crack is over 0.1% stronger, the weakest one governs and is shown as it is. No other pattern is excepted.

## How far it's checked
Panels and hinges are worked out exactly, and then rounded to floats for the work and the drawings. The proofs about geometry stop at that rounding. They take the slab as it stands after the 1 mm rule. None of them says that a run will finish, or how much time or memory it needs.

**Proved of every pattern, lifting or not:**
- The panels cover the slab with no gap or overlap, and none reaches off it. Every point is in exactly one panel, unless it's on a line where two of the pattern's planes cross.
- Wherever two panels touch, they drop by the same amount. No point of a supported edge, a column or an inner wall drops or lifts.
- The loads' work is taken on those same panels. Working it out is only tested, as are scaling the deepest drop to 1 m and saying which panels lift.
- The load factor is the hinges' work over the loads' work.
- Each hinge absorbs what Johansen's rule gives for the turn between the two panels that it names. Their planes decide exactly whether it sags, and uses the bottom bars, or hogs, and uses the top ones. That it names the right panels and is counted once is only tested.

**Proved of the search:**
- It returns at most one pattern with a hinge along a simple support or a free edge, and only if all its others are over 0.1% stronger. Deciding which hinges count as along an edge is only tested.
- The lowest load that it returns is within 0.1% of the weakest pattern that it built. A guess is dropped before it's built if it moves no load, is too intricate, or can't be resolved in floats. That this spares the weakest is only tested.

**Proved of the report, whatever the options:**
- Every run that succeeds prints a report that opens with the lowest load that the search returned, and gives that load under "Pattern 1 governs". In the SVG too, the summary and the word "governs" only go to a pattern with that load.
- With `--hinges N`, no pattern after the first has over N hinges.
- The summary's first line and every pattern's heading end with "(upper bound on the true strength)".
- The summary's third line warns of tipping just when the load factor isn't 0 and the slab was found to be off balance. Finding that is only tested.
- The summary says "CANNOT CARRY" just when the load factor is below 1. If the slab stands on a column, it ends with the warning on punching shear.

The opening load and the heading of Pattern 1 are proved to reach the terminal. That the rest is printed, these three warnings included, and that any of it reaches the SVG, is only tested.

**Proved of the choice of patterns:**
- The patterns are chosen unchanged, and ranked from weakest to strongest.
- With `--hinges N`, the first has over N hinges only if all those with N or fewer are stronger.
- An intricate pattern doesn't hide a plain one. Unless `--show` is filled, each pattern with N or fewer hinges is chosen, or else a look-alike that's as weak and also has N or fewer.

These rules hold among the patterns that the choice is given. It's only tested that it's given all that the search returned, and your `--show` and N. So are counting a table's rows, judging what looks alike, and which runners-up fill `--show`.

**Checked on every pattern as the program runs:** each panel is made of convex pieces, whose sides must pair up, or else run around the outline. The program would stop rather than report a pattern that failed. That none fails is only tested, but it's proved that in one that passes:
- Each stretch of a hinge inside the slab borders exactly two panels. Every side of a moving piece is a hinge, lies on an edge, or is shared with another piece of its own panel.
- A side has an edge's support only if it lies on that edge. One on a free edge or a simple support absorbs no work.

**Memory is measured, and not proved.** A small slab takes about 25 MB. Of those that were tried on four cores, with up to 100 each of corners, loads and inner supports, none took over 500 MB, and slow/memory.sh checks some of the hardest. Three limits are checked as the program runs, and a guess that passes one is dropped: 20,000 parts left to trace, 8,000 cells in a survey, and 25,000 pieces in a pattern. A floor on dozens of columns and walls that can sink in many ways uses at most four cores, since each core takes memory of its own.

The proofs also rest on a check, each time that a corner is put in lowest terms, that the division is exact.

**Only tested:** the loads' work, against an independent model, for every pattern of some 90 slabs; that the collapse load is 0 only if a load really drops, and not by rounding; the total load; which bars govern; reading the file, the 1 mm rule and whether a slab would tip or is off balance; the tables, their digits and the drawings; and how low the search gets, against textbook results, finer nets and mirror images.

**A slab and its mirror image can get different loads,** since the search can settle in a different pattern for each, and so can the same lines in another order. Both are upper bounds, so the lower is the better answer. Two that agree can both be too high.
- Of the 300 four-sided slabs in slow/mirror.sh, which have no columns or inner walls, and bars in every layer, one differs by over 1%, and none by over 2%.
- On columns and walls, few differ by over 4%, but 9% has been seen. That slab got 0.9477 x and "CANNOT CARRY", and its image got 1.029 x and no warning.
- Where a layer of bars has no strength, one can be several times the other. The worst have had no top bars, and a point or line load right on the line between two supports.

**A large floor can be given 10% too much.** One on 25 columns, with a heavy patch over one of them, gets 2.225 x, though a part of it alone has a pattern at 2.019 x. Of 98 such floors, three were over 3% too high. So also try the part around a heavy load by itself, with fixed edges where it's cut off, and take the lower factor.
