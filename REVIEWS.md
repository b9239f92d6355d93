# Reviews

## 2027-01-09, at 61dc34e
I read the spec and most of the code, and ran the built program on about 1,900 random slabs, most of them on columns and walls. Each was compared with its mirror image. I also tried hand-worked cases with supports and loads a few millimeters apart, large floors against a part of them with fixed edges, round slabs, 400 point loads, bad options, damaged files, and `--svg` through a link. On 529 slabs, `--hinges` kept the governing load and its limit, and the SVG had the same headings as the terminal.

In the slabs below, `;` stands for a new line. Keep the lines in their order.

### Bug 1: an ordinary small slab can use up all the memory, and give no answer
An 18 by 10 m slab on four columns and a fixed edge:

    corner 0 0 free; corner -17.127 -5.539 free; corner -20.204 3.976 fixed; corner -3.077 9.515 free
    column at -11.193 -3.515; column at -2.343 4.956; column at -18.606 0.623; column at -15.792 -4.172
    bottom 30 20; top 30 30; uniform 2

Two rectangles, in round numbers:

    corner 0 0 simple; corner 4 0 fixed; corner 4 4 free; corner 0 4 fixed
    column 0.4 by 0.4 at 3.8 1; wall from 0 4 to 1 1; column at 1.5 2.5
    bottom 50 50; top 40 0; uniform 5

    corner 0 0 free; corner 6 0 simple; corner 6 3 simple; corner 0 3 free
    column at 0 0; column 0.3 by 0.3 at 0.5 2.5; wall from 3.5 0 to 0 2
    column 0.3 by 0.3 at 5.5 2.85; column at 1.5 2.5
    bottom 20 50; top 30 30; uniform 8; line 5 from 2 0.5 to 2 2.5

- **Right answer:** a report within seconds. README.md says that twelve columns and walls take 1 to 5 s. The first slab's mirror image gets one (1.799 x), though in 11 s and 0.8 GB. So do the other two if `column at 1.5 2.5` is written earlier, before the wall in one (18.38 x) and before the first column in the other (9.082 x), each in about 1 s and under 50 MB.
- **What it did:** printed nothing, and kept growing. I stopped the three at 10 GB, after 83, 39 and 59 s. With no cap, on a machine with 24 GB, the slabs that I cut the two rectangles down from were killed (signal 9) after 125 and 68 s. **Watch the memory when you try these.**
- **How often:** 7 of some 4,900 runs. Three of those seven do finish, such as one in 35 s and 2.2 GB. All seven have columns.

### Bug 2: panels that do nothing are kept, and their hinges count against `--hinges`

    corner 0 0 free; corner 20 0 fixed; corner 20 6 free; corner 0 6 free
    bottom 30 20; top 50 20; uniform 6
    column 0.4 by 0.4 at 1 5; column 0.4 by 0.4 at 7 1; column 0.4 by 0.4 at 7 5
    column 0.4 by 0.4 at 13 1; column 0.4 by 0.4 at 13 5
    column 0.4 by 0.4 at 19 1; column 0.4 by 0.4 at 19 5; wall from 11.5 5.5 to 11.5 3

- **Right answer:** NOTES.md says that "before a pattern is ranked, panels that lower its load by less than a millionth are taken out". In Pattern 3 (1116 kN), panel G all but lies in the still one: their hinge absorbs 1.680e-8 of 135.5 kNm. Without G the pattern has at most 15 hinges, so `--hinges 15` should show it.
- **What it did:** the table has 16 rows, and the last three turn by 0.0000 rad. `--hinges 15` leaves the pattern out, and shows one at 1257 kN in its place.
- This is minor, since the loads are right. Rows that turn by 0.0000 were among the first 30 patterns of about one slab in seven.

### Known gaps that could hurt a user, for the owner to decide
README.md or NOTES.md names each of these, and every load here is still an upper bound.

1. **A slab that would topple gets no warning.** Supports hold the slab down, and the report doesn't say when one has to. A free 6 by 4 m slab with `wall from 0.2 0 to 0.2 4; wall from 2 0 to 2 4; bottom 60 60; top 60 60; uniform 5` gets 1.500 x. If it only rests on those walls, it tips under any load. Should the report say that a support is pulling down?
2. **A mirror image can lose "CANNOT CARRY".** README.md's figure of 2% is from slow/mirror.sh. This slab gets 0.9477 x and the warning. With every x replaced by 10 - x, it gets 1.029 x and no warning. That 9% was the worst that I saw, and few others were over 4%. Should the search try the mirror image too?

       corner 0 0 fixed; corner 10 0 free; corner 10 10 free; corner 0 10 free
       column 0.6 by 0.6 at 5 7; column 0.4 by 0.4 at 2 8; column at 8 10; column at 4 9
       wall from 6 7 to 3 7; bottom 20 20; top 50 20
       point 150 at 0 5; point 50 at 0 10; point 50 at 8 3

3. **On a large floor, a load over a column can be given 10% too much,** where README.md speaks of a few percent. Take a free 26 m square from (0, 0), with 25 point columns at x and y of 1, 7, 13, 19 and 25, and `bottom 30 30; top 60 60; patch 66.67 from 4 6.5 to 10 7.5; uniform 4`. It gets 2.225 x. Cut it off at x = 18.5 and y = 18.5, with both cuts fixed, and it gets 2.019 x, by a pattern that the whole floor has too. Of 98 such floors, three were over 3% too high.

## 2027-01-09, at 09acccb
This review looked where the one above didn't, on about 5,000 slabs. Its bugs are numbered on from those above, and `;` again stands for a new line.

- I redid the work of some 900 reports from their SVG plans and tables: the loads' work, each hinge's turn, work and panels, the totals, and which panels lift. Slivers too thin for the SVG to resolve were spot-checked by hand. All agreed, but for bug 4.
- I compared slabs with copies that were moved up to 10 km, turned and rounded to the millimeter, written in reverse, or had their loads split and their columns and walls written twice. I also added a support or top steel, and left out loads. Loads differed by over 4% only in the gap below, and once (9%) with `top 0 5`.
- I tried layers of bars with no strength, loads and strengths from 1e-6 to 1e9, slabs from 3 mm to 8 km across, walls set just in from the edges, loads over doorways, 400 patches, 2,000 point loads, and round slabs of 360 sides. Nothing panicked.
- I tried other line endings and encodings, odd numbers, a full disk, one core against four, and piping the report back in.

### Bug 3: a sound slab with no top bars gets 0 kN and "CANNOT CARRY"
A slab spans 4 m between two walls, and reaches 150 mm past them all round. The load covers just the span:

    corner 0 0 free; corner 4.3 0 free; corner 4.3 5.3 free; corner 0 5.3 free
    wall from 0.15 0.15 to 0.15 5.15; wall from 4.15 0.15 to 4.15 5.15
    bottom 30 30; top 0 0; patch 5 from 0.15 0.15 to 4.15 5.15

- **Right answer:** about 3.18 x (318 kN), and certainly no less than 3.0 x. Simple strips from wall to wall carry 8 × 30 / 4² = 15 kN/m² with no top bars, and rule 6 in NOTES.md says that the load really is an upper bound. The program gives 3.18 x itself with `top 1e-6 1e-6`, or with the patch 1 mm smaller all round.
- **What it did:** "Collapse load: 0 kN, 0 x the given loads (upper bound on the true strength)", "The slab CANNOT CARRY the given loads" and "No reinforcement resists the weakest pattern", with exit code 0. In Pattern 1, a corner with no load on it drops, and "the given loads do 1.794e-43 kNm of work". The right pattern is shown as Pattern 2.
- **How often:** 6 of 96 such slabs, with spans of 3 to 6 m and overhangs of 0.1 to 1 m. With a point column under each corner of the patch in place of the walls, it was 7 of 96, such as this one, whose Pattern 2 has 3.225 x:

      corner 0 0 free; corner 4.3 0 free; corner 4.3 4.3 free; corner 0 4.3 free
      bottom 30 30; top 0 0
      column at 0.15 0.15; column at 0.15 4.15; column at 4.15 0.15; column at 4.15 4.15
      patch 5 from 0.15 0.15 to 4.15 4.15

- It errs on the safe side. I only saw it with `top 0 0` and no uniform load.

### Bug 4: the hinge that absorbs all the work is shown turning by 0.0000

    corner 0 0 simple; corner 4 0 free; corner 4 4 free; corner 0 4 simple
    bottom 30 30; top 0 0; point 50 at 1.5 1.5

- **Right answer:** a row whose strength, length and turn multiply to its work, since the engineer redoes that by hand before she signs (TICKET.md). Here the turn is about 3.3e-7 rad.
- **What it did:** in the governing pattern (60.00 kN), hinge 1 is 1.414 m long, turns by `0.0000` rad, and absorbs 0.00001407 kNm, which is 100.0% of the work. What drops 1 m is a corner with no load on it, and the load all but stays still. So the collapse load can't be checked from the report, though the pattern has only five hinges.
- **How often:** in 24 of some 880 random slabs that had a layer of top bars with no strength, no uniform load, and a load factor over 0.01.
- This is minor, since I found no fault in the loads. Unlike those of bug 2, these hinges do the work.

### More on bug 1: it doesn't take a column
This slab has just one inner wall. It printed nothing, and I stopped it at 8 GB, after 23 s. **Watch the memory.** Five other slabs passed my cap of 2 GB, all with an inner wall, and one of them also with no column.

    corner 0 0 simple; corner 2 0 free; corner 10 0 free; corner 20 0 simple
    corner 22 6 fixed; corner 0.8 6 fixed; bottom 20 10; top 30 0
    line 10 from 9.75 5.25 to 13.75 0.5; point 10 at 7.75 5.25; line 5 from 5.25 5.25 to 7.5 2.75
    patch 50 from 17.5 2.25 to 18.5 3.25; point 100 at 2.5 1.25; wall from 20.25 1 to 14.5 5.75

### A known gap that could hurt a user, for the owner to decide
4. **With no top bars, rounding a corner to the millimeter can give 0 kN.** README.md says that positions can be written to the millimeter, but also that corners that bulge stay where they are. In this slab, the fourth corner is meant to be on the slanted free side, at y = 3.6667. It bulges by 0.3 mm, so that sliver snaps off, and the report says 0 kN and "CANNOT CARRY". With 3.666 it says 2.344 x. Should a bulge of 1 mm or less lie on the side, as a dent does?

       corner 0 0 simple; corner 6 0 simple; corner 6 3 free; corner 4 3.667 free; corner 0 5 simple
       bottom 30 30; top 0 0; uniform 5
