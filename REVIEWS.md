# Reviews

## 2027-01-09, at 61dc34e
I read the spec and most of the code, and ran the built program on about 1,900 random slabs, most of them on columns and walls. Each was compared with its mirror image. I also tried hand-worked cases with supports and loads a few millimeters apart, large floors against a part of them with fixed edges, round slabs, 400 point loads, bad options, damaged files, and `--svg` through a link. On 529 slabs, `--hinges` kept the governing load and its limit, and the SVG had the same headings as the terminal.

In the slabs below, `;` stands for a new line. Keep the lines in their order.

### Bug 1: an ordinary small slab can use up all the memory, and give no answer
An 18 by 10 m slab on four columns and a fixed edge:

    corner 0 0 free; corner -17.127 -5.539 free; corner -20.204 3.976 fixed; corner -3.077 9.515 free
    column at -11.193 -3.515; column at -2.343 4.956; column at -18.606 0.623; column at -15.792 -4.172
    bottom 30 20; top 30 30; uniform 2

Two rectangles, in round numbers:

    corner 0 0 simple; corner 4 0 fixed; corner 4 4 free; corner 0 4 fixed
    column 0.4 by 0.4 at 3.8 1; wall from 0 4 to 1 1; column at 1.5 2.5
    bottom 50 50; top 40 0; uniform 5

    corner 0 0 free; corner 6 0 simple; corner 6 3 simple; corner 0 3 free
    column at 0 0; column 0.3 by 0.3 at 0.5 2.5; wall from 3.5 0 to 0 2
    column 0.3 by 0.3 at 5.5 2.85; column at 1.5 2.5
    bottom 20 50; top 30 30; uniform 8; line 5 from 2 0.5 to 2 2.5

- **Right answer:** a report within seconds. README.md says that twelve columns and walls take 1 to 5 s. The first slab's mirror image gets one (1.799 x), though in 11 s and 0.8 GB. So do the other two if `column at 1.5 2.5` is written earlier, before the wall in one (18.38 x) and before the first column in the other (9.082 x), each in about 1 s and under 50 MB.
- **What it did:** printed nothing, and kept growing. I stopped the three at 10 GB, after 83, 39 and 59 s. With no cap, on a machine with 24 GB, the slabs that I cut the two rectangles down from were killed (signal 9) after 125 and 68 s. **Watch the memory when you try these.**
- **How often:** 7 of some 4,900 runs. Three of those seven do finish, such as one in 35 s and 2.2 GB. All seven have columns.

### Bug 2: panels that do nothing are kept, and their hinges count against `--hinges`

    corner 0 0 free; corner 20 0 fixed; corner 20 6 free; corner 0 6 free
    bottom 30 20; top 50 20; uniform 6
    column 0.4 by 0.4 at 1 5; column 0.4 by 0.4 at 7 1; column 0.4 by 0.4 at 7 5
    column 0.4 by 0.4 at 13 1; column 0.4 by 0.4 at 13 5
    column 0.4 by 0.4 at 19 1; column 0.4 by 0.4 at 19 5; wall from 11.5 5.5 to 11.5 3

- **Right answer:** NOTES.md says that "before a pattern is ranked, panels that lower its load by less than a millionth are taken out". In Pattern 3 (1116 kN), panel G all but lies in the still one: their hinge absorbs 1.680e-8 of 135.5 kNm. Without G the pattern has at most 15 hinges, so `--hinges 15` should show it.
- **What it did:** the table has 16 rows, and the last three turn by 0.0000 rad. `--hinges 15` leaves the pattern out, and shows one at 1257 kN in its place.
- This is minor, since the loads are right. Rows that turn by 0.0000 were among the first 30 patterns of about one slab in seven.

### Known gaps that could hurt a user, for the owner to decide
README.md or NOTES.md names each of these, and every load here is still an upper bound.

1. **A slab that would topple gets no warning.** Supports hold the slab down, and the report doesn't say when one has to. A free 6 by 4 m slab with `wall from 0.2 0 to 0.2 4; wall from 2 0 to 2 4; bottom 60 60; top 60 60; uniform 5` gets 1.500 x. If it only rests on those walls, it tips under any load. Should the report say that a support is pulling down?
2. **A mirror image can lose "CANNOT CARRY".** README.md's figure of 2% is from slow/mirror.sh. This slab gets 0.9477 x and the warning. With every x replaced by 10 - x, it gets 1.029 x and no warning. That 9% was the worst that I saw, and few others were over 4%. Should the search try the mirror image too?

       corner 0 0 fixed; corner 10 0 free; corner 10 10 free; corner 0 10 free
       column 0.6 by 0.6 at 5 7; column 0.4 by 0.4 at 2 8; column at 8 10; column at 4 9
       wall from 6 7 to 3 7; bottom 20 20; top 50 20
       point 150 at 0 5; point 50 at 0 10; point 50 at 8 3

3. **On a large floor, a load over a column can be given 10% too much,** where README.md speaks of a few percent. Take a free 26 m square from (0, 0), with 25 point columns at x and y of 1, 7, 13, 19 and 25, and `bottom 30 30; top 60 60; patch 66.67 from 4 6.5 to 10 7.5; uniform 4`. It gets 2.225 x. Cut it off at x = 18.5 and y = 18.5, with both cuts fixed, and it gets 2.019 x, by a pattern that the whole floor has too. Of 98 such floors, three were over 3% too high.
