#!/bin/sh
# Runs small slabs that are hard to trace through the built program, $PROGRAM. Each takes a second
# or two, and slow/memory.sh measures its memory. It runs in an empty folder.
set -eu

# Checks that SLAB, which has ; between its lines, gets at most 3% above FACTOR.
expect_factor() {
  echo "$2" | tr ';' '\n' | timeout 20 "$PROGRAM" > out
  awk -v known="$1" 'NR == 1 && !(0.97 * known <= $5 && $5 <= 1.03 * known) { print; exit 1 }' out
}

expect_factor 18.38 'corner 0 0 simple; corner 4 0 fixed; corner 4 4 free; corner 0 4 fixed
  column 0.4 by 0.4 at 3.8 1; wall from 0 4 to 1 1; column at 1.5 2.5
  bottom 50 50; top 40 0; uniform 5'

expect_factor 1.799 'corner 0 0 free; corner -17.127 -5.539 free; corner -20.204 3.976 fixed
  corner -3.077 9.515 free; column at -11.193 -3.515; column at -2.343 4.956
  column at -18.606 0.623; column at -15.792 -4.172; bottom 30 20; top 30 30; uniform 2'

expect_factor 9.082 'corner 0 0 free; corner 6 0 simple; corner 6 3 simple; corner 0 3 free
  column at 0 0; column 0.3 by 0.3 at 0.5 2.5; wall from 3.5 0 to 0 2
  column 0.3 by 0.3 at 5.5 2.85; column at 1.5 2.5
  bottom 20 50; top 30 30; uniform 8; line 5 from 2 0.5 to 2 2.5'

expect_factor 1.096 'corner 0 0 simple; corner 2 0 free; corner 10 0 free; corner 20 0 simple
  corner 22 6 fixed; corner 0.8 6 fixed; bottom 20 10; top 30 0
  line 10 from 9.75 5.25 to 13.75 0.5; point 10 at 7.75 5.25; line 5 from 5.25 5.25 to 7.5 2.75
  patch 50 from 17.5 2.25 to 18.5 3.25; point 100 at 2.5 1.25; wall from 20.25 1 to 14.5 5.75'
