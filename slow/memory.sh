#!/bin/sh
# Checks the memory that hard slabs take, with their lines in several orders. It takes about
# five minutes, so run it by hand, in an empty folder, with $PROGRAM set to the built program.
set -eu

# Runs the file named slab, and stops it if it takes over MEGABYTES or SECONDS.
expect_within() {
  "$PROGRAM" slab > out &
  pid=$! start=$(date +%s) peak=0
  while used=$(ps -o rss= -p "$pid") && [ "$used" -gt 0 ]; do
    [ "$used" -lt "$peak" ] || peak=$((used))
    if [ "$peak" -gt $(($2 * 1000)) ] || [ $(($(date +%s) - start)) -gt "$3" ]; then
      kill "$pid"
      echo "$1: stopped at $((peak / 1000)) MB, after $(($(date +%s) - start)) s"
      exit 1
    fi
    sleep 0.1
  done

  wait "$pid"
  echo "$1: $((peak / 1000)) MB, $(($(date +%s) - start)) s, $(awk 'NR == 1 { print $5 }' out) x"
}

# The random numbers are the same in any awk.
random='function below(n) { seed = seed * 16807 % 2147483647; return seed % n }'

# Keeps the corners in their order, and shuffles the other lines by SEED.
shuffled() {
  tr ';' '\n' | awk -v seed="$1" "$random"'
    { print $1 == "corner" ? NR - 1000 : below(1000003), $0 }' | sort -n | cut -d ' ' -f 2-
}

for seed in 1 2 3 4 5 6 7 8; do
  echo 'corner 0 0 simple; corner 4 0 fixed; corner 4 4 free; corner 0 4 fixed
    column 0.4 by 0.4 at 3.8 1; wall from 0 4 to 1 1; column at 1.5 2.5
    bottom 50 50; top 40 0; uniform 5' | shuffled "$seed" > slab
  expect_within "4 by 4, order $seed" 500 10

  echo 'corner 0 0 free; corner 6 0 simple; corner 6 3 simple; corner 0 3 free; column at 0 0
    column 0.3 by 0.3 at 0.5 2.5; wall from 3.5 0 to 0 2; column 0.3 by 0.3 at 5.5 2.85
    column at 1.5 2.5; bottom 20 50; top 30 30; uniform 8; line 5 from 2 0.5 to 2 2.5' \
    | shuffled "$seed" > slab
  expect_within "6 by 3, order $seed" 500 10
done

# Prints a round slab of CORNERS whose edges have a SUPPORT, on 100 props in a LAYOUT. It has
# PATCHES that each cover most of it, and POINTS more loads.
large() {
  awk -v corners="$1" -v support="$2" -v layout="$3" -v patches="$4" -v points="$5" "$random"'
  function place() { return below(3200) / 100 - 16 " " below(3200) / 100 - 16 }
  BEGIN {
    seed = 2027; pi = atan2(0, -1)
    for (i = 0; i < corners; i++) {
      angle = 2 * pi * (i + 0.5) / corners
      printf "corner %.3f %.3f %s\n", 25 * cos(angle), 25 * sin(angle), support
    }

    for (i = 0; i < 100; i++) {
      x = 15 * cos(pi * i / 100); y = 15 * sin(pi * i / 100); row = 0.34 * i - 17
      if (layout == "star") printf "wall from %.2f %.2f to %.2f %.2f\n", x, y, -x, -y
      if (layout == "rows") print "wall from", row, "-17 to", row + below(100) / 100 - 0.5, 17
      if (layout == "posts") print "column at", place()
      if (layout == "cast") print "column 0.4 by 0.4 at", place()
    }

    print "bottom 30 30\ntop 30 30\nuniform 5"
    for (i = 0; i < patches; i++) print "patch 5 from", i - 15, "-17 to", 17 - i, 17
    for (i = 0; i < points; i++) print "point 50 at", place()
  }'
}

large 4 free star 0 0 > slab
expect_within '100 walls that cross' 1000 900
large 4 free rows 3 0 | shuffled 1 > slab
expect_within '100 walls side by side' 1000 900
large 100 free posts 3 96 | shuffled 2 > slab
expect_within '100 each of free edges, loads and point columns' 1000 900
large 100 fixed cast 3 96 | shuffled 3 > slab
expect_within '100 each of fixed edges, loads and cast-in columns' 1000 1800
