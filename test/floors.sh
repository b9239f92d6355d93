#!/bin/sh
# Runs floors of 30 and 100 columns through the built program, $PROGRAM, in the time that each may
# take. It runs in an empty folder.
set -eu

# Prints a free-edged floor of ACROSS by UP columns of a SIZE, 5 m apart and INSET from its edges.
floor() {
  awk -v across="$1" -v up="$2" -v inset="$3" -v size="$4" 'BEGIN {
    east = 5 * (across - 1) + 2 * inset; north = 5 * (up - 1) + 2 * inset
    print "corner 0 0 free\ncorner", east, "0 free\ncorner", east, north, "free\ncorner 0", north, "free"
    print "bottom 30 30\ntop 30 30\nuniform 10"
    for (i = 0; i < across * up; i++) {
      print "column", size, "at", inset + 5 * (i % across), inset + 5 * int(i / across)
    }
  }'
}

# Checks that the slab on standard input takes under SECONDS, and has a factor from LOW to HIGH.
expect_factor() {
  timeout "$1" "$PROGRAM" --svg out.svg > out
  grep -qF 'Punching shear' out.svg
  awk -v low="$2" -v high="$3" 'NR == 1 && !(low <= $5 && $5 <= high) { print; exit 1 }' out
}

floor 6 5 0 '' | expect_factor 60 1.35 1.4

# One bay among 81 is overloaded.
{ floor 10 10 0 ''; echo 'patch 30 from 20 25 to 25 30'; } | expect_factor 300 0.7 0.777

# Any row of these bays would fold at 2.268, but the whole floor sinks first.
floor 6 5 0.5 '0.4 by 0.4' | expect_factor 60 1.95 2.1

# The governing pattern is the only one that may have more hinges than were asked for.
floor 6 5 0.5 '0.4 by 0.4' | timeout 60 "$PROGRAM" --hinges 12 > plain 2> err
[ "$(head -n 1 plain)" = "$(head -n 1 out)" ]
grep -qF 'is shown because it governs' err
awk '$1 == "Pattern" { n++ } n > 1 && $2 ~ /^(sagg|hogg)ing$/ && $1 > 12 { long++ }
  END { exit long || n != 3 }' plain
