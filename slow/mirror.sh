#!/bin/sh
# Compares the collapse loads of 300 ordinary slabs with those of their mirror images. The two are
# equally strong, so a difference is how far the search fell short on one of them. It takes five
# minutes, so run it by hand, in an empty folder, with $PROGRAM set to the built program.
set -eu

# Each slab is a rectangle, square or skew, with whole or part walls and one to three loads. They
# take turns at three mirrors. The random numbers are the same in any awk.
awk '
function below(n) { seed = seed * 16807 % 2147483647; return seed % n }
function image_of(x, y) { return mirror == 0 ? 0 - x " " y : mirror == 1 ? x " " 0 - y : y " " x }
function put(line, image) { print line > (n ".slab"); print image > (n ".image") }
function corner(x, y, support) {
  put("corner " x " " y " " support, "corner " image_of(x, y) " " support)
}
function bars(layer, x, y) { put(layer " " x " " y, layer " " (mirror == 2 ? y " " x : x " " y)) }
BEGIN {
  seed = 2027
  split("simple fixed free", supports)
  for (n = 0; n < 300; n++) {
    mirror = n % 3; width = 4 + below(5); depth = 3 + below(4); skew = below(3)
    split(0 " " width " " width + skew " " skew " " 0, xs)
    split(0 " " 0 " " depth " " depth " " 0, ys)
    for (i = 1; i <= 4; i++) {
      corner(xs[i], ys[i], supports[1 + below(i == 1 ? 2 : 3)])
      t = (1 + below(9)) / 10
      if (below(4) == 0) corner(xs[i] + t * (xs[i + 1] - xs[i]), ys[i] + t * (ys[i + 1] - ys[i]), "free")
    }

    along_x = 10 + below(41); bars("bottom", along_x, 10 + below(41))
    along_x = 10 + below(41); bars("top", along_x, 10 + below(41))
    put("uniform 10", "uniform 10")
    for (loads = below(3); loads > 0; loads--) {
      x = 2 + below(100) / 100; y = below(150) / 100
      far_x = 3 + below(100) / 100; far_y = 1.5 + below(150) / 100
      kind = below(3) == 0 ? "line 30" : below(2) == 0 ? "patch 40" : ""
      if (kind == "") put("point 80 at " x " " far_y, "point 80 at " image_of(x, far_y))
      else put(kind " from " x " " y " to " far_x " " far_y,
        kind " from " image_of(x, y) " to " image_of(far_x, far_y))
    }

    close(n ".slab"); close(n ".image")
  }
}'

for slab in *.slab; do
  "$PROGRAM" --show 1 "$slab" > report
  "$PROGRAM" --show 1 "${slab%.slab}.image" > image_report
  awk -v slab="$slab" 'FNR == 1 { loads = loads " " $3 } END { print slab loads }' report image_report
done > loads

# Today 37 differ by over 0.1%, and 1 by over 1%. Any change to the search reshuffles which ones, so
# the limits leave a little room.
awk '
{
  low = $2 < $3 ? $2 : $3; high = $2 < $3 ? $3 : $2
  if (high > low * 1.001 + 0.001) over_tenth++
  if (high > low * 1.01 + 0.001) { over_one++; print $1 ": " $2 " kN, but " $3 " kN in its image" }
  if (high > low * 1.03 + 0.001) over_three++
}
END {
  printf "of %d, %d differ by over 0.1%%, %d by over 1%% and %d by over 3%%\n", NR, over_tenth, over_one, over_three
  exit !(NR == 300 && over_tenth <= 75 && over_one <= 6 && over_three == 0)
}' loads
