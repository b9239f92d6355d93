#!/bin/sh
# Tests the output and exit codes of the built program, $PROGRAM. It runs in an empty folder.
set -eu

# Runs a command, saves what it prints in the files out and err, and checks its exit code.
expect_exit() {
  expected_code=$1
  shift
  code=0
  "$@" > out 2> err || code=$?
  if [ "$code" != "$expected_code" ]; then
    echo "$*: expected exit code $expected_code, but got $code: $(cat err)"
    exit 1
  fi
}

expect_text() {
  grep -qF -- "$2" "$1" || { echo "expected '$2' in $1, but got: $(cat "$1")"; exit 1; }
}

cat > square.slab <<END
corner 0 0 simple
corner 5 0 simple
corner 5 5 simple
corner 0 5 simple
bottom 25 25
top 25 25
uniform 12
END
expect_exit 0 "$PROGRAM" square.slab
expect_text out 'Collapse load: 600.0 kN, 2.000 x the given loads (upper bound on the true strength)'
expect_text out 'bottom bars along x (50.0% of the work)'
expect_text out 'bottom bars along y (50.0% of the work)'

expect_exit 2 "$PROGRAM" missing
expect_text err 'no such file or folder'

# However the slab arrives, and by whatever name --svg reaches its file, that file is left alone.
# Any other file is replaced, even one of the same size.
cp square.slab own.slab
ln -s own.slab soft_link
ln own.slab hard_link
for arrival in '"$@" own.slab' '"$@" soft_link' '"$@" < own.slab' '"$@" <> own.slab' \
  '"$@" /dev/stdin < own.slab' 'cat own.slab | "$@"' 'cat own.slab | "$@" /dev/stdin'; do
  for name in own.slab ./own.slab soft_link hard_link; do
    expect_exit 2 sh -c "$arrival" sh "$PROGRAM" --svg "$name"
    cmp square.slab "$name"
  done

  tr 5 6 < square.slab > other
  expect_exit 0 sh -c "$arrival" sh "$PROGRAM" --svg other
  expect_text other '</svg>'
done

# An output that isn't a plain file is written to, and never read.
"$PROGRAM" square.slab --svg /dev/stdout | cat > out
expect_text out '</svg>'

expect_exit 0 "$PROGRAM" --help
expect_text out usage

# A large case: a round slab of 36 sides, part of it free, under 49 rack legs.
awk 'BEGIN {
  for (i = 0; i < 36; i++) {
    angle = i * atan2(0, -1) / 18
    printf "corner %.6f %.6f %s\n", 10 * cos(angle), 10 * sin(angle), i < 30 ? "fixed" : "free"
  }
  for (i = 0; i < 49; i++) print "point 10 at", 2 * (i % 7) - 6, 2 * int(i / 7) - 6
  print "bottom 100 100\ntop 100 100\nuniform 5"
}' > round.slab
expect_exit 0 "$PROGRAM" round.slab --svg round.svg
expect_text out 'Pattern 1 governs'
expect_text round.svg "$(head -n 1 out)"

# The search runs on every core, but its answer doesn't vary.
mv out first
expect_exit 0 "$PROGRAM" < round.slab
diff first out

# A slab on a wall and a pier, under 400 rack legs. As one dish it would carry 0.65 x its loads.
awk 'BEGIN {
  print "corner 0 0 simple\ncorner 10 0 free\ncorner 10 4 free\ncorner 5.25 4 simple"
  print "corner 4.75 4 free\ncorner 0 4 free\nbottom 30 30\ntop 30 30\nuniform 8"
  for (i = 0; i < 400; i++) print "point 1 at", 0.25 + 0.5 * (i % 20), 0.1 + 0.2 * int(i / 20)
}' > racks.slab
expect_exit 0 "$PROGRAM" racks.slab
awk 'NR == 1 { exit !($5 < 0.5) }' out
