// These compare the search with collapse loads that are known from plate theory.
import math { pi }
import random
import ./samples {
  all_fixed, all_free, all_simple, any_slab_on_piers, any_slab_on_props, columns, floor_on,
  rectangle, slab_of, unit_steel_and_load,
}
import ./zone { Zone }

fn lowest(slab: Slab) -> F64 { weakest(search(slab), 1)[0].load_factor }

// By how many percent the search's answer is above `known`.
fn excess(slab: Slab, known: F64) -> F64 { (100.0 * (lowest(slab) / known - 1.0)).round_to(3) }

test "a simply supported square fails at 24 m/L², at any size" {
  side = each(0.001, 1.0, 10_000.0)
  expect excess(rectangle(side, side, all_simple, unit_steel_and_load), 24.0 / side / side) == 0.0
}

test "a cantilever and one-way spans fail as beams do" {
  expect excess(rectangle(2.0, 5.0, "free free free fixed", unit_steel_and_load), 0.5) == 0.0
  expect excess(rectangle(4.0, 5.0, "free fixed free fixed", unit_steel_and_load), 1.0) == 0.0

  knife_edge = "bottom 3 3; top 3 3; line 1 from 1 0 to 1 5"
  expect excess(rectangle(4.0, 5.0, "free simple free simple", knife_edge), 4.0) == 0.0
}

test "a slab on one simple support tips under any load" {
  expect lowest(rectangle(2.0, 5.0, "free free free simple", unit_steel_and_load)) == 0.0
}

test "corner fans bring a fixed square from 48 to within 1% of Fox's exact 42.851" {
  expect 0.0 < excess(rectangle(1.0, 1.0, all_fixed, unit_steel_and_load), 42.851) < 1.0
}

test "without top steel, a square is weaker than the 22 m/L² of single corner levers" {
  slab = rectangle(1.0, 1.0, all_simple, "bottom 1 1; top 0 0; uniform 1")
  expect 42.851 / 2.0 < lowest(slab) < 22.0
}

test "a point load makes a fan at 2π (m + m'), wherever it stands" {
  at = each("3 2", "0.3 0.5")
  slab = rectangle(6.0, 4.0, all_fixed, "bottom 3 3; top 2 2; point 1 at {at}")
  expect 0.0 < excess(slab, 2.0 * pi * 5.0) < 0.4
}

test "with unequal bars the fan is an ellipse, and their geometric mean counts" {
  slab = rectangle(6.0, 4.0, all_fixed, "bottom 4 1; top 4 1; point 1 at 3 2")
  expect 0.0 < excess(slab, 2.0 * pi * 4.0) < 0.4
}

test "a point load on a free edge makes a partial fan at (π + 2) m" {
  slab = rectangle(6.0, 4.0, "free fixed fixed fixed", "bottom 1 1; top 1 1; point 1 at 2 0")
  expect 0.0 < excess(slab, pi + 2.0) < 0.4
}

test "a loaded free corner snaps off at twice the top strength" {
  slab = rectangle(6.0, 4.0, "fixed free free fixed", "bottom 9 9; top 1 1; point 1 at 6 4")
  expect excess(slab, 2.0) == 0.0
}

test "an overhang snaps off between the ends of its walls" {
  balcony = "corner 0 0 fixed; corner 1 0 fixed; corner 1 1 free; corner 1 4 free; corner 0 4 free;"
    + "corner 0 1 fixed; bottom 9 9; uniform 1;"
  expect excess(slab_of(balcony + "top 9 9"), 2.0) == 0.0
  expect lowest(slab_of(balcony + "top 9 0")) == 0.0
}

test "a load over an opening in a wall makes the fan of a free edge" {
  support = each("simple", "fixed")
  slab = slab_of(
    "corner 0 0 {support}; corner 2 0 free; corner 4 0 {support}; corner 6 0 fixed; corner 6 4 fixed;"
      + "corner 0 4 fixed; bottom 1 1; top 1 1; point 1 at 3 0"
  )
  expect 0.0 < excess(slab, pi + 2.0) < 0.4
}

test "an overhang with no top bars across it falls under any load" {
  slab = slab_of(
    "corner 0 0 fixed; corner 3 1 free; corner 5 3 free; corner 1 4 fixed; bottom 9 9; top 0 9; uniform 1"
  )
  expect lowest(slab) == 0.0
}

// This was once missed, and gave 47.3. The best dish from 1,000 random guesses gives 33.8, and nets
// of up to 260 knots lead to 31.0.
test "a strip of load that runs past the end of a wall breaks the free edge there" {
  slab = slab_of(
    "corner 0 0 simple; corner 4 0 free; corner 4 5 simple; corner 0 5 simple; corner 0 2.5 free;"
      + "bottom 30 30; top 20 20; patch 10 from 0 4 to 0.5 1"
  )
  expect excess(slab, 31.0).abs() < 1.0
}

test "a huge load on a support does no work, even far from the origin" {
  slab = slab_of(
    "corner 9999 9999 fixed; corner 10000 9999 fixed; corner 10000 10000 fixed;"
      + "corner 9999 10000 fixed; bottom 1 1; top 1 1; point 1e9 at 9999.5 10000; uniform 1e-6"
  )
  expect slab.total_load() > 1e9
  expect 0.0 < excess(slab, 42.851e6) < 1.0
}

// The lowest pattern that's developed has a graze. Just leaving it out would give 469.0 and 160.3.
test "a governing pattern is mended, and not lost, if it has a graze" {
  (lines, load_with_graze) = each(
    (
      "corner 0 0 simple; corner 7.9 0 simple; corner 9.1 4.3 simple; corner 1.2 4.3 free;"
        + "bottom 40 22; top 0 0; uniform 10",
      454.25,
    ),
    (
      "corner 0 0 simple; corner 0.1 0 free; corner 3.2 0 simple; corner 3.3 0 free;"
        + "corner 3.3 6.3 simple; corner 3.2 6.3 free; corner 0.1 6.3 simple; corner 0 6.3 free;"
        + "bottom 16 39; top 43 6; uniform 10; point 80 at 0.22 5.55; point 80 at 1.2 4.29",
      160.07,
    ),
  )
  slab = slab_of(lines)
  governing = weakest(search(slab), 1)[0]
  expect not has_graze(slab, governing)
  expect governing.load_factor * slab.total_load() <= load_with_graze
}

test "a span cracks under a line load, however little over 1 mm from its support that is" {
  gap = each(0.001001, 0.002, 0.02)
  loading = "bottom 1 1; top 1 1; line 1 from 0 {gap} to 6 {gap}"
  slab = rectangle(6.0, 4.0, "simple free simple free", loading)
  expect excess(slab, 1.0 / gap + 1.0 / (4.0 - gap)) == 0.0
  expect not has_graze(slab, weakest(search(slab), 1)[0])
}

test "where no bars cross an edge, the crack beside it still governs" {
  one_way = rectangle(6.0, 4.0, all_simple, "bottom 1 0; top 1 1; uniform 1")
  expect excess(one_way, 8.0 / 36.0) == 0.0

  // A sliver that's 4 mm wide breaks away. Every pattern without a graze carries over 90.
  loading = "bottom 30 30; top 0 0; point 1 at 2 0.002"
  expect excess(rectangle(6.0, 4.0, "free simple simple simple", loading), 0.18) == 0.0
}

// The thinner the sliver that breaks away under the load, the less its one sagging hinge absorbs.
test "with no top bars, a free edge can't carry a point load" {
  loading = "bottom 29 50; top 0 0; point 10 at 5 0.4; uniform 5"
  expect lowest(rectangle(5.0, 4.0, "simple free simple fixed", loading)) < 0.001
}

// The search thins the sliver until floats can't resolve it, which is sooner far from the origin.
test "with no top bars, no free edge carries a point load, wherever the slab stands" {
  var rng = random.new(each(0..20))
  origin = each(0, 100, 9000)
  (east, north) = (origin + rng.between(4, 12), origin + rng.between(3, 8))
  [south_wall, north_wall, west_wall] =
    List.filled_by(3, _ => ["simple", "fixed"][rng.below(2)]) else panic("there are three walls")
  slab = slab_of(
    "corner {origin} {origin} {south_wall}; corner {east} {origin} free;"
      + "corner {east} {north} {north_wall}; corner {origin} {north} {west_wall};"
      + "bottom {rng.between(20, 50)} {rng.between(20, 50)}; top 0 0; uniform 5;"
      + "point 10 at {east} {F64(origin) + F64(rng.between(1, 29)) / 10.0}"
  )
  expect lowest(slab) < 0.1
}

// A quarter of the fan gives way to one panel, which turns about the support with no top crack.
test "a point load near a simple support makes a partial fan at (3π + 2) m" {
  slab = rectangle(30.0, 20.0, all_simple, "bottom 1 1; top 1 1; point 1 at 3 1")
  expect 0.0 < excess(slab, 3.0 * pi + 2.0) < 0.4
}

// Johansen's round fan about a point load that stands this far from the two walls of a corner.
// Where its rim would cross a wall, one panel turns about that simple support.
fn weakest_round_fan(bottom: F64, top: F64, to_walls: [F64; 2]) -> F64 {
  var least = F64.infinity()
  for step in 1..=200 {
    radius = to_walls[0].hypot(to_walls[1]) * F64(step) / 200.0
    half_angles = to_walls.map(distance => min(distance / radius, 1.0).acos())
    saved = half_angles.sum(angle => 2.0 * angle * (bottom + top) - 2.0 * bottom * angle.tan())
    least = min(least, 2.0 * pi * (bottom + top) - saved)
  }

  least
}

// With bars along x that are s² times as strong, a slab carries s times as much as one with equal
// bars that's s times shorter.
test "a point load near any corner of simple supports is as weak as Johansen's fans show" {
  var rng = random.new(each(0..60))
  (width, depth) = (F64(rng.between(10, 40)), F64(rng.between(10, 20)))
  (bottom, top, s) = (F64(rng.between(20, 50)), F64(rng.between(10, 50)), 0.7 + 0.7 * rng.float())
  (gap_x, gap_y) = (F64(rng.between(1, 20)) / 10.0, F64(rng.between(1, 20)) / 10.0)
  (x, y) = ([gap_x, width - gap_x][rng.below(2)], [gap_y, depth - gap_y][rng.below(2)])
  loading = "bottom {s * s * bottom} {bottom}; top {s * s * top} {top}; point 1 at {x} {y}"
  known = s * weakest_round_fan(bottom, top, [gap_x / s, gap_y])
  expect excess(rectangle(width, depth, all_simple, loading), known) < 1.0
}

test "with no top bars, a slanted free edge can't carry a point load either" {
  slab = slab_of(
    "corner 0 0 fixed; corner 6 0 free; corner 8 6 fixed; corner 0 6 simple; bottom 36 36; top 0 0;"
      + "point 10 at 7 3; uniform 5"
  )
  expect lowest(slab) < 0.001
}

// A triangle breaks away along the whole edge, with its apex twice as far in as the load. With no
// top bars only the hinge down its middle absorbs work, and the load drops half as far as the edge.
test "with no top bars, a free edge at any slant is as weak as a sliver shows" {
  var rng = random.new(each(0..30))
  (width, depth, skew) = (rng.between(4, 12), rng.between(3, 8), rng.between(1, 3))
  (along, inset) = (F64(rng.between(1, 9)) / 10.0, each(0.0, 0.005))
  (length, bottom) = (F64(skew).hypot(F64(depth)), F64(rng.between(20, 50)))
  x = F64(width) + along * F64(skew) - inset * F64(depth) / length
  y = along * F64(depth) + inset * F64(skew) / length
  slab = slab_of(
    "corner 0 0 fixed; corner {width} 0 free; corner {width + skew} {depth} simple;"
      + "corner 0 {depth} simple; bottom {bottom} {bottom}; top 0 0; point 10 at {x} {y}; uniform 5"
  )
  sliver = 4.0 * bottom * inset / (along * (1.0 - along) * length)
  expect 10.0 * lowest(slab) < sliver + 0.1
}

// Straightening one graze leads to a much weaker pattern, which still has another.
test "a pattern that's found while mending another can govern" {
  slab = slab_of(
    "corner 0 0 fixed; corner 6 0 simple; corner 6 0.6 free; corner 6 1.4 fixed; corner 6 2 simple;"
      + "corner 0 2 free; bottom 0 18; top 0 0; uniform 6; line 20 from 5.8 1.2 to 6 1.2"
  )
  expect lowest(slab) < 1.45
}

// One crack runs across the middle. Each half turns about the line between its pads' inner ends, so
// the end lifts, and a top crack at 45° leaves a small triangle on each pad.
test "a slab of any size on four pads is as weak as its lifting ends show" {
  var rng = random.new(each(0..10))
  (length, width, pad) =
    (F64(rng.between(6, 12)), F64(rng.between(3, 5)), F64(rng.between(1, 6)) / 10.0)
  (bottom, top) = (F64(rng.between(20, 50)), F64(rng.between(10, 50)))
  slab = slab_of(
    "corner 0 0 simple; corner {pad} 0 free; corner {length - pad} 0 simple; corner {length} 0 free;"
      + "corner {length} {width} simple; corner {length - pad} {width} free;"
      + "corner {pad} {width} simple; corner 0 {width} free;"
      + "bottom {bottom} {bottom}; top {top} {top}; uniform 1"
  )
  absorbed = 2.0 * bottom * width + 8.0 * top * pad
  done = width * ((length / 2.0 - pad).powi(2) - pad.powi(2)) + 4.0 * pad.powi(3) / 6.0
  expect excess(slab, absorbed / done) < 0.2
}

// A linear program finds the very weakest pattern on a net, of whatever kind. This net is finer
// than any that the search starts from.
test "no pattern of any kind on a fine net is much weaker than what the search finds" {
  set_time_limit(120s)
  slab = any_slab_on_piers(u32(each(0..16)))
  loaded = slab.loads.filter_map(load => load.footprint()).flat_map(places => places)
  finest = weakest_folding(slab, Knots(slab.outline, 150, loaded)) else panic("no load moves")
  expect excess(slab, finest.load_factor) < 0.2
}

test "a row of bays folds as a beam would, between columns or walls" {
  corners = "column at 0 0; column at 6 0; column at 6 6; column at 0 6"
  expect excess(floor_on(6.0, 6.0, all_free, corners), 24.0 / 36.0) == 0.0

  propped = (6.0 + 4.0 * F64(2).sqrt()) * 3.0 / 25.0
  expect excess(floor_on(10.0, 4.0, "free simple free simple", "wall from 5 0 to 5 4"), propped)
    == 0.0
}

test "the end row of a large floor folds as a propped span does, at any angle" {
  set_time_limit(240s)
  (cos, sin) = each((1.0, 0.0), (0.877583, 0.479426))
  place = List.filled_by(30, i => {
    (x, y) = (5.0 * F64(i % 6), 5.0 * F64(i / 6))
    "{(x * cos - y * sin).to_fixed(3)} {(x * sin + y * cos).to_fixed(3)}"
  })

  lines = [0, 5, 29, 24].map(i => "corner {place[i]} free") + place.map(at => "column at {at}")
  expect excess(slab_of("{lines.join(";")}; bottom 30 30; top 30 30; uniform 10"), 1.399) < 0.1
}

test "an overhang snaps off along a wall, or the faces of a row of columns" {
  (props, reach) = each(("wall from 5 0 to 5 6", 4.0), ("column 0.4 by 6 at 5 3", 3.8))
  expect excess(floor_on(9.0, 6.0, "free free free fixed", props), 6.0 / reach / reach) == 0.0
}

test "a point load among columns makes its own fan" {
  slab = rectangle(
    10.0,
    10.0,
    all_fixed,
    "bottom 3 3; top 2 2; point 1 at 3 4; {columns(2, 2, 2.5, "")}",
  )
  expect 0.0 < excess(slab, 2.0 * pi * 5.0) < 0.4
}

// The middle drops level, with a tiny fan at each column, and panels 2.8 m wide turn about the
// edges.
test "a whole floor sinks between fans around its columns" {
  set_time_limit(240s)
  absorbed = 9.0 * 2.0 * pi * 60.0 + 4.0 * 60.0 * 20.0 / 2.8
  done = 10.0 * (400.0 - 40.0 * 2.8 + 4.0 * 2.8 * 2.8 / 3.0)
  expect excess(floor_on(20.0, 20.0, all_fixed, columns(3, 3, 5.0, "")), absorbed / done) < 1.0
}

test "on props too, no pattern on a fine net is much weaker than what the search finds" {
  set_time_limit(240s)
  slab = any_slab_on_props(u32(each(20..26)))
  loaded = slab.loads.filter_map(load => load.footprint()).flat_map(places => places)
  knots = Knots.within(Zone.whole(slab.outline), slab.outline, slab.props, 140, loaded)
  expect excess(slab, (weakest_folding(slab, knots) else panic("no load moves")).load_factor) < 1.0
}

// Each half of the load is all but a point load, and one of them makes a fan beside the wall.
test "a short load that straddles a wall, and is the only one, still breaks the slab" {
  loading = "bottom 1 1; top 1 1; wall from 1 1 to 1 2; line 100 from 0.99 1.5 to 1.01 1.5"
  expect 4.0 * pi / 2.0 < lowest(rectangle(30.0, 30.0, all_fixed, loading)) < 40.0
}

// The floor drops level, with a tiny fan at each of two inner columns and a partial one at each of
// six on the edges. Each corner snaps off at twice the top strength.
test "columns on free edges get the partial fans that suit them" {
  set_time_limit(240s)
  absorbed = 30.0 * (2.0 * 4.0 * pi + 6.0 * (pi + 2.0) + 4.0 * 2.0)
  expect excess(floor_on(15.0, 10.0, all_free, columns(4, 3, 0.0, "")), absorbed / 1500.0) < 1.5
}

// Simple strips from wall to wall carry 8 × 30 / 4² = 15 kN/m², with no top bars.
test "with no top bars, a slab isn't brought down by a corner that has no load on it" {
  set_time_limit(120s)
  loading = "bottom 30 30; top 0 0; patch 5 from 0.15 0.15 to 4.15 5.15;"
    + "wall from 0.15 0.15 to 0.15 5.15; wall from 4.15 0.15 to 4.15 5.15"
  expect 3.0 <= lowest(rectangle(4.3, 5.3, all_free, loading)) <= 3.19
}
