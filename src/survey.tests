import random
import ./estimate { estimate }
import ./funnels { sinkings }
import ./samples {
  all_free, any_relief, any_slab, lifting_between_pads, on_four_pads, rectangle, slab_of,
  unit_steel_and_load, with_any_funnel,
}
import ./sketch { Tilt }

fn surveyed(slab: Slab, relief: Relief) -> Estimate {
  survey(slab, relief) else panic("no load moves")
}

test "a survey of one dish agrees with its estimate" (seed: u32) {
  slab = any_slab(seed)
  sketch = any_relief(slab, seed).tilts[..slab.outline.walls().size + 2]
  known = estimate(slab, copy sketch) else panic("no load moves")
  expect surveyed(slab, Relief.of(copy sketch)).load_factor
    .is_near(known.load_factor, 1e-9 * (1.0 + known.load_factor))
}

// Per unit of slope, the middle crack absorbs 240 and those by the pads 48. The load does 5 x 3.8²
// x 4 of work, less 5 x 0.2² x 4 where the ends lift, of which the pads' corners save a sliver.
test "the pattern that was worked by hand for four pads has its load" {
  slab = slab_of(on_four_pads)
  done = 5.0 * (4.0 * 3.8.powi(2) - 4.0 * 0.2.powi(2) + 4.0 * 0.2.powi(3) / 6.0)
  expect surveyed(slab, lifting_between_pads(slab)).load_factor.is_near(288.0 / done, 1e-9)
}

test "a relief that would drop through a support, or lift off it, has no load" {
  slab = slab_of(on_four_pads)
  relief = lifting_between_pads(slab)
  expect survey(slab, Relief { ..relief, dishes: [[0, 1], [2]] }) is none
  expect survey(slab, Relief { ..relief, dishes: [[0], [2], [3]] }) is none
}

fn factor_after(slab: Slab, take relief: Relief, index: Int, change: Plane) -> F64 {
  relief.tilts[index] = :loose(relief.tilts[index].plane().plus(change))
  surveyed(slab, relief).load_factor
}

test "the gradient predicts what a small move does" (seed: u32) {
  bare = any_slab(seed)
  (slab, relief) = if each(true, false) {
    with_any_funnel(bare, any_relief(bare, seed), seed)
  } else {
    (bare, any_relief(bare, seed))
  }

  here = surveyed(slab, relief)
  for i, tilt in relief.tilts {
    direction = if tilt is :loose(_) {
      Plane { slope: point(0.3, -0.2), offset: 1.0 }
    } else {
      tilt.plane()
    }

    change = direction.times(1e-7)
    rise = factor_after(slab, relief, i, change) - factor_after(slab, relief, i, change.times(-1.0))
    expect (rise / 2.0).is_near(here.gradient[i].work_on(change), 1e-12 * (1.0 + here.load_factor))
  }
}

// The still panel and two others all meet along x = 3. Mixing them up would give 1.5, and not 2.
test "a relief with three planes along one hinge is refused" {
  slab = rectangle(4.0, 2.0, "free free free fixed", unit_steel_and_load)
  gentle = Plane.through(point(3.0, 0.0), 0.0, point(1.0, 0.0))
  tilts: List<Tilt> = [:still, :loose(gentle), :loose(gentle.times(2.0))]
  expect survey(slab, Relief { tilts, dishes: [[0], [1], [2]] }) is none
  expect surveyed(slab, Relief { tilts, dishes: [[0], [2]] }).load_factor.is_near(2.0, 1e-9)
}

test "on props, three planes may meet along one hinge" {
  slab = rectangle(4.0, 2.0, "free free free fixed", "{unit_steel_and_load}; wall from 3 0 to 3 2")
  gentle = Plane.through(point(3.0, 0.0), 0.0, point(1.0, 0.0))
  tilts: List<Tilt> = [:still, :loose(gentle), :loose(gentle.times(2.0))]
  expect surveyed(slab, Relief { tilts, dishes: [[0], [1], [2]] }).load_factor.is_near(2.0, 1e-9)
}

test "pairing sides by where they lie gives the same load and gradient" (seed: u32) {
  slab = any_slab(seed)
  relief = any_relief(slab, seed)

  // A column on a wall holds nothing more.
  propped = Slab { ..slab, props: [:point_column(slab.outline.walls()[0].from)] }
  (known, found) = (surveyed(slab, relief), surveyed(propped, relief))
  expect found.load_factor.is_near(known.load_factor, 1e-9 * (1.0 + known.load_factor))
  for i, tilt in relief.tilts {
    expect found.gradient[i].work_on(tilt.plane())
      .is_near(known.gradient[i].work_on(tilt.plane()), 1e-6 * (1.0 + known.load_factor))
  }
}

test "a floor that sinks between a hundred crossing walls is too intricate to survey" {
  set_time_limit(120s)
  var rng = random.new(1)
  count = each(6, 100)
  walls = List.filled_by(count, _ => {
    ends = List.filled_by(2, _ => "{40.0 * rng.float()} {40.0 * rng.float()}")
    "wall from {ends.join(" to ")}"
  })

  slab = rectangle(40.0, 40.0, all_free, "{unit_steel_and_load}; {walls.join(";")}")
  surface = sinkings(slab)[0].surface()
  cells = cut_into_cells(slab, surface.planes, surface.dishes)
  if count == 100 {
    expect funneled(cells, slab, surface) fails TooManyCells {}
  } else {
    expect funneled(cells, slab, surface).size > cells.size
  }
}
