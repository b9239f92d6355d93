import random
import ./pattern { Pattern }
import ./samples { any_slab, rectangle, unit_steel_and_load }

// Every plane drops by about 1 at the origin, which is near all the loads.
fn any_sketch(slab: Slab, seed: u32) -> Sketch {
  var rng = random.stream(seed, 1)
  var sketch = slab.outline.walls()
    .map(wall => Tilt.about_wall(wall, (0.8 + 0.4 * rng.float()) / wall.inward().offset))
  for _ in 0..4 {
    slope = point(rng.float() - 0.5, rng.float() - 0.5)
    sketch.push(:loose(Plane { slope, offset: 0.8 + 0.4 * rng.float() }))
  }

  sketch
}

fn estimated(slab: Slab, sketch: Sketch) -> Estimate {
  estimate(slab, sketch) else panic("no load moves")
}

test "the estimate agrees with the exact pattern" (seed: u32) {
  slab = any_slab(seed)
  sketch = any_sketch(slab, seed)
  exact = Pattern.from_sketch(slab, sketch) else panic("no load moves")
  expect estimated(slab, sketch).load_factor
    .is_near(exact.load_factor, 1e-9 * (1.0 + exact.load_factor))
}

fn factor_after(slab: Slab, take sketch: Sketch, index: Int, change: Plane) -> F64 {
  moved = sketch[index].plane().plus(change)
  sketch[index] = match sketch[index] {
    :about_wall(wall, _) => :about_wall(wall, moved.slope.length())
    else => :loose(moved)
  }

  estimated(slab, sketch).load_factor
}

test "the gradient predicts what a small move does" (seed: u32) {
  slab = any_slab(seed)
  sketch = any_sketch(slab, seed)
  here = estimated(slab, sketch)
  for i, tilt in sketch {
    direction = if tilt is :loose(_) {
      Plane { slope: point(0.3, -0.2), offset: 1.0 }
    } else {
      tilt.plane()
    }

    change = direction.times(1e-7)
    rise = factor_after(slab, sketch, i, change) - factor_after(slab, sketch, i, change.times(-1.0))
    expect (rise / 2.0).is_near(here.gradient[i].work_on(change), 1e-12 * (1.0 + here.load_factor))
  }
}

test "an overhang's root is a top crack, though it isn't along an edge" {
  slab = rectangle(1.0, 1.0, "simple free free simple", unit_steel_and_load)
  root = Edge { ..slab.outline.edges[0], from: slab.outline.edges[3].from }
  expect estimated(slab, [:about_wall(root, 1.0)]).load_factor.is_near(12.0, 1e-9)
}
