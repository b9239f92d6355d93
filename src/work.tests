import ./samples { all_simple, rectangle }

// A 4 by 2 slab that drops by 1 along x = 1, and is still beyond x = 2.
fn trough() -> List<Facet> {
  [
    Facet {
      panel: 0,
      plane: Plane.through(point(0.0, 0.0), 0.0, point(1.0, 0.0)),
      corners: Rectangle { low: point(0.0, 0.0), high: point(1.0, 2.0) }.corners(),
    },
    Facet {
      panel: 1,
      plane: Plane.through(point(2.0, 0.0), 0.0, point(-1.0, 0.0)),
      corners: Rectangle { low: point(1.0, 0.0), high: point(2.0, 2.0) }.corners(),
    },
  ]
}

fn work_of(load: Str) -> F64 {
  slab = rectangle(4.0, 2.0, all_simple, "bottom 1 1; top 1 1; {load}")
  done_by(loads_on(trough(), slab.loads), trough()).round_to(9)
}

test "each kind of load does work through its drop, and only once on a hinge" {
  expect work_of("uniform 3") == 6.0
  expect work_of("point 10 at 1.5 1") == 5.0
  expect work_of("point 10 at 1 1") == 10.0
  expect work_of("point 10 at 3 1") == 0.0
  expect work_of("line 2 from 0 1 to 4 1") == 2.0
  expect work_of("line 2 from 1 0 to 1 2") == 4.0
  expect work_of("line 2 from 3 0 to 3 2") == 0.0
  expect work_of("patch 8 from 0.5 0 to 3 1") == 7.0
}

test "bars absorb work only where they cross the hinge" {
  strength = Strength { x: 30.0, y: 10.0 }
  expect absorbed(strength, point(0.0, 2.0), point(0.5, 0.0)) == BarWork { x: 30.0, y: 0.0 }

  // A hinge 5 long turns through 1, and resists mx cos² + my sin².
  skew = absorbed(strength, point(-4.0, 3.0), point(0.6, 0.8))
  expect skew.total().is_near(5.0 * (30.0 * 0.36 + 10.0 * 0.64), 1e-9)
}
