import ./samples {
  all_fixed, all_simple, any_slab_on_props, on_four_pads, rectangle, slab_of, unit_steel_and_load,
}
import ./zone { Zone }

fn folded(slab: Slab, count: Int, wanted: List<Point> = []) -> Folding {
  weakest_folding(
    slab,
    Knots.within(Zone.whole(slab.outline), slab.outline, slab.props, count, wanted),
  ) else panic("no load moves")
}

test "a net finds a square's diagonals, and the corner levers of a fixed one" {
  expect folded(rectangle(1.0, 1.0, all_simple, unit_steel_and_load), 24).load_factor
    .is_near(24.0, 1e-6)
  expect 42.851 < folded(rectangle(1.0, 1.0, all_fixed, unit_steel_and_load), 48).load_factor < 44.1
}

test "each kind of load breaks a span as it would a beam, even on a free edge" {
  (load, moment) = each(
    ("uniform 1", 2.0),
    ("patch 1 from 1 0 to 3 1", 1.5),
    ("line 1 from 2 0 to 2 1", 1.0),
    ("line 0.5 from 0 0 to 4 0; line 0.5 from 0 1 to 4 1", 2.0),
    ("point 0.5 at 2 0; point 0.5 at 2 1", 1.0),
  )
  span = rectangle(4.0, 1.0, "free simple free simple", "bottom 3 99; top 99 99; {load}")
  expect folded(span, 26).load_factor.is_near(3.0 / moment, 1e-6)
}

// This is the pattern that was worked by hand for a slab on four pads.
test "a net lets the ends of a slab lift between its pads" {
  slab = slab_of(on_four_pads)
  found = folded(slab, 44, [point(0.0, 0.2), point(0.0, 3.8), point(8.0, 0.2), point(8.0, 3.8)])
  expect found.load_factor.is_near(1.0, 0.001)
  expect found.facets.sum(facet => area_of(facet.corners).total).is_near(32.0, 1e-9)
  expect found.facets.any(facet => facet.corners.any(at => facet.plane.drop_at(at) < -1e-3))
}

test "a net's folding stays on columns and walls, even where they cross or overlap" {
  slab = any_slab_on_props(u32(each(0..40)))
  facets = folded(slab, 40).facets
  for corners in slab.props.map(prop => prop.footprint()) {
    for step in 0..=10 {
      at = corners[0].mix(corners[corners.size / 2], F64(step) / 10.0)
      facet =
        facets.max_by(each => depth_within(each.corners, at)) else panic("there are no facets")
      expect facet.plane.drop_at(at).abs() < 1e-5 * work.greatest_drop(facets)
    }
  }
}

// How far a point is inside a convex polygon.
fn depth_within(corners: [Point], at: Point) -> F64 {
  var least = F64.infinity()
  for i, from in corners {
    along = (corners[(i + 1) % corners.size] - from).normalize() else continue
    least = min(least, along.cross(at - from))
  }

  least
}
