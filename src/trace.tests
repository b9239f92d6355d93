import ./knots { Knots }
import ./net { Folding, weakest_folding }
import ./samples { any_slab, any_slab_on_broken_walls, lifting_between_pads, on_four_pads, slab_of }
import ./slab { Slab }
import ./survey { survey }

fn folded_and_traced(seed: u32) -> (Slab, Folding, Relief) {
  slab = if seed % 2 == 0 { any_slab(seed) } else { any_slab_on_broken_walls(seed) }
  folding = weakest_folding(slab, Knots(slab.outline, 40, [])) else panic("no load moves")
  relief = traced(slab.outline, folding.facets, 1e-7) else panic("it can't be traced")
  (slab, folding, relief)
}

test "a net's folding is traced with the same shape, and stays on its supports" (seed: u32) {
  (slab, folding, relief) = folded_and_traced(seed)
  (surface, depth) = (relief.surface(), greatest_drop(folding.facets))
  for facet in folding.facets {
    for at in facet.corners + [mean_of(facet.corners)] {
      expect surface.drop_at(at).is_near(facet.plane.drop_at(at) / depth, 1e-5)
    }
  }

  expect survey(slab, relief) is not none
}

fn has_three_planes_along(facet: Facet, planes: [Plane]) -> Bool {
  List
    .filled_by(facet.corners.size, i => [
      facet.corners[i],
      facet.corners[(i + 1) % facet.corners.size],
    ])
    .filter(ends => (ends[1] - ends[0]).length() > 1e-3)
    .any(ends => planes.count(plane => is_level(plane.minus(facet.plane), ends, 1e-9)) > 2)
}

// The two work out a load in ways that have nothing in common. But the net gives a little strength
// to bars that have none, and a survey can't tell apart three planes that meet along one line.
test "a net and a survey agree on the load" {
  var compared = 0
  for seed in 0..150 {
    (slab, folding, relief) = folded_and_traced(u32(seed))
    (found, planes) =
      (survey(slab, relief) else panic("no load moves"), relief.tilts.map(tilt => tilt.plane()))
    if min(slab.steel.top.x, slab.steel.top.y) == 0.0 { continue }
    if found.facets.any(facet => has_three_planes_along(facet, planes)) { continue }

    expect found.load_factor.is_near(folding.load_factor, 1e-6 * folding.load_factor)
    compared += 1
  }

  expect compared > 50
}

test "planes that all but turn about supports are made to" {
  slab = slab_of(on_four_pads)
  found = survey(slab, lifting_between_pads(slab)) else panic("no load moves")
  lowered = found.facets.map(facet => Facet { ..facet, plane: facet.plane.plus(Plane.level(1e-5)) })
  relief = traced(slab.outline, lowered, 1e-4) else panic("it can't be traced")
  expect relief.tilts.size == 4 and relief.tilts.all(tilt => tilt is :about_wall(_, _))
}
