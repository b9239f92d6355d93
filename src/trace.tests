import ./knots { Knots }
import ./net { weakest_folding }
import ./relief { Surface }
import ./samples { any_slab, any_slab_on_broken_walls, lifting_between_pads, on_four_pads, slab_of }
import ./support { supported_tiling }
import ./survey { survey }

// The survey and the net work out a load in ways that have nothing in common. A few foldings are
// too intricate to trace, or have three planes along one line, which a survey refuses.
test "a net's folding is traced with the same shape and load, and stays on its supports" {
  var compared = 0
  for seed in 0..200 {
    slab = if seed % 2 == 0 { any_slab(u32(seed)) } else { any_slab_on_broken_walls(u32(seed)) }
    folding = weakest_folding(slab, Knots(slab.outline, 40, [])) else panic("no load moves")
    relief = traced(slab, folding.facets, 1e-7) else continue
    expect_same_shape(relief.surface(), folding.facets)
    expect supported_tiling(slab.outline, slab.props, relief.exact_dishes(), [])?.dishes
      == relief.exact_dishes()

    found = survey(slab, relief) else continue
    compared += 1

    // The net gives a little strength to bars that have none.
    if min(slab.steel.top.x, slab.steel.top.y) > 0.0 {
      expect found.load_factor.is_near(folding.load_factor, 1e-6 * folding.load_factor)
    }
  }

  expect compared >= 180
}

fn expect_same_shape(surface: Surface, facets: [Facet]) {
  depth = greatest_drop(facets)
  for facet in facets {
    for at in facet.corners + [mean_of(facet.corners)] {
      expect surface.drop_at(at).is_near(facet.plane.drop_at(at) / depth, 1e-5)
    }
  }
}

test "planes that all but turn about supports are made to" {
  slab = slab_of(on_four_pads)
  found = survey(slab, lifting_between_pads(slab)) else panic("no load moves")
  lowered = found.facets.map(facet => Facet { ..facet, plane: facet.plane.plus(Plane.level(1e-5)) })
  relief = traced(slab, lowered, 1e-4) else panic("it can't be traced")
  expect relief.tilts.size == 4 and relief.tilts.all(tilt => tilt is :about_wall(_, _))
}

type Whole = Int where -2 <= it <= 2

// Whole numbers often put corners exactly where planes cross, as the cuts for earlier dishes do.
test "no part of a facet is left to trace twice, even if it has no area" (
  corners: [(Whole, Whole); 3],
  slopes: List<(Whole, Whole)>,
) {
  planes = slopes.map(((x, y)) => Plane { slope: point(F64(x), F64(y)), offset: 0.0 })
  tracing = Tracing { supports: [], props: [], blur: 0.0, planes }
  facet = Facet {
    panel: 0,
    plane: Plane.level(0.0),
    corners: corners.map(((x, y)) => point(F64(x), F64(y))),
  }

  parts = tracing.outside(List.filled_by(planes.size, i => i), facet)
  expect parts.all(part => parts.count(other => other == part) == 1)
}
