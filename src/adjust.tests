import ./knots { Knots }
import ./net { weakest_folding }
import ./pattern { Pattern }
import ./samples { all_simple, on_four_pads, rectangle, slab_of, unit_steel_and_load }

fn adjusted_about_walls(slab: Slab, more: List<Tilt> = []) -> Pattern {
  start = slab.outline.walls().map(wall => Tilt.about_wall(wall, 1.0)) + more
  best = adjusted(slab, start) else panic("no load moves")
  Pattern.from_sketch(slab, best) else panic("no load moves")
}

test "a rectangle's ridge settles where Ingerslev's formula has it" {
  (length, long_strength) = (each(1.5, 2.0, 10.0), each(1.0, 0.25))
  slab = rectangle(length, 1.0, all_simple, "bottom {long_strength} 1; top 0 0; uniform 1")
  aspect = long_strength.sqrt() / length
  expected = 24.0 / ((3.0 + aspect * aspect).sqrt() - aspect).powi(2)
  expect adjusted_about_walls(slab).load_factor.is_near(expected, 1e-6)
}

test "a propped span hinges at 0.586 of the way from its fixed end" {
  propped = adjusted_about_walls(rectangle(1.0, 3.0, "free simple free fixed", unit_steel_and_load))
  root_two = F64(2).sqrt()
  expect propped.load_factor.is_near(6.0 + 4.0 * root_two, 1e-6)
  expect propped.hinges()[0].course.from.x.is_near(2.0 - root_two, 1e-5)
}

test "a panel that doesn't lower the load is left out" {
  span = rectangle(2.0, 1.0, "free simple free simple", unit_steel_and_load)
  notch = Tilt.loose(Plane.through(point(1.0, 0.0), 0.8, point(0.0, 1.0)))
  best = adjusted_about_walls(span, [notch])
  expect best.relief.sketch()?.size == 2 and best.load_factor.is_near(2.0, 1e-5)
}

test "a relief from any coarse net settles on the pattern that was worked by hand for four pads" {
  slab = slab_of(on_four_pads)
  folding =
    weakest_folding(slab, Knots(slab.outline, each(30, 50, 80), [])) else panic("no load moves")
  best = adjusted_relief(slab, folding) else panic("it can't be traced")
  found = survey(slab, best) else panic("no load moves")
  expect folding.load_factor > 1.1 and found.load_factor.is_near(1.0, 0.001)
  expect best.tilts.size == 4
}
