import ./geometry { point }
import ./adjust { adjusted_relief }
import ./net { weakest_folding }
import ./samples { on_a_wall_and_a_pier, slab_of }

fn settled(slab: Slab, knots: Knots) -> Pattern {
  folding = weakest_folding(slab, knots) else panic("no load moves")
  relief = adjusted_relief(slab, folding) else panic("it can't be traced")
  Pattern.from_relief(slab, relief) else panic("no load moves")
}

test "a net around a pattern opens its top cracks into a fan" {
  slab = slab_of(on_a_wall_and_a_pier)
  first = settled(slab, first_nets(slab)[0])
  around =
    net_around(slab, first, Refinement { grid: 30, bend: 0.1 }) else panic("it has few sides")
  refined = settled(slab, around)
  expect refined.load_factor < 0.99 * first.load_factor
  expect refined.hinges().count(hinge => not hinge.sags())
    > first.hinges().count(hinge => not hinge.sags())
}

test "the heaviest loads get knots, however many there are" {
  light = List.filled_by(30, i => "point 1 at {1.0 + F64(i) / 4.0} 1").join(";")
  slab = slab_of("{on_a_wall_and_a_pier}; {light}; point 9 at 3.21 2.34")
  expect first_nets(slab).all(knots => knots.places.has(point(3.21, 2.34)))
}
