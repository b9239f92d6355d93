import math { pi }
import ./samples { all_simple, floor_on, rectangle, slab_of, unit_steel_and_load }

fn knots_of(count: Int, wanted: [Point]) -> Knots {
  Knots(rectangle(4.0, 2.0, all_simple, unit_steel_and_load).outline, count, wanted)
}

test "the knots run around the outline, and then fill it" {
  knots = knots_of(14, [])
  expect knots.rim.size == 12
  expect knots.places[3..6] == [point(3.0, 0.0), point(4.0, 0.0), point(4.0, 1.0)]
  expect knots.places[12..] == [point(1.0, 1.0), point(2.0, 1.0), point(3.0, 1.0)]
  expect knots.share_a_side(0, 4) and knots.share_a_side(4, 6)
  expect not knots.share_a_side(3, 5) and not knots.share_a_side(0, 12)
}

test "a place that's wanted gets one knot, and the grid gives way to it" {
  knots = knots_of(14, [point(1.125, 0.001), point(2.25, 1.0), point(2.25, 1.001), point(0.0, 0.0)])
  expect knots.places[..3] == [point(0.0, 0.0), point(1.125, 0.0), point(2.0, 0.0)]
  expect knots.places[12..] == [point(2.25, 1.0), point(1.0, 1.0), point(3.0, 1.0)]
}

test "corners along a wall get no knots, and a free curve gets few" {
  wall = List.filled_by(100, i => "corner {F64(i) / 10.0 - 5.0} 0 fixed")
  arc = List.filled_by(200, i => {
    angle = pi * F64(i) / 200.0
    "corner {5.0 * angle.cos()} {5.0 * angle.sin()} free"
  })

  edges = main_edges(slab_of((wall + arc + [unit_steel_and_load]).join(";")).outline)
  expect edges[0].length() == 10.0 and 10 < edges.size < 20
}

test "walls get a knot where they cross, and no hinge crosses them anywhere else" {
  slab = floor_on(4.0, 2.0, all_simple, "wall from 0.3 0.7 to 3.3 0.7; wall from 1.7 0 to 1.7 1.5")
  knots = Knots.within(Zone.whole(slab.outline), slab.outline, slab.props, 14, [])
  [crossing, foot, tip, corner] = [
    point(1.7, 0.7),
    point(1.7, 0.0),
    point(1.7, 1.5),
    point(4.0, 0.0),
  ].map(at => knots.places.find_where(place => (place - at).length() < 1e-9) else panic("no knot"))
    else panic("there are four places")
  expect foot < knots.rim.size and not slab.props.any(wall => knots.is_blocked(crossing, tip, wall))
  expect knots.is_blocked(tip, corner, slab.props[0])
    and not knots.is_blocked(tip, corner, slab.props[1])
}
