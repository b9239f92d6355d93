import ./knots { Knots }
import ./net { weakest_folding }
import ./samples { all_free, columns, floor_on }
import ./sketch { Tilt }
import ./slab { Slab }

fn thirty_columns() -> Slab { floor_on(25.0, 20.0, all_free, columns(6, 5, 0.0, "")) }

// The row of bays from x = `west` folds down its middle.
fn zone_of_row(slab: Slab, west: Int) -> Zone {
  spots = slab.props.flat_map(prop => prop.corners())
  sketch: List<Tilt> = [
    :against(spots.filter(spot => spot.point().x <= F64(west)), point(1.0, 0.0)),
    :against(spots.filter(spot => spot.point().x > F64(west)), point(-1.0, 0.0)),
  ]
  Zone.around(slab.outline, Pattern.from_sketch(slab, sketch) else panic("no load moves"))
}

test "a zone takes in its pattern's props, and leaves the other rows out" {
  slab = thirty_columns()
  zone = zone_of_row(slab, 10)
  expect slab.props.count(prop => zone.meets(prop)) == 10
  expect zone.is_like(zone) and not zone.is_like(zone_of_row(slab, 5))
}

// An end span is weaker, at 1.399, but is outside the zone.
test "a net finds the weakest fold in its zone, and the rest stays still" {
  slab = thirty_columns()
  zone = zone_of_row(slab, 10)
  ends = [10.0, 12.5, 15.0].flat_map(x => [point(x, 0.0), point(x, 20.0)])
  knots = Knots.within(zone, slab.outline, slab.props, 40, ends)
  found = weakest_folding(slab, knots) else panic("no load moves")
  expect 1.6 < found.load_factor < 1.920001
  for facet in found.facets {
    for at in facet.corners.filter(corner => not zone.has(corner)) {
      expect facet.plane.drop_at(at).abs() < 1e-6 * work.greatest_drop(found.facets)
    }
  }
}
