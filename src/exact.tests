import ./geometry { point }
import ./samples { all_simple, rectangle, unit_steel_and_load }

fn square() -> Polygon {
  Polygon(rectangle(4.0, 4.0, all_simple, unit_steel_and_load).outline)
}

fn corners_where(x: F64, y: F64, offset: F64) -> List<geometry.Point> {
  fence = Plane.near(geometry.Plane { slope: point(x, y), offset })
  square().clipped(fence).corners().map(corner => corner.rounded())
}

test "a cut may cross sides, pass through corners or only touch" {
  expect corners_where(-1.0, -2.0, 1.0) == [point(0.0, 0.0), point(1.0, 0.0), point(0.0, 0.5)]
  expect corners_where(1.0, -1.0, 0.0) == [point(0.0, 0.0), point(4.0, 0.0), point(4.0, 4.0)]
  expect corners_where(1.0, 0.0, 0.0).size == 4
  expect corners_where(-1.0, 0.0, 0.0).is_empty()
}

test "a plane about a slanted edge is exactly zero at both of its ends" {
  edge = Edge { from: Spot { x: 1, y: 7 }, to: Spot { x: 3_333_333, y: 999 }, support: :fixed }
  plane = Plane.about(edge, 0.3)
  expect plane.sign_at(Point.at(each(edge.from, edge.to))) == 0
  expect plane.rounded().slope.length().is_near(0.3, 1e-15)
  expect Plane.through(edge.to, point(0.1, 0.7)).sign_at(Point.at(edge.to)) == 0
}
