// Plane geometry in floats. Lengths are in meters.
import vectors { Vec2 }

pub type Point = Vec2<F64>

pub fn point(x: F64, y: F64) -> Point { Vec2 { x, y } }

// How far a rigid panel drops at each point of the plan.
pub data Plane { slope: Point, offset: F64 }

pub fn Plane.level(drop: F64) -> Plane { Plane { slope: point(0.0, 0.0), offset: drop } }

pub fn Plane.through(at: Point, drop: F64, slope: Point) -> Plane {
  Plane { slope, offset: drop - slope.dot(at) }
}

pub fn Plane.drop_at(self, at: Point) -> F64 { @slope.dot(at) + @offset }

pub fn Plane.times(self, factor: F64) -> Plane {
  Plane { slope: @slope * factor, offset: @offset * factor }
}

pub fn Plane.plus(self, other: Plane) -> Plane {
  Plane { slope: @slope + other.slope, offset: @offset + other.offset }
}

pub fn Plane.minus(self, other: Plane) -> Plane { @plus(other.times(-1.0)) }

// An area or a force, with its first moment about the origin.
pub data Resultant { total: F64, moment: Point }

pub fn Resultant.at(place: Point, total: F64) -> Resultant {
  Resultant { total, moment: place * total }
}

pub fn Resultant.zero() -> Resultant { Resultant.at(point(0.0, 0.0), 0.0) }

pub fn Resultant.plus(self, other: Resultant) -> Resultant {
  Resultant { total: @total + other.total, moment: @moment + other.moment }
}

pub fn Resultant.times(self, factor: F64) -> Resultant {
  Resultant { total: @total * factor, moment: @moment * factor }
}

pub fn Resultant.center(self) -> Point { @moment * (1.0 / @total) }

pub fn Resultant.moment_about(self, place: Point) -> Point { @moment - place * @total }

// The work that this force does on a panel that drops to `plane`.
pub fn Resultant.work_on(self, plane: Plane) -> F64 {
  plane.slope.dot(@moment) + plane.offset * @total
}

// The area of a polygon whose corners run counterclockwise.
pub fn area_of(corners: [Point]) -> Resultant {
  var area = Resultant.zero()
  for i in 2..corners.size {
    (a, b, c) = (corners[0], corners[i - 1], corners[i])
    area = area.plus(Resultant.at((a + b + c) * (1.0 / 3.0), (b - a).cross(c - a) / 2.0))
  }

  area
}

// A point inside a convex polygon, however little area it has.
pub fn mean_of(corners: [Point]) -> Point {
  var sum = point(0.0, 0.0)
  for corner in corners { sum += corner }
  sum * (1.0 / F64(corners.size))
}

// The part of a convex polygon where `fence` isn't negative.
pub fn clip(corners: [Point], fence: Plane) -> List<Point> {
  var kept = List<Point>()
  for i, from in corners {
    to = corners[(i + 1) % corners.size]
    (here, there) = (fence.drop_at(from), fence.drop_at(to))
    if here >= 0.0 { kept.push(from) }
    if (here >= 0.0) != (there >= 0.0) { kept.push(from.mix(to, here / (here - there))) }
  }

  kept
}

// A rectangle whose sides run along x and y.
pub data Rectangle { low: Point, high: Point }

pub fn Rectangle.around(points: [Point]) -> Rectangle {
  require points.size > 0

  var low = points[0], high = points[0]
  for at in points {
    low = low.min(at)
    high = high.max(at)
  }

  Rectangle { low, high }
}

pub fn Rectangle.extent(self) -> Point { @high - @low }

pub fn Rectangle.center(self) -> Point { @low.mix(@high, 0.5) }

pub fn Rectangle.grown(self, margin: F64) -> Rectangle {
  Rectangle { low: @low - point(margin, margin), high: @high + point(margin, margin) }
}

// Each of these is positive on the rectangle's side of one of its four sides.
pub fn Rectangle.fences(self) -> [Plane; 4] {
  [
    Plane.through(@low, 0.0, point(1.0, 0.0)),
    Plane.through(@low, 0.0, point(0.0, 1.0)),
    Plane.through(@high, 0.0, point(-1.0, 0.0)),
    Plane.through(@high, 0.0, point(0.0, -1.0)),
  ]
}

// These run counterclockwise.
pub fn Rectangle.corners(self) -> List<Point> {
  [@low, point(@high.x, @low.y), @high, point(@low.x, @high.y)]
}
