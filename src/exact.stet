// Plane geometry with no rounding. Many hinges can meet at one point, and floats would disagree
// about which panels touch there.
import big { Integer }
import ./geometry
import ./outline { Edge, Outline, Spot, microns_per_meter }

// A slope of 1, as a whole number. It's so large that converting a float loses nothing that
// matters.
const unit_slope = F64(2).powi(100)

fn whole(value: F64) -> Integer {
  Integer.from_float((value * unit_slope).round()) else panic("a plane isn't finite")
}

fn ratio(top: Integer, bottom: Integer) -> F64 {
  top.divide_to_float(bottom) else panic("a ratio doesn't fit in a float")
}

// The point (x / w, y / w), in microns. w is positive.
pub data Point { x: Integer, y: Integer, w: Integer }

pub fn Point.at(spot: Spot) -> Point {
  Point { x: Integer.from_int(spot.x), y: Integer.from_int(spot.y), w: Integer.from_int(1) }
}

fn Point.in_lowest_terms(self) -> Point {
  common = @w.magnitude.gcd(@x.magnitude).gcd(@y.magnitude).to_integer()
  Point { x: divided(@x, common), y: divided(@y, common), w: divided(@w, common) }
}

fn divided(number: Integer, factor: Integer) -> Integer {
  (number.div_rem_truncated(factor) else panic("a point's w is zero")).quotient
}

pub fn Point.rounded(self) -> geometry.Point {
  geometry.point(ratio(@x, @w) / microns_per_meter, ratio(@y, @w) / microns_per_meter)
}

// A plane that drops by ax + by + c. It also stands for the line along which that is zero.
pub data Plane { a: Integer, b: Integer, c: Integer }

pub fn Plane.near(plane: geometry.Plane) -> Plane {
  Plane {
    a: whole(plane.slope.x),
    b: whole(plane.slope.y),
    c: whole(plane.offset * microns_per_meter),
  }
}

// A plane that is zero at both points, and drops on the left of the way from one to the other.
pub fn Plane.left_of(from: Point, to: Point) -> Plane {
  Plane {
    a: from.y.mul(to.w).sub(from.w.mul(to.y)),
    b: from.w.mul(to.x).sub(from.x.mul(to.w)),
    c: from.x.mul(to.y).sub(from.y.mul(to.x)),
  }
}

pub fn Plane.inside(edge: Edge) -> Plane { Plane.left_of(Point.at(edge.from), Point.at(edge.to)) }

// A plane that is exactly zero along the edge, and has very nearly this slope.
pub fn Plane.about(edge: Edge, slope: F64) -> Plane {
  length = F64(edge.to.x - edge.from.x).hypot(F64(edge.to.y - edge.from.y))
  (line, factor) = (Plane.inside(edge), whole(slope / length))
  Plane { a: line.a.mul(factor), b: line.b.mul(factor), c: line.c.mul(factor) }
}

// A plane that is exactly zero at the spot, and has very nearly this slope.
pub fn Plane.through(spot: Spot, slope: geometry.Point) -> Plane {
  (a, b) = (whole(slope.x), whole(slope.y))
  Plane { a, b, c: a.mul_int(spot.x).add(b.mul_int(spot.y)).neg() }
}

pub fn Plane.rounded(self) -> geometry.Plane {
  one = whole(1.0)
  slope = geometry.point(ratio(@a, one), ratio(@b, one))
  geometry.Plane { slope, offset: ratio(@c, one) / microns_per_meter }
}

pub fn Plane.minus(self, other: Plane) -> Plane {
  Plane { a: @a.sub(other.a), b: @b.sub(other.b), c: @c.sub(other.c) }
}

pub fn Plane.negated(self) -> Plane { Plane { a: @a.neg(), b: @b.neg(), c: @c.neg() } }

// 1 where the plane drops, -1 where it rises, and 0 on its line.
pub fn Plane.sign_at(self, at: Point) -> Int {
  @a.mul(at.x).add(@b.mul(at.y)).add(@c.mul(at.w)).sign()
}

// The lines mustn't be parallel.
fn Plane.crossing(self, other: Plane) -> Point {
  x = @b.mul(other.c).sub(@c.mul(other.b))
  y = @c.mul(other.a).sub(@a.mul(other.c))
  w = @a.mul(other.b).sub(@b.mul(other.a))
  if w.negative { Point { x: x.neg(), y: y.neg(), w: w.neg() } } else { Point { x, y, w } }
}

// A side keeps its line, so that the numbers don't grow from one cut to the next.
data Side { from: Point, line: Plane }

// A convex polygon that runs counterclockwise. It has no sides if it has no area.
pub type Polygon { sides: List<Side> }

pub fn Polygon.new(outline: Outline) -> Polygon {
  sides = outline.edges.map(edge => Side { from: Point.at(edge.from), line: Plane.inside(edge) })
  Polygon { sides }
}

pub fn Polygon.is_empty(self) -> Bool { @sides.is_empty() }

// These are in lowest terms, so two corners are in the same place only if they're `==`.
pub fn Polygon.corners(self) -> List<Point> { @sides.map(side => side.from.in_lowest_terms()) }

// The part where `fence` drops.
pub fn Polygon.clipped(take self, fence: Plane) -> Polygon {
  signs = @sides.map(side => fence.sign_at(side.from))
  if not signs.has(1) { return Polygon { sides: [] } }
  if not signs.has(-1) { return self }

  var sides = List<Side>()
  for i, side in @sides {
    match (signs[i], signs[(i + 1) % signs.size]) {
      (1, -1) => sides.append([side, Side { from: side.line.crossing(fence), line: fence }])
      (0, -1) => sides.push(Side { from: side.from, line: fence })
      (-1, 1) => sides.push(Side { from: side.line.crossing(fence), line: side.line })
      (-1, _) => {}
      else => sides.push(side)
    }
  }

  Polygon { sides }
}
