// Plane geometry with no rounding. Many hinges can meet at one point, and floats would disagree
// about which panels touch there.
part proofs/exact

import big { Integer }
import ./geometry
import ./ideal { Triple, is_same_point, meeting, next, runs_along, surrounds, turn }
import ./outline { Edge, Outline, Spot, grains_per_meter }

// A slope of 1, as a whole number. It's so large that converting a float loses nothing that
// matters.
const unit_slope = F64(2).powi(120)

fn whole(value: F64) -> Integer {
  Integer.from_float((value * unit_slope).round()) else panic("a plane isn't finite")
}

fn ratio(top: Integer, bottom: Integer) -> F64 {
  top.divide_to_float(bottom) else panic("a ratio doesn't fit in a float")
}

// The point (x / w, y / w), in grains. w is positive.
pub data Point { x: Integer, y: Integer, w: Integer }

pub spec fn Point.ideal(self) -> Triple { Triple { x: @x.value(), y: @y.value(), w: @w.value() } }

pub spec fn ideal_points(points: [Point]) -> [Triple] { points.map(point => point.ideal()) }

pub fn Point.at(spot: Spot) -> Point {
  claim result.ideal() == spot.ideal()

  Point { x: Integer.from_int(spot.x), y: Integer.from_int(spot.y), w: Integer.from_int(1) }
}

fn Point.in_lowest_terms(self) -> Point {
  claim if @ideal().w > 0 {
    result.ideal().w > 0 and is_same_point(result.ideal(), @ideal())
  }

  common = @w.magnitude.gcd(@x.magnitude).gcd(@y.magnitude).to_integer()
  Point { x: divided(@x, common), y: divided(@y, common), w: divided(@w, common) }
}

fn divided(number: Integer, factor: Integer) -> Integer {
  claim result.value() * factor.value() == number.value()

  division = number.div_rem_truncated(factor) else panic("a point's w is zero")
  if not division.remainder.is_zero() { panic("a common factor doesn't divide a number") }
  division.quotient
}

pub fn Point.rounded(self) -> geometry.Point {
  geometry.point(ratio(@x, @w) / grains_per_meter, ratio(@y, @w) / grains_per_meter)
}

pub fn Point.is_on(self, edge: Edge) -> Bool {
  claim result == edge.passes_through(@ideal())

  @w.sign() > 0
    and Plane.inside(edge).sign_at(self) == 0
    and is_between(@x, @w, edge.from.x, edge.to.x)
    and is_between(@y, @w, edge.from.y, edge.to.y)
}

// Whether this is on the straight way from one point to another, and at neither end.
pub fn Point.splits(self, from: Point, to: Point) -> Bool {
  claim result == (@ideal().w > 0 and ideal.splits(@ideal(), from.ideal(), to.ideal()))

  line = Plane.left_of(from, to)
  aside = Point { x: line.a, y: line.b, w: line.c }
  @w.sign() > 0
    and line.sign_at(self) == 0
    and Plane.left_of(from, self).sign_at(aside) > 0
    and Plane.left_of(self, to).sign_at(aside) > 0
}

// Whether top / bottom is between two numbers, for a positive `bottom`.
fn is_between(top: Integer, bottom: Integer, a: Int, b: Int) -> Bool {
  claim result == (min(a, b) * bottom.value() <= top.value() <= max(a, b) * bottom.value())

  bottom.mul_int(min(a, b)).compare(top) <= 0 and top.compare(bottom.mul_int(max(a, b))) <= 0
}

// A plane that drops by ax + by + c. It also stands for the line along which that is zero.
pub data Plane { a: Integer, b: Integer, c: Integer }

pub spec fn Plane.ideal(self) -> Triple { Triple { x: @a.value(), y: @b.value(), w: @c.value() } }

// The drop at a point, times the point's w.
pub spec fn Plane.drop(self, at: Triple) -> Int { @ideal().at(at) }

pub fn Plane.near(plane: geometry.Plane) -> Plane {
  Plane {
    a: whole(plane.slope.x),
    b: whole(plane.slope.y),
    c: whole(plane.offset * grains_per_meter),
  }
}

// A plane that is zero at both points, and drops on the left of the way from one to the other.
pub fn Plane.left_of(from: Point, to: Point) -> Plane {
  claim result.ideal() == ideal.line_through(from.ideal(), to.ideal())
  claim every at: Triple { result.drop(at) == turn(from.ideal(), to.ideal(), at) }

  Plane {
    a: from.y.mul(to.w).sub(from.w.mul(to.y)),
    b: from.w.mul(to.x).sub(from.x.mul(to.w)),
    c: from.x.mul(to.y).sub(from.y.mul(to.x)),
  }
}

pub fn Plane.inside(edge: Edge) -> Plane {
  claim result.ideal() == ideal.line_through(edge.from.ideal(), edge.to.ideal())
  claim every at: Triple { result.drop(at) == edge.inset(at) }

  Plane.left_of(Point.at(edge.from), Point.at(edge.to))
}

// A plane that is exactly zero along the edge, and has very nearly this slope.
pub fn Plane.about(edge: Edge, slope: F64) -> Plane {
  claim result.drop(edge.from.ideal()) == 0 and result.drop(edge.to.ideal()) == 0

  length = F64(edge.to.x - edge.from.x).hypot(F64(edge.to.y - edge.from.y))
  (line, factor) = (Plane.inside(edge), whole(slope / length))
  Plane { a: line.a.mul(factor), b: line.b.mul(factor), c: line.c.mul(factor) }
}

// A plane that is exactly zero at the spot, and has very nearly this slope.
pub fn Plane.through(spot: Spot, slope: geometry.Point) -> Plane {
  (a, b) = (whole(slope.x), whole(slope.y))
  Plane { a, b, c: a.mul_int(spot.x).add(b.mul_int(spot.y)).neg() }
}

pub fn Plane.rounded(self) -> geometry.Plane {
  one = whole(1.0)
  slope = geometry.point(ratio(@a, one), ratio(@b, one))
  geometry.Plane { slope, offset: ratio(@c, one) / grains_per_meter }
}

pub fn Plane.minus(self, other: Plane) -> Plane {
  claim every at: Triple { result.drop(at) == @drop(at) - other.drop(at) }

  Plane { a: @a.sub(other.a), b: @b.sub(other.b), c: @c.sub(other.c) }
}

pub fn Plane.upturned(self) -> Plane {
  claim result.is_opposite(self)

  Plane { a: @a.neg(), b: @b.neg(), c: @c.neg() }
}

// The plane of whatever stays still.
pub fn Plane.still() -> Plane {
  claim every at: Triple { result.drop(at) == 0 }

  Plane { a: Integer.from_int(0), b: Integer.from_int(0), c: Integer.from_int(0) }
}

pub fn Plane.is_still(self) -> Bool { @a.is_zero() and @b.is_zero() and @c.is_zero() }

// Whether a plane that is zero at both points drops on the left of the way from one to the other.
pub fn Plane.drops_left_of(self, from: Point, to: Point) -> Bool {
  claim every at: Triple {
    if from.ideal().w > 0
        and @drop(from.ideal()) == 0
        and @drop(to.ideal()) == 0
        and turn(from.ideal(), to.ideal(), at) > 0 {
      result == (@drop(at) > 0)
    }
  } by {
    ideal.slope_tells_side(from.ideal(), to.ideal(), @ideal(), at)
  }

  Plane.left_of(from, to).sign_at(Point { x: @a, y: @b, w: Integer.from_int(0) }) > 0
}

// 1 where the plane drops, -1 where it rises, and 0 on its line.
pub fn Plane.sign_at(self, at: Point) -> Int {
  claim result == @drop(at.ideal()).sign()

  @a.mul(at.x).add(@b.mul(at.y)).add(@c.mul(at.w)).sign()
}

// The lines mustn't be parallel.
fn Plane.crossing(self, other: Plane) -> Point {
  claim result.ideal() == meeting(@ideal(), other.ideal())

  found = Point {
    x: @b.mul(other.c).sub(@c.mul(other.b)),
    y: @c.mul(other.a).sub(@a.mul(other.c)),
    w: @a.mul(other.b).sub(@b.mul(other.a)),
  }

  found.with_positive_w()
}

fn Point.with_positive_w(take self) -> Point {
  claim result.ideal() == ideal.with_positive_w((old self).ideal())

  if @w.sign() < 0 { Point { x: @x.neg(), y: @y.neg(), w: @w.neg() } } else { self }
}

// A side keeps its line, so that the numbers don't grow from one cut to the next.
data Side { from: Point, line: Plane }

// A convex polygon that runs counterclockwise. It has no sides if it has no area.
pub type Polygon { sides: List<Side> }
  claim @sides.is_empty() or is_convex(@sides)

// Whether a point is in the polygon or on one of its sides.
pub spec fn Polygon.covers(self, at: Triple) -> Bool {
  opaque
  not @sides.is_empty() and is_within(@sides, at)
}

pub fn Polygon.new(outline: Outline) -> Polygon {
  claim every at: Triple { result.covers(at) == outline.covers(at) }

  sides = outline.edges.map(edge => Side { from: Point.at(edge.from), line: Plane.inside(edge) })
  proof outline_is_convex(outline, sides)
  Polygon { sides }
}

pub fn Polygon.is_empty(self) -> Bool {
  claim if result {
    every at: Triple { not @covers(at) }
  }

  @sides.is_empty()
}

// These are in lowest terms, so two corners are in the same place only if they're `==`.
pub fn Polygon.corners(self) -> List<Point> {
  claim every corner in result { corner.ideal().w > 0 }
  claim every at: Triple {
    if at.w > 0 { surrounds(ideal_points(result), at) == @covers(at) }
  }

  corners = @sides.map(side => side.from.in_lowest_terms())
  prove every at: Triple {
    if at.w > 0 and not @sides.is_empty() {
      surrounds(ideal_points(corners), at) == is_within(@sides, at)
    }
  } by {
    corners_match_lines(@sides, ideal_points(corners), at)
  }

  corners
}

// The part where `fence` drops.
pub fn Polygon.clipped(take self, fence: Plane) -> Polygon {
  claim every at: Triple {
    if at.w > 0 and result.covers(at) { (old self).covers(at) and fence.drop(at) >= 0 }
  }

  claim every at: Triple {
    if at.w > 0 and (old self).covers(at) and fence.drop(at) > 0 { result.covers(at) }
  }

  signs = @sides.map(side => fence.sign_at(side.from))
  proof signs_decide(@sides, fence.ideal())
  if not signs.has(1) { return Polygon { sides: [] } }
  if not signs.has(-1) { return self }

  sides = cut(@sides, signs, fence)
  proof cut_is_convex(@sides, sides, fence.ideal())
  Polygon { sides }
}

// Cuts a polygon that has corners on both sides of the fence.
fn cut(uncut: [Side], signs: [Int], fence: Plane) -> List<Side> {
  proved require is_closed(uncut) and signs.size == uncut.size
  proved require every i, side in uncut { signs[i] == fence.drop(side.from.ideal()).sign() }
  proved require signs.has(1) and signs.has(-1)

  claim is_cut_from(uncut, result, fence.ideal())

  var sides = List<Side>()
  for i, side in uncut {
    invariant is_path_on(uncut, sides, fence.ideal())
    invariant is_cut_so_far(uncut, sides, fence.ideal(), i)

    following = (i + 1) % signs.size
    prove following == next(i, signs.size)
    proof if signs[i] * signs[following] == -1 { side_meets_fence(uncut, i, fence.ideal()) }
    proof if signs[following] == -1 and signs[i] >= 0 {
      spec exit = if signs[i] == 0 {
        side.from.ideal()
      } else {
        meeting(side.line.ideal(), fence.ideal())
      }

      leaves_along_fence(uncut, i, exit, fence.ideal())
    }

    match (signs[i], signs[following]) {
      (1, -1) => sides.append([side, Side { from: side.line.crossing(fence), line: fence }])
      (0, -1) => sides.push(Side { from: side.from, line: fence })
      (-1, 1) => sides.push(Side { from: side.line.crossing(fence), line: side.line })
      (-1, _) => {}
      else => sides.push(side)
    }
  }

  sides
}
