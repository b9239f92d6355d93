// The geometry in which claims about panels are stated. Its numbers have no limit and never round,
// and none of it is built into the program.
part proofs/ideal

// The point (x / w, y / w), if w is positive. The same three numbers also stand for a plane.
pub spec data Triple { x: Int, y: Int, w: Int }

// How far this plane drops at a point, times the point's w.
pub spec fn Triple.at(self, point: Triple) -> Int {
  opaque
  @x * point.x + @y * point.y + @w * point.w
}

// Positive if `point` is left of the way from `from` to `to`, and zero if it's on that line.
pub spec fn turn(from: Triple, to: Triple, point: Triple) -> Int {
  opaque
  (from.y * to.w - from.w * to.y) * point.x
    + (from.w * to.x - from.x * to.w) * point.y
    + (from.x * to.y - from.y * to.x) * point.w
}

// The position that follows `i` around a polygon.
pub spec fn next(i: Int, size: Int) -> Int {
  if i + 1 < size { i + 1 } else { 0 }
}

// Whether a point is in or on the convex polygon that has these corners, counterclockwise.
pub spec fn surrounds(corners: [Triple], point: Triple) -> Bool {
  corners.size > 0
    and every i in 0..corners.size { turn(corners[i], corners[next(i, corners.size)], point) >= 0 }
}

// Whether a plane is zero at both points, and drops on the left of the way from one to the other.
pub spec fn runs_along(from: Triple, to: Triple, line: Triple) -> Bool {
  opaque
  line.at(line) > 0 and line.at(from) == 0 and line.at(to) == 0 and turn(from, to, line) >= 0
}

// Whether two triples are the same point, though perhaps not in the same terms.
pub spec fn is_same_point(a: Triple, b: Triple) -> Bool {
  opaque
  a.x * b.w == b.x * a.w and a.y * b.w == b.y * a.w
}
