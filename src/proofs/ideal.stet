// Facts about points, lines and convex polygons.
part of ideal

pub spec fn line_through(from: Triple, to: Triple) -> Triple {
  Triple {
    x: from.y * to.w - from.w * to.y,
    y: from.w * to.x - from.x * to.w,
    w: from.x * to.y - from.y * to.x,
  }
}

// With positive weights, this is a point between `a` and `b`.
pub spec fn blend(of_a: Int, a: Triple, of_b: Int, b: Triple) -> Triple {
  opaque
  Triple { x: of_a * a.x + of_b * b.x, y: of_a * a.y + of_b * b.y, w: of_a * a.w + of_b * b.w }
}

pub proof fn drop_at_blend(plane: Triple, of_a: Int, a: Triple, of_b: Int, b: Triple) {
  claim plane.at(blend(of_a, a, of_b, b)) == of_a * plane.at(a) + of_b * plane.at(b)
  claim blend(of_a, a, of_b, b).w == of_a * a.w + of_b * b.w
}

pub proof fn turns_agree(a: Triple, b: Triple, c: Triple) {
  claim turn(a, b, c) == turn(b, c, a) == turn(c, a, b)
  claim turn(a, b, c) == -turn(b, a, c) == -turn(a, c, b)
  claim turn(a, b, c) == line_through(a, b).at(c)
  claim turn(a, b, a) == 0 and turn(a, b, b) == 0 and turn(a, a, c) == 0
}

// Cramer's rule: a plane's drops at three points decide its drop at a fourth.
pub proof fn cramer(plane: Triple, a: Triple, b: Triple, c: Triple, point: Triple) {
  claim turn(a, b, c) * plane.at(point)
    == turn(b, c, point) * plane.at(a)
      - turn(a, c, point) * plane.at(b)
      + turn(a, b, point) * plane.at(c)
}

pub proof fn same_point_same_sign(a: Triple, b: Triple, plane: Triple) {
  require is_same_point(a, b), a.w > 0, b.w > 0
  claim (plane.at(a) > 0) == (plane.at(b) > 0) and (plane.at(a) < 0) == (plane.at(b) < 0)

  prove plane.at(a) * b.w - plane.at(b) * a.w
    == plane.x * (a.x * b.w - b.x * a.w) + plane.y * (a.y * b.w - b.y * a.w)
}

pub proof fn line_tells_side(from: Triple, to: Triple, line: Triple, point: Triple) {
  require runs_along(from, to, line)
  claim line.at(from) == 0 and line.at(to) == 0
  claim if line.at(point) >= 0 { turn(from, to, point) >= 0 }

  cramer(line, from, to, line, point)
}

// A plane that is zero along a line drops on whichever side of it its slope points to.
pub proof fn slope_tells_side(from: Triple, to: Triple, plane: Triple, point: Triple) {
  spec slope = Triple { x: plane.x, y: plane.y, w: 0 }
  claim if from.w > 0 and plane.at(from) == 0 and plane.at(to) == 0 and turn(from, to, point) > 0 {
    (turn(from, to, slope) > 0) == (plane.at(point) > 0)
  }

  cramer(plane, from, to, slope, point)
  prove plane.at(slope) > 0 or (plane.x == 0 and plane.y == 0)
  prove if plane.x == 0 and plane.y == 0 and from.w > 0 and plane.at(from) == 0 {
    plane.at(point) == 0 and turn(from, to, slope) == 0
  }
}

// One point off the line is enough to tell which way it runs.
pub proof fn runs_by_witness(from: Triple, to: Triple, line: Triple, witness: Triple) {
  require line.at(from) == 0, line.at(to) == 0
  require line.at(witness) < 0, turn(from, to, witness) <= 0
  claim runs_along(from, to, line)

  prove line.at(line) > 0

  cramer(line, from, to, line, witness)
}

// A side that's in line with a point off its line has no length.
pub proof fn side_has_no_length(from: Triple, to: Triple, line: Triple, witness: Triple) {
  require line.at(from) == 0, line.at(to) == 0
  require line.at(witness) != 0, turn(from, to, witness) == 0
  claim is_same_point(from, to)

  spec east = Triple { x: 1, y: 0, w: 0 }
  spec north = Triple { x: 0, y: 1, w: 0 }

  // Then the side is in line with every direction.
  cramer(line, from, to, witness, east)
  cramer(line, from, to, witness, north)
  prove turn(from, to, east) == 0 and turn(from, to, north) == 0
}

// Seen from a point on a line, the directions to one side of it are in an order.
proof fn turns_add_up(line: Triple, a: Triple, b: Triple, c: Triple, point: Triple) {
  require line.at(point) == 0, line.at(a) > 0, line.at(b) > 0, line.at(c) > 0
  require turn(a, b, point) >= 0, turn(b, c, point) >= 0
  claim turn(a, c, point) >= 0
  claim if turn(a, b, point) > 0 or turn(b, c, point) > 0 { turn(a, c, point) > 0 }

  cramer(line, a, b, c, point)
}

// So a path that stays on that side, and only turns one way, never gets back to its start.
proof fn keeps_turning(corners: [Triple], line: Triple, point: Triple, count: Int) {
  require 0 <= count <= corners.size, surrounds(corners, point)
  require line.at(point) == 0, every corner in corners { line.at(corner) > 0 }
  claim turn(corners[0], corners[next(count - 1, corners.size)], point) >= 0
  claim if any i in 0..count { turn(corners[i], corners[next(i, corners.size)], point) > 0 } {
    turn(corners[0], corners[next(count - 1, corners.size)], point) > 0
  }

  decreases count

  if count > 0 {
    keeps_turning(corners, line, point, count - 1)
    turns_add_up(
      line,
      corners[0],
      corners[count - 1],
      corners[next(count - 1, corners.size)],
      point,
    )
  }
}

// Whether a polygon surrounds a point that isn't in line with all of its sides.
pub spec fn encloses(corners: [Triple], point: Triple) -> Bool {
  point.w > 0
    and surrounds(corners, point)
    and any i in 0..corners.size { turn(corners[i], corners[next(i, corners.size)], point) > 0 }
}

spec fn parallel_through(plane: Triple, point: Triple) -> Triple {
  blend(point.w, plane, -plane.at(point), Triple { x: 0, y: 0, w: 1 })
}

proof fn drop_of_parallel(plane: Triple, point: Triple, other: Triple) {
  claim parallel_through(plane, point).at(other)
    == point.w * plane.at(other) - plane.at(point) * other.w
}

proof fn enclosed_is_no_higher(corners: [Triple], plane: Triple, point: Triple) {
  require encloses(corners, point),
    every corner in corners { corner.w > 0 and plane.at(corner) >= 0 }
  claim plane.at(point) >= 0

  if plane.at(point) < 0 {
    spec line = parallel_through(plane, point)
    drop_of_parallel(plane, point, point)

    // All the corners would be to one side of the point, so they couldn't go around it.
    prove every corner in corners { line.at(corner) > 0 } by {
      drop_of_parallel(plane, point, corner)
    }

    keeps_turning(corners, line, point, corners.size)
    turns_agree(corners[0], corners[0], point)
  }
}

pub proof fn turn_at_blend(from: Triple, to: Triple, a: Triple, of_b: Int, b: Triple) {
  require of_b > 0, turn(from, to, a) >= 0, turn(from, to, b) >= 0
  claim turn(from, to, blend(1, a, of_b, b)) >= turn(from, to, a)

  prove turn(from, to, blend(1, a, of_b, b)) == turn(from, to, a) + of_b * turn(from, to, b)
}

// A plane that rises at none of a polygon's corners rises nowhere on it.
pub proof fn corners_decide(corners: [Triple], middle: Triple, plane: Triple, point: Triple) {
  require encloses(corners, middle), point.w > 0, surrounds(corners, point)
  require every corner in corners { corner.w > 0 and plane.at(corner) >= 0 }
  claim plane.at(point) >= 0

  // If it rose at the point, it would also rise a little way toward the middle.
  spec weight = plane.at(middle).abs() + 1
  spec near = blend(1, middle, weight, point)
  drop_at_blend(plane, 1, middle, weight, point)
  prove every i in 0..corners.size {
    turn(corners[i], corners[next(i, corners.size)], near)
      >= turn(corners[i], corners[next(i, corners.size)], middle)
  } by {
    turn_at_blend(corners[i], corners[next(i, corners.size)], middle, weight, point)
  }

  enclosed_is_no_higher(corners, plane, near)
}

pub spec fn with_positive_w(point: Triple) -> Triple {
  opaque
  if point.w < 0 { Triple { x: -point.x, y: -point.y, w: -point.w } } else { point }
}

// Where two lines that aren't parallel meet.
pub spec fn meeting(line: Triple, fence: Triple) -> Triple {
  opaque
  with_positive_w(line_through(line, fence))
}

// Whether a side has one end on each side of a fence.
pub spec fn straddles(from: Triple, to: Triple, line: Triple, fence: Triple) -> Bool {
  from.w > 0
    and to.w > 0
    and runs_along(from, to, line)
    and (fence.at(from) > 0 > fence.at(to) or fence.at(from) < 0 < fence.at(to))
}

proof fn lines_meet_once(line: Triple, fence: Triple, point: Triple, witness: Triple) {
  require point.w > 0, line.at(point) == 0, fence.at(point) == 0
  require line.at(line) > 0, line.at(witness) == 0, fence.at(witness) != 0
  claim meeting(line, fence).w > 0 and is_same_point(meeting(line, fence), point)

  spec raw = line_through(line, fence)
  prove raw.x * point.w - point.x * raw.w == line.y * fence.at(point) - fence.y * line.at(point)

  // The same goes for y.
  prove raw.y * point.w - point.y * raw.w == fence.x * line.at(point) - line.x * fence.at(point)
  prove is_same_point(raw, point)
  prove turn(witness, raw, line)
    == line.at(line) * fence.at(witness) - fence.at(line) * line.at(witness)
  prove turn(witness, raw, line) != 0
  prove raw.x != 0 or raw.y != 0 or raw.w != 0
  prove raw.w != 0
}

pub proof fn meeting_is_between(
  from: Triple,
  to: Triple,
  line: Triple,
  fence: Triple,
  plane: Triple,
) {
  require straddles(from, to, line, fence)
  claim meeting(line, fence).w > 0
  claim fence.at(meeting(line, fence)) == 0 and line.at(meeting(line, fence)) == 0
  claim if plane.at(from) >= 0 and plane.at(to) >= 0 { plane.at(meeting(line, fence)) >= 0 }

  spec of_from = fence.at(to).abs()
  spec of_to = fence.at(from).abs()
  spec between = blend(of_from, from, of_to, to)
  drop_at_blend(line, of_from, from, of_to, to)
  drop_at_blend(plane, of_from, from, of_to, to)

  // This point is on both lines, so it's where they meet.
  prove between.w > 0 and line.at(between) == 0 and fence.at(between) == 0
  lines_meet_once(line, fence, between, from)
  same_point_same_sign(meeting(line, fence), between, line)
}

pub proof fn both_parts_run_along(from: Triple, to: Triple, line: Triple, fence: Triple) {
  require straddles(from, to, line, fence)
  claim runs_along(from, meeting(line, fence), line) and runs_along(meeting(line, fence), to, line)

  meeting_is_between(from, to, line, fence, line_through(line, from))
  meeting_is_between(from, to, line, fence, line_through(to, line))
  turns_agree(line, from, from)
  turns_agree(line, from, to)
  turns_agree(line, from, meeting(line, fence))
  turns_agree(to, line, from)
  turns_agree(to, line, to)
  turns_agree(to, line, meeting(line, fence))
}

// From where a side leaves across a fence, the fence runs on to any point of it that's left of the
// side.
pub proof fn fence_runs_on(exit: Triple, to: Triple, line: Triple, fence: Triple, entry: Triple) {
  require runs_along(exit, to, line), fence.at(exit) == 0, fence.at(to) < 0
  require line.at(entry) >= 0, fence.at(entry) == 0
  claim runs_along(exit, entry, fence)

  line_tells_side(exit, to, line, entry)
  runs_by_witness(exit, entry, fence, to)
}

pub proof fn line_through_runs(from: Triple, to: Triple) {
  require from.w == 1, to.w == 1, from != to
  claim runs_along(from, to, line_through(from, to))
  claim every point: Triple { line_through(from, to).at(point) == turn(from, to, point) }

  spec line = line_through(from, to)
  prove line.x != 0 or line.y != 0
}

pub spec fn centroid(a: Triple, b: Triple, c: Triple) -> Triple {
  opaque
  Triple { x: a.x + b.x + c.x, y: a.y + b.y + c.y, w: a.w + b.w + c.w }
}

pub proof fn centroid_is_clear(a: Triple, b: Triple, c: Triple, line: Triple) {
  require turn(a, b, c) > 0, line.at(a) >= 0, line.at(b) >= 0, line.at(c) >= 0
  claim centroid(a, b, c).w == a.w + b.w + c.w and turn(a, b, centroid(a, b, c)) > 0
  claim if line.at(line) > 0 { line.at(centroid(a, b, c)) > 0 }

  prove turn(a, b, centroid(a, b, c)) == turn(a, b, c)
  prove line.at(centroid(a, b, c)) == line.at(a) + line.at(b) + line.at(c)

  cramer(line, a, b, c, line)
}

proof fn same_ends_same_turn(a: Triple, b: Triple, like_a: Triple, like_b: Triple, point: Triple) {
  require a.w > 0, b.w > 0, like_a.w > 0, like_b.w > 0
  require is_same_point(a, like_a), is_same_point(b, like_b)
  claim (turn(a, b, point) >= 0) == (turn(like_a, like_b, point) >= 0)

  same_point_same_sign(a, like_a, line_through(b, point))
  same_point_same_sign(b, like_b, line_through(point, like_a))
  turns_agree(b, point, like_a)
}

pub proof fn same_corners_surround(corners: [Triple], others: [Triple], point: Triple) {
  require corners.size == others.size
  require every i, corner in corners {
    corner.w > 0 and others[i].w > 0 and is_same_point(corner, others[i])
  }

  claim surrounds(corners, point) == surrounds(others, point)

  prove every i in 0..corners.size {
    (turn(corners[i], corners[next(i, corners.size)], point) >= 0)
      == (turn(others[i], others[next(i, corners.size)], point) >= 0)
  } by {
    spec j = next(i, corners.size)
    same_ends_same_turn(corners[i], corners[j], others[i], others[j], point)
  }
}

// Whether a point is in line with two others, and the way to it and on from it is the same.
pub spec fn splits(point: Triple, from: Triple, to: Triple) -> Bool {
  spec line = line_through(from, to)
  turn(from, to, point) == 0 and turn(from, point, line) > 0 and turn(point, to, line) > 0
}

// Both parts of a side that's split have the same points on their left as the whole side does.
proof fn parts_agree(point: Triple, from: Triple, to: Triple, at: Triple) {
  require splits(point, from, to)
  claim (turn(from, point, at) >= 0) == (turn(from, to, at) >= 0)
  claim (turn(point, to, at) >= 0) == (turn(from, to, at) >= 0)

  spec line = line_through(from, to)
  turns_agree(from, to, at)
  turns_agree(from, to, point)
  turns_agree(from, to, from)
  turns_agree(from, to, to)
  prove line.x != 0 or line.y != 0 or line.w != 0
  prove line.at(line) > 0
  cramer(line, from, point, line, at)
  cramer(line, point, to, line, at)
}

// So a polygon is the same with one more corner on its side `i`.
pub proof fn split_surrounds(corners: [Triple], more: [Triple], i: Int, at: Triple) {
  require 0 <= i < corners.size, more.size == corners.size + 1
  require splits(more[i + 1], corners[i], corners[next(i, corners.size)])
  require every j in 0..=i { more[j] == corners[j] }
  require every j in i + 1..corners.size { more[j + 1] == corners[j] }
  claim surrounds(more, at) == surrounds(corners, at)

  parts_agree(more[i + 1], corners[i], corners[next(i, corners.size)], at)
}
