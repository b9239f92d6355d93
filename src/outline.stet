// A slab's convex outline, and the support along each of its edges.
import ./geometry { Plane, Point, clip, point }
import ./ideal { Triple, next, turn }

pub const microns_per_meter = 1e6

// The engineer gives positions in microns, but a slanted side may pass through none between its
// ends. It does pass through this many grains, so a corner or a load can be put exactly on it.
pub const grains_per_micron = 1_048_576
pub const grains_per_meter = microns_per_meter * F64(grains_per_micron)

// Within 10 km of the origin, a float still resolves a millionth of a micron.
const greatest_grains = 10_000_000_000 * grains_per_micron
pub type Grains = Int where -greatest_grains <= it <= greatest_grains

// A position that the engineer gave. It's in whole grains, so that questions such as "is this on
// the edge?" have exact answers.
pub data Spot { x: Grains, y: Grains }

pub spec fn Spot.ideal(self) -> Triple { Triple { x: @x, y: @y, w: 1 } }

pub fn Spot.point(self) -> Point {
  point(F64(@x) / grains_per_meter, F64(@y) / grains_per_meter)
}

// Positive if `at` is to the left of the line from `from` to `to`, and zero if it's on that line.
fn leftness(from: Spot, to: Spot, at: Spot) -> i128 {
  claim result == turn(from.ideal(), to.ideal(), at.ideal())

  i128(to.x - from.x) * i128(at.y - from.y) - i128(to.y - from.y) * i128(at.x - from.x)
}

pub type Support = free | simple | fixed

// `support` is that of the edge from this corner to the next.
pub data Corner { at: Spot, support: Support }

// The slab lies to the left of each of its edges.
pub data Edge { from: Spot, to: Spot, support: Support }

// Positive on the slab's side of this edge's line, and zero on that line.
pub spec fn Edge.inset(self, at: Triple) -> Int { turn(@from.ideal(), @to.ideal(), at) }

// Whether a point is on this edge, between its ends.
pub spec fn Edge.passes_through(self, at: Triple) -> Bool {
  at.w > 0
    and @inset(at) == 0
    and min(@from.x, @to.x) * at.w <= at.x <= max(@from.x, @to.x) * at.w
    and min(@from.y, @to.y) * at.w <= at.y <= max(@from.y, @to.y) * at.w
}

pub fn Edge.is_supported(self) -> Bool { @support != :free }

pub fn Edge.length(self) -> F64 { (@to.point() - @from.point()).length() }

spec fn Edge.passes_by(self, other: Edge) -> Bool {
  @inset(other.from.ideal()) != 0 or @inset(other.to.ideal()) != 0
}

proof fn flipped_passes_by(edge: Edge, other: Edge) {
  claim edge.flipped().passes_by(other.flipped()) == edge.passes_by(other)
}

fn Edge.flipped(self) -> Edge { Edge { ..self, from: @to, to: @from } }

pub fn Edge.is_in_line_with(self, other: Edge) -> Bool {
  claim result == not @passes_by(other)

  leftness(@from, @to, other.from) == 0 and leftness(@from, @to, other.to) == 0
}

// The plane whose drop is the distance inward from this edge.
pub fn Edge.inward(self) -> Plane {
  along = point(F64(@to.x - @from.x), F64(@to.y - @from.y))
  Plane.through(@from.point(), 0.0, along.perpendicular() * (1.0 / along.length()))
}

// How far inward from this edge's line the furthest of the points is.
pub fn Edge.clearance(self, points: [Point]) -> F64 {
  inward = @inward()
  var furthest = 0.0
  for at in points { furthest = max(furthest, inward.drop_at(at)) }
  furthest
}

// How far along the edge a point is: 0 beside its start, and 1 beside its end.
pub fn Edge.progress(self, at: Point) -> F64 {
  along = @to.point() - @from.point()
  (at - @from.point()).dot(along) / along.length_squared()
}

// This puts spots in their exact order along the edge. It's 0 beside its start.
pub fn Edge.rank_of(self, at: Spot) -> i128 {
  i128(@to.x - @from.x) * i128(at.x - @from.x) + i128(@to.y - @from.y) * i128(at.y - @from.y)
}

pub fn Edge.nearest_to(self, at: Point) -> Point {
  @from.point().mix(@to.point(), @progress(at).clamp(0.0, 1.0))
}

// A spot that's exactly on this edge, and within a millionth of a side's length of the nearest
// point.
pub fn Edge.spot_nearest_to(self, at: Spot) -> Spot {
  steps = (@to.x - @from.x).gcd(@to.y - @from.y)
  (run, rise) = (i128((@to.x - @from.x) / steps), i128((@to.y - @from.y) / steps))
  (along, stride) = (run * (at.x - @from.x) + rise * (at.y - @from.y), run * run + rise * rise)
  step = ((2 * along + stride) / (2 * stride)).clamp(0, steps)
  Spot { x: @from.x + Int(run * step), y: @from.y + Int(rise * step) }
}

pub fn Edge.has_on_left(self, at: Spot) -> Bool { leftness(@from, @to, at) > 0 }

// `corner` is a position in the list that was given.
pub type OutlineError = too_few_corners | no_area | repeated(corner: Int) | not_convex(corner: Int)

// Whether each edge has some length, and ends where the next one starts.
pub spec fn is_ring(edges: [Edge]) -> Bool {
  every i, edge in edges {
    edge.from != edge.to and edge.to == edges[next(i, edges.size)].from
  }
}

proof fn ring_turns_around(ring: [Edge], turned: [Edge]) {
  require is_ring(ring), turned.size == ring.size
  require every i, edge in turned { edge == ring[ring.size - 1 - i].flipped() }
  claim is_ring(turned)
}

// The edges run counterclockwise.
pub type Outline { pub readonly edges: List<Edge> }
  claim @edges.size >= 3 and is_ring(@edges)

  // It's convex, and has some area.
  claim every edge in @edges {
    every other in @edges { edge.inset(other.from.ideal()) >= 0 }
  }
  claim any edge in @edges {
    any other in @edges {
      edge.inset(other.from.ideal()) > 0 or edge.inset(other.to.ideal()) > 0
    }
  }

// Whether a point is in the slab or on its outline.
pub spec fn Outline.covers(self, at: Triple) -> Bool {
  every edge in @edges { edge.inset(at) >= 0 }
}

// The corners may run either way around, and may lie along a side, where its support changes.
pub fn Outline.new(corners: [Corner]) -> Outline {
  if corners.size < 3 { fail OutlineError.too_few_corners }

  var edges = List<Edge>()
  for i, corner in corners {
    invariant edges.size == i
    invariant every j, edge in edges {
      edge.from == corners[j].at and edge.to == corners[next(j, corners.size)].at
    }

    if corners[..i].any(earlier => earlier.at == corner.at) { fail OutlineError.repeated(i) }
    to = corners[(i + 1) % corners.size].at
    edges.push(Edge { from: corner.at, to, support: corner.support })
  }

  if edges.all(edge => edge.is_in_line_with(edges[0])) { fail OutlineError.no_area }

  spec given = edges
  prove is_ring(given)
  spec off_line = edges.find_where(edge => edge.passes_by(edges[0])) else 0
  prove given[off_line].passes_by(given[0])
  is_clockwise = edges.sum(edge => leftness(edge.from, edge.to, corners[0].at)) < 0
  if is_clockwise { edges = edges.map(edge => edge.flipped()) }

  prove edges[off_line].passes_by(edges[0]) by { flipped_passes_by(given[off_line], given[0]) }

  // A dent is looked for first, so that the corner that's blamed is the one at fault.
  for i, edge in edges {
    if edge.excludes(corners[(i + 2) % corners.size].at) {
      fail OutlineError.not_convex((i + 1) % corners.size)
    }
  }

  // A star turns the same way at every corner, and is only caught here.
  for i, edge in edges {
    if corners.any(corner => edge.excludes(corner.at)) { fail OutlineError.not_convex(i) }
  }

  prove every edge in edges {
    every other in edges {
      edge.inset(other.from.ideal()) >= 0 and edge.inset(other.to.ideal()) >= 0
    }
  }

  spec (base, apex) = (edges[off_line], edges[0])
  prove base.inset(apex.from.ideal()) > 0 or base.inset(apex.to.ideal()) > 0

  if is_clockwise { edges.reverse() }
  prove if is_clockwise { is_ring(edges) } by { ring_turns_around(given, edges) }
  prove edges.has(base) and edges.has(apex)
  Outline { edges }
}

fn Edge.excludes(self, at: Spot) -> Bool { leftness(@from, @to, at) < 0 }

// A spot on an edge counts as contained.
pub fn Outline.contains(self, at: Spot) -> Bool { not @edges.any(edge => edge.excludes(at)) }

pub fn Outline.corners(self) -> List<Point> { @edges.map(edge => edge.from.point()) }

// The part of a convex polygon that's on the slab.
pub fn Outline.part_of(self, corners: [Point]) -> List<Point> {
  var part = copy corners
  for edge in @edges {
    // One that only touches an edge isn't cut, whatever rounding says.
    inward = edge.inward()
    if part.any(at => inward.drop_at(at) < -1e-9) { part = clip(part, inward) }
  }

  part
}

// The supported edges, with those that continue one another in a straight line joined into one.
pub fn Outline.walls(self) -> List<Edge> { joined(@edges.filter(edge => edge.is_supported())) }

// The same for all the edges. A side's support is only that of its first edge.
pub fn Outline.sides(self) -> List<Edge> { joined(@edges) }

fn joined(edges: [Edge]) -> List<Edge> {
  var lines = List<Edge>()
  for edge in edges {
    if lines.last() is some(last) and edge.continues(last) {
      lines[lines.size - 1].to = edge.to
    } else {
      lines.push(edge)
    }
  }

  if lines.last() is some(last) and lines[0].continues(last) {
    lines[0].from = last.from
    _ = lines.pop()
  }

  lines
}

fn Edge.continues(self, before: Edge) -> Bool { before.to == @from and @is_in_line_with(before) }

// The spots that a string around them all would bend at, counterclockwise.
pub fn convex_hull(spots: [Spot]) -> List<Spot> {
  in_order = spots.sorted_by(spot => (spot.x, spot.y))
  Set.of(left_turns(in_order) + left_turns(in_order.reversed())).keys()
}

fn left_turns(spots: [Spot]) -> List<Spot> {
  var path = List<Spot>()
  for spot in spots {
    while path is [.., from, to] and not Edge { from, to, support: :free }.has_on_left(spot) {
      _ = path.pop()
    }

    path.push(spot)
  }

  path
}
