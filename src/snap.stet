// The 1 mm rule. Positions are written to the millimeter, and so are seldom exactly on a slanted
// side. What's that near to a side is taken to be on it.
import ./geometry { Plane, Point, Rectangle }
import ./outline { Corner, Edge, Outline, Spot, grains_per_micron, microns_per_meter }
import ./prop { Prop }
import ./slab { Load }
import ./work { Interval }

// In meters. The extra nanometer is for rounding, so that 1 mm itself is within reach.
const reach = 0.001 + 1e-9

fn is_near(edge: Edge, at: Point) -> Bool { (edge.nearest_to(at) - at).length() <= reach }

// Moves each corner that dents the outline by 1 mm or less onto the straight side. That side runs
// between corners that bulge, and they stay where they are, so dents can't add up.
pub fn without_dents(corners: [Corner]) -> List<Corner> {
  hull = convex_hull(corners.map(corner => corner.at))
  List.filled_by(corners.size, i => {
    at = corners[i].at
    if hull.size < 3 or hull.has(at) { return corners[i] }

    others = (corners[i..] + corners[..i]).map(corner => corner.at).filter(other => hull.has(other))
    side = Edge { from: others[others.size - 1], to: others[0], support: :free }
    Corner {
      ..corners[i],
      at: if is_near(side, at.point()) { side.spot_nearest_to(at) } else { at },
    }
  })
}

// The spots that a string around them all would bend at.
fn convex_hull(spots: [Spot]) -> Set<Spot> {
  in_order = spots.sorted_by(spot => (spot.x, spot.y))
  Set.of(left_turns(in_order) + left_turns(in_order.reversed()))
}

fn left_turns(spots: [Spot]) -> List<Spot> {
  var path = List<Spot>()
  for spot in spots {
    while path is [.., from, to] and not Edge { from, to, support: :free }.has_on_left(spot) {
      _ = path.pop()
    }

    path.push(spot)
  }

  path
}

// Returns none if the spot is over 1 mm off the slab.
fn on_slab(outline: Outline, at: Spot) -> Spot? {
  if outline.contains(at) { return at }

  edge = try outline.edges.min_by(each => (each.nearest_to(at.point()) - at.point()).length())
  if is_near(edge, at.point()) { edge.spot_nearest_to(at) } else { none }
}

// The load as it stands on the slab, or none if it reaches over 1 mm off it. A patch keeps its
// corners, since only its part that's on the slab ever counts.
pub fn ended_at_edges(outline: Outline, load: Load, corners: [Spot]) -> Load? {
  if corners.any(at => on_slab(outline, at) is none) { return none }

  match load {
    :uniform(_) | :patch(_, _) => load
    :point(force, at) => :point(force, try on_slab(outline, at))
    :line(per_meter, from, to) =>
      :line(per_meter, try on_slab(outline, from), try on_slab(outline, to))
  }
}

// The same for a column or a wall.
pub fn prop_on_slab(outline: Outline, prop: Prop) -> Prop? {
  if prop.corners().any(at => on_slab(outline, at) is none) { return none }

  match prop {
    :point_column(at) => :point_column(try on_slab(outline, at))
    :wall(from, to) => :wall(try on_slab(outline, from), try on_slab(outline, to))

    // It stays a rectangle, so a corner may still be a hair past a slanted side.
    :cast_column(low, high) => {
      part = outline.part_of(prop.footprint())
      if part.is_empty() { return Prop.cast_column(low, low) }

      Rectangle { low: start, high: end } = Rectangle.around(part)
      :cast_column(
        Spot { x: max(low.x, micron_below(start.x)), y: max(low.y, micron_below(start.y)) },
        Spot { x: min(high.x, -micron_below(-end.x)), y: min(high.y, -micron_below(-end.y)) },
      )
    }
  }
}

// In grains. What's only below a whole micron by rounding counts as on it.
fn micron_below(meters: F64) -> Int {
  microns = (meters * microns_per_meter + 1e-3).floor().to_int() else panic("a place isn't finite")
  microns * grains_per_micron
}

// A load that's wholly within 1 mm of supports goes straight into them.
pub fn stands_on_supports(outline: Outline, load: Load) -> Bool {
  supports = outline.edges.filter(edge => edge.is_supported())
  match load {
    :uniform(_) | :patch(_, _) => false
    :point(_, at) => supports.any(edge => is_near(edge, at.point()))
    :line(_, from, to) =>
      are_whole(supports.flat_map(edge => parts_near(edge, from.point(), to.point())))
  }
}

// The parts of a line that are within reach beside an edge, and around each of its ends.
fn parts_near(edge: Edge, from: Point, to: Point) -> List<Interval> {
  (start, end, inward) = (edge.from.point(), edge.to.point(), edge.inward())
  var beside = Interval { start: 0.0, end: 1.0 }
  for fence in [
    Plane.level(reach).plus(inward),
    Plane.level(reach).minus(inward),
    Plane.through(start, 0.0, end - start),
    Plane.through(end, 0.0, start - end),
  ] {
    beside = beside.where_positive(fence.drop_at(from), fence.drop_at(to))
  }

  [beside] + [start, end].filter_map(center => part_around(center, from, to))
}

fn part_around(center: Point, from: Point, to: Point) -> Interval? {
  span = to - from
  nearest = (center - from).dot(span) / span.length_squared()
  gap = (from + span * nearest - center).length()
  if gap > reach { return none }

  half = (reach.powi(2) - gap.powi(2)).sqrt() / span.length()
  Interval { start: nearest - half, end: nearest + half }
}

// Whether the parts leave none of their line out.
fn are_whole(parts: [Interval]) -> Bool {
  var covered = 0.0
  for part in parts.sorted_by(each => each.start) {
    if part.start <= covered { covered = max(covered, part.end) }
  }

  covered >= 1.0
}
