// The 1 mm rule. Positions are written to the millimeter, and so are seldom exactly on a slanted
// side. What's that near to a side is taken to be on it.
import ./geometry { Plane, Point, Rectangle, area_of, clip }
import ./outline {
  Corner, Edge, Outline, Spot, Support, convex_hull, grains_per_micron, microns_per_meter,
}
import ./prop { Prop }
import ./slab { Load, Slab }
import ./work { Interval }

// In meters. The extra nanometer is for rounding, so that 1 mm itself is within reach.
const reach = 0.001 + 1e-9

fn is_near(edge: Edge, at: Point) -> Bool { (edge.nearest_to(at) - at).length() <= reach }

// Moves each corner that dents the outline by 1 mm or less onto the straight side. That side runs
// between corners that bulge, and they stay where they are, so dents can't add up.
pub fn without_dents(corners: [Corner]) -> List<Corner> {
  hull = Set.of(convex_hull(corners.map(corner => corner.at)))
  List.filled_by(corners.size, i => {
    at = corners[i].at
    if hull.size < 3 or hull.has(at) { return corners[i] }

    others = (corners[i..] + corners[..i]).map(corner => corner.at).filter(other => hull.has(other))
    side = Edge { from: others[others.size - 1], to: others[0], support: :free }
    Corner {
      ..corners[i],
      at: if is_near(side, at.point()) { side.spot_nearest_to(at) } else { at },
    }
  })
}

// The positions of the corners to do without. They're those within each run of free edges that
// bulges, but stays within 1 mm of the straight line from one supported edge to the next.
pub fn slight_bulges(corners: [Corner]) -> List<Int> {
  is_clockwise = area_of(corners.map(corner => corner.at.point())).total < 0.0
  var spare = List<Int>()
  for i, corner in corners {
    start = (i + 1) % corners.size
    if corner.support == :free or corners[start].support != :free { continue }

    var within = List<Int>(), end = (start + 1) % corners.size
    while corners[end].support == :free {
      within.push(end)
      end = (end + 1) % corners.size
    }

    // What bulges is on this line's left.
    (from, to) = if is_clockwise { (start, end) } else { (end, start) }
    line = Edge { from: corners[from].at, to: corners[to].at, support: :free }
    spots = within.map(each => corners[each].at)
    if spots.any(at => line.has_on_left(at)) and spots.all(at => is_near(line, at.point())) {
      spare.append(within)
    }
  }

  spare
}

// Returns none if the spot is over 1 mm off the slab.
fn on_slab(outline: Outline, at: Spot) -> Spot? {
  if outline.contains(at) { return at }

  edge = try outline.edges.min_by(each => (each.nearest_to(at.point()) - at.point()).length())
  if is_near(edge, at.point()) { edge.spot_nearest_to(at) } else { none }
}

// The load as it stands on the slab, or none if it reaches over 1 mm off it. A patch keeps its
// corners, since only its part that's on the slab ever counts.
pub fn ended_at_edges(outline: Outline, load: Load, corners: [Spot]) -> Load? {
  if corners.any(at => on_slab(outline, at) is none) { return none }

  match load {
    :uniform(_) | :patch(_, _) => load
    :point(force, at) => :point(force, try on_slab(outline, at))
    :line(per_meter, from, to) =>
      :line(per_meter, try on_slab(outline, from), try on_slab(outline, to))
  }
}

// The same for a column or a wall.
pub fn prop_on_slab(outline: Outline, prop: Prop) -> Prop? {
  if prop.corners().any(at => on_slab(outline, at) is none) { return none }

  match prop {
    :point_column(at) => :point_column(try on_slab(outline, at))
    :wall(from, to) => :wall(try on_slab(outline, from), try on_slab(outline, to))

    // It stays a rectangle, so a corner may still be a hair past a slanted side.
    :cast_column(low, high) => {
      part = outline.part_of(prop.footprint())
      if part.is_empty() { return Prop.cast_column(low, low) }

      Rectangle { low: start, high: end } = Rectangle.around(part)
      :cast_column(
        Spot { x: max(low.x, micron_below(start.x)), y: max(low.y, micron_below(start.y)) },
        Spot { x: min(high.x, -micron_below(-end.x)), y: min(high.y, -micron_below(-end.y)) },
      )
    }
  }
}

// In grains. What's only below a whole micron by rounding counts as on it.
fn micron_below(meters: F64) -> Int {
  microns = (meters * microns_per_meter + 1e-3).floor().to_int() else panic("a place isn't finite")
  microns * grains_per_micron
}

// Makes each wall that's wholly within 1 mm of a side part of the outline, and then leaves out each
// point column that's that near to a supported edge. Returns the outline and the props that remain.
pub fn with_props_joined(outline: Outline, props: [Prop]) -> (Outline, List<Prop>) {
  sides = outline.sides()
  stretches = props.filter_map(prop => stretch_beside(sides, prop))
  joined = if stretches.is_empty() {
    outline
  } else {
    Outline(outline.edges.flat_map(edge => corners_along(edge, stretches))) catch _ {
      panic("corners along its sides spoiled an outline")
    }
  }

  (
    joined,
    props.filter(prop => match prop {
      :point_column(at) => not joined.walls().any(wall => is_near(wall, at.point()))
      :cast_column(_, _) => true
      :wall(_, _) => stretch_beside(sides, prop) is none
    }),
  )
}

// The stretch of a side that a wall joins, if it does. It runs the way that the side does.
fn stretch_beside(sides: [Edge], prop: Prop) -> Edge? {
  :wall(from, to) = prop else return none
  stretches = sides
    .filter(side => is_near(side, from.point()) and is_near(side, to.point()))
    .map(side => {
      ends =
        [side.spot_nearest_to(from), side.spot_nearest_to(to)].sorted_by(end => side.rank_of(end))
      Edge { from: ends[0], to: ends[1], support: :simple }
    })

  // Only a tiny wall in a corner is near two.
  stretches.max_by(stretch => stretch.length())
}

// An edge's first corner, and one more wherever the stretches change its support.
fn corners_along(edge: Edge, stretches: [Edge]) -> List<Corner> {
  beside = stretches.filter(stretch => edge.support == :free and edge.is_in_line_with(stretch))
  ends = beside
    .flat_map(stretch => [stretch.from, stretch.to])
    .filter(end => 0 < edge.rank_of(end) < edge.rank_of(edge.to))
  var corners = List<Corner>()
  for at in (ends + [edge.from]).sorted_by(end => edge.rank_of(end)) {
    is_walled =
      beside.any(each => edge.rank_of(each.from) <= edge.rank_of(at) < edge.rank_of(each.to))
    support: Support = if is_walled { :simple } else { edge.support }
    if corners.last()?.support != support { corners.push(Corner { at, support }) }
  }

  corners
}

// Whether an edge is fixed, or a column is cast in.
fn is_clamped(outline: Outline, props: [Prop]) -> Bool {
  outline.edges.any(edge => edge.support == :fixed) or props.any(prop => prop is :cast_column(_, _))
}

// The sides of the smallest convex shape around the supports. There are only two if that's a line,
// and none if it's a point.
fn around_supports(outline: Outline, props: [Prop]) -> List<Edge> {
  ends = outline.walls().flat_map(wall => [wall.from, wall.to])
  hull = convex_hull(ends + props.flat_map(prop => prop.corners()))
  List
    .filled_by(hull.size, i => Edge {
      from: hull[i],
      to: hull[(i + 1) % hull.size],
      support: :free,
    })
    .filter(side => side.from != side.to)
}

// Whether the slab could turn about all of its supports at once, since they're within 1 mm of one
// line, and none is fixed or cast in.
pub fn would_tip(outline: Outline, props: [Prop]) -> Bool {
  if is_clamped(outline, props) { return false }

  // The narrowest strip that holds them runs along one of these sides.
  sides = around_supports(outline, props)
  places = sides.map(side => side.from.point())
  sides.size < 3 or sides.any(side => side.clearance(places) <= 2.0 * reach)
}

// Whether the slab would tip over if it merely rested on its supports, since the center of its
// loads is over 1 mm outside them, and none is fixed or cast in.
pub fn is_off_balance(slab: Slab) -> Bool {
  if is_clamped(slab.outline, slab.props) { return false }

  (sides, center) = (around_supports(slab.outline, slab.props), slab.resultant().center())
  is_inside = sides.size >= 3 and sides.all(side => side.inward().drop_at(center) >= 0.0)
  not (is_inside or sides.any(side => is_near(side, center)))
}

// A load that's wholly within 1 mm of supports goes straight into them.
pub fn stands_on_supports(outline: Outline, props: [Prop], load: Load) -> Bool {
  edges = outline.edges.filter(edge => edge.is_supported())
  match load {
    :uniform(_) => is_on_columns(outline.corners(), props)
    :patch(_, area) => is_on_columns(outline.part_of(area.corners()), props)
    :point(_, at) => edges.any(edge => is_near(edge, at.point()))
      or props.any(prop => prop.distance_to(at.point()) <= reach)
    :line(_, from, to) => are_whole(
      edges.flat_map(edge => parts_near(edge, from.point(), to.point()))
        + props.flat_map(prop => parts_on(prop, from.point(), to.point()))
    )
  }
}

// Whether nothing is left of a convex polygon, once the cast-in columns are taken from it.
fn is_on_columns(corners: [Point], props: [Prop]) -> Bool {
  var left: List<List<Point>> = [copy corners]
  for prop in props {
    if prop is not :cast_column(_, _) { continue }
    fences = Rectangle.around(prop.footprint()).grown(reach).fences()
    left = left.flat_map(part => parts_outside(part, fences))
  }

  left.is_empty()
}

// The parts of a convex polygon where some fence is negative.
fn parts_outside(corners: [Point], fences: [Plane]) -> List<List<Point>> {
  var parts = List<List<Point>>(), rest = copy corners
  for fence in fences {
    beyond = clip(rest, fence.times(-1.0))
    if area_of(beyond).total > 0.0 { parts.push(beyond) }
    rest = clip(rest, fence)
  }

  if rest.is_empty() { [copy corners] } else { parts }
}

// The parts of a line that are on a prop, or within reach of it.
fn parts_on(prop: Prop, from: Point, to: Point) -> List<Interval> {
  if prop is :point_column(at) { return [part_around(at.point(), from, to) else return []] }

  near = prop.faces().flat_map(face => parts_near(face, from, to))
  if prop is :wall(_, _) { return near }
  near + [Interval.within(Rectangle.around(prop.footprint()).fences(), from, to)]
}

// The parts of a line that are within reach beside an edge, and around each of its ends.
fn parts_near(edge: Edge, from: Point, to: Point) -> List<Interval> {
  (start, end, inward) = (edge.from.point(), edge.to.point(), edge.inward())
  fences = [
    Plane.level(reach).plus(inward),
    Plane.level(reach).minus(inward),
    Plane.through(start, 0.0, end - start),
    Plane.through(end, 0.0, start - end),
  ]

  [Interval.within(fences, from, to)]
    + [start, end].filter_map(center => part_around(center, from, to))
}

fn part_around(center: Point, from: Point, to: Point) -> Interval? {
  span = to - from
  nearest = (center - from).dot(span) / span.length_squared()
  gap = (from + span * nearest - center).length()
  if gap > reach { return none }

  half = (reach.powi(2) - gap.powi(2)).sqrt() / span.length()
  Interval { start: nearest - half, end: nearest + half }
}

// Whether the parts leave none of their line out.
fn are_whole(parts: [Interval]) -> Bool {
  var covered = 0.0
  for part in parts.sorted_by(each => each.start) {
    if part.start <= covered { covered = max(covered, part.end) }
  }

  covered >= 1.0
}
