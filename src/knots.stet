// The places between which a net's hinges may run.
import ./geometry { Point, Rectangle, area_of, point }
import ./outline { Edge, Outline, Support }
import ./prop { Prop }
import ./work { Interval }
import ./zone { Zone }

// As fractions of the grid's spacing: a place that's asked for is left out if it's this near to
// another knot, and the grid's own give way sooner.
const least_gap = 0.02
const least_grid_gap = 0.3

// A prop's own knots give way only if they're all but in the same place.
const least_prop_gap = 0.001

// A free edge may cut across corners that are within this fraction of the slab's mean radius.
const greatest_shortcut = 0.01

// The first knots run counterclockwise around the outline, and `rim` has the edge that leads on
// from each of those. The rest are inside. No hinge reaches one that's outside the zone.
pub data Knots {
  corners: List<Point>,
  places: List<Point>,
  rim: List<Edge>,
  zone: Zone,

  // The props that reach into the zone. What's within `hair` of one is on it.
  props: List<Prop>,
  hair: F64,
}

pub fn Knots.is_in_play(self, knot: Int) -> Bool { @zone.has(@places[knot]) }

pub fn Knots.is_on_a_prop(self, at: Point) -> Bool {
  @props.any(prop => prop.distance_to(at) <= @hair)
}

pub fn Knots.after(self, knot: Int) -> Int { (knot + 1) % @rim.size }

pub fn Knots.support(self, knot: Int) -> Support { @rim[knot].support }

// Whether the line between two knots runs along the outline.
pub fn Knots.share_a_side(self, a: Int, b: Int) -> Bool {
  if max(a, b) >= @rim.size { return false }
  @edges_at(a).any(edge => @edges_at(b).any(other => edge.is_in_line_with(other)))
}

// They differ only at a corner.
fn Knots.edges_at(self, knot: Int) -> [Edge; 2] {
  edge = @rim[knot]
  is_corner = @places[knot] == edge.from.point()
  [edge, if is_corner { @rim[(knot + @rim.size - 1) % @rim.size] } else { edge }]
}

// Whether a hinge between two knots would cross a wall or a column, which can't bend.
pub fn Knots.is_blocked(self, a: Int, b: Int, prop: Prop) -> Bool {
  (from, to) = (@places[a], @places[b])
  match prop {
    :point_column(_) => false
    :wall(start, end) => @are_parted(from, to, start.point(), end.point())
      and @are_parted(start.point(), end.point(), from, to)
    :cast_column(low, high) => {
      core = Rectangle { low: low.point(), high: high.point() }.grown(-@hair)
      part = Interval.within(core.fences(), from, to)
      part.start < part.end
    }
  }
}

// Whether two places are clearly on opposite sides of a line.
fn Knots.are_parted(self, a: Point, b: Point, from: Point, to: Point) -> Bool {
  (left, right) = ((to - from).cross(a - from), (to - from).cross(b - from))
  left * right < 0.0 and min(left.abs(), right.abs()) > @hair * (to - from).length()
}

// There's a knot at each main corner and each of the `wanted` places, among a grid of about
// `count`.
pub fn Knots.new(outline: Outline, count: Int, wanted: [Point]) -> Knots {
  Knots.within(Zone.whole(outline), outline, [], count, wanted)
}

// The same, with more around each prop.
pub fn Knots.within(
  zone: Zone,
  outline: Outline,
  all_props: [Prop],
  count: Int,
  wanted: [Point],
) -> Knots {
  props = all_props.filter(prop => zone.meets(prop))
  (spacing, edges) = (spacing_for(zone, count), main_edges(outline, all_props))
  hair = least_prop_gap * spacing
  pins = props.flat_map(prop => corners_of(prop, props, outline)).filter(at => zone.has(at))
  asked =
    (wanted + if zone.fences.is_empty() { [] } else { zone.corners }).filter(at => zone.has(at))
  var places = List<Point>(), rim = List<Edge>()
  for edge in edges {
    for at in along(edge, zone, spacing, pins, asked) {
      places.push(at)
      rim.push(edge)
    }
  }

  faces = props.flat_map(prop => if prop is :wall(_, _) { [prop.faces()[0]] } else { prop.faces() })
  for at in pins + faces.flat_map(face => along(face, zone, spacing, pins, asked)) {
    if zone.has(at) and is_inside(edges, at, hair) { add_if_clear(edit places, at, hair) }
  }

  for (more, gap) in [(asked, least_gap), (grid(outline, zone, spacing), least_grid_gap)] {
    for at in more {
      if zone.has(at)
          and is_inside(edges, at, gap * spacing)
          and props.all(prop => prop.distance_to(at) > gap * spacing) {
        add_if_clear(edit places, at, gap * spacing)
      }
    }
  }

  Knots {
    corners: edges.map(edge => edge.from.point()),
    places,
    rim,
    zone,
    props,
    hair: 2.0 * hair,
  }
}

fn is_inside(edges: [Edge], at: Point, gap: F64) -> Bool {
  edges.all(edge => edge.inward().drop_at(at) > gap)
}

// The corners of a prop's part that's on the slab, and wherever its faces cross those of others.
fn corners_of(prop: Prop, props: [Prop], outline: Outline) -> List<Point> {
  var corners = outline.part_of(prop.footprint())
  for face in prop.faces() {
    for other in props.flat_map(each => each.faces()) {
      (from, to) = (other.from.point(), other.to.point())
      (here, there) = (face.inward().drop_at(from), face.inward().drop_at(to))
      crossing = from.mix(to, here / (here - there))
      if here < 0.0 < there
          and 0.0 < face.progress(crossing) < 1.0
          and not face.is_in_line_with(other) {
        corners.push(crossing)
      }
    }
  }

  corners
}

// A net takes a time that grows as the cube of its knots, so a corner that hardly matters gets
// none.
pub fn main_edges(outline: Outline, props: [Prop] = []) -> List<Edge> {
  radius = 2.0 * area_of(outline.corners()).total / outline.edges.sum(edge => edge.length())
  var edges = List<Edge>(), skipped = List<Point>()
  for edge in outline.edges {
    skipped.push(edge.from.point())
    if edit edges.last() is some(last) and last.support == edge.support {
      outward = Edge { ..last, from: edge.to, to: last.from }
      is_free_curve = not edge.is_supported()
        and outward.clearance(skipped) <= greatest_shortcut * radius
        and props.all(prop => not prop.corners().any(corner => outward.has_on_left(corner)))
      if is_free_curve or edge.is_in_line_with(last) {
        last.to = edge.to
        continue
      }
    }

    edges.push(edge)
    skipped.clear()
  }

  edges
}

// By Pick's theorem, the knots number the squares within, and half the steps around.
fn spacing_for(zone: Zone, count: Int) -> F64 {
  (area, half_way) = (zone.area(), zone.perimeter() / 2.0)
  (half_way + (half_way.powi(2) + 4.0 * area * F64(count)).sqrt()) / (2.0 * F64(count))
}

fn add_if_clear(edit places: List<Point>, at: Point, gap: F64) {
  if places.all(other => (other - at).length() > gap) { places.push(at) }
}

// The fractions at which a length is divided into steps of about `spacing`, and at least `fewest`.
fn divisions(length: F64, spacing: F64, fewest: Int) -> List<F64> {
  steps = max((length / spacing).round().to_int() else panic("a slab has no size"), fewest)
  List.filled_by(steps - 1, i => F64(i + 1) / F64(steps))
}

// These are in order, from the edge's start to short of its end.
fn along(edge: Edge, zone: Zone, spacing: F64, pins: [Point], wanted: [Point]) -> List<Point> {
  (from, to) = (edge.from.point(), edge.to.point())
  var places: List<Point> = [to, from]
  for (more, gap) in [(pins, least_prop_gap * spacing), (wanted, least_gap * spacing)] {
    for at in more {
      if (edge.nearest_to(at) - at).length() <= gap {
        add_if_clear(edit places, edge.nearest_to(at), gap)
      }
    }
  }

  Interval { start, end } = zone.part_of(from, to)
  if start < end {
    for fraction in [0.0, 1.0] + divisions(edge.length() * (end - start), spacing, 1) {
      add_if_clear(
        edit places,
        from.mix(to, start + fraction * (end - start)),
        least_grid_gap * spacing,
      )
    }
  }

  places[1..].sorted_by(at => edge.progress(at))
}

// Its rows run along the longest edge. Some of it may be off the slab.
fn grid(outline: Outline, zone: Zone, spacing: F64) -> List<Point> {
  longest = outline.edges.max_by(edge => edge.length()) else panic("an outline has edges")
  inward = longest.inward().slope
  onward = -inward.perpendicular()
  bounds = Rectangle.around(zone.corners.map(at => point(at.dot(onward), at.dot(inward))))
  divisions(bounds.extent().y, spacing, 2).flat_map(row => {
    divisions(bounds.extent().x, spacing, 2).map(column => {
      at = bounds.low + bounds.extent().times(point(column, row))
      onward * at.x + inward * at.y
    })
  })
}
