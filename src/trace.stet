// Finds a relief that has the shape of some facets. The relief can then be adjusted, and built
// exactly, though the facets only fit together to within rounding.
import ./geometry { Plane, Point, area_of, clip, mean_of, point }
import ./outline { Edge, Spot, convex_hull }
import ./prop { Prop }
import ./relief { Dish, Relief }
import ./sketch { Tilt }
import ./slab { Slab }
import ./work { Facet, greatest_drop }

// A plane that's only there to hold a support is this many times steeper than any panel, so that
// the slab doesn't follow it.
const guard_steepness = 3.0

// Every dish cuts all the others, so the time to build a relief exactly grows at least as its
// dishes times their planes. This many take up to half a second.
const greatest_intricacy = 2000

// On props, a dish only cuts what it changes.
const greatest_intricacy_on_props = 15_000

// What's still to be traced is seldom in over 1,000 parts. This many take a few megabytes.
const most_parts = 20_000

// The facets have to cover the slab. Drops that differ by less than the fraction `blur` of the
// greatest are taken to be the same. Returns none if that blurs them too much to follow, or leaves
// them too intricate.
pub fn traced(slab: Slab, facets: [Facet], blur: F64) -> Relief? {
  limit = if slab.props.is_empty() { greatest_intricacy } else { greatest_intricacy_on_props }
  var tracing = Tracing(slab, facets, blur)
  var dishes = List<Dish>(), missed = copy tracing.facets
  while missed.find_max_by(facet => area_of(facet.corners).total) is some(largest) {
    dish = try tracing.dish_at(mean_of(missed[largest].corners), missed[largest].panel)
    if dishes.has(dish) { return none }

    missed = try tracing.missed_by(dish, missed)
    dishes.push(dish)
    if dishes.size * dishes.sum(each => each.size) > limit { return none }
  }

  for edge in copy tracing.supports {
    if not dishes.any(dish => dish.all(i => tracing.holds_down(i, [edge.from, edge.to]))) {
      dishes.push(tracing.anchor(tracing.guards(edge)))
    }
  }

  for prop in slab.props {
    if not dishes.any(dish => dish.all(i => tracing.holds_down(i, prop.corners()))) {
      dishes.push(tracing.anchor(tracing.guards_around(prop)))
    }
  }

  // A panel that's within the blur of its neighbors is in no dish.
  used = Set.of(dishes.flat_map(dish => dish)).keys()
  Relief {
    tilts: used.map(i => tracing.tilts[i]),
    dishes: dishes.map(dish => dish.filter_map(i => used.find(i))),
  }
}

// Each facet's panel is a position among the tilts, and there's a plane for each of those.
type Tracing {
  supports: List<Edge>,
  props: List<Prop>,
  blur: F64,
  tilts: List<Tilt> = [],
  planes: List<Plane> = [],
  facets: List<Facet> = [],
}

// The largest facets come first, since a smaller one may be taken to lie in the same plane.
fn Tracing.new(slab: Slab, facets: [Facet], blur: F64) -> Tracing {
  supports = slab.outline.edges.filter(edge => edge.is_supported())
  var tracing = Tracing { supports, props: slab.props, blur }
  (scale, corners) = (1.0 / greatest_drop(facets), slab.outline.corners())
  for facet in facets.sorted_by(each => -area_of(each.corners).total) {
    plane = facet.plane.times(scale)
    panel = tracing.planes.find_where(other => is_level(other.minus(plane), corners, blur))
      else tracing.add(tracing.tilt_like(plane, corners))
    tracing.facets.push(Facet { ..facet, panel, plane: tracing.planes[panel] })
  }

  tracing
}

fn is_level(plane: Plane, places: [Point], blur: F64) -> Bool {
  places.all(at => plane.drop_at(at).abs() <= blur)
}

fn Tracing.add(edit self, tilt: Tilt) -> Int {
  if @tilts.find(tilt) is some(known) { return known }
  @tilts.push(tilt)
  @planes.push(tilt.plane())
  @tilts.size - 1
}

// A plane that all but passes through the end of a support is made to, so that it stays there.
fn Tracing.tilt_like(self, plane: Plane, corners: [Point]) -> Tilt {
  if is_level(plane, corners, @blur) { return :still }

  ends = (
    @supports.flat_map(edge => [edge.from, edge.to]) + @props.flat_map(prop => prop.corners())
  ).filter(end => is_level(plane, [end.point()], @blur))
  along = plane.slope.perpendicular()
  from = ends.min_by(end => along.dot(end.point())) else return :loose(plane)
  to = ends.max_by(end => along.dot(end.point())) else return :loose(plane)
  if from == to { return :about_spot(from, plane.slope) }

  axis = Edge { from, to, support: :fixed }

  // A row of columns that's written to the millimeter is seldom quite straight.
  if not @props.is_empty() and ends.any(end => not axis.is_in_line_with(Edge { ..axis, to: end })) {
    return :against(convex_hull(ends), plane.slope)
  }

  :about_wall(axis, plane.slope.dot(axis.inward().slope))
}

// The drop at an end of a support. It's zero only if the tilt keeps it so exactly.
fn Tracing.drop_at(self, tilt: Int, end: Spot) -> F64 {
  match @tilts[tilt] {
    :about_wall(axis, _) if axis.is_in_line_with(Edge { ..axis, to: end }) => 0.0
    :about_spot(spot, _) if spot == end => 0.0
    else => @planes[tilt].drop_at(end.point())
  }
}

fn Tracing.holds_up(self, tilt: Int, ends: [Spot]) -> Bool {
  ends.all(end => @drop_at(tilt, end) <= 0.0)
}

// One that's against several spots may swing from one to another, and so holds none of them down.
fn Tracing.holds_down(self, tilt: Int, ends: [Spot]) -> Bool {
  ends.all(
    end => @drop_at(tilt, end) >= 0.0
      and not (@tilts[tilt] is :against(spots, _) and spots.has(end))
  )
}

fn Tracing.guard_slope(self) -> F64 {
  var steepest = 0.0
  for facet in @facets { steepest = max(steepest, facet.plane.slope.length()) }
  guard_steepness * steepest
}

// Three steep planes: one that drops inward from a support, and one past each of its ends.
fn Tracing.guards(self, edge: Edge) -> List<Tilt> {
  slope = @guard_slope()
  backward = edge.inward().slope.perpendicular() * slope
  [:about_wall(edge, slope), :about_spot(edge.from, backward), :about_spot(edge.to, -backward)]
}

// The same on every side of a prop.
fn Tracing.guards_around(self, prop: Prop) -> List<Tilt> {
  (slope, faces) = (@guard_slope(), prop.faces())
  match prop {
    :point_column(at) => [point(1.0, 0.1), point(-0.6, 0.8), point(-0.4, -0.9)].map(
      way => Tilt.about_spot(at, way * slope)
    )
    :cast_column(_, _) => faces.map(face => Tilt.about_wall(face, -slope))
    :wall(_, _) => @guards(faces[0]) + [Tilt.about_wall(faces[1], slope)]
  }
}

// A dish that's level on a support, and rises steeply all around it.
fn Tracing.anchor(edit self, guards: [Tilt]) -> Dish {
  var dish = Dish()
  for guard in guards { dish.push(@add(guard.times(-1.0))) }

  // This is the top of a column, and keeps the dish from dropping through any prop.
  if not @props.is_empty() { dish.push(@add(:still)) }
  dish
}

// A dish that follows `own` at a point of that panel, and drops no further than the slab anywhere.
//
// On the straight way from there to any other point, some panel's plane drops at least as far as
// the slab at the start, and no further at the end. So there's always one to add.
fn Tracing.dish_at(edit self, at: Point, own: Int) -> Dish? {
  drop = @planes[own].drop_at(at)
  var dish: Dish = [own]
  nearest_first =
    List.filled_by(@facets.size, i => i).sorted_by(i => (mean_of(@facets[i].corners) - at).length())
  for index in nearest_first {
    facet = @facets[index]
    while @overshoot(dish, facet) is some(far) {
      margins = @planes.map(
        plane => min(plane.drop_at(at) - drop, facet.plane.drop_at(far) - plane.drop_at(far))
      )
      best = if margins[facet.panel] >= 0.0 {
        facet.panel
      } else {
        try margins.find_max_by(margin => margin)
      }

      if margins[best] < -@blur or dish.has(best) { return none }
      dish.push(best)
    }
  }

  for edge in copy @supports {
    if dish.any(i => @holds_up(i, [edge.from, edge.to])) { continue }
    dish.push(
      @holder([edge.from, edge.to], at, drop)
        else @add(try @guards(edge).max_by(guard => guard.plane().drop_at(at)))
    )
  }

  for prop in @props.sorted_by(each => each.distance_to(at)) {
    corners = prop.corners()
    if dish.any(i => @holds_up(i, corners)) { continue }
    dish.push(@holder(corners, at, drop) else @add(try @guard_facing(prop, at)))
  }

  dish
}

// A plane that holds a support up, and still drops as far as `drop` at a point.
fn Tracing.holder(self, ends: [Spot], at: Point, drop: F64) -> Int? {
  List
    .filled_by(@tilts.size, i => i)
    .filter(i => @holds_up(i, ends) and @planes[i].drop_at(at) >= drop)
    .max_by(i => @planes[i].drop_at(at))
}

// Returns none if the point is on the prop.
fn Tracing.guard_facing(self, prop: Prop, at: Point) -> Tilt? {
  :against(prop.corners(), (try (at - prop.nearest_to(at)).normalize()) * @guard_slope())
}

// Drops have been moved by up to `blur` already, so a dish has to be out by more to matter.
fn Tracing.slack(self) -> Plane { Plane.level(4.0 * @blur) }

// A point of the facet where the dish drops further than it does.
fn Tracing.overshoot(self, dish: Dish, facet: Facet) -> Point? {
  if dish.has(facet.panel) { return none }

  var corners = copy facet.corners
  for i in dish {
    corners = clip(corners, @planes[i].minus(facet.plane).minus(@slack()))
    if corners.is_empty() { return none }
  }

  mean_of(corners)
}

// What's left of the facets to trace, once there's this dish. Returns none if it's in too many
// parts.
fn Tracing.missed_by(self, dish: Dish, facets: [Facet]) -> List<Facet>? {
  // However rounding cuts them, the parts can't multiply from one dish to the next without end.
  claim if result is some(parts) { parts.size <= most_parts }

  var parts = List<Facet>()
  for facet in facets {
    parts.append(@outside(dish, facet))
    if parts.size > most_parts { return none }
  }

  parts
}

// The parts of a facet where the dish doesn't drop as far as it does.
fn Tracing.outside(self, dish: Dish, facet: Facet) -> List<Facet> {
  var parts = List<Facet>(), rest = copy facet.corners
  for i in dish {
    fence = @planes[i].minus(facet.plane).plus(@slack())
    corners = clip(rest, fence.times(-1.0))

    // A part that has no area can be on both sides of a fence, and so turn up again at the next.
    if not corners.is_empty() { parts.push_unique(Facet { ..facet, corners }) }
    rest = clip(rest, fence)
    if rest.is_empty() { return [copy facet] }
  }

  parts
}
