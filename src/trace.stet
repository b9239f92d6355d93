// Finds a relief that has the shape of some facets. The relief can then be adjusted, and built
// exactly, though the facets only fit together to within rounding.
import ./geometry { Plane, Point, area_of, clip, mean_of }
import ./outline { Edge, Outline, Spot }
import ./relief { Dish, Relief }
import ./sketch { Tilt }
import ./work { Facet, greatest_drop }

// A plane that's only there to hold a support is this many times steeper than any panel, so that
// the slab doesn't follow it.
const guard_steepness = 3.0

// Every dish cuts all the others, so the time to build a relief exactly grows at least as its
// dishes times their planes. This many take up to half a second.
const greatest_intricacy = 2000

// The facets have to cover the slab. Drops that differ by less than the fraction `blur` of the
// greatest are taken to be the same. Returns none if that blurs them too much to follow, or leaves
// them too intricate.
pub fn traced(outline: Outline, facets: [Facet], blur: F64) -> Relief? {
  var tracing = Tracing(outline, facets, blur)
  var dishes = List<Dish>(), missed = copy tracing.facets
  while missed.find_max_by(facet => area_of(facet.corners).total) is some(largest) {
    dish = try tracing.dish_at(mean_of(missed[largest].corners), missed[largest].panel)
    if dishes.has(dish) { return none }

    missed = missed.flat_map(facet => tracing.outside(dish, facet))
    dishes.push(dish)
    if dishes.size * dishes.sum(each => each.size) > greatest_intricacy { return none }
  }

  for edge in copy tracing.supports {
    if not dishes.any(dish => dish.all(i => tracing.holds_down(i, edge))) {
      dishes.push(tracing.anchor(edge))
    }
  }

  // A panel that's within the blur of its neighbors is in no dish.
  used = Set.of(dishes.flat_map(dish => dish)).keys()
  Relief {
    tilts: used.map(i => tracing.tilts[i]),
    dishes: dishes.map(dish => dish.filter_map(i => used.find(i))),
  }
}

// Each facet's panel is a position among the tilts, and there's a plane for each of those.
type Tracing {
  supports: List<Edge>,
  blur: F64,
  tilts: List<Tilt> = [],
  planes: List<Plane> = [],
  facets: List<Facet> = [],
}

// The largest facets come first, since a smaller one may be taken to lie in the same plane.
fn Tracing.new(outline: Outline, facets: [Facet], blur: F64) -> Tracing {
  var tracing = Tracing { supports: outline.edges.filter(edge => edge.is_supported()), blur }
  (scale, corners) = (1.0 / greatest_drop(facets), outline.corners())
  for facet in facets.sorted_by(each => -area_of(each.corners).total) {
    plane = facet.plane.times(scale)
    panel = tracing.planes.find_where(other => is_level(other.minus(plane), corners, blur))
      else tracing.add(tracing.tilt_like(plane, corners))
    tracing.facets.push(Facet { ..facet, panel, plane: tracing.planes[panel] })
  }

  tracing
}

fn is_level(plane: Plane, places: [Point], blur: F64) -> Bool {
  places.all(at => plane.drop_at(at).abs() <= blur)
}

fn Tracing.add(edit self, tilt: Tilt) -> Int {
  if @tilts.find(tilt) is some(known) { return known }
  @tilts.push(tilt)
  @planes.push(tilt.plane())
  @tilts.size - 1
}

// A plane that all but passes through the end of a support is made to, so that it stays there.
fn Tracing.tilt_like(self, plane: Plane, corners: [Point]) -> Tilt {
  if is_level(plane, corners, @blur) { return :still }

  ends = @supports
    .flat_map(edge => [edge.from, edge.to])
    .filter(end => is_level(plane, [end.point()], @blur))
  along = plane.slope.perpendicular()
  from = ends.min_by(end => along.dot(end.point())) else return :loose(plane)
  to = ends.max_by(end => along.dot(end.point())) else return :loose(plane)
  if from == to { return :about_spot(from, plane.slope) }

  axis = Edge { from, to, support: :fixed }
  :about_wall(axis, plane.slope.dot(axis.inward().slope))
}

// The drop at an end of a support. It's zero only if the tilt keeps it so exactly.
fn Tracing.drop_at(self, tilt: Int, end: Spot) -> F64 {
  match @tilts[tilt] {
    :about_wall(axis, _) if axis.is_in_line_with(Edge { ..axis, to: end }) => 0.0
    :about_spot(spot, _) if spot == end => 0.0
    else => @planes[tilt].drop_at(end.point())
  }
}

fn Tracing.holds_up(self, tilt: Int, edge: Edge) -> Bool {
  @drop_at(tilt, edge.from) <= 0.0 and @drop_at(tilt, edge.to) <= 0.0
}

fn Tracing.holds_down(self, tilt: Int, edge: Edge) -> Bool {
  @drop_at(tilt, edge.from) >= 0.0 and @drop_at(tilt, edge.to) >= 0.0
}

// Three steep planes: one that drops inward from a support, and one past each of its ends.
fn Tracing.guards(self, edge: Edge) -> List<Tilt> {
  var steepest = 0.0
  for facet in @facets { steepest = max(steepest, facet.plane.slope.length()) }

  slope = guard_steepness * steepest
  backward = edge.inward().slope.perpendicular() * slope
  [:about_wall(edge, slope), :about_spot(edge.from, backward), :about_spot(edge.to, -backward)]
}

// A dish that's level along a support, and rises steeply all around it.
fn Tracing.anchor(edit self, edge: Edge) -> Dish {
  var dish = Dish()
  for guard in @guards(edge) { dish.push(@add(guard.times(-1.0))) }
  dish
}

// A dish that follows `own` at a point of that panel, and drops no further than the slab anywhere.
//
// On the straight way from there to any other point, some panel's plane drops at least as far as
// the slab at the start, and no further at the end. So there's always one to add.
fn Tracing.dish_at(edit self, at: Point, own: Int) -> Dish? {
  drop = @planes[own].drop_at(at)
  var dish: Dish = [own]
  for facet in @facets.sorted_by(each => (mean_of(each.corners) - at).length()) {
    while @overshoot(dish, facet) is some(far) {
      margins = @planes.map(
        plane => min(plane.drop_at(at) - drop, facet.plane.drop_at(far) - plane.drop_at(far))
      )
      best = if margins[facet.panel] >= 0.0 {
        facet.panel
      } else {
        try margins.find_max_by(margin => margin)
      }

      if margins[best] < -@blur or dish.has(best) { return none }
      dish.push(best)
    }
  }

  for edge in copy @supports {
    if dish.any(i => @holds_up(i, edge)) { continue }
    holders = List
      .filled_by(@tilts.size, i => i)
      .filter(i => @holds_up(i, edge) and @planes[i].drop_at(at) >= drop)
    dish.push(
      holders.max_by(i => @planes[i].drop_at(at))
        else @add(try @guards(edge).max_by(guard => guard.plane().drop_at(at)))
    )
  }

  dish
}

// Drops have been moved by up to `blur` already, so a dish has to be out by more to matter.
fn Tracing.slack(self) -> Plane { Plane.level(4.0 * @blur) }

// A point of the facet where the dish drops further than it does.
fn Tracing.overshoot(self, dish: Dish, facet: Facet) -> Point? {
  if dish.has(facet.panel) { return none }

  var corners = copy facet.corners
  for i in dish {
    corners = clip(corners, @planes[i].minus(facet.plane).minus(@slack()))
    if corners.is_empty() { return none }
  }

  mean_of(corners)
}

// The parts of a facet where the dish doesn't drop as far as it does.
fn Tracing.outside(self, dish: Dish, facet: Facet) -> List<Facet> {
  var parts = List<Facet>(), rest = copy facet.corners
  for i in dish {
    fence = @planes[i].minus(facet.plane).plus(@slack())
    corners = clip(rest, fence.times(-1.0))
    if not corners.is_empty() { parts.push(Facet { ..facet, corners }) }
    rest = clip(rest, fence)
    if rest.is_empty() { return [copy facet] }
  }

  parts
}
