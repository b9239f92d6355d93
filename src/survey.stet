// Estimates a relief's collapse load, as estimate.stet does that of one dish. A panel needn't be
// convex here, so it may be several cells.
import ./estimate { Cell, Estimate, Fence, Side, cut, greatest_cancellation, normal, whole_slab }
import ./geometry { Plane, Point, Rectangle, Resultant, point }
import ./relief { Dish, Relief, Surface }
import ./slab { Slab, Strength }
import ./work { Facet }

// Drops that differ by less than this are the same. A relief drops by about 1.
const hair = 1e-9

// In meters. Sides that are this near are on one line.
const near = 1e-7

// A hinge's two sides may differ by this fraction of the longest side, since hairs are left out.
const greatest_mismatch = 1e-4

// A hundred columns stay under this, but not dozens of long walls whose fans all overlap. A survey
// of this many cells takes about 30 MB.
const most_cells = 8000

type TooManyCells {}

// Returns none if the slab would leave a support, if the loads do no work, if floats can't resolve
// the pattern, or if it's too intricate.
pub fn survey(slab: Slab, relief: Relief) -> Estimate? {
  claim if result is some(found) { found.cells.size <= most_cells }

  surface = relief.surface()
  planes = surface.planes
  if not planes.all(plane => plane.slope.is_finite() and plane.offset.is_finite()) { return none }
  if not is_held(slab, surface) { return none }

  cells = funneled(cut_into_cells(slab, planes, relief.dishes), slab, surface) catch _ {
    return none
  }

  hinges = try if slab.props.is_empty() {
    if is_paired(planes.size, cells) { stretches(slab, planes, cells) } else { none }
  } else {
    facing_stretches(slab, planes, cells)
  }

  facets = cells.map(cell => cell.facet(planes))
  carried = work.loads_on_surface(surface, facets, slab.loads)
  load_work = work.done_on(carried, planes)
  if not (load_work > 0.0 and work.is_resolved(facets, greatest_cancellation)) { return none }

  var gradient = List.filled(planes.size, Resultant.zero()), absorbed = 0.0
  for stretch in hinges { absorbed += stretch.add_to(edit gradient, slab, planes) }

  // This is the quotient rule.
  load_factor = absorbed / load_work
  for i, edit each in gradient {
    each = each.plus(carried[i].times(-load_factor)).times(1.0 / load_work)
  }

  Estimate { load_factor, cells, facets, gradient }
}

fn is_held(slab: Slab, surface: Surface) -> Bool {
  slab.outline.edges.all(
    edge => not edge.is_supported() or is_held_at([edge.from.point(), edge.to.point()], surface)
  ) and slab.props.all(prop => is_held_at(prop.footprint(), surface))
}

// No dish may drop on a support, unless a funnel stops it, and one of them mustn't lift there.
fn is_held_at(ends: [Point], surface: Surface) -> Bool {
  Surface { planes, dishes, funnels } = surface
  (funnels.any(funnel => funnel.all(i => ends.all(end => planes[i].drop_at(end) <= hair)))
      or dishes.all(dish => dish.any(i => ends.all(end => planes[i].drop_at(end) <= hair))))
    and dishes.any(dish => dish.all(i => ends.all(end => planes[i].drop_at(end) >= -hair)))
}

// Every list of cells grows here, so that cutting stops as soon as there are too many.
fn add_cells(edit cells: List<Cell>, take more: List<Cell>) {
  if cells.size + more.size > most_cells { fail TooManyCells {} }
  cells.append(more)
}

fn cut_into_cells(slab: Slab, planes: [Plane], dishes: [Dish]) -> List<Cell> {
  claim if succeeds { result.size <= most_cells }

  whole = whole_slab(slab)
  var cells = List<Cell>(), spare = List<Side>()
  for index, dish in dishes {
    for tilt in dish {
      var lowest = Cell { tilt, sides: whole }
      for other in dish { keep_above(edit lowest, edit spare, planes, other) }
      if lowest.sides.is_empty() { continue }

      // Where two dishes follow the same plane, the earlier one has the cell.
      var parts: List<Cell> = [lowest]
      for other_index, other in dishes {
        if other_index < index or not other.has(tilt) {
          for i in reverse 0..parts.size { cut_out(edit parts, i, edit spare, planes, other) }
        }
      }

      add_cells(edit cells, parts)
    }
  }

  cells
}

// Takes from the dishes' cells whatever drops below a funnel, and adds the funnels' own.
fn funneled(take cells: List<Cell>, slab: Slab, surface: Surface) -> List<Cell> {
  proved require cells.size <= most_cells

  claim if succeeds { result.size <= most_cells }

  if surface.funnels.is_empty() { return cells }

  Surface { planes, dishes, funnels } = surface
  (whole, upturned) = (whole_slab(slab), planes.map(plane => plane.times(-1.0)))
  var spare = List<Side>()
  for funnel in funnels {
    for i in reverse 0..cells.size {
      if not funnel.has(cells[i].tilt) { cut_out(edit cells, i, edit spare, upturned, funnel) }
    }
  }

  for index, funnel in funnels {
    for tilt in funnel {
      var highest = Cell { tilt, sides: whole }
      for other in funnel { keep_above(edit highest, edit spare, upturned, other) }

      var parts = parts_above(highest, edit spare, planes, dishes)
      for other_index, other in funnels {
        if other_index < index or not other.has(tilt) {
          for i in reverse 0..parts.size { cut_out(edit parts, i, edit spare, upturned, other) }
        }
      }

      add_cells(edit cells, parts)
    }
  }

  cells
}

// The parts of a cell where some dish drops further than it does.
fn parts_above(cell: Cell, edit spare: List<Side>, planes: [Plane], dishes: [Dish]) -> List<Cell> {
  deeper = dishes.filter(dish => not dish.has(cell.tilt))
  var found = List<Cell>()
  for index, dish in deeper {
    var part = copy cell
    for other in dish { keep_above(edit part, edit spare, planes, other) }
    if part.sides.is_empty() { continue }

    var parts: List<Cell> = [part]
    for earlier in deeper[..index] {
      for i in reverse 0..parts.size { cut_out(edit parts, i, edit spare, planes, earlier) }
    }

    add_cells(edit found, parts)
  }

  found
}

// Keeps the part where `line` is positive. One that's along a side is left out, or else rounding
// would decide whether the side is an edge or a crack.
fn trim(edit sides: List<Side>, edit spare: List<Side>, line: Plane, other: Int) {
  if sides.all(side => line.drop_at(side.from) <= hair) {
    sides.clear()
  } else if sides.any(side => line.drop_at(side.from) < -hair) {
    cut(edit sides, edit spare, line, :neighbor(other))
  }
}

// Keeps the part where another plane drops further than this cell's.
fn keep_above(edit cell: Cell, edit spare: List<Side>, planes: [Plane], other: Int) {
  if other == cell.tilt { return }
  trim(edit cell.sides, edit spare, planes[other].minus(planes[cell.tilt]), other)
}

// Takes from one of the parts whatever `dish` drops further in, which may leave several.
fn cut_out(
  edit parts: List<Cell>,
  index: Int,
  edit spare: List<Side>,
  planes: [Plane],
  dish: Dish,
) {
  claim parts.size <= max((old parts).size, most_cells)

  tilt = parts[index].tilt
  is_clear = dish.any(other => {
    gap = planes[other].minus(planes[tilt])
    other != tilt and parts[index].sides.all(side => gap.drop_at(side.from) <= hair)
  })

  if is_clear { return }

  var lost = copy parts[index], left = List<Cell>()
  for other in dish {
    if other == tilt { continue }
    var beside = copy lost
    trim(edit beside.sides, edit spare, planes[tilt].minus(planes[other]), other)
    if not beside.sides.is_empty() { left.push(beside) }
    keep_above(edit lost, edit spare, planes, other)
    if lost.sides.is_empty() { return }
  }

  _ = parts.swap_remove(index)
  add_cells(edit parts, left)
}

// Whether each hinge is as long from one side as from the other. Where three planes meet along one
// line, a cell can take the wrong one for its neighbor, and the load could then seem far too low.
fn is_paired(plane_count: Size, cells: [Cell]) -> Bool {
  var unpaired = List.filled(plane_count * plane_count, point(0.0, 0.0)), longest = 0.0
  for cell in cells {
    for i, side in cell.sides {
      span = cell.sides[(i + 1) % cell.sides.size].from - side.from
      longest = max(longest, span.max_abs_component())
      if side.fence is :neighbor(other) {
        unpaired[min(cell.tilt, other) * plane_count + max(cell.tilt, other)] += span
      }
    }
  }

  unpaired.all(span => span.max_abs_component() <= greatest_mismatch * longest)
}

// Where a stretch ends, and the line that crosses it there.
data End { at: Point, fence: Fence }

// A part of a cell's side, and the moments along it. Sagging ones are positive.
data Stretch { tilt: Int, fence: Fence, from: End, to: End, moments: Strength }

// Each side of each cell, with no moments yet, but for those where the slab turns freely.
fn sides_of(slab: Slab, cells: [Cell]) -> List<Stretch> {
  var sides = List<Stretch>()
  for cell in cells {
    count = cell.sides.size
    for i, side in cell.sides {
      if side.fence is :edge(edge) and slab.outline.edges[edge].support != :fixed { continue }

      (before, after) = (cell.sides[(i + count - 1) % count], cell.sides[(i + 1) % count])
      sides.push(Stretch {
        tilt: cell.tilt,
        fence: side.fence,
        from: End { at: side.from, fence: before.fence },
        to: End { at: after.from, fence: after.fence },
        moments: Strength { x: 0.0, y: 0.0 },
      })
    }
  }

  sides
}

fn Stretch.span(self) -> Point { @to.at - @from.at }

fn Stretch.sags(self, planes: [Plane]) -> Bool { @kink(planes).cross(@span()) > 0.0 }

// Each of a hinge's two panels has half of its work.
fn Stretch.yielding(self, slab: Slab, planes: [Plane]) -> Stretch {
  share = if @fence is :edge(_) { 1.0 } else { 0.5 }
  moments = if @sags(planes) {
    slab.steel.bottom.times(share)
  } else {
    slab.steel.top.times(-share)
  }

  Stretch { ..self, moments }
}

// On props, many planes turn about one wall or row of columns, so a side's fence needn't be the
// panel that's beyond it. This goes by which sides face each other, and returns none if some don't.
fn facing_stretches(slab: Slab, planes: [Plane], cells: [Cell]) -> List<Stretch>? {
  sides = sides_of(slab, cells)
  var found = sides.filter(side => side.fence is :edge(_))
  inner = sides
    .filter(side => side.fence is not :edge(_))
    .map(side => (Rectangle.around([side.from.at, side.to.at]).grown(near), side))
    .sorted_by(each => each.0.low.x)
  var unmatched = inner.map(each => each.1.span().length())
  longest = sides.map(side => side.span().length()).max() else 0.0
  for i, (bounds, one) in inner {
    for j in i + 1..inner.size {
      (beside, other) = inner[j]
      if beside.low.x > bounds.high.x { break }
      if beside.low.y > bounds.high.y or beside.high.y < bounds.low.y { continue }

      shared = one.facing(other) else continue
      unmatched[i] -= shared.span().length()
      unmatched[j] -= shared.span().length()
      if one.tilt != other.tilt { found.append([shared, other.facing(one) else continue]) }
    }
  }

  if unmatched.any(length => length > greatest_mismatch * longest) { return none }
  found.map(stretch => stretch.yielding(slab, planes))
}

// The part of this side that another one runs back along.
fn Stretch.facing(self, other: Stretch) -> Stretch? {
  if @span().dot(other.span()) >= 0.0 { return none }

  // Sides that only meet at a corner absorb nothing, but would spoil the gradient.
  shared = try @beside(other)
  if shared.span().length() <= near { return none }

  is_close = [shared.from.at, shared.to.at].all(
    at => [self, other].all(
      side => side.span().cross(at - side.from.at).abs() <= near * side.span().length()
    )
  )
  if is_close { Stretch { ..shared, fence: :neighbor(other.tilt) } } else { none }
}

fn stretches(slab: Slab, planes: [Plane], cells: [Cell]) -> List<Stretch> {
  var sagging = List<Stretch>(), hogging = List<Stretch>()
  for side in sides_of(slab, cells) {
    edit kind = if side.sags(planes) { sagging } else { hogging }
    kind.push(side.yielding(slab, planes))
  }

  var inner = List<Stretch>()
  for one in sagging {
    for other in hogging {
      if one.tilt == other.tilt
          and one.fence == other.fence
          and one.canceling(other) is some(both) {
        inner.push(both)
      }
    }
  }

  sagging + hogging + inner
}

// Where two cells of one panel lie on either side of a line, there's no hinge between them.
fn Stretch.canceling(self, other: Stretch) -> Stretch? {
  moments = Strength { x: other.moments.x - @moments.x, y: other.moments.y - @moments.y }
  Stretch { ..try @beside(other), moments }
}

// The part of this stretch that's level with another, which runs the opposite way.
fn Stretch.beside(self, other: Stretch) -> Stretch? {
  along = @span()
  from = if along.dot(other.to.at - @from.at) > 0.0 { other.to } else { @from }
  to = if along.dot(other.from.at - @to.at) < 0.0 { other.from } else { @to }
  if along.dot(to.at - from.at) <= 0.0 { none } else { Stretch { ..self, from, to } }
}

fn Stretch.kink(self, planes: [Plane]) -> Point {
  slope = planes[@tilt].slope
  if @fence is :neighbor(other) { slope - planes[other].slope } else { slope }
}

// Returns the work that's absorbed, and adds how that changes with each plane to the gradient.
fn Stretch.add_to(self, edit gradient: [Resultant], slab: Slab, planes: [Plane]) -> F64 {
  (kink, span) = (@kink(planes), @to.at - @from.at)
  couple = Resultant { total: 0.0, moment: point(@moments.x * span.y, -@moments.y * span.x) }
  @pull(edit gradient, @fence, couple)

  // An end moves when either of the lines that cross there does.
  lengthening = point(-@moments.y * kink.y, @moments.x * kink.x)
  own = normal(@fence, planes[@tilt].slope, slab, planes)
  for (end, pull) in [(@to, lengthening), (@from, -lengthening)] {
    crossing = normal(end.fence, planes[@tilt].slope, slab, planes)
    spread = own.cross(crossing)
    if spread == 0.0 { continue }

    for (fence, share) in [(@fence, pull.cross(crossing)), (end.fence, own.cross(pull))] {
      if fence is :neighbor(_) {
        @pull(edit gradient, fence, Resultant.at(end.at, share / spread))
      }
    }
  }

  couple.moment.dot(kink)
}

// Adds a force to this stretch's panel, and its opposite to any that's beyond the fence.
fn Stretch.pull(self, edit gradient: [Resultant], fence: Fence, force: Resultant) {
  gradient[@tilt] = gradient[@tilt].plus(force)
  if fence is :neighbor(other) { gradient[other] = gradient[other].plus(force.times(-1.0)) }
}
