// A sketch's collapse load, and which way to move each panel to lower it. This is the search's
// inner loop, so it uses floats. No load that it finds is reported until the pattern is rebuilt
// exactly.
import ./geometry { Plane, Point, Resultant, point }
import ./outline { Edge }
import ./sketch { Sketch, Tilt }
import ./slab { Slab, Strength }
import ./work { Facet }

// If a plane's terms are this much larger than the drop that they add up to, too few digits are
// left, and the search would chase rounding errors.
pub const greatest_cancellation = 1e9

// What ends a panel on one side.
pub type Fence = edge(Int) | own_axis | neighbor(tilt: Int)

pub data Side { from: Point, fence: Fence }

// A convex part of the slab that follows one of the tilts.
pub data Cell { tilt: Int, sides: List<Side> }

pub fn Cell.facet(self, planes: [Plane]) -> Facet {
  Facet { panel: @tilt, plane: planes[@tilt], corners: @sides.map(side => side.from) }
}

pub data Estimate {
  load_factor: F64,

  // There's a facet for each cell.
  cells: List<Cell>,
  facets: List<Facet>,

  // Adding a small `change` to tilt i's plane adds `gradient[i].work_on(change)` to the load
  // factor.
  gradient: List<Resultant>,
}

// Returns none if no load moves, or if floats can't resolve the pattern.
pub fn estimate(slab: Slab, sketch: Sketch) -> Estimate? {
  planes = sketch.map(tilt => tilt.plane())
  if not planes.all(plane => plane.slope.is_finite() and plane.offset.is_finite()) { return none }

  cells = cut_into_cells(slab, sketch, planes)
  facets = cells.map(cell => cell.facet(planes))
  carried = work.loads_on(facets, slab.loads)
  load_work = work.done_by(carried, facets)
  if not (load_work > 0.0 and work.is_resolved(facets, greatest_cancellation)) { return none }

  var gradient = List.filled(planes.size, Resultant.zero()), absorbed = 0.0
  for cell in cells {
    couple = couple_on(cell, slab)
    absorbed += couple.work_on(planes[cell.tilt])
    gradient[cell.tilt] = gradient[cell.tilt].plus(couple)
    add_nodal_forces(edit gradient, cell, slab, planes)
  }

  // This is the quotient rule.
  load_factor = absorbed / load_work
  for i, cell in cells {
    gradient[cell.tilt] = gradient[cell.tilt].plus(carried[i].times(-load_factor))
  }

  for edit each in gradient { each = each.times(1.0 / load_work) }
  Estimate { load_factor, cells, facets, gradient }
}

pub fn whole_slab(slab: Slab) -> List<Side> {
  edges = slab.outline.edges
  List.filled_by(edges.size, i => Side { from: edges[i].from.point(), fence: :edge(i) })
}

// There's one for each panel that moves.
fn cut_into_cells(slab: Slab, sketch: Sketch, planes: [Plane]) -> List<Cell> {
  (edges, whole) = (slab.outline.edges, whole_slab(slab))
  var cells = List<Cell>(), spare = List<Side>()
  for tilt, plane in planes {
    var sides = copy whole
    if not turns_about_edge(sketch[tilt], edges) { cut(edit sides, edit spare, plane, :own_axis) }

    // The walls are in order, so starting with the tilts on either side leaves little to cut.
    for step in 0..planes.size {
      other = (tilt + planes.size - 1 + step) % planes.size
      if other != tilt {
        cut(edit sides, edit spare, planes[other].minus(plane), :neighbor(other))
      }

      if other < tilt and planes[other] == plane { sides.clear() }
      if sides.is_empty() { break }
    }

    if not sides.is_empty() { cells.push(Cell { tilt, sides }) }
  }

  cells
}

// Cutting along such an axis would leave it to rounding whether the side is an edge or a top crack.
fn turns_about_edge(tilt: Tilt, edges: [Edge]) -> Bool {
  :about_wall(axis, _) = tilt else return false
  edges.any(edge => edge.from == axis.from and edge.is_in_line_with(axis))
}

// Keeps the part where `line` isn't negative. `spare` is only scratch space.
pub fn cut(edit sides: List<Side>, edit spare: List<Side>, line: Plane, fence: Fence) {
  if sides.all(side => line.drop_at(side.from) >= 0.0) { return }

  spare.clear()
  for i, side in sides {
    to = sides[(i + 1) % sides.size].from
    (here, there) = (line.drop_at(side.from), line.drop_at(to))
    if here >= 0.0 { spare.push(side) }
    if (here >= 0.0) != (there >= 0.0) {
      crossing = side.from.mix(to, here / (here - there))
      spare.push(Side { from: crossing, fence: if here >= 0.0 { fence } else { side.fence } })
    }
  }

  swap(edit sides, edit spare)
}

// The moments along a side. Sagging ones are positive.
fn moments(fence: Fence, slab: Slab) -> Strength {
  match fence {
    :neighbor(_) => slab.steel.bottom
    :edge(i) if slab.outline.edges[i].support != :fixed => Strength { x: 0.0, y: 0.0 }
    :edge(_) | :own_axis => Strength { x: -slab.steel.top.x, y: -slab.steel.top.y }
  }
}

// The moments around a panel, added up. A hinge's work is shared by the couples on its two panels.
fn couple_on(cell: Cell, slab: Slab) -> Resultant {
  var moment = point(0.0, 0.0)
  for i, side in cell.sides {
    span = cell.sides[(i + 1) % cell.sides.size].from - side.from
    strength = moments(side.fence, slab)
    moment += point(strength.x * span.y, -strength.y * span.x)
  }

  Resultant { total: 0.0, moment }
}

// Moving a corner lengthens one side and shortens the next, which changes the work if their moments
// differ. A corner moves when either of the lines that cross there does.
fn add_nodal_forces(edit gradient: [Resultant], cell: Cell, slab: Slab, planes: [Plane]) {
  slope = planes[cell.tilt].slope
  for i, before in cell.sides {
    after = cell.sides[(i + 1) % cell.sides.size]
    (ending, starting) = (moments(before.fence, slab), moments(after.fence, slab))
    if ending == starting { continue }

    first = normal(before.fence, slope, slab, planes)
    second = normal(after.fence, slope, slab, planes)
    spread = first.cross(second)
    if spread == 0.0 { continue }

    pull = point((starting.y - ending.y) * slope.y, (ending.x - starting.x) * slope.x)
    for (fence, share) in [(before.fence, pull.cross(second)), (after.fence, first.cross(pull))] {
      force = Resultant.at(after.from, share / spread)
      match fence {
        :edge(_) => {}
        :own_axis => gradient[cell.tilt] = gradient[cell.tilt].plus(force.times(-1.0))
        :neighbor(other) => {
          gradient[cell.tilt] = gradient[cell.tilt].plus(force)
          gradient[other] = gradient[other].plus(force.times(-1.0))
        }
      }
    }
  }
}

// The slope of the plane that was cut along to make a side of a panel with this slope.
pub fn normal(fence: Fence, slope: Point, slab: Slab, planes: [Plane]) -> Point {
  match fence {
    :edge(i) => slab.outline.edges[i].inward().slope
    :own_axis => slope
    :neighbor(other) => planes[other].slope - slope
  }
}
