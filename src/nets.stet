// The nets on which the search looks for top cracks between moving panels, and panels that lift.
import ./geometry { Point }
import ./knots { Knots, main_edges }
import ./pattern { Pattern }
import ./slab { Slab }
import ./zone { Zone }

// Each grid suits some patterns better than others, so several coarse ones beat one that's fine.
const coarse_grids = [24, 34, 48, 64, 84]
const finest_grid = 110

// Only so many places of the heaviest loads get a knot, and so many of the busiest hinges.
const most_loaded_places = 12
const most_hinges = 40
const most_bent_hinges = 16

// A grid over the whole slab that has fewer knots than this for each prop would miss the bays.
const least_grid_per_prop = 5

// A zone's grid has at least this many knots for each prop in it, up to the finest grid.
const grid_per_prop = 8

// A net on props that would need more knots than this is left out.
const most_knots = 200

// Any more fans than this would be too intricate to trace from a net.
const most_funnels = 4

pub fn first_nets(slab: Slab) -> List<Knots> {
  grids = coarse_grids.filter(
    grid => suits(grid, slab) and grid >= least_grid_per_prop * slab.props.size
  ) + [finest_grid]
  grids.filter_map(grid => net_in(Zone.whole(slab.outline), slab, grid, []))
}

fn net_in(zone: Zone, slab: Slab, grid: Int, wanted: [Point]) -> Knots? {
  knots = Knots.within(zone, slab.outline, slab.props, grid, loaded_places(slab) + wanted)
  if slab.props.is_empty() or knots.places.size <= most_knots { knots } else { none }
}

// On props, the weakest dishes show which bays and rows are worth a finer look.
pub fn nets_around_dishes(slab: Slab, dishes: [Pattern]) -> List<Knots> {
  if slab.props.is_empty() { return [] }

  var nets = List<Knots>(), zones = List<Zone>()
  for dish in dishes.sorted_by(each => each.load_factor) {
    zone = Zone.around(slab.outline, dish)
    if zones.any(other => other.is_like(zone)) { continue }
    zones.push(zone)
    if net_around(slab, dish, Refinement { grid: 60, bend: 0.1 }) is some(net) { nets.push(net) }
    if zones.size >= 6 + slab.props.size / 4 { break }
  }

  nets
}

// A grid adds little to an outline that has far more corners, and the net would still be slow.
fn suits(grid: Int, slab: Slab) -> Bool {
  2 * main_edges(slab.outline, slab.props).size <= 3 * grid
}

fn loaded_places(slab: Slab) -> List<Point> {
  heaviest = slab.loads.sorted_by(load => -load.force(slab.outline))
  places = heaviest.filter_map(load => load.footprint()).flat_map(footprint => footprint)
  copy places.first_items(most_loaded_places)
}

// The grid of a net that refines a pattern, and how far it lets a hinge's middle move aside, as a
// fraction of its length.
pub data Refinement { grid: Int, bend: F64 }

// A net that has a pattern's own hinges, and lets each of them bend or fork. So a top crack can
// open into a fan, and a sagging one curve into an arc. Returns none if the grid is too coarse for
// the outline.
pub fn net_around(slab: Slab, pattern: Pattern, refinement: Refinement) -> Knots? {
  if not suits(refinement.grid, slab) or pattern.relief.funnels.size > most_funnels { return none }

  hinges = pattern.hinges()
  var wanted = List<Point>()
  for hinge in hinges.first_items(most_hinges) {
    wanted.append([hinge.course.from, hinge.course.to])
  }

  for hinge in hinges.filter(each => each.kind is not :edge(_)).first_items(most_bent_hinges) {
    (from, to) = (hinge.course.from, hinge.course.to)
    aside = (to - from).perpendicular() * refinement.bend
    wanted.append([from.mix(to, 0.5) + aside, from.mix(to, 0.5) - aside])
  }

  zone = if slab.props.is_empty() {
    Zone.whole(slab.outline)
  } else {
    Zone.around(slab.outline, pattern)
  }

  net_in(
    zone,
    slab,
    max(
      refinement.grid,
      min(grid_per_prop * slab.props.count(prop => zone.meets(prop)), finest_grid),
    ),
    wanted,
  )
}
