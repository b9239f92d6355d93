// First guesses in which several bays sink together, with a fan of top cracks around each of their
// columns, and around the ends of their walls.
import math { tau }
import ./bays { Bay, bays, fences }
import ./geometry { Point, Rectangle, mean_of, point }
import ./prop { Prop }
import ./relief { Relief }
import ./seeds { swung_envelope }
import ./sketch { Tilt }
import ./slab { Slab }

// Besides the whole floor, what's around this many of the heaviest loads is tried.
const most_loads = 3

// A prop is around a load if it's within this many times as far from it as the nearest support is
// from the load's middle.
const around_a_load = 1.1

// The reaches are fractions of the nearest bay's radius. A fan around a point absorbs the same work
// at any size, so it's often weakest when small.
data Shape { panels: Int, at_a_point: F64, at_faces: F64 }

const shapes = [
  Shape { panels: 16, at_a_point: 0.06, at_faces: 0.35 },
  Shape { panels: 16, at_a_point: 0.6, at_faces: 0.6 },
  Shape { panels: 8, at_a_point: 0.3, at_faces: 0.6 },
]

// The panels at the rim of what sinks start this wide, as a fraction of the nearest bay's radius.
const rim_width = 0.7

// A column is at a free edge if it's within this fraction of its fan's reach.
const at_an_edge = 0.25

// Each takes up to about 2.5 MB while its relief is being adjusted and built.
const most_funnels_at_once = 350

pub fn sinkings(slab: Slab) -> List<Relief> {
  all_bays = bays(slab)
  if all_bays.is_empty() { return [] }

  groups(slab, all_bays[0])
    .flat_map(sunk => shapes.filter_map(shape => sinking(slab, sunk, shape, all_bays)))
}

// Whether the sinkings could take a gigabyte, if each had a core of its own at the same time.
pub fn are_too_large_together(slab: Slab) -> Bool {
  sinkings(slab).sum(relief => relief.funnels.size) > most_funnels_at_once
}

// The props that the slab may sink around: all of them, or those of a load or the widest bay.
fn groups(slab: Slab, widest: Bay) -> List<List<Prop>> {
  var found: List<List<Prop>> = [copy slab.props]
  heaviest =
    slab.loads.sorted_by(load => -load.force(slab.outline)).filter_map(load => load.footprint())
  for footprint in heaviest.first_items(most_loads) + [[widest.middle]] {
    place = Rectangle.around(footprint)
    reach = around_a_load * Bay.around(slab, place.center()).radius
    found.push_unique(slab.props.filter(prop => {
      foot = prop.nearest_to(place.center())
      (foot.max(place.low).min(place.high) - foot).length() <= reach
    }))
  }

  found.filter(group => not group.is_empty())
}

fn nearest_bay(all_bays: [Bay], at: Point) -> Bay {
  all_bays.min_by(bay => (bay.middle - at).length()) else panic("there are no bays")
}

// The slab drops by 1 between the props in `sunk`, and turns about all its other supports.
fn sinking(slab: Slab, sunk: [Prop], shape: Shape, all_bays: [Bay]) -> Relief? {
  bay = nearest_bay(all_bays, mean_of(sunk.flat_map(prop => prop.footprint())))
  rim = swung_envelope(slab.outline, [bay.middle], 1.0)
    + try fences(slab.props.filter(prop => not sunk.has(prop)), bay.middle, 1.0)
  slope = 1.0 / (rim_width * bay.radius)
  var relief =
    Relief.of(rim.map(tilt => tilt.times(slope / tilt.plane().slope.length())) + [Tilt.level(1.0)])

  still = relief.tilts.size - 1
  for prop in sunk {
    share = if prop is :point_column(_) { shape.at_a_point } else { shape.at_faces }
    tilts =
      fan(slab, prop, shape.panels, share * nearest_bay(all_bays, mean_of(prop.footprint())).radius)
    relief.funnels.push(List.filled_by(tilts.size, i => relief.tilts.size + i) + [still])
    relief.tilts.append(tilts)
  }

  relief
}

// One panel turns about each of the prop's faces, and the rest about its corners.
fn fan(slab: Slab, prop: Prop, panels: Int, reach: F64) -> List<Tilt> {
  faces = prop.faces()
  if faces.is_empty() {
    return ways_from(slab, prop, panels, reach)
      .map(way => Tilt.against(prop.corners(), slope_of(slab, way, reach)))
  }

  ways = around(-faces[0].inward().slope, panels)
  List.filled_by(panels, i => {
    slope = slope_of(slab, ways[i], reach)
    if i * faces.size % panels == 0 {
      :about_wall(faces[i * faces.size / panels], -slope.length())
    } else {
      :against(prop.corners(), slope)
    }
  })
}

fn slope_of(slab: Slab, way: Point, reach: F64) -> Point {
  way.over(slab.steel.stretch()) * (1.0 / reach)
}

fn around(first: Point, count: Int) -> List<Point> {
  List.filled_by(count, i => {
    angle = tau * F64(i) / F64(count)
    first.rotate(point(angle.cos(), angle.sin()))
  })
}

// The ways that a point column's panels slope. At a free edge, a fan is weakest if they're all
// near to straight in: within 45° if the top and bottom bars are alike. A corner may have just one.
fn ways_from(slab: Slab, column: Prop, panels: Int, reach: F64) -> List<Point> {
  at = mean_of(column.footprint())
  inwards = slab.outline.edges
    .filter(
      edge => not edge.is_supported() and (edge.nearest_to(at) - at).length() < at_an_edge * reach
    )
    .map(edge => edge.inward().slope)
  if inwards.is_empty() { return around(point(1.0, 0.0), panels) }

  (bottom, top) = (slab.steel.bottom.x + slab.steel.bottom.y, slab.steel.top.x + slab.steel.top.y)
  least_cosine = 0.99 * (top / (bottom + top)).sqrt()
  middle = mean_of(inwards).normalize() else return around(inwards[0], panels)
  around(middle, panels)
    .filter(way => way == middle or inwards.all(inward => way.dot(inward) > least_cosine))
}
