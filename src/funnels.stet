// First guesses in which several bays sink together, with a fan of top cracks around each of their
// columns, and around the ends of their walls.
import math { tau }
import ./bays { Bay, bays, fences }
import ./geometry { Point, Rectangle, mean_of, point }
import ./prop { Prop }
import ./relief { Relief }
import ./seeds { swung_envelope }
import ./sketch { Tilt }
import ./slab { Slab }

// Besides the whole floor, what's around this many of the heaviest loads is tried.
const most_loads = 3

// A prop is around a load if it's within this many times as far from it as the nearest support is
// from the load's middle.
const around_a_load = 1.1

// The reaches are fractions of the nearest bay's radius. A fan around a point absorbs the same work
// at any size, so it's often weakest when small.
data Shape { panels: Int, at_a_point: F64, at_faces: F64 }

const shapes = [
  Shape { panels: 16, at_a_point: 0.06, at_faces: 0.35 },
  Shape { panels: 16, at_a_point: 0.6, at_faces: 0.6 },
  Shape { panels: 8, at_a_point: 0.3, at_faces: 0.6 },
]

// The panels at the rim of what sinks start this wide, as a fraction of the nearest bay's radius.
const rim_width = 0.7

pub fn sinkings(slab: Slab) -> List<Relief> {
  all_bays = bays(slab)
  if all_bays.is_empty() { return [] }

  groups(slab, all_bays[0])
    .flat_map(sunk => shapes.filter_map(shape => sinking(slab, sunk, shape, all_bays)))
}

// The props that the slab may sink around: all of them, or those of a load or the widest bay.
fn groups(slab: Slab, widest: Bay) -> List<List<Prop>> {
  var found: List<List<Prop>> = [copy slab.props]
  heaviest =
    slab.loads.sorted_by(load => -load.force(slab.outline)).filter_map(load => load.footprint())
  for footprint in heaviest.first_items(most_loads) + [[widest.middle]] {
    place = Rectangle.around(footprint)
    reach = around_a_load * Bay.around(slab, place.center()).radius
    found.push_unique(slab.props.filter(prop => {
      foot = prop.nearest_to(place.center())
      (foot.max(place.low).min(place.high) - foot).length() <= reach
    }))
  }

  found.filter(group => not group.is_empty())
}

fn nearest_bay(all_bays: [Bay], at: Point) -> Bay {
  all_bays.min_by(bay => (bay.middle - at).length()) else panic("there are no bays")
}

// The slab drops by 1 between the props in `sunk`, and turns about all its other supports.
fn sinking(slab: Slab, sunk: [Prop], shape: Shape, all_bays: [Bay]) -> Relief? {
  bay = nearest_bay(all_bays, mean_of(sunk.flat_map(prop => prop.footprint())))
  rim = swung_envelope(slab.outline, [bay.middle], 1.0)
    + try fences(slab.props.filter(prop => not sunk.has(prop)), bay.middle, 1.0)
  slope = 1.0 / (rim_width * bay.radius)
  var relief =
    Relief.of(rim.map(tilt => tilt.times(slope / tilt.plane().slope.length())) + [Tilt.level(1.0)])

  still = relief.tilts.size - 1
  for prop in sunk {
    share = if prop is :point_column(_) { shape.at_a_point } else { shape.at_faces }
    tilts =
      fan(slab, prop, shape.panels, share * nearest_bay(all_bays, mean_of(prop.footprint())).radius)
    relief.funnels.push(List.filled_by(tilts.size, i => relief.tilts.size + i) + [still])
    relief.tilts.append(tilts)
  }

  relief
}

// One panel turns about each of the prop's faces, and the rest about its corners.
fn fan(slab: Slab, prop: Prop, panels: Int, reach: F64) -> List<Tilt> {
  faces = prop.faces()
  first = if faces.first() is some(face) { -face.inward().slope } else { point(1.0, 0.0) }
  List.filled_by(panels, i => {
    angle = tau * F64(i) / F64(panels)
    slope = first.rotate(point(angle.cos(), angle.sin())).over(slab.steel.stretch()) * (1.0 / reach)
    if faces.size > 0 and i * faces.size % panels == 0 {
      :about_wall(faces[i * faces.size / panels], -slope.length())
    } else {
      :against(prop.corners(), slope)
    }
  })
}
