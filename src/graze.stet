// A graze is a hinge that lies along a simple support or a free edge. The slab turns freely there,
// so it has no reason to crack. The search makes one when an axis ends up a hair off the edge.
import ./border { Border }
import ./geometry { Point }
import ./outline { Edge, microns_per_meter }
import ./pattern { Pattern }
import ./sketch { Sketch, Tilt }
import ./slab { Slab }

// The stretch of a graze that's beside the edge stays within this many meters of it, and within
// this fraction of the stretch's own length. The second spares a crack that only meets the edge.
const greatest_gap = 0.01
const greatest_gap_per_length = 0.05

// The slab really does sag under a load beside an edge, however near it stands. So a sagging graze
// is also within this fraction of the way out to each load.
const greatest_gap_per_load_clearance = 0.1

// A crack that starts at an edge's end may overlap it by this fraction of the shorter of the two.
const stray_overlap = 0.01

// Any less than this many meters is only rounding.
const least_distance = 0.5 / microns_per_meter

// The stretch of a hinge that lies along `edge`. Both of its ends are within `reach` of it.
data Graze { edge: Edge, ends: [Point; 2], reach: F64 }

pub fn has_graze(slab: Slab, pattern: Pattern) -> Bool { not grazes(slab, pattern).is_empty() }

fn grazes(slab: Slab, pattern: Pattern) -> List<Graze> {
  cracks = pattern.cracks.filter(
    crack => crack.kind is not :edge(_) and crack.course.length() >= least_distance
  )
  slab.outline.edges
    .filter(edge => edge.support != :fixed)
    .flat_map(edge => cracks.filter_map(crack => graze_of(crack, edge, slab)))
}

fn graze_of(crack: Border, edge: Edge, slab: Slab) -> Graze? {
  ends = try stretch_beside(edge, crack.course.from, crack.course.to)
  gap = edge.clearance(ends)
  reach = min(greatest_gap, greatest_gap_per_length * (ends[1] - ends[0]).length())
  if gap > reach or (crack.sags() and is_out_by_a_load(gap, edge, slab)) { return none }

  Graze { edge, ends, reach }
}

// The part of a line that is level with the edge, and not past either of its ends.
fn stretch_beside(edge: Edge, from: Point, to: Point) -> [Point; 2]? {
  (first, last) = (edge.progress(from), edge.progress(to))
  (start, end) = (first.clamp(0.0, 1.0), last.clamp(0.0, 1.0))
  if (end - start).abs() <= stray_overlap * min((last - first).abs(), 1.0) { return none }
  [from.mix(to, (start - first) / (last - first)), from.mix(to, (end - first) / (last - first))]
}

fn is_out_by_a_load(gap: F64, edge: Edge, slab: Slab) -> Bool {
  slab.loads.filter_map(load => load.footprint()).any(footprint => {
    clearance = edge.clearance(footprint)
    clearance >= least_distance and gap > greatest_gap_per_load_clearance * clearance
  })
}

// The pattern's sketch, with each axis that runs beside a graze moved exactly onto the edge.
// Returns none unless that leaves fewer axes free to swing, so repeating it comes to an end.
pub fn straightened(slab: Slab, pattern: Pattern) -> Sketch? {
  given = try pattern.relief.sketch()
  var sketch = copy given
  for graze in grazes(slab, pattern) { sketch = graze.straighten(sketch) }
  if free_axes(sketch) < free_axes(given) { sketch } else { none }
}

fn free_axes(sketch: Sketch) -> Int { sketch.count(tilt => tilt is not :about_wall(_, _)) }

// One panel serves for all that turn about the edge, since the slab follows the least steep.
fn Graze.straighten(self, sketch: Sketch) -> Sketch {
  slope = sketch.filter_map(tilt => @slope_about_edge(tilt)).min() else return sketch
  sketch.filter(tilt => @slope_about_edge(tilt) is none) + [Tilt.about_wall(@edge, slope)]
}

// Returns none unless the tilt as good as turns about the edge already.
fn Graze.slope_about_edge(self, tilt: Tilt) -> F64? {
  // Moving the tilt of a wall that's somewhere else would take the slab off that wall.
  if tilt is :about_wall(wall, _) | :about_wall_end(wall, _) and not wall.is_in_line_with(@edge) {
    return none
  }

  if tilt is :against(_, _) { return none }

  plane = tilt.plane()
  slope = plane.slope.dot(@edge.inward().slope)
  if @ends.all(end => plane.drop_at(end).abs() < slope * @reach) { slope } else { none }
}
