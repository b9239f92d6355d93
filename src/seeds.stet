// First guesses at how a slab might fold. Each drops by about 1 where it's aimed.
import math { tau }
import ./geometry { Plane, Point, Rectangle, area_of, point }
import ./outline { Edge, Outline }
import ./sketch { Sketch, Tilt }
import ./slab { Load, Slab }

// Two rounds of forking make 32 of them, which is within 0.4% of a true cone.
const fan_panels = 8

// A plane that drops this much further than the rest only holds the slab on its wall, for now.
const out_of_play = 1.05

// The corners of a place that a guess is aimed at: a point, a line or a rectangle.
type Target = List<Point>

fn middle_of(target: Target) -> Point { Rectangle.around(target).center() }

pub fn seeds(slab: Slab) -> List<Sketch> {
  outline = slab.outline
  loaded = slab.loads.filter(load => load.bends(outline)).filter_map(footprint)
  var sketches = List<Sketch>()
  for target in weak_spots(outline) + loaded {
    sketches.push_unique(envelope(outline, target, 1.0))
  }

  for target in loaded {
    for radius in fan_radii(outline, target) { sketches.push_unique(fan(slab, target, radius)) }
  }

  sketches
}

fn footprint(load: Load) -> Target? {
  match load {
    :uniform(_) => none
    :point(_, at) => [at.point()]
    :line(_, from, to) => [from.point(), to.point()]
    :patch(_, area) => area.corners()
  }
}

// The middle of the slab, and that of each free edge.
fn weak_spots(outline: Outline) -> List<Target> {
  var targets: List<Target> = [[area_of(outline.corners()).center()]]
  for edge in outline.edges {
    if not edge.is_supported() { targets.push([edge.from.point().mix(edge.to.point(), 0.5)]) }
  }

  targets
}

// A panel turns about each wall, and they all reach `drop` at the target.
fn envelope(outline: Outline, target: Target, drop: F64) -> Sketch {
  var sketch = List<Tilt>()
  for wall in outline.walls() {
    // One panel serves for all the walls in a line.
    if sketch.any(tilt => tilt is :about_wall(other, _) and other.is_in_line_with(wall)) {
      continue
    }

    sketch.push(:about_wall(wall, drop / reach_from(wall, target)))
  }

  sketch
}

// How far the target reaches from the wall's line.
fn reach_from(wall: Edge, target: Target) -> F64 {
  var reach = 0.0
  for at in target { reach = max(reach, wall.inward().drop_at(at)) }
  reach
}

// The slab dishes around the target, and stays still beyond `radius`.
fn fan(slab: Slab, target: Target, radius: F64) -> Sketch {
  var sketch = envelope(slab.outline, target, out_of_play)
  for i in 0..fan_panels {
    angle = tau * F64(i) / F64(fan_panels)
    outward = point(angle.cos(), angle.sin()).over(slab.steel.stretch())
    to_rim = outward.dot(furthest(target, outward) - middle_of(target)) + radius
    sketch.push(:loose(Plane.through(middle_of(target), 1.0, outward * (-1.0 / to_rim))))
  }

  sketch
}

// One fan fits well inside the nearest support, and the other spreads over much of the slab.
fn fan_radii(outline: Outline, target: Target) -> [F64; 2] {
  middle = middle_of(target)
  wide = area_of(outline.corners()).total.sqrt() / 2.0
  var clear = wide
  for wall in outline.walls() {
    clear = min(clear, (middle - wall.nearest_to(middle)).length())
  }

  [clear / 2.0, wide]
}

fn furthest(points: [Point], direction: Point) -> Point {
  points.max_by(at => direction.dot(at)) else panic("a target has no corners")
}
