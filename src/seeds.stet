// First guesses at how a slab might fold. Each drops by about 1 where it's aimed.
import ./geometry { Point, area_of }
import ./outline { Edge, Outline }
import ./sketch { Sketch, Tilt }
import ./slab { Load, Slab }

// The corners of a place that a guess is aimed at: a point, a line or a rectangle.
type Target = List<Point>

pub fn seeds(slab: Slab) -> List<Sketch> {
  outline = slab.outline
  loaded = slab.loads.filter(load => load.bends(outline)).filter_map(footprint)
  var sketches = List<Sketch>()
  for target in weak_spots(outline) + loaded {
    sketches.push_unique(envelope(outline, target, 1.0))
  }

  sketches
}

fn footprint(load: Load) -> Target? {
  match load {
    :uniform(_) => none
    :point(_, at) => [at.point()]
    :line(_, from, to) => [from.point(), to.point()]
    :patch(_, area) => area.corners()
  }
}

// The middle of the slab, and that of each free edge.
fn weak_spots(outline: Outline) -> List<Target> {
  var targets: List<Target> = [[area_of(outline.corners()).center()]]
  for edge in outline.edges {
    if not edge.is_supported() { targets.push([edge.from.point().mix(edge.to.point(), 0.5)]) }
  }

  targets
}

// A panel turns about each wall, and they all reach `drop` at the target.
fn envelope(outline: Outline, target: Target, drop: F64) -> Sketch {
  var sketch = List<Tilt>()
  for wall in outline.walls() {
    // One panel serves for all the walls in a line.
    if sketch.any(tilt => tilt is :about_wall(other, _) and other.is_in_line_with(wall)) {
      continue
    }

    sketch.push(:about_wall(wall, drop / reach_from(wall, target)))
  }

  sketch
}

// How far the target reaches from the wall's line.
fn reach_from(wall: Edge, target: Target) -> F64 {
  var reach = 0.0
  for at in target { reach = max(reach, wall.inward().drop_at(at)) }
  reach
}
