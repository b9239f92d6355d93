// First guesses at how a slab might fold. Each drops by about 1 where it's aimed.
import math { tau }
import random
import ./bays { across_rows, bands, bays, fences }
import ./estimate { estimate }
import ./geometry { Plane, Point, Rectangle, area_of, point }
import ./outline { Edge, Outline, Spot, convex_hull, microns_per_meter }
import ./sketch { Sketch, Tilt }
import ./slab { Slab }

// Two rounds of forking make 32 of them, which is within 0.4% of a true cone.
const fan_panels = 8

// A plane that drops this much further than the rest only holds the slab on its wall, for now.
const out_of_play = 1.05

// A fan that runs into a simple support is weakest at √2 times that support's distance, if the top
// and bottom bars are alike.
const past_wall = 1.5

// In meters. Floats resolve a sliver this wide even 10 km from the origin.
const least_sliver_width = 1e-4

// A fan serves for a load that's further from a free edge than this fraction of the edge's length.
const sliver_reach = 0.05

const scattered_guesses = 96

// Only so many of the weakest folds across a slab on props are worth adjusting.
const most_folds = 48

// The corners of a place that a guess is aimed at: a point, a line or a rectangle.
type Target = List<Point>

fn middle_of(target: Target) -> Point { Rectangle.around(target).center() }

pub fn seeds(slab: Slab) -> List<Sketch> {
  outline = slab.outline
  loaded =
    slab.loads.filter_map(load => load.footprint()).flat_map(target => clear_of_props(slab, target))
  var sketches = if slab.props.is_empty() {
    break_offs(outline) + break_offs_along_bars(outline)
  } else {
    folds_across(slab)
  }

  for target in weak_spots(outline) + bays(slab).map(bay => [bay.middle]) + loaded {
    add_fenced(edit sketches, slab, target, envelope(outline, target))
    add_fenced(edit sketches, slab, target, swung_envelope(outline, target, 1.0))
    for radius in fan_radii(slab, target) {
      add_fenced(edit sketches, slab, target, fan(slab, target, radius))
    }
  }

  for target in loaded {
    for radius in radii_past_walls(slab, target) {
      add_fenced(edit sketches, slab, target, fan(slab, target, radius))
    }

    if sliver(outline, target) is some(sketch) { add_fenced(edit sketches, slab, target, sketch) }
  }

  sketches + List.filled_by(scattered_guesses, i => scattered(slab, i)).filter_map(sketch => sketch)
}

// No dish can be aimed at a prop, so a load that straddles one is aimed at by its ends or corners.
fn clear_of_props(slab: Slab, target: Target) -> List<Target> {
  if slab.props.all(prop => prop.distance_to(middle_of(target)) > 1.0 / microns_per_meter) {
    return [target]
  }

  target.map(corner => [corner])
}

// Adds a sketch that's aimed at the target, with what it needs to stay on the props.
fn add_fenced(edit sketches: List<Sketch>, slab: Slab, target: Target, sketch: Sketch) {
  if fences(slab.props, middle_of(target), out_of_play) is some(more) {
    sketches.push_unique(sketch + more)
  }
}

// A whole row of bays sags between the props on either side, or all that's beyond the last support
// snaps off.
fn folds_across(slab: Slab) -> List<Sketch> {
  ends = slab.outline.walls().flat_map(wall => [wall.from, wall.to])
  supports = convex_hull(ends + slab.props.flat_map(prop => prop.corners()))
  var sketches = List<Sketch>()
  for across in across_rows(slab) {
    for outward in [across, -across] { sketches.push([:against(supports, outward)]) }
    for band in bands(slab, across) {
      sketches.push(swung_envelope(slab.outline, [band.middle], 1.0) + band.fences)
    }
  }

  weighed = sketches.filter_map(sketch => ((try estimate(slab, sketch)).load_factor, sketch))
  weighed.sorted_by(each => each.0).first_items(most_folds).map(each => each.1)
}

// The middle of the slab, and that of each free edge.
fn weak_spots(outline: Outline) -> List<Target> {
  var targets: List<Target> = [[area_of(outline.corners()).center()]]
  for edge in outline.edges {
    if not edge.is_supported() { targets.push([edge.from.point().mix(edge.to.point(), 0.5)]) }
  }

  targets
}

// A panel turns about each wall, and they all drop by 1 at the target.
fn envelope(outline: Outline, target: Target) -> Sketch {
  var sketch = Sketch()
  for wall in outline.walls() { add_wall_panel(edit sketch, outline, wall, target, 1.0) }
  sketch
}

// The same, but if the target is past a wall's free end, that panel's axis swings round to face it.
// This is how a slab sags over an opening in a wall.
pub fn swung_envelope(outline: Outline, target: Target, drop: F64) -> Sketch {
  var sketch = Sketch()
  middle = middle_of(target)
  for wall in outline.walls() {
    if free_end_facing(outline, wall, middle) is some(end) {
      toward = middle - end.point()
      sketch.push(:about_wall_end(wall, toward * (drop / toward.length_squared())))
    } else {
      add_wall_panel(edit sketch, outline, wall, target, drop)
    }
  }

  sketch
}

fn free_end_facing(outline: Outline, wall: Edge, at: Point) -> Spot? {
  progress = wall.progress(at)
  end = if progress < 0.0 { wall.from } else if progress > 1.0 { wall.to } else { return none }
  is_free =
    outline.edges.any(edge => not edge.is_supported() and (edge.from == end or edge.to == end))
  if is_free { end } else { none }
}

fn add_wall_panel(edit sketch: Sketch, outline: Outline, wall: Edge, target: Target, drop: F64) {
  // One panel serves for all the walls in a line.
  if sketch.any(tilt => tilt is :about_wall(other, _) and other.is_in_line_with(wall)) { return }

  // No slope would reach a target that's in line with the wall, so that panel aims at the far side.
  inward = wall.inward()
  to_target = inward.drop_at(furthest(target, inward.slope))
  to_far_side = inward.drop_at(furthest(outline.corners(), inward.slope))
  reach = if to_target * microns_per_meter > 0.5 { to_target } else { to_far_side }
  sketch.push(:about_wall(wall, drop / reach))
}

// Whatever overhangs the line from one wall to the next can snap off along it, and so can each free
// corner of the overhang.
fn break_offs(outline: Outline) -> List<Sketch> {
  var sketches = List<Sketch>()
  walls = outline.walls()
  for i, wall in walls {
    root = Edge { from: walls[(i + 1) % walls.size].from, to: wall.to, support: :fixed }
    for j, edge in outline.edges {
      next = outline.edges[(j + 1) % outline.edges.size]
      if not root.has_on_left(edge.to) or edge.is_in_line_with(next) { continue }

      sketches.push_unique([:about_wall(root, 1.0)])
      sketches.push(broken_corner(root, edge, next))
    }
  }

  sketches
}

const along_bars = [point(1.0, 0.0), point(0.0, 1.0), point(-1.0, 0.0), point(0.0, -1.0)]

// A crack that runs along one set of bars gets no help from them, however strong they are.
fn break_offs_along_bars(outline: Outline) -> List<Sketch> {
  along_bars.map(outward => outline.walls().map(wall => Tilt.about_wall_end(wall, outward)))
}

// The crack runs between the middles of the two edges that meet at the corner.
fn broken_corner(root: Edge, before: Edge, after: Edge) -> Sketch {
  tip = before.to.point()
  outward = Edge { ..root, from: after.to, to: before.from }.inward()
  piece = Plane.through(tip, 1.0, outward.slope * (2.0 / outward.drop_at(tip)))
  [:about_wall(root, 2.0 / root.inward().drop_at(tip)), :loose(piece)]
}

// The slab dishes around the target, and stays still beyond `radius`.
fn fan(slab: Slab, target: Target, radius: F64) -> Sketch {
  var sketch = swung_envelope(slab.outline, target, out_of_play)
  for i in 0..fan_panels {
    outward = heading(tau * F64(i) / F64(fan_panels)).over(slab.steel.stretch())
    to_rim = outward.dot(furthest(target, outward) - middle_of(target)) + radius
    sketch.push(:loose(Plane.through(middle_of(target), 1.0, outward * (-1.0 / to_rim))))
  }

  sketch
}

// One fan fits well inside the nearest support, and the other spreads over much of the slab.
fn fan_radii(slab: Slab, target: Target) -> [F64; 2] {
  middle = middle_of(target)
  wide = area_of(slab.outline.corners()).total.sqrt() / 2.0
  var clear = wide
  for wall in slab.outline.walls() {
    clear = min(clear, (middle - wall.nearest_to(middle)).length())
  }

  for prop in slab.props { clear = min(clear, prop.distance_to(middle)) }
  [clear / 2.0, wide]
}

// A fan saves some of its top crack by running into a simple support, but one that stops short has
// no reason to grow. These reach past the nearest wall, and past the next, for a load in a corner.
fn radii_past_walls(slab: Slab, target: Target) -> List<F64> {
  (middle, stretch) = (middle_of(target), slab.steel.stretch())
  to_walls = slab.outline.walls().map(wall => (middle - wall.nearest_to(middle)).over(stretch))
  to_walls.map(way => way.length() * past_wall).sorted_by(radius => radius).first_items(2)
}

// With no top bars, a thin triangle breaks away along the whole of the nearest free edge. It's
// weakest with its apex twice as far in as the load.
fn sliver(outline: Outline, target: Target) -> Sketch? {
  middle = middle_of(target)
  free_edges = outline.edges.filter(edge => not edge.is_supported())
  edge = try free_edges.min_by(each => (middle - each.nearest_to(middle)).length())
  inset = edge.clearance([middle])
  if inset > sliver_reach * edge.length() { return none }

  apex = middle + edge.inward().slope * max(inset, least_sliver_width)
  var sketch = swung_envelope(outline, target, out_of_play)
  for end in [edge.from, edge.to] {
    across = (end.point() - apex).perpendicular()
    sketch.push(:loose(Plane.through(middle, 1.0, across * (1.0 / across.dot(middle - apex)))))
  }

  sketch
}

// Finds what the guesses above miss: an envelope that's aimed anywhere, with up to three top cracks
// across it. The same `index` always gives the same guess.
fn scattered(slab: Slab, index: Int) -> Sketch? {
  var rng = random.new(index)
  (outline, corners) = (slab.outline, slab.outline.corners())
  aim = area_of(corners).center().mix(corners[rng.below(corners.size)], rng.float())
  var sketch = if rng.chance(0.5) {
    envelope(outline, [aim])
  } else {
    swung_envelope(outline, [aim], 1.0)
  }

  for _ in 0..rng.below(4) {
    outward = if rng.chance(0.5) { along_bars[rng.below(4)] } else { heading(tau * rng.float()) }
    to_crack = outward.dot(furthest(corners, outward) - aim) * (0.3 + 0.7 * rng.float())
    sketch.push(:loose(Plane.through(aim, 1.0, outward * (-1.0 / to_crack))))
  }

  sketch + try fences(slab.props, aim, 1.0)
}

fn heading(angle: F64) -> Point { point(angle.cos(), angle.sin()) }

fn furthest(points: [Point], direction: Point) -> Point {
  points.max_by(at => direction.dot(at)) else panic("a target has no corners")
}
