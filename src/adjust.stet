// Moves a sketch's hinges to where its collapse load is lowest.
import ./estimate { Estimate, estimate }
import ./geometry { Plane, Point, Resultant, point }
import ./minimize { Sample, minimize }
import ./net { Folding }
import ./relief { Relief }
import ./sketch { Sketch, Tilt, foremost, pivot }
import ./slab { Slab }
import ./survey { survey }
import ./trace { traced }
import ./work { Facet, greatest_drop }

// Sketches start with hinges running exactly into corners and loads, where there's no gradient.
const nudge = 1e-3

// Some moves don't change the load at all, such as steepening every panel, and the minimizer could
// drift along one until a float overflowed.
const greatest_turn = 40.0

// Two estimates that differ by less than this fraction are the same, as far as the minimizer can
// tell.
const resolution = 1e-6

// A relief is traced up to this many times more, with the first of these blurs that raises its load
// by no more than this fraction.
const tracings = 3
const blurs = [1e-2, 1e-3, 1e-4, 1e-5, 1e-7]
const price_of_simplicity = 1e-4

// This much takes about a tenth of a second. An intricate relief would otherwise creep on for
// minutes.
const effort = 2_500_000

// The minimizer's first step, as a multiple of the gradient.
const first_step = 0.1

// A relief with funnels gets this many fresh starts, each of this many surveys, however large it
// is.
const starts_with_funnels = 4
const samples_with_funnels = 200

// Returns none if no load moves in the sketch that's given, or if floats can't resolve it.
pub fn adjusted(slab: Slab, sketch: Sketch) -> Sketch? {
  // No guess is lost on the way, however weak it turns out to be.
  claim (result is none) == (estimate(slab, sketch) is none)

  (best, load_factor) = minimized(
    sketch,
    try estimate(slab, sketch),
    Int.max_value(),
    first_step,
    moved => estimate(slab, moved),
  )
  without_idle_panels(slab, best, load_factor)
}

// Returns a relief that starts in a folding's shape, or none if floats can't follow that.
pub fn adjusted_relief(slab: Slab, folding: Folding) -> Relief? {
  var best = try simplest(slab, folding.facets, folding.load_factor)

  // The minimizer can stall where a panel vanishes, or meets a support. Tracing it afresh frees it.
  for _ in 0..tracings {
    before = best.found.load_factor
    next = best.minimized(slab) else break
    if next.found.load_factor <= before * (1.0 + price_of_simplicity) { best = next }
    if best.found.load_factor > before * (1.0 - price_of_simplicity) { break }
  }

  best.relief
}

// Tracing would turn the funnels into dishes, so the relief keeps its planes. Returns none if
// it's too intricate, or floats can't follow it.
pub fn adjusted_with_funnels(slab: Slab, relief: Relief) -> Relief? {
  // Each funnel has only a share of the work, and so of the gradient.
  step = first_step * F64(relief.funnels.size)
  var best = Draft { relief, found: try survey(slab, relief) }
  for _ in 0..starts_with_funnels {
    before = best.found.load_factor
    (tilts, _) = minimized(
      best.relief.tilts,
      best.found,
      samples_with_funnels,
      step,
      moved => survey(slab, Relief { ..relief, tilts: moved }),
    )
    next = Relief { ..relief, tilts }
    found = survey(slab, next) else break
    if found.load_factor < before { best = Draft { relief: next, found } }
    if found.load_factor > before * (1.0 - price_of_simplicity) { break }
  }

  best.relief
}

data Draft { relief: Relief, found: Estimate }

// A survey takes about as long as this product says, so each relief gets about the same time.
fn Draft.samples(self, slab: Slab) -> Int {
  planes = @relief.dishes.sum(dish => dish.size)
  effort / ((@found.cells.size + 10) * (planes + slab.loads.size + slab.outline.edges.size))
}

fn Draft.minimized(self, slab: Slab) -> Draft? {
  dishes = @relief.dishes
  (tilts, _) = minimized(
    @relief.tilts,
    @found,
    @samples(slab),
    first_step,
    moved => survey(slab, Relief { tilts: moved, dishes }),
  )

  last = try survey(slab, Relief { tilts, dishes })
  simplest(slab, last.facets, last.load_factor)
}

// Traces the facets with as few panels as leave their load all but the same, or else as well as it
// can.
fn simplest(slab: Slab, facets: [Facet], load_factor: F64) -> Draft? {
  var drafts = List<Draft>()
  for blur in blurs {
    relief = traced(slab, facets, blur) else continue
    found = survey(slab, relief) else continue
    drafts.push(Draft { relief, found })
    if drafts[drafts.size - 1].found.load_factor <= load_factor * (1.0 + price_of_simplicity) {
      break
    }
  }

  drafts.min_by(draft => draft.found.load_factor)
}

// The minimizer turns up to three knobs for each tilt. They start at 0, and are scaled so that a
// turn of 1 is a large change, whatever the size of the slab or of the pattern.
data Knobs { start: Sketch, deepest: Point, depth: F64 }

fn knob_count(tilt: Tilt) -> Size {
  match tilt {
    :level(_) | :still => 0
    :about_wall(_, _) => 1
    :about_wall_end(_, _) | :about_spot(_, _) | :against(_, _) => 2
    :loose(_) => 3
  }
}

fn Knobs.sketch_at(self, turns: [F64]) -> Sketch {
  var sketch = List<Tilt>(), rest = turns
  for tilt in @start {
    sketch.push(match tilt {
      :about_wall(wall, slope) => :about_wall(wall, slope * rest[0].exp())
      :about_wall_end(wall, slope) => {
        :about_wall_end(wall, slope + point(rest[0], rest[1]) * slope.length())
      }
      :about_spot(spot, slope) => {
        :about_spot(spot, slope + point(rest[0], rest[1]) * slope.length())
      }
      :against(spots, slope) => :against(spots, slope + point(rest[0], rest[1]) * slope.length())
      :level(_) | :still => tilt
      :loose(plane) => {
        swing = point(rest[0], rest[1]) * plane.slope.length()
        :loose(plane.plus(Plane.through(@deepest, rest[2] * @depth, swing)))
      }
    })

    rest = rest[knob_count(tilt)..]
  }

  sketch
}

// The chain rule, from a gradient for each of `sketch`'s planes to one for each knob.
fn Knobs.gradient(self, sketch: Sketch, by_plane: [Resultant]) -> List<F64> {
  var gradient = List<F64>()
  for i, tilt in sketch {
    pull = by_plane[i]
    steepness = @start[i].plane().slope.length()
    match tilt {
      :about_wall(_, _) => gradient.push(pull.work_on(tilt.plane()))
      :about_wall_end(wall, slope) => {
        swing = pull.moment_about(pivot(wall, slope).point()) * steepness
        gradient.extend([swing.x, swing.y])
      }
      :about_spot(spot, _) => {
        swing = pull.moment_about(spot.point()) * steepness
        gradient.extend([swing.x, swing.y])
      }
      :against(spots, slope) => {
        swing = pull.moment_about(foremost(spots, slope)) * steepness
        gradient.extend([swing.x, swing.y])
      }
      :level(_) | :still => {}
      :loose(_) => {
        swing = pull.moment_about(@deepest) * steepness
        gradient.extend([swing.x, swing.y, pull.total * @depth])
      }
    }
  }

  gradient
}

// Returns the best sketch and its load factor. That sketch may be at the very limit of what floats
// resolve, where estimating it afresh could fail.
fn minimized(
  start: Sketch,
  first: Estimate,
  most_samples: Int,
  step: F64,
  measure: fn(Sketch) -> Estimate?,
) -> (Sketch, F64) {
  lowest = first.facets.max_by(facet => facet.greatest_drop()) else panic("no panel moves")
  knobs = Knobs { start, deepest: lowest.deepest_corner(), depth: lowest.greatest_drop() }
  nudges = List.filled_by(start.sum(knob_count), i => nudge * F64(i + 1).sin())
  turns = minimize(nudges, most_samples, step, at => {
    if at.any(turn => turn.abs() > greatest_turn) { return none }
    sketch = knobs.sketch_at(at)
    found = try measure(sketch)

    // The logarithm gives every slab the same scale. It has no value if nothing resists the
    // pattern.
    if found.load_factor <= 0.0 {
      return Sample { value: -F64.infinity(), gradient: at.map(_ => 0.0) }
    }

    gradient = knobs.gradient(sketch, found.gradient).map(each => each / found.load_factor)
    Sample { value: found.load_factor.ln(), gradient }
  }) else return (start, first.load_factor)

  // A sketch that was already at its best keeps its exact symmetry.
  moved = knobs.sketch_at(turns)
  last = measure(moved) else panic("the minimizer stopped where there's no estimate")
  if last.load_factor >= first.load_factor { return (start, first.load_factor) }

  depth = greatest_drop(last.facets)
  (moved.map(tilt => tilt.times(1.0 / depth)), last.load_factor)
}

// Leaves out the panels that have vanished, shrunk to slivers, or come to lie flat with a neighbor.
fn without_idle_panels(slab: Slab, take sketch: Sketch, load_factor: F64) -> Sketch {
  limit = load_factor * (1.0 + resolution)
  for i in reverse 0..sketch.size {
    if sketch[i] is not :loose(_) { continue }
    fewer = sketch[..i] + sketch[i + 1..]
    if estimate(slab, fewer) is some(found) and found.load_factor <= limit { sketch = fewer }
  }

  sketch
}
