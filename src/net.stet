// Finds the weakest way to fold whose hinges all run between some given knots. They may sag or hog
// anywhere, and panels may lift. This is discontinuity layout optimization (Gilbert and others,
// 2014): with the knots fixed, the turns of the hinges are the unknowns of a linear program.
import ./geometry { Plane, Point, Resultant, area_of, clip, mean_of, point }
import ./knots { Knots }
import ./outline { Support }
import ./simplex { Cost, Term, Unknown, cheapest }
import ./slab { Load, Slab, Strength }
import ./work { Facet, Interval, absorbed }

// A panel's plane is the sum of the steps that are crossed on the way to it from one side of the
// slab. That way is at right angles to this one, which no wall or row of knots is likely to be.
const across = point(0.8191, 0.5737)

// Where there are no bars, a hinge still costs this share of the strongest, so that none is idle.
const least_strength = 1e-4

// A hinge that turns by less than this share of the most is only rounding.
const least_turn = 1e-9

// The plane on the left of a line between two knots, less the one on its right. Beyond the outline,
// all is still.
data Step { from: Int, to: Int, rise: Plane }

// One way to move: a line turns, or a knot between two free edges drops.
data Move { steps: List<Step>, cost: Cost }

// The facets cover the slab, even where it stays still. Neighbors may lie in the same plane.
pub data Folding { load_factor: F64, facets: List<Facet> }

// Returns none if no load can move.
pub fn weakest_folding(slab: Slab, knots: Knots) -> Folding? {
  moves = turns(slab, knots) + drops(knots)
  size = area_of(knots.corners).total.sqrt()
  load = slab.loads.sum(each => each.force(slab.outline)) * size
  moment = strongest(slab) * size

  // The slope comes back to itself around each knot, which takes two equations. The next one is for
  // the loads' work, and then there's one for each knot inside that a prop holds.
  last = 2 * knots.places.size
  held = knots.places[knots.rim.size..].filter(at => knots.is_on_a_prop(at))
  unknowns = moves.map(move => Unknown {
    terms: slope_terms(move)
      + [Term { equation: last, weight: move.steps.sum(step => step.work(slab, knots)) / load }]
      + drop_terms(move, knots, held, size),
    cost: Cost { up: move.cost.up / moment, down: move.cost.down / moment },
  })

  amounts = try cheapest(unknowns, List.filled(last, 0.0) + [1.0] + held.map(_ => 0.0))
  most = try amounts.map(amount => amount.abs()).max_by(amount => amount)
  var steps = List<Step>(), work = 0.0
  for i, move in moves {
    if amounts[i].abs() <= least_turn * most { continue }
    work += max(move.cost.up * amounts[i], -move.cost.down * amounts[i])
    steps.append(move.steps.map(step => Step { ..step, rise: step.rise.times(amounts[i]) }))
  }

  Folding { load_factor: work / load, facets: facets_between(knots, steps, size) }
}

fn strongest(slab: Slab) -> F64 {
  (bottom, top) = (slab.steel.bottom, slab.steel.top)
  max(max(bottom.x, bottom.y), max(top.x, top.y))
}

fn turns(slab: Slab, knots: Knots) -> List<Move> {
  var moves = List<Move>()
  for from in 0..knots.places.size {
    if not knots.is_in_play(from) { continue }
    if from < knots.rim.size and knots.is_in_play(knots.after(from)) {
      moves.push(turn(slab, knots, from, knots.after(from), knots.support(from)))
    }

    for to in 0..from {
      if knots.share_a_side(from, to) or not knots.is_in_play(to) { continue }
      if not knots.props.any(prop => knots.is_blocked(from, to, prop)) {
        moves.push(turn(slab, knots, from, to, :fixed))
      }
    }
  }

  moves
}

// A positive turn hogs. A line inside the slab resists as a fixed edge does.
fn turn(slab: Slab, knots: Knots, from: Int, to: Int, support: Support) -> Move {
  span = knots.places[to] - knots.places[from]
  kink = span.perpendicular() * (1.0 / span.length())
  least = least_strength * strongest(slab) * span.length()
  cost = if support == :fixed {
    Cost {
      up: max(absorbed(slab.steel.top, span, kink).total(), least),
      down: max(absorbed(slab.steel.bottom, span, kink).total(), least),
    }
  } else {
    Cost { up: 0.0, down: 0.0 }
  }

  Move { steps: [Step { from, to, rise: Plane.through(knots.places[from], 0.0, kink) }], cost }
}

fn drops(knots: Knots) -> List<Move> {
  var moves = List<Move>()
  for before in 0..knots.rim.size {
    knot = knots.after(before)
    if knots.support(before) != :free or knots.support(knot) != :free { continue }

    (at, after) = (knots.places[knot], knots.after(knot))
    if not [before, knot, after].all(each => knots.is_in_play(each)) or knots.is_on_a_prop(at) {
      continue
    }

    (back, on) = (at - knots.places[before], at - knots.places[after])
    drop = min(back.length(), on.length())
    steps: List<Step> = [
      Step {
        from: before,
        to: knot,
        rise: Plane.through(at, drop, back * (drop / back.length_squared())),
      },
      Step {
        from: knot,
        to: after,
        rise: Plane.through(at, drop, on * (drop / on.length_squared())),
      },
    ]
    moves.push(Move { steps, cost: Cost { up: 0.0, down: 0.0 } })
  }

  moves
}

fn slope_terms(move: Move) -> List<Term> {
  move.steps.flat_map(step => [
    Term { equation: 2 * step.from, weight: step.rise.slope.x },
    Term { equation: 2 * step.from + 1, weight: step.rise.slope.y },
    Term { equation: 2 * step.to, weight: -step.rise.slope.x },
    Term { equation: 2 * step.to + 1, weight: -step.rise.slope.y },
  ])
}

// How far a move drops each of the places that are held, as a fraction of the slab's size.
fn drop_terms(move: Move, knots: Knots, held: [Point], size: F64) -> List<Term> {
  var terms = List<Term>()
  if held.is_empty() { return terms }

  for shadow in move.steps.filter_map(step => step.shadow(knots)) {
    for i, at in held {
      if not shadow.covers(at) { continue }
      terms.push(Term {
        equation: 2 * knots.places.size + 1 + i,
        weight: shadow.rise.drop_at(at) / size,
      })
    }
  }

  terms
}

// The part of the slab that's reached by crossing a step, and what that adds to its plane. `far` is
// negative in that part, and `near` and `past` aren't.
data Shadow { near: Plane, far: Plane, past: Plane, rise: Plane }

// Returns none for an edge where the way leaves the slab.
fn Step.shadow(self, knots: Knots) -> Shadow? {
  (from, to) = (knots.places[@from], knots.places[@to])
  is_forward = across.dot(from) < across.dot(to)
  is_edge = @from < knots.rim.size and @to == knots.after(@from)
  if is_edge and not is_forward { return none }

  (start, end) = if is_forward { (from, to) } else { (to, from) }
  Shadow {
    near: Plane.through(start, 0.0, across),
    far: Plane.through(end, 0.0, across),

    // Rounding mustn't put a load that's on an edge outside it.
    past: if is_edge {
      Plane.level(1.0)
    } else {
      Plane.through(start, 0.0, (end - start).perpendicular())
    },
    rise: @rise.times(if is_forward { 1.0 } else { -1.0 }),
  }
}

fn Shadow.covers(self, at: Point) -> Bool {
  @far.drop_at(at) < 0.0 <= @near.drop_at(at) and @past.drop_at(at) >= 0.0
}

fn Shadow.area_within(self, corners: [Point]) -> Resultant {
  area_of(clip(clip(clip(corners, @near), @far.times(-1.0)), @past))
}

fn Shadow.load(self, load: Load, outline: [Point]) -> Resultant {
  match load {
    :uniform(pressure) => @area_within(outline).times(pressure)
    :patch(pressure, area) => @area_within(area.corners()).times(pressure)
    :point(force, at) => Resultant.at(at.point(), if @covers(at.point()) { force } else { 0.0 })
    :line(per_meter, from, to) => {
      var part = Interval { start: 0.0, end: 1.0 }
      for fence in [@near, @far.times(-1.0), @past] {
        part = part.where_positive(fence.drop_at(from.point()), fence.drop_at(to.point()))
      }

      part.length_along(from.point(), to.point()).times(per_meter)
    }
  }
}

fn Step.work(self, slab: Slab, knots: Knots) -> F64 {
  shadow = @shadow(knots) else return 0.0
  slab.loads.sum(load => shadow.load(load, knots.corners).work_on(shadow.rise))
}

// Cuts the slab along each step, in just the parts that it passes through.
fn facets_between(knots: Knots, steps: [Step], size: F64) -> List<Facet> {
  var parts: List<List<Point>> = [copy knots.corners]
  for step in steps.sorted_by(each => -(knots.places[each.to] - knots.places[each.from]).length()) {
    (from, to) = (knots.places[step.from], knots.places[step.to])
    parts = parts.flat_map(part => halves(part, from, to, 1e-7 * size))
  }

  shadows = steps.filter_map(step => step.shadow(knots))
  List.filled_by(parts.size, panel => {
    middle = mean_of(parts[panel])
    var plane = Plane.level(0.0)
    for shadow in shadows {
      if shadow.covers(middle) { plane = plane.plus(shadow.rise) }
    }

    Facet { panel, plane, corners: parts[panel] }
  })
}

// Leaves the polygon whole unless the line passes through it by more than `hair`.
fn halves(corners: [Point], from: Point, to: Point, hair: F64) -> List<List<Point>> {
  along = (to - from).normalize_or_zero()
  left = Plane.through(from, 0.0, along.perpendicular())
  if corners.all(at => left.drop_at(at) < hair) or corners.all(at => left.drop_at(at) > -hair) {
    return [copy corners]
  }

  kept = clip(corners, left)
  chord = kept.filter(at => left.drop_at(at).abs() < hair)
  if chord.all(at => along.dot(at - from) < hair) or chord.all(at => along.dot(to - at) < hair) {
    return [copy corners]
  }

  [kept, clip(corners, left.times(-1.0))]
}
