// Searches for the patterns in which a slab is weakest.
import parallel
import ./adjust { adjusted, adjusted_relief, adjusted_with_funnels }
import ./fork { forked }
import ./funnels { sinkings }
import ./graze { has_graze, straightened }
import ./knots { Knots }
import ./net { weakest_folding }
import ./nets { Refinement, first_nets, net_around, nets_around_dishes }
import ./pattern { Pattern }
import ./ranking { weakest }
import ./relief { Relief }
import ./seeds { seeds }
import ./sketch { Sketch }
import ./slab { Slab }

// This many of the weakest patterns are refined in each round.
const contenders = 12
const rounds = 2

// A round refines the weakest reliefs, if their loads are under `reach` times the one to beat.
data Round { reach: F64, refinements: [Refinement; 2] }

const relief_contenders = 2

const relief_rounds = [
  Round {
    reach: 1.05,
    refinements: [Refinement { grid: 30, bend: 0.1 }, Refinement { grid: 48, bend: 0.05 }],
  },
  Round {
    reach: 1.01,
    refinements: [Refinement { grid: 40, bend: 0.15 }, Refinement { grid: 60, bend: 0.03 }],
  },
  Round {
    reach: 1.0,
    refinements: [Refinement { grid: 24, bend: 0.07 }, Refinement { grid: 54, bend: 0.12 }],
  },
]

// Doing without a graze may raise the governing load by this factor, and no more.
const greatest_rise = 1.001

// Returns the patterns that were found and may be shown. The same slab always gives the same ones.
pub fn search(slab: Slab) -> List<Pattern> {
  // Only one pattern may have a graze, and only if all the rest are over 0.1% stronger.
  claim result.count(each => has_graze(slab, each)) <= 1
  claim every grazing in result {
    every other in result {
      if has_graze(slab, grazing) and not has_graze(slab, other) {
        other.load_factor > grazing.load_factor * 1.001
      }
    }
  }

  // No pattern that was ever built is lost, unless one that's kept is as weak, to within 0.1%.
  claim never uses Pattern.from_relief except [develop]
  claim every develop(_, _) returned developed {
    every each in developed {
      any kept in result { kept.load_factor <= each.load_factor * 1.001 }
    }
  }

  dishes = search_dishes(slab)
  shown = without_grazes(slab, dishes)
  to_beat = lowest_of(shown) else return shown
  reliefs = search_reliefs(slab, dishes, to_beat)

  // A net often finds a dish again, only less neatly.
  if reliefs.all(relief => to_beat <= relief.load_factor * greatest_rise) { return shown }
  without_grazes(slab, dishes + reliefs)
}

fn lowest_of(patterns: [Pattern]) -> F64? {
  patterns.min_by(pattern => pattern.load_factor)?.load_factor
}

// In these, one convex part of the slab dishes downward, and the rest stays still.
fn search_dishes(slab: Slab) -> List<Pattern> {
  claim every develop(_, _) returned developed {
    every each in developed {
      any kept in result { identical(kept, each) }
    }
  }

  var latest = develop(slab, seeds(slab).map(seed => Guess.sketch(seed)))
  var found = copy latest
  for _ in 0..rounds {
    invariant every develop(_, _) returned developed {
      every each in developed {
        any kept in found { identical(kept, each) }
      }
    }

    forks =
      weakest(latest, contenders).filter_map(pattern => forked(slab, try pattern.relief.sketch()))
    latest = develop(slab, forks.map(fork => Guess.sketch(fork)))
    found.extend(latest)
  }

  // Now let the slab turn freely where a pattern has a graze. This comes last, since such a pattern
  // may still fork into the weakest one. Straightening one graze can lead to another.
  latest = weakest(found, contenders)
  while not latest.is_empty() {
    invariant every develop(_, _) returned developed {
      every each in developed {
        any kept in found { identical(kept, each) }
      }
    }

    latest =
      develop(slab, latest.filter_map(pattern => Guess.sketch(try straightened(slab, pattern))))
    found.extend(latest)
  }

  found
}

// These may crack on top anywhere, and lift. They're refined for as long as they might get below
// `to_beat`.
fn search_reliefs(slab: Slab, dishes: [Pattern], to_beat: F64) -> List<Pattern> {
  claim every develop(_, _) returned developed {
    every each in developed {
      any kept in result { identical(kept, each) }
    }
  }

  if to_beat == 0.0 { return [] }

  nets = first_nets(slab) + nets_around_dishes(slab, dishes)
  var found = develop(
    slab,
    sinkings(slab).map(relief => Guess.sinking(relief)) + nets.map(knots => Guess.net(knots)),
  )
  for round in relief_rounds {
    invariant every develop(_, _) returned developed {
      every each in developed {
        any kept in found { identical(kept, each) }
      }
    }

    hopefuls = weakest(found, relief_contenders)
      .filter(pattern => pattern.load_factor < to_beat * round.reach)
    finer = hopefuls.flat_map(
      pattern => round.refinements.filter_map(
        each => Guess.net(try net_around(slab, pattern, each))
      )
    )
    before = lowest_of(found) else break
    found.extend(develop(slab, finer))

    // Nets on props are slow, and seldom gain anything after a round that didn't.
    has_gained = found.any(pattern => pattern.load_factor * greatest_rise < before)
    if not (has_gained or slab.props.is_empty()) { break }
  }

  found
}

// Where no bars cross an edge, the weakest crack really can be right beside it. Leaving that out
// would overstate the slab's strength, so it stays if nothing else is as weak.
fn without_grazes(slab: Slab, found: [Pattern]) -> List<Pattern> {
  claim result.count(each => has_graze(slab, each)) <= 1

  // Leaving patterns out never raises the governing load by more than 0.1%.
  claim every each in found {
    any kept in result { kept.load_factor <= each.load_factor * 1.001 }
  }

  lowest = found.min_by(pattern => pattern.load_factor) else return []
  prove every each in found {
    lowest.load_factor * greatest_rise <= each.load_factor * greatest_rise
  }

  prove lowest.load_factor <= lowest.load_factor * greatest_rise

  var kept = found.filter(pattern => not has_graze(slab, pattern))
  if kept.all(pattern => pattern.load_factor > lowest.load_factor * greatest_rise) {
    kept.push(lowest)
  }

  kept
}

type Guess = sketch(Sketch) | sinking(Relief) | net(Knots)

fn develop(slab: Slab, guesses: [Guess]) -> List<Pattern> {
  claim every guess in guesses {
    if best_pattern(slab, guess) is some(built) {
      any each in result { identical(each, built) }
    }
  }

  parallel.map(guesses, guess => best_pattern(slab, guess)).filter_map(pattern => pattern)
}

fn best_pattern(slab: Slab, guess: Guess) -> Pattern? {
  match guess {
    :sketch(sketch) => Pattern.from_sketch(slab, try adjusted(slab, sketch))
    :sinking(relief) => Pattern.from_relief(slab, try adjusted_with_funnels(slab, relief))
    :net(knots) =>
      Pattern.from_relief(slab, try adjusted_relief(slab, try weakest_folding(slab, knots)))
  }
}
