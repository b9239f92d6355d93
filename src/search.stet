// Searches for the patterns in which a slab is weakest.
import parallel
import ./adjust { adjusted }
import ./fork { forked }
import ./graze { has_graze, straightened }
import ./pattern { Pattern }
import ./ranking { weakest }
import ./seeds { seeds }
import ./sketch { Sketch }
import ./slab { Slab }

// This many of the weakest patterns are refined in each round.
const contenders = 12
const rounds = 2

// Doing without a graze may raise the governing load by this factor, and no more.
const greatest_rise = 1.001

// Returns the patterns that were found and may be shown. The same slab always gives the same ones.
pub fn search(slab: Slab) -> List<Pattern> {
  // Only one pattern may have a graze, and only if all the rest are over 0.1% stronger.
  claim result.count(each => has_graze(slab, each)) <= 1
  claim every grazing in result {
    every other in result {
      if has_graze(slab, grazing) and not has_graze(slab, other) {
        other.load_factor > grazing.load_factor * 1.001
      }
    }
  }

  // No pattern that was ever built is lost, unless one that's kept is as weak, to within 0.1%.
  claim never uses Pattern.from_sketch except [develop]
  claim every develop(_, _) returned developed {
    every each in developed {
      any kept in result { kept.load_factor <= each.load_factor * 1.001 }
    }
  }

  var latest = develop(slab, seeds(slab))
  var found = copy latest
  for _ in 0..rounds {
    invariant every develop(_, _) returned developed {
      every each in developed {
        any kept in found { identical(kept, each) }
      }
    }

    forks =
      weakest(latest, contenders).filter_map(pattern => forked(slab, try pattern.relief.sketch()))
    latest = develop(slab, forks)
    found.extend(latest)
  }

  // Now let the slab turn freely where a pattern has a graze. This comes last, since such a pattern
  // may still fork into the weakest one. Straightening one graze can lead to another.
  latest = weakest(found, contenders)
  while not latest.is_empty() {
    invariant every develop(_, _) returned developed {
      every each in developed {
        any kept in found { identical(kept, each) }
      }
    }

    latest = develop(slab, latest.filter_map(pattern => straightened(slab, pattern)))
    found.extend(latest)
  }

  without_grazes(slab, found)
}

// Where no bars cross an edge, the weakest crack really can be right beside it. Leaving that out
// would overstate the slab's strength, so it stays if nothing else is as weak.
fn without_grazes(slab: Slab, found: [Pattern]) -> List<Pattern> {
  // Leaving patterns out never raises the governing load by more than 0.1%.
  claim every each in found {
    any kept in result { kept.load_factor <= each.load_factor * 1.001 }
  }

  lowest = found.min_by(pattern => pattern.load_factor) else return []
  prove every each in found {
    lowest.load_factor * greatest_rise <= each.load_factor * greatest_rise
  }

  prove lowest.load_factor <= lowest.load_factor * greatest_rise

  var kept = found.filter(pattern => not has_graze(slab, pattern))
  if kept.all(pattern => pattern.load_factor > lowest.load_factor * greatest_rise) {
    kept.push(lowest)
  }

  kept
}

fn develop(slab: Slab, sketches: [Sketch]) -> List<Pattern> {
  claim every sketch in sketches {
    if best_pattern(slab, sketch) is some(built) {
      any each in result { identical(each, built) }
    }
  }

  parallel.map(sketches, sketch => best_pattern(slab, sketch)).filter_map(pattern => pattern)
}

fn best_pattern(slab: Slab, sketch: Sketch) -> Pattern? {
  Pattern.from_sketch(slab, try adjusted(slab, sketch))
}
