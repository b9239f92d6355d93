// Searches for the patterns in which a slab is weakest.
import parallel
import ./adjust { adjusted }
import ./fork { forked }
import ./pattern { Pattern }
import ./ranking { weakest }
import ./seeds { seeds }
import ./sketch { Sketch }
import ./slab { Slab }

// This many of the weakest patterns are refined in each round.
const contenders = 12
const rounds = 2

// Returns every pattern that was found. The same slab always gives the same ones.
pub fn search(slab: Slab) -> List<Pattern> {
  var latest = develop(slab, seeds(slab))
  var found = copy latest
  for _ in 0..rounds {
    forks = weakest(latest, contenders).filter_map(pattern => forked(slab, pattern.sketch))
    latest = develop(slab, forks)
    found.extend(latest)
  }

  found
}

fn develop(slab: Slab, sketches: [Sketch]) -> List<Pattern> {
  parallel.map(sketches, sketch => best_pattern(slab, sketch)).filter_map(pattern => pattern)
}

fn best_pattern(slab: Slab, sketch: Sketch) -> Pattern? {
  Pattern.from_sketch(slab, try adjusted(slab, sketch))
}
