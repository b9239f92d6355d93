// Searches for the patterns in which a slab is weakest.
import parallel
import ./adjust { adjusted }
import ./pattern { Pattern }
import ./seeds { seeds }
import ./sketch { Sketch }
import ./slab { Slab }

// Returns every pattern that was found. The same slab always gives the same ones.
pub fn search(slab: Slab) -> List<Pattern> { develop(slab, seeds(slab)) }

fn develop(slab: Slab, sketches: [Sketch]) -> List<Pattern> {
  parallel.map(sketches, sketch => best_pattern(slab, sketch)).filter_map(pattern => pattern)
}

fn best_pattern(slab: Slab, sketch: Sketch) -> Pattern? {
  Pattern.from_sketch(slab, try adjusted(slab, sketch))
}
