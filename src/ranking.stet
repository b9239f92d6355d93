// Chooses the pattern that governs, and the runners-up that are worth showing.
import ./pattern { Pattern }
import ./wording { hinge_count }

// Patterns whose drops never differ by this fraction of the greatest drop are versions of one.
const least_difference = 0.08

// Whether `shown` is this very pattern, or looks like it and is as weak.
spec fn stands_for(shown: Pattern, pattern: Pattern) -> Bool {
  identical(shown, pattern)
    or (shown.load_factor <= pattern.load_factor and look_alike(shown, pattern))
}

// The first pattern governs. Of patterns that look alike, only the weakest is kept.
pub fn weakest(found: [Pattern], count: Int) -> List<Pattern> {
  require count >= 1

  claim result.is_empty() == found.is_empty()
  claim every each in found { result[0].load_factor <= each.load_factor }
  claim every i in 1..result.size { result[i - 1].load_factor <= result[i].load_factor }
  claim every each in result {
    any source in found { identical(each, source) }
  }

  claim result.size <= count
  claim result.size == count or every each in found {
    any shown in result { stands_for(shown, each) }
  }

  var kept = List<Pattern>()
  sorted = found.sorted_by(each => each.load_factor)
  for at, candidate in sorted {
    invariant kept.size == count or every each in sorted[..at] {
      any shown in kept { stands_for(shown, each) }
    }

    invariant every each in kept {
      every later in sorted[at..] { each.load_factor <= later.load_factor }
    }

    if kept.size < count and not kept.any(weaker => look_alike(weaker, candidate)) {
      kept.push(candidate)
    }
  }

  kept
}

// The weakest patterns that have at most `most_hinges`. But the lowest load always governs, so if
// none of them is that weak, the pattern that is comes first.
pub fn weakest_plain(found: [Pattern], count: Int, most_hinges: Int) -> List<Pattern> {
  require count >= 1

  claim result.is_empty() == found.is_empty() and result.size <= count
  claim every each in found { result[0].load_factor <= each.load_factor }
  claim every i in 1..result.size { result[i - 1].load_factor <= result[i].load_factor }
  claim every each in result {
    any source in found { identical(each, source) }
  }

  // Only the first may have too many hinges, and only if every plain pattern is stronger.
  claim every i in 1..result.size { hinge_count(result[i]) <= most_hinges }
  claim every each in found {
    if hinge_count(each) <= most_hinges and hinge_count(result[0]) > most_hinges {
      result[0].load_factor < each.load_factor
    }
  }

  // An intricate pattern never hides a plain one.
  claim result.size == count or every each in found {
    if hinge_count(each) <= most_hinges {
      any shown in result {
        hinge_count(shown) <= most_hinges and stands_for(shown, each)
      }
    }
  }

  governing = found.min_by(each => each.load_factor) else return []

  // Look-alikes are dropped afterward, so that an intricate pattern can't hide a plain one.
  plain = weakest(found.filter(each => hinge_count(each) <= most_hinges), count)
  if plain.first() is some(first) and first.load_factor <= governing.load_factor { return plain }
  [governing] + plain.first_items(count - 1)
}

fn look_alike(a: Pattern, b: Pattern) -> Bool { follows(a, b) and follows(b, a) }

// Whether `other` drops about as far as `pattern` does, at the corners of its panels.
fn follows(pattern: Pattern, other: Pattern) -> Bool {
  pattern.facets.all(
    facet => facet.corners.all(
      corner => facet.plane.drop_at(corner).is_near(other.drop_at(corner), least_difference)
    )
  )
}
