// Chooses the pattern that governs, and the runners-up that are worth showing.
import ./pattern { Pattern }

// Patterns whose drops never differ by this fraction of the greatest drop are versions of one.
const least_difference = 0.08

// The first pattern governs. Of patterns that look alike, only the weakest is kept.
pub fn weakest(found: [Pattern], count: Int) -> List<Pattern> {
  require count >= 1

  claim result.is_empty() == found.is_empty()
  claim every each in found { result[0].load_factor <= each.load_factor }
  claim every i in 1..result.size { result[i - 1].load_factor <= result[i].load_factor }
  claim every each in result {
    any source in found { identical(each, source) }
  }

  var kept = List<Pattern>()
  for candidate in found.sorted_by(each => each.load_factor) {
    if kept.size < count and not kept.any(weaker => look_alike(weaker, candidate)) {
      kept.push(candidate)
    }
  }

  kept
}

fn look_alike(a: Pattern, b: Pattern) -> Bool { follows(a, b) and follows(b, a) }

// Whether `other` drops about as far as `pattern` does, at the corners of its panels.
fn follows(pattern: Pattern, other: Pattern) -> Bool {
  pattern.facets.all(
    facet => facet.corners.all(
      corner => facet.plane.drop_at(corner).is_near(other.drop_at(corner), least_difference)
    )
  )
}
