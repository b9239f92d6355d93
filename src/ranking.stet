// Chooses the pattern that governs, and the runners-up that are worth showing.
import ./pattern { Pattern }
import ./wording { hinge_count }

// Patterns whose drops never differ by this fraction of the greatest drop are versions of one.
const least_difference = 0.08

// The first pattern governs. Of patterns that look alike, only the weakest is kept.
pub fn weakest(found: [Pattern], count: Int) -> List<Pattern> {
  require count >= 1

  claim result.is_empty() == found.is_empty()
  claim every each in found { result[0].load_factor <= each.load_factor }
  claim every i in 1..result.size { result[i - 1].load_factor <= result[i].load_factor }
  claim every each in result {
    any source in found { identical(each, source) }
  }

  var kept = List<Pattern>()
  for candidate in found.sorted_by(each => each.load_factor) {
    if kept.size < count and not kept.any(weaker => look_alike(weaker, candidate)) {
      kept.push(candidate)
    }
  }

  kept
}

// The weakest patterns that have at most `most_hinges`. But the lowest load always governs, so if
// none of them is that weak, the pattern that is comes first.
pub fn weakest_plain(found: [Pattern], count: Int, most_hinges: Int) -> List<Pattern> {
  require count >= 1

  governing = found.min_by(each => each.load_factor) else return []

  // Look-alikes are dropped afterward, so that an intricate pattern can't hide a plain one.
  plain = weakest(found.filter(each => hinge_count(each) <= most_hinges), count)
  if plain.first() is some(first) and first.load_factor <= governing.load_factor { return plain }
  [governing] + plain.first_items(count - 1)
}

fn look_alike(a: Pattern, b: Pattern) -> Bool { follows(a, b) and follows(b, a) }

// Whether `other` drops about as far as `pattern` does, at the corners of its panels.
fn follows(pattern: Pattern, other: Pattern) -> Bool {
  pattern.facets.all(
    facet => facet.corners.all(
      corner => facet.plane.drop_at(corner).is_near(other.drop_at(corner), least_difference)
    )
  )
}
