import ./geometry { Plane }
import ./samples { rectangle, unit_steel_and_load }
import ./sketch { Tilt }

type Percent = Int where 1 <= it <= 99
type Positions = List<Percent> where it.size <= 12
type Count = Int where 1 <= it <= 5

// A span of 1 m with its hinge this far along. The nearer to the middle, the weaker it is.
fn hinged_at(percent: Percent) -> Pattern {
  slab = rectangle(1.0, 1.0, "free simple free simple", unit_steel_and_load)
  walls = slab.outline.walls()
  Pattern.from_sketch(slab, [
    :about_wall(walls[0], F64(percent)),
    :about_wall(walls[1], F64(100 - percent)),
  ]) else panic("no load moves")
}

fn ranked(positions: [Percent], count: Size) -> List<Int> {
  weakest(positions.map(hinged_at), count).map(
    pattern => (pattern.hinges()[0].course.from.x * 100.0).round().to_int() else panic("not finite")
  )
}

test "the weakest come first, without their look-alikes" {
  expect ranked([10, 51, 70, 50, 50], 5) == [50, 70, 10]
  expect ranked([10, 51, 70, 50, 50], 2) == [50, 70]
  expect ranked([], 3) == []
}

test "the hinge nearest to midspan governs, in any order" (positions: Positions, count: Count) {
  offsets = ranked(positions, count).map(percent => (percent - 50).abs())
  expect offsets.first() == positions.map(percent => (percent - 50).abs()).min()
  expect offsets.is_sorted() and offsets.size <= count
}

// A span of 1 m, hinged at a percent of the way along. A blunt one has a narrow level panel there,
// and so two hinges, but looks like the sharp one and is a little stronger.
type Span = sharp(Percent) | blunt(Percent)
type Spans = List<Span> where it.size <= 8

fn pattern_of(span: Span, loading: Str) -> Pattern {
  slab = rectangle(1.0, 1.0, "free simple free simple", loading)
  walls = slab.outline.walls()
  :sharp(percent) | :blunt(percent) = span
  var sketch: List<Tilt> = [
    :about_wall(walls[0], 100.0 / F64(100 - percent)),
    :about_wall(walls[1], 100.0 / F64(percent)),
  ]
  if span is :blunt(_) { sketch.push(:loose(Plane.level(0.98))) }
  Pattern.from_sketch(slab, sketch) else panic("no load moves")
}

// The spans that are shown with at most one hinge.
fn shown_of(spans: [Span], count: Size, loading: Str = unit_steel_and_load) -> List<Span> {
  found = spans.map(span => pattern_of(span, loading))
  weakest_plain(found, count, 1).map(pattern => {
    spans[found.find_where(each => each.facets == pattern.facets) else panic("it wasn't found")]
  })
}

test "patterns with too many hinges are left out, and don't count" {
  expect shown_of([:sharp(10), :blunt(70), :sharp(50), :sharp(5)], 2) == [:sharp(50), :sharp(10)]
  expect shown_of([:blunt(70), :sharp(50)], 2) == [:sharp(50)]
  expect shown_of([], 2) == []
}

test "an intricate pattern doesn't hide its plainer version" {
  spans: List<Span> = [:sharp(50), :blunt(70), :sharp(71), :sharp(72)]
  expect weakest(spans.map(span => pattern_of(span, unit_steel_and_load)), 5).map(hinge_count)
    == [1, 2]
  expect shown_of(spans, 5) == [:sharp(50), :sharp(71)]
}

test "an intricate pattern that governs stays, counts, and hides nothing" {
  spans: List<Span> = [:sharp(10), :blunt(70), :sharp(52), :blunt(50)]
  expect look_alike(pattern_of(:blunt(50), unit_steel_and_load), hinged_at(52))
  expect shown_of(spans, 5) == [:blunt(50), :sharp(52), :sharp(10)]
  expect shown_of(spans, 2) == [:blunt(50), :sharp(52)]
  expect shown_of(spans, 1) == [:blunt(50)]
  expect shown_of([:blunt(70), :blunt(50)], 5) == [:blunt(50)]
}

// With no bars, every load is 0.
test "a plain pattern governs in place of an intricate one that ties with it" {
  expect shown_of([:blunt(50), :sharp(10)], 5, "bottom 0 0; top 0 0; uniform 1") == [:sharp(10)]
}

test "a limit that every pattern meets changes nothing" (spans: Spans, count: Count) {
  found = spans.map(span => pattern_of(span, unit_steel_and_load))
  expect weakest_plain(found, count, 2).map(each => each.facets)
    == weakest(found, count).map(each => each.facets)
}
