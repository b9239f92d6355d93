import ./samples { rectangle, unit_steel_and_load }

type Percent = Int where 1 <= it <= 99
type Positions = List<Percent> where it.size <= 12
type Count = Int where 1 <= it <= 5

// A span of 1 m with its hinge this far along. The nearer to the middle, the weaker it is.
fn hinged_at(percent: Percent) -> Pattern {
  slab = rectangle(1.0, 1.0, "free simple free simple", unit_steel_and_load)
  walls = slab.outline.walls()
  Pattern.from_sketch(slab, [
    :about_wall(walls[0], F64(percent)),
    :about_wall(walls[1], F64(100 - percent)),
  ]) else panic("no load moves")
}

fn ranked(positions: [Percent], count: Size) -> List<Int> {
  weakest(positions.map(hinged_at), count).map(
    pattern => (pattern.hinges()[0].course.from.x * 100.0).round().to_int() else panic("not finite")
  )
}

test "the weakest come first, without their look-alikes" {
  expect ranked([10, 51, 70, 50, 50], 5) == [50, 70, 10]
  expect ranked([10, 51, 70, 50, 50], 2) == [50, 70]
  expect ranked([], 3) == []
}

test "the hinge nearest to midspan governs, in any order" (positions: Positions, count: Count) {
  offsets = ranked(positions, count).map(percent => (percent - 50).abs())
  expect offsets.first() == positions.map(percent => (percent - 50).abs()).min()
  expect offsets.is_sorted() and offsets.size <= count
}
