// A panel may be many pieces, so one hinge may be many borders, end to end. This joins them up.
import ./border { Border, Course, Fold, Kind }
import ./geometry { Point }
import ./slab { Slab }

// The hinges are in the order of their first borders. One along a fixed edge ends at each corner.
pub fn hinges_along(borders: [Border], slab: Slab) -> List<Border> {
  var lines = Map<(Int, Kind, Fold), List<(Int, Border)>>()
  for i, border in borders {
    if border.is_hinge() { lines.get_or_insert(line_of(border), []).push((i, border)) }
  }

  hinges = lines.values().flat_map(line => joined(line, slab))
  hinges.sorted_by(((i, _)) => i).map(((_, hinge)) => hinge)
}

// Two planes only meet along one line, whichever of them a border was seen from.
fn line_of(border: Border) -> (Int, Kind, Fold) {
  Course { panel, fold, .. } = border.course
  if border.kind is :moving(other) and other < panel {
    (other, :moving(panel), fold)
  } else {
    (panel, border.kind, fold)
  }
}

// A stretch of a line. `first` is the position of its earliest border.
data Run { first: Int, border: Border, start: Point, end: Point }

// Each border comes with its position, and so does each hinge.
fn joined(line: [(Int, Border)], slab: Slab) -> List<(Int, Border)> {
  along = line[0].1.course.kink.perpendicular()
  parts = line.map(((first, border)) => {
    Course { from, to, .. } = border.course
    (start, end) = if along.dot(from) <= along.dot(to) { (from, to) } else { (to, from) }
    Run { first, border, start, end }
  })

  var runs = List<Run>()
  for part in parts.sorted_by(each => along.dot(each.start)) {
    if edit runs.last() is some(run)
        and along.dot(part.start) <= along.dot(run.end)
        and not (part.border.kind is :edge(_) and slab.outline.corners().has(part.start)) {
      run.first = min(run.first, part.first)
      if along.dot(part.end) > along.dot(run.end) { run.end = part.end }
    } else {
      runs.push(part)
    }
  }

  runs.map(run => (run.first, run.hinge(slab)))
}

// It runs the same way as the border that it starts with.
fn Run.hinge(self, slab: Slab) -> Border {
  course = @border.course
  (from, to) = if course.from == @start { (@start, @end) } else { (@end, @start) }
  Border(@border.kind, Course { ..course, from, to }, slab.steel)
}
