// The two sides of the work equation: what the loads do, and what the steel absorbs.
import ./geometry { Plane, Point, Rectangle, Resultant, area_of, clip, point }
import ./outline { Outline }
import ./relief { Surface }
import ./slab { Load, Strength }

// A convex part of a panel, which may be all of it. Its corners run counterclockwise.
pub data Facet { panel: Int, plane: Plane, corners: List<Point> }

pub fn Facet.deepest_corner(self) -> Point {
  @corners.max_by(corner => @plane.drop_at(corner)) else panic("a facet has no corners")
}

pub fn Facet.greatest_drop(self) -> F64 { @plane.drop_at(@deepest_corner()) }

pub fn greatest_drop(facets: [Facet]) -> F64 {
  var greatest = 0.0
  for facet in facets { greatest = max(greatest, facet.greatest_drop()) }
  greatest
}

// Whether no plane's terms are `cancellation` times larger than the drop that they add up to.
pub fn is_resolved(facets: [Facet], cancellation: F64) -> Bool {
  limit = greatest_drop(facets) * cancellation
  facets.all(facet => {
    steepness = facet.plane.slope.max_abs_component()
    facet.corners.all(corner => steepness * corner.max_abs_component() < limit)
  })
}

// The work absorbed by the bars along x, and by those along y.
pub data BarWork { x: F64, y: F64 }

pub fn BarWork.total(self) -> F64 { @x + @y }

// Johansen's criterion: each set of bars yields across the hinge's projected length, through the
// change of slope along those bars. `span` is from one end of the hinge to the other, and `kink` is
// the difference between its two panels' slopes.
pub fn absorbed(strength: Strength, span: Point, kink: Point) -> BarWork {
  BarWork { x: strength.x * (kink.x * span.y).abs(), y: strength.y * (kink.y * span.x).abs() }
}

// The resultant of all the loads on each facet of one dish. What stands on a hinge goes to just one
// of them.
pub fn loads_on(facets: [Facet], loads: [Load]) -> List<Resultant> {
  var carried = List.filled(facets.size, Resultant.zero())
  for load in loads {
    match load {
      :uniform(pressure) => for i, facet in facets {
        carried[i] = carried[i].plus(area_of(facet.corners).times(pressure))
      }
      :patch(pressure, area) => for i, facet in facets {
        carried[i] = carried[i].plus(area_within(facet.corners, area).times(pressure))
      }
      :line(per_meter, from, to) => for i in 0..facets.size {
        carried[i] =
          carried[i].plus(length_on(facets, i, from.point(), to.point()).times(per_meter))
      }
      :point(force, at) => if facet_under(facets, at.point()) is some(i) {
        carried[i] = carried[i].plus(Resultant.at(at.point(), force))
      }
    }
  }

  carried
}

pub fn done_by(carried: [Resultant], facets: [Facet]) -> F64 {
  var work = 0.0
  for i, facet in facets { work += carried[i].work_on(facet.plane) }
  work
}

// The same for each plane of any surface. Each facet's panel is the position of its plane.
pub fn loads_on_surface(surface: Surface, facets: [Facet], loads: [Load]) -> List<Resultant> {
  var carried = List.filled(surface.planes.size, Resultant.zero())
  for load in loads {
    match load {
      :uniform(pressure) => for facet in facets {
        carried[facet.panel] = carried[facet.panel].plus(area_of(facet.corners).times(pressure))
      }
      :patch(pressure, area) => for facet in facets {
        carried[facet.panel] =
          carried[facet.panel].plus(area_within(facet.corners, area).times(pressure))
      }
      :line(per_meter, from, to) => for part in straight_parts(facets, from.point(), to.point()) {
        i = surface.leader_at(from.point().mix(to.point(), (part.start + part.end) / 2.0))
        carried[i] = carried[i].plus(part.length_along(from.point(), to.point()).times(per_meter))
      }
      :point(force, at) => {
        i = surface.leader_at(at.point())
        carried[i] = carried[i].plus(Resultant.at(at.point(), force))
      }
    }
  }

  carried
}

pub fn done_on(carried: [Resultant], planes: [Plane]) -> F64 {
  var work = 0.0
  for i, plane in planes { work += carried[i].work_on(plane) }
  work
}

// The size of the terms that add up to that work. Its rounding is in proportion to this.
pub fn size_of_terms(carried: [Resultant], planes: [Plane], outline: Outline) -> F64 {
  var per_meter = 0.0
  for i, plane in planes {
    per_meter += carried[i].total.abs() * plane.slope.max_abs_component()
  }

  per_meter
    * (outline.corners().map(at => at.max_abs_component()).max() else panic("there are no corners"))
}

// A side that ends within this fraction of its length of a line may still reach it, but for
// rounding.
const overrun = 1e-6

// Divides a line wherever it crosses a side of a facet, so that it doesn't bend within any part.
fn straight_parts(facets: [Facet], from: Point, to: Point) -> List<Interval> {
  var stops: List<F64> = [0.0, 1.0]
  for facet in facets {
    for i, start in facet.corners {
      side = facet.corners[(i + 1) % facet.corners.size] - start
      spread = (to - from).cross(side)
      (on_line, on_side) =
        ((start - from).cross(side) / spread, (start - from).cross(to - from) / spread)
      if 0.0 < on_line < 1.0 and -overrun < on_side < 1.0 + overrun { stops.push(on_line) }
    }
  }

  stops.sort_by(stop => stop)
  List.filled_by(stops.size - 1, i => Interval { start: stops[i], end: stops[i + 1] })
}

// Returns none where the slab stays still.
fn facet_under(facets: [Facet], at: Point) -> Int? {
  lowest = try facets.find_min_by(facet => facet.plane.drop_at(at))
  if facets[lowest].plane.drop_at(at) > 0.0 { lowest } else { none }
}

fn area_within(corners: [Point], area: Rectangle) -> Resultant {
  var inside = clip(corners, Plane.through(area.low, 0.0, point(1.0, 0.0)))
  inside = clip(inside, Plane.through(area.low, 0.0, point(0.0, 1.0)))
  inside = clip(inside, Plane.through(area.high, 0.0, point(-1.0, 0.0)))
  area_of(clip(inside, Plane.through(area.high, 0.0, point(0.0, -1.0))))
}

// The length of the part of a line that is on one facet.
fn length_on(facets: [Facet], index: Int, from: Point, to: Point) -> Resultant {
  (first, last) = (facets[index].plane.drop_at(from), facets[index].plane.drop_at(to))
  var part = Interval { start: 0.0, end: 1.0 }.where_positive(first, last)
  for i, other in facets {
    (gap_first, gap_last) = (other.plane.drop_at(from) - first, other.plane.drop_at(to) - last)
    wins_tie = gap_first == 0.0 and gap_last == 0.0 and index <= i
    if not wins_tie { part = part.where_positive(gap_first, gap_last) }
    if part.start >= part.end { return Resultant.zero() }
  }

  part.length_along(from, to)
}

// A part of a line that runs from 0 to 1. It's empty unless it starts before it ends.
pub data Interval { start: F64, end: F64 }

// The part of a line where all of the fences are positive.
pub fn Interval.within(fences: [Plane], from: Point, to: Point) -> Interval {
  var part = Interval { start: 0.0, end: 1.0 }
  for fence in fences {
    part = part.where_positive(fence.drop_at(from), fence.drop_at(to))
  }

  part
}

pub fn Interval.length_along(self, from: Point, to: Point) -> Resultant {
  middle = from.mix(to, (@start + @end) / 2.0)
  Resultant.at(middle, (to - from).length() * max(@end - @start, 0.0))
}

// Keeps the part where a value that runs straight from `first` at 0 to `last` at 1 is positive.
pub fn Interval.where_positive(self, first: F64, last: F64) -> Interval {
  match (first > 0.0, last > 0.0) {
    (true, true) => self
    (true, false) => Interval { ..self, end: min(@end, first / (first - last)) }
    (false, true) => Interval { ..self, start: max(@start, first / (first - last)) }
    (false, false) => Interval { ..self, end: @start }
  }
}
