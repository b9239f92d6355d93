// A convex part of the slab, to which a net's hinges are kept. The rest stays still. One net that's
// fine enough for every bay of a large floor would take far too long.
import math { tau }
import ./geometry { Plane, Point, area_of, clip, point }
import ./outline { Outline }
import ./pattern { Pattern }
import ./prop { Prop }
import ./work { Interval }

// A zone has room around its pattern for this fraction of that pattern's width.
const margin = 0.6

// Zones are much the same if no side of one is further from the other's than this fraction of its
// width.
const least_difference = 0.15

// In meters. This is only for rounding.
const hair = 1e-9

// Each fence gives the distance inward from a side. The whole slab has none.
pub data Zone { corners: List<Point>, fences: List<Plane> }

pub fn Zone.whole(outline: Outline) -> Zone { Zone { corners: outline.corners(), fences: [] } }

// Its sides run along and across the pattern's longest hinge, and at 45° to that.
pub fn Zone.around(outline: Outline, pattern: Pattern) -> Zone {
  longest = pattern.cracks.max_by(crack => crack.course.length()) else return Zone.whole(outline)
  along = (longest.course.to - longest.course.from).normalize() else return Zone.whole(outline)
  moving = pattern.facets.flat_map(facet => facet.corners)
  ways = List.filled_by(
    8,
    i => along.rotate(point((tau * F64(i) / 8.0).cos(), (tau * F64(i) / 8.0).sin())),
  )
  width = ways.map(way => reach(moving, way) + reach(moving, -way)).min() else 0.0
  fences = ways.map(way => Plane { slope: -way, offset: reach(moving, way) + margin * width })
  var corners = outline.corners()
  for fence in fences { corners = clip(corners, fence) }
  if area_of(corners).total > 0.0 { Zone { corners, fences } } else { Zone.whole(outline) }
}

fn reach(places: [Point], way: Point) -> F64 {
  places.map(at => way.dot(at)).max() else panic("a zone has no corners")
}

pub fn Zone.has(self, at: Point) -> Bool { @fences.all(fence => fence.drop_at(at) > -hair) }

// The part of a line that's in it.
pub fn Zone.part_of(self, from: Point, to: Point) -> Interval { Interval.within(@fences, from, to) }

pub fn Zone.meets(self, prop: Prop) -> Bool {
  var part = prop.footprint()
  for fence in @fences { part = clip(part, fence) }
  not part.is_empty()
}

pub fn Zone.area(self) -> F64 { area_of(@corners).total }

pub fn Zone.perimeter(self) -> F64 {
  List
    .filled_by(@corners.size, i => (@corners[(i + 1) % @corners.size] - @corners[i]).length())
    .sum()
}

pub fn Zone.is_like(self, other: Zone) -> Bool {
  slack = least_difference * 4.0 * @area() / @perimeter()
  (@fences + other.fences).all(
    fence => (reach(@corners, fence.slope) - reach(other.corners, fence.slope)).abs() <= slack
  )
}
