// Where a slab on columns and inner walls has room to fold.
import ./geometry { Plane, Point, area_of, clip, mean_of, point }
import ./knots { Knots }
import ./outline { Spot, convex_hull }
import ./prop { Prop }
import ./sketch { Sketch, Tilt }
import ./slab { Slab }

// Bays are looked for at about this many places for each prop, and as many again for the outline.
const places_per_prop = 40
const outline_as_props = 6

// The sine of half a degree. Rows that are closer to parallel than that are tried once.
const least_swing = 0.009

// A band that has under this fraction of the slab's area is only a crooked row.
const least_band = 0.002

// `radius` is how far its middle is from any support.
pub data Bay { middle: Point, radius: F64 }

pub fn Bay.around(slab: Slab, middle: Point) -> Bay {
  var radius = F64.infinity()
  for prop in slab.props { radius = min(radius, prop.distance_to(middle)) }
  for edge in slab.outline.edges {
    if edge.is_supported() {
      radius = min(radius, (edge.nearest_to(middle) - middle).length())
    }
  }

  Bay { middle, radius }
}

// The widest come first, and none has its middle in another. A slab with no props has none.
pub fn bays(slab: Slab) -> List<Bay> {
  if slab.props.is_empty() { return [] }

  most = slab.props.size + outline_as_props
  candidates =
    Knots(slab.outline, places_per_prop * most, []).places.map(at => Bay.around(slab, at))
  var found = List<Bay>()
  for bay in candidates.sorted_by(each => -each.radius) {
    if found.size == most or bay.radius == 0.0 { break }
    if found.all(wider => (bay.middle - wider.middle).length() > wider.radius) { found.push(bay) }
  }

  found
}

// Tilts that keep a sketch on all the props, and drop by `drop` at `aim`. Each faces that from a
// prop, and also holds those that are behind it. Returns none if `aim` is on a prop.
pub fn fences(props: [Prop], aim: Point, drop: F64) -> Sketch? {
  var groups = List<(Plane, List<Spot>)>()
  for prop in props.sorted_by(each => each.distance_to(aim)) {
    foot = prop.nearest_to(aim)
    if groups.find_min_by(((plane, _)) => greatest_drop_on(prop, plane)) is some(i)
        and greatest_drop_on(prop, groups[i].0) <= 0.0 {
      groups[i].1.extend(prop.corners())
    } else {
      slope = (aim - foot) * (drop / (aim - foot).length_squared())
      if not slope.is_finite() { return none }
      groups.push((Plane.through(foot, 0.0, slope), prop.corners()))
    }
  }

  groups.map(((plane, spots)) => Tilt.against(convex_hull(spots), plane.slope))
}

fn greatest_drop_on(prop: Prop, plane: Plane) -> F64 {
  prop.footprint().map(at => plane.drop_at(at)).max() else panic("a prop has no corners")
}

// The directions across the bars, the slab's sides, the walls, and the lines from each prop to its
// two nearest neighbors.
pub fn across_rows(slab: Slab) -> List<Point> {
  middles = slab.props.map(prop => mean_of(prop.footprint()))
  lines = slab.outline.sides() + slab.props.flat_map(prop => prop.faces())
  rows = [point(1.0, 0.0), point(0.0, 1.0)]
    + lines.map(line => line.to.point() - line.from.point())
    + middles.flat_map(
      from => copy middles.map(to => to - from).sorted_by(way => way.length()).first_items(3)
    )
  var found = List<Point>()
  for across in rows.filter_map(row => row.perpendicular().normalize()) {
    if found.all(other => other.cross(across).abs() > least_swing) { found.push(across) }
  }

  found
}

// A band right across the slab that has no prop in it, and tilts that hold those on either side.
pub data Band { middle: Point, fences: Sketch }

// The first and last have props on just one side.
pub fn bands(slab: Slab, across: Point) -> List<Band> {
  back = Plane { slope: -across, offset: 0.0 }
  props = slab.props.sorted_by(prop => -greatest_drop_on(prop, back))
  least_area = least_band * area_of(slab.outline.corners()).total
  var found = List<Band>()
  for i in 0..=props.size {
    tilts = [(props[..i], across), (props[i..], -across)].filter_map(((side, slope)) => {
      spots = convex_hull(side.flat_map(prop => prop.corners()))
      if spots.is_empty() { none } else { Tilt.against(spots, slope) }
    })

    var corners = slab.outline.corners()
    for tilt in tilts { corners = clip(corners, tilt.plane()) }
    area = area_of(corners)
    if area.total > least_area {
      middle = area.center()
      found.push(Band {
        middle,
        fences: tilts.map(tilt => tilt.times(1.0 / tilt.plane().drop_at(middle))),
      })
    }
  }

  found
}
