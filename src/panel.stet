// A rigid body that moves. It may be several facets, and they needn't touch.
import ./geometry { Plane, Point, Resultant, area_of }
import ./work { Facet }

// `number` is its position among a pattern's moving panels.
pub data Panel { number: Int, plane: Plane, facets: List<Facet> }

pub fn panels_of(facets: [Facet]) -> List<Panel> {
  facets
    .group_by(facet => facet.panel)
    .map((number, own) => Panel { number, plane: own[0].plane, facets: own })
}

pub fn Panel.lifts_by_over(self, height: F64) -> Bool {
  @facets.any(facet => facet.corners.any(corner => @plane.drop_at(corner) < -height))
}

// The place for its name, and the area that's around it there. That's the middle of the panel, or
// of its largest facet if the middle is off it.
pub fn Panel.room_for_name(self) -> Resultant {
  var whole = Resultant.zero()
  for facet in @facets { whole = whole.plus(area_of(facet.corners)) }
  if @facets.any(facet => surrounds(facet.corners, whole.center())) { return whole }

  @facets.map(facet => area_of(facet.corners)).max_by(area => area.total)
    else panic("a panel has no facets")
}

fn surrounds(corners: [Point], at: Point) -> Bool {
  for i, from in corners {
    if (corners[(i + 1) % corners.size] - from).cross(at - from) < 0.0 { return false }
  }

  area_of(corners).total > 0.0
}
