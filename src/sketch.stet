// The few numbers that decide a pattern's geometry, and that the search adjusts.
import ./exact
import ./geometry { Plane, Point }
import ./outline { Edge, Spot }

// How one panel moves.
pub type Tilt =
  | about_wall(wall: Edge, slope: F64)
  | about_wall_end(wall: Edge, slope: Point)  // Its axis touches the wall, and may swing away.
  | about_spot(Spot, slope: Point)
  | against(spots: List<Spot>, slope: Point)  // It turns about one spot, and drops at none.
  | loose(Plane)
  | level(drop: F64)  // It isn't adjusted, and so sets the scale for the rest.
  | still

// A sketch needs a tilt about each wall or one of its ends. That plane doesn't drop anywhere on the
// wall, so it keeps the slab on the wall even if no panel follows it. A line that has all the
// walls behind it can stand in for them, as the root of an overhang does. Likewise, each
// column and inner wall needs a tilt that's against all its corners.
pub type Sketch = List<Tilt>

// The end of the wall that a panel with this slope turns about, so that the other end does not
// drop.
pub fn pivot(wall: Edge, slope: Point) -> Spot {
  through_start = exact.Plane.through(wall.from, slope)
  if through_start.sign_at(exact.Point.at(wall.to)) > 0 { wall.to } else { wall.from }
}

// The spot that's furthest down a slope.
pub fn foremost(spots: [Spot], slope: Point) -> Point {
  spots.max_by(spot => slope.dot(spot.point()))?.point() else panic("a tilt is against nothing")
}

// Rounding could pick the wrong one of two spots that are all but level.
fn exactly_against(spots: [Spot], slope: Point) -> exact.Plane {
  var plane = exact.Plane.through(spots[0], slope)
  for spot in spots {
    if plane.sign_at(exact.Point.at(spot)) > 0 { plane = exact.Plane.through(spot, slope) }
  }

  plane
}

pub fn Tilt.plane(self) -> Plane {
  match self {
    :about_wall(wall, slope) => wall.inward().times(slope)
    :about_wall_end(wall, slope) => Plane.through(pivot(wall, slope).point(), 0.0, slope)
    :about_spot(spot, slope) => Plane.through(spot.point(), 0.0, slope)
    :against(spots, slope) => Plane.through(foremost(spots, slope), 0.0, slope)
    :loose(plane) => plane
    :level(drop) => Plane.level(drop)
    :still => Plane.level(0.0)
  }
}

pub fn Tilt.exact_plane(self) -> exact.Plane {
  match self {
    :about_wall(wall, slope) => exact.Plane.about(wall, slope)
    :about_wall_end(wall, slope) => exact.Plane.through(pivot(wall, slope), slope)
    :about_spot(spot, slope) => exact.Plane.through(spot, slope)
    :against(spots, slope) => exactly_against(spots, slope)
    :loose(_) | :level(_) | :still => exact.Plane.near(@plane())
  }
}

pub fn Tilt.times(self, factor: F64) -> Tilt {
  match self {
    :about_wall(wall, slope) => :about_wall(wall, slope * factor)
    :about_wall_end(wall, slope) => :about_wall_end(wall, slope * factor)
    :about_spot(spot, slope) => :about_spot(spot, slope * factor)
    :against(spots, slope) => :against(spots, slope * factor)
    :loose(plane) => :loose(plane.times(factor))
    :level(drop) => :level(drop * factor)
    :still => :still
  }
}
