// A column or an inner wall. It holds the slab down as well as up.
import ./geometry { Point }
import ./ideal { Triple }
import ./outline { Edge, Spot }

pub type Prop =
  | point_column(at: Spot)
  | cast_column(low: Spot, high: Spot)
  | wall(from: Spot, to: Spot)

// Whether a point is anywhere on this prop.
pub spec fn Prop.covers(self, at: Triple) -> Bool {
  match self {
    :point_column(spot) => is_in_box(spot, spot, at)
    :cast_column(low, high) => is_in_box(low, high, at)
    :wall(from, to) => Edge { from, to, support: :simple }.passes_through(at)
  }
}

pub spec fn is_in_box(low: Spot, high: Spot, at: Triple) -> Bool {
  at.w > 0 and low.x * at.w <= at.x <= high.x * at.w and low.y * at.w <= at.y <= high.y * at.w
}

// These run counterclockwise.
pub fn Prop.corners(self) -> List<Spot> {
  match self {
    :point_column(at) => [at]
    :cast_column(low, high) => [low, Spot { ..low, x: high.x }, high, Spot { ..low, y: high.y }]
    :wall(from, to) => [from, to]
  }
}

pub fn Prop.footprint(self) -> List<Point> { @corners().map(corner => corner.point()) }

// A wall has one on each side, and a point column has none.
pub fn Prop.faces(self) -> List<Edge> {
  corners = @corners()
  List
    .filled_by(corners.size, i => Edge {
      from: corners[i],
      to: corners[(i + 1) % corners.size],
      support: :fixed,
    })
    .filter(face => face.from != face.to)
}

pub fn Prop.nearest_to(self, at: Point) -> Point {
  match self {
    :point_column(spot) => spot.point()
    :cast_column(low, high) => at.max(low.point()).min(high.point())
    :wall(from, to) => Edge { from, to, support: :simple }.nearest_to(at)
  }
}

pub fn Prop.distance_to(self, at: Point) -> F64 { (@nearest_to(at) - at).length() }

// Whether a wall or a cast-in column has shrunk to nothing.
pub fn Prop.has_vanished(self) -> Bool {
  match self {
    :point_column(_) => false
    :cast_column(low, high) => low.x >= high.x or low.y >= high.y
    :wall(from, to) => from == to
  }
}
