// Divides a slab into rigid panels.
//
// Each moving panel lies in a plane. At every point the slab follows the plane that drops least,
// and stays still if that one would rise. So the slab never tears, and its panels and hinges follow
// from the planes alone.
import ./exact { Plane, Point, Polygon }
import ./outline { Outline }

// All that stays still is one rigid body, even if it's in several places.
pub type Panel = still | moving(plane: Int)

// A convex polygon. A moving panel is one piece, and the still panel may be many.
pub data Piece { panel: Panel, corners: List<Point> }

pub type Beyond = panel(Panel) | edge(Int)

// A side of a piece, with `panel` on its left.
pub data Seam { from: Point, to: Point, panel: Panel, beyond: Beyond }

pub type Tiling {
  outline: Outline,
  pub readonly pieces: List<Piece>,
  pub readonly seams: List<Seam>,
}
  // No Tiling exists that hasn't passed the check.
  claim checked_seams(@outline, @pieces) == @seams

pub fn Tiling.new(outline: Outline, planes: [Plane]) -> Tiling {
  pieces = cut_into_pieces(outline, planes)
  seams = checked_seams(outline, pieces) else panic("the panels don't cover the slab exactly once")
  Tiling { outline, pieces, seams }
}

fn cut_into_pieces(outline: Outline, planes: [Plane]) -> List<Piece> {
  var pieces = List<Piece>()
  for i, plane in planes {
    if planes[..i].has(plane) { continue }

    var lowest = Polygon(outline)
    for other in planes {
      if other != plane { lowest = lowest.clipped(other.minus(plane)) }
    }

    moving = lowest.clipped(plane)
    still = if moving.is_empty() { lowest } else { lowest.clipped(plane.negated()) }
    if not moving.is_empty() {
      pieces.push(Piece { panel: :moving(i), corners: moving.corners() })
    }

    if not still.is_empty() {
      pieces.push(Piece { panel: :still, corners: still.corners() })
    }
  }

  pieces
}

// Returns each side once, with what lies on both sides of it, or none unless the pieces cover the
// slab exactly once.
//
// Each piece winds once around the points inside it. If shared sides cancel in pairs and leave just
// the outline, then all the pieces together wind once around each point of the slab. So each point
// is in exactly one of them.
fn checked_seams(outline: Outline, pieces: [Piece]) -> List<Seam>? {
  var unmatched = Map<(Point, Point), Panel>()
  for piece in pieces {
    if not is_convex(piece.corners) { return none }
    for i, from in piece.corners {
      side = (from, piece.corners[(i + 1) % piece.corners.size])
      if unmatched.has(side) { return none }
      unmatched[side] = piece.panel
    }
  }

  var seams = List<Seam>(), rim = Map<Point, (Point, Panel)>()
  for (from, to) in unmatched.keys() {
    panel = unmatched.swap_remove((from, to)) else continue
    if unmatched.swap_remove((to, from)) is some(other) {
      seams.push(Seam { from, to, panel, beyond: :panel(other) })
    } else {
      if rim.has(from) { return none }
      rim[from] = (to, panel)
    }
  }

  seams + try seams_around(outline, rim)
}

// Follows the sides in `rim` around the outline. Returns none if they leave it, or any is left
// over.
fn seams_around(outline: Outline, take rim: Map<Point, (Point, Panel)>) -> List<Seam>? {
  var seams = List<Seam>()
  for index, edge in outline.edges {
    var from = Point.at(edge.from)
    while from != Point.at(edge.to) {
      (to, panel) = try rim.swap_remove(from)
      if Plane.inside(edge).sign_at(to) != 0 { return none }
      seams.push(Seam { from, to, panel, beyond: :edge(index) })
      from = to
    }
  }

  if rim.is_empty() { seams } else { none }
}

// Whether the corners go once counterclockwise around a convex polygon that has some area.
fn is_convex(corners: [Point]) -> Bool {
  for i, from in corners {
    side = Plane.left_of(from, corners[(i + 1) % corners.size])
    signs = corners.map(corner => side.sign_at(corner))
    if corners[..i].has(from) or signs.has(-1) or not signs.has(1) { return false }
  }

  corners.size >= 3
}
