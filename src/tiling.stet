// Divides a slab into rigid panels.
//
// Each moving panel lies in a plane. At every point the slab follows the plane that drops least,
// and stays still if that one would rise. So the slab never tears, and its panels and hinges follow
// from the planes alone.
part proofs/tiling

import ./exact { Plane, Point, Polygon, ideal_points }
import ./ideal { Triple, next, turn }
import ./outline { Edge, Outline }

// All that stays still is one rigid body, even if it's in several places.
pub type Panel = still | moving(plane: Int)

// A convex polygon. A moving panel is one piece, and the still panel may be many.
pub data Piece { panel: Panel, corners: List<Point> }

// Whether a point is in this piece or on one of its sides.
pub spec fn Piece.covers(self, at: Triple) -> Bool {
  opaque
  at.w > 0 and ideal.surrounds(ideal_points(@corners), at)
}

// Whether the slab moves with this panel at a point.
pub spec fn Panel.leads(self, planes: [Plane], at: Triple) -> Bool {
  match self {
    :still => any plane in planes { plane.drop(at) <= 0 }
    :moving(i) => {
      0 <= i < planes.size and planes[i].drop(at) >= 0 and is_lowest(planes[i], planes, at)
    }
  }
}

pub spec fn Panel.drop(self, planes: [Plane], at: Triple) -> Int {
  if self is :moving(i) and 0 <= i < planes.size { planes[i].drop(at) } else { 0 }
}

pub spec fn is_lowest(plane: Plane, planes: [Plane], at: Triple) -> Bool {
  every other in planes { plane.drop(at) <= other.drop(at) }
}

// Whether the lowest plane meets another at a point, or is level with the supports there. Such
// points lie on a few straight lines, and only they can be on the border between two pieces.
spec fn is_on_crease(planes: [Plane], at: Triple) -> Bool {
  any plane in planes {
    is_lowest(plane, planes, at)
      and (plane.drop(at) == 0
        or any other in planes { other != plane and other.drop(at) == plane.drop(at) })
  }
}

pub type Beyond = panel(Panel) | edge(Int)

// A side of a piece, with `panel` on its left.
pub data Seam { from: Point, to: Point, panel: Panel, beyond: Beyond }

// Whether a piece has this side, on its way around counterclockwise.
pub spec fn Piece.has_side(self, from: Point, to: Point) -> Bool {
  any i, corner in @corners { corner == from and @corners[next(i, @corners.size)] == to }
}

// Whether just one piece has this side, and it belongs to `panel`.
pub spec fn is_side_of(pieces: [Piece], panel: Panel, from: Point, to: Point) -> Bool {
  opaque
  any i, piece in pieces {
    piece.panel == panel and every j, other in pieces { other.has_side(from, to) == (j == i) }
  }
}

pub spec fn Seam.lies_on(self, edge: Edge) -> Bool {
  edge.passes_through(@from.ideal()) and edge.passes_through(@to.ideal())
}

// Whether a seam isn't even in line with any edge.
pub spec fn Seam.is_inside(self, outline: Outline) -> Bool {
  every edge in outline.edges {
    edge.inset(@from.ideal()) != 0 or edge.inset(@to.ideal()) != 0
  }
}

// Whether there's one piece on the seam's left, and on its right either one piece or the edge that
// it names.
pub spec fn Seam.is_true_to(self, outline: Outline, pieces: [Piece]) -> Bool {
  is_side_of(pieces, @panel, @from, @to) and match @beyond {
    :panel(other) => is_side_of(pieces, other, @to, @from)
    :edge(i) => 0 <= i < outline.edges.size and @lies_on(outline.edges[i])
  }
}

// Whether a seam runs along this side, from either of the pieces that share it.
spec fn has_seam(seams: [Seam], from: Point, to: Point) -> Bool {
  any seam in seams {
    (seam.from == from and seam.to == to)
      or (seam.beyond is :panel(_) and seam.from == to and seam.to == from)
  }
}

spec fn has_every_side(seams: [Seam], pieces: [Piece]) -> Bool {
  every piece in pieces {
    every i, from in piece.corners {
      has_seam(seams, from, piece.corners[next(i, piece.corners.size)])
    }
  }
}

pub type Tiling {
  pub readonly outline: Outline,
  pub readonly planes: List<Plane>,
  pub readonly pieces: List<Piece>,
  pub readonly seams: List<Seam>,
}
  // The pieces cover the slab, with no gap and no overlap.
  claim every at: Triple {
    if at.w > 0 and @outline.covers(at) and not is_on_crease(@planes, at) {
      @pieces.count(piece => piece.covers(at)) == 1
    }
  }

  // No piece reaches off the slab, or past where its plane drops least.
  claim every piece in @pieces { piece.is_in_place(@outline, @planes) }

  claim has_whole_panels(@pieces)

  // The panels stay joined: wherever two pieces touch, they drop by the same amount.
  claim every at: Triple {
    every a in @pieces {
      every b in @pieces {
        if a.covers(at) and b.covers(at) { a.panel.drop(@planes, at) == b.panel.drop(@planes, at) }
      }
    }
  }

  // Each seam borders exactly two pieces, or one piece and the outline, and no side lacks a seam.
  claim every seam in @seams { seam.is_true_to(@outline, @pieces) }
  claim has_every_side(@seams, @pieces)

  // A seam between two pieces is inside the slab, and no moving panel is hinged to itself.
  claim every seam in @seams {
    if seam.beyond is :panel(other) {
      seam.is_inside(@outline) and (other != seam.panel or other == :still)
    }
  }

  // No Tiling exists that hasn't passed the check.
  claim checked_seams(@outline, @pieces) == @seams

pub spec fn Piece.is_in_place(self, outline: Outline, planes: [Plane]) -> Bool {
  (every corner in @corners { corner.ideal().w > 0 }) and every at: Triple {
    if @covers(at) { outline.covers(at) and @panel.leads(planes, at) }
  }
}

pub fn Tiling.new(outline: Outline, planes: [Plane]) -> Tiling {
  require planes.size > 0

  claim result.outline == outline and result.planes == planes

  pieces = cut_into_pieces(outline, planes)
  prove every at: Triple {
    if at.w > 0 and outline.covers(at) and not is_on_crease(planes, at) {
      pieces.count(piece => piece.covers(at)) == 1
    }
  } by {
    one_plane_owns(planes, at)
  }

  seams = checked_seams(outline, pieces) else panic("the panels don't cover the slab exactly once")
  prove every seam in seams {
    if seam.beyond is :panel(other) {
      seam.is_inside(outline) and (other != seam.panel or other == :still)
    }
  } by {
    shared_side_is_inside(outline, planes, pieces, seam)
  }

  Tiling { outline, planes, pieces, seams }
}

fn cut_into_pieces(outline: Outline, planes: [Plane]) -> List<Piece> {
  claim every piece in result { piece.is_in_place(outline, planes) }
  claim covers_once(result, outline, planes, planes.size)
  claim has_whole_panels(result)

  var pieces = List<Piece>()
  for i in 0..planes.size {
    invariant covers_once(pieces, outline, planes, i)
    invariant every piece in pieces {
      if piece.panel is :moving(plane) { plane < i }
    }

    if not planes[..i].has(planes[i]) { pieces.append(pieces_under(outline, planes, i)) }
  }

  pieces
}

// The part of the slab where one plane is lowest, split into what moves and what stays still.
fn pieces_under(outline: Outline, planes: [Plane], i: Int) -> List<Piece> {
  require 0 <= i < planes.size

  claim every j, piece in result {
    piece.panel == :still or (piece.panel == :moving(i) and j == 0)
  }

  claim every piece in result { piece.is_in_place(outline, planes) }
  claim every at: Triple {
    if at.w > 0
        and outline.covers(at)
        and is_alone_lowest(planes[i], planes, at)
        and planes[i].drop(at) != 0 {
      result.count(piece => piece.covers(at)) == 1
    }
  }

  claim every at: Triple {
    if not is_lowest(planes[i], planes, at) { result.count(piece => piece.covers(at)) == 0 }
  }

  plane = planes[i]
  lowest = where_lowest(outline, planes, plane)
  moving = lowest.clipped(plane)
  still = if moving.is_empty() { lowest } else { lowest.clipped(plane.negated()) }
  as_pieces(:moving(i), moving) + as_pieces(:still, still)
}

fn where_lowest(outline: Outline, planes: [Plane], plane: Plane) -> Polygon {
  claim is_where_lowest(result, outline, planes, plane)

  var lowest = Polygon(outline)
  for other in planes {
    if other != plane { lowest = lowest.clipped(other.minus(plane)) }
  }

  lowest
}

// There's one piece, or none if the polygon is empty.
fn as_pieces(panel: Panel, polygon: Polygon) -> List<Piece> {
  claim result.size <= 1
  claim every piece in result {
    piece.panel == panel
      and (every corner in piece.corners { corner.ideal().w > 0 })
      and every at: Triple {
        if piece.covers(at) { at.w > 0 and polygon.covers(at) }
      }
  }

  claim every at: Triple {
    result.count(piece => piece.covers(at)) == if at.w > 0 and polygon.covers(at) { 1 } else { 0 }
  }

  if polygon.is_empty() { [] } else { [Piece { panel, corners: polygon.corners() }] }
}

// Returns each side once, with what lies on both sides of it, or none unless the pieces cover the
// slab exactly once.
//
// Each piece winds once around the points inside it. If shared sides cancel in pairs and leave just
// the outline, then all the pieces together wind once around each point of the slab. So each point
// is in exactly one of them.
fn checked_seams(outline: Outline, pieces: [Piece]) -> List<Seam>? {
  claim if result is some(seams) {
    (every seam in seams { seam.is_true_to(outline, pieces) })
      and has_every_side(seams, pieces)
      and every piece in pieces { piece.is_convex() }
  }

  if not pieces.all(piece => is_convex(piece.corners)) { return none }
  owners = try owners_of_sides(pieces)
  (shared, rim) = try paired(owners, pieces)
  spec unshared = rim
  around = try seams_around(outline, rim)
  proof no_side_is_lost(owners, pieces, unshared, shared, around)
  shared + around
}

// The position of the piece that has each side.
type Owners = Map<(Point, Point), Int>

// For each corner where a side starts that no other piece shares, that side's end and its panel.
type Rim = Map<Point, (Point, Panel)>

// Returns none if two pieces are on the same side of one.
fn owners_of_sides(pieces: [Piece]) -> Owners? {
  claim if result is some(owners) {
    are_owners(owners, pieces) and has_sides_of(owners, pieces, pieces.size)
  }

  var owners = Owners()
  for owner, piece in pieces {
    for i, from in piece.corners {
      invariant are_owners(owners, pieces) and has_sides_of(owners, pieces, owner)
      invariant has_first_sides(owners, piece, owner, i)

      following = (i + 1) % piece.corners.size
      side = (from, piece.corners[following])
      if owners.has(side) { return none }
      owners[side] = owner
    }
  }

  owners
}

// Makes a seam of each side that two pieces share, and returns the other sides too.
fn paired(owners: Owners, pieces: [Piece]) -> (List<Seam>, Rim)? {
  proved require are_owners(owners, pieces) and has_sides_of(owners, pieces, pieces.size)

  claim if result is some((seams, rim)) {
    are_paired(seams, rim, pieces)
      and every (from, to), _ in owners { is_placed(seams, rim, from, to) }
  }

  var seams = List<Seam>(), rim = Rim()
  for (from, to), owner in owners {
    invariant are_paired(seams, rim, pieces)
    invariant every start, (end, _) in rim { not owners.has((end, start)) }
    invariant every (start, end), _ in owners {
      _rest.has((start, end))
        or is_placed(seams, rim, start, end)
        or (is_left_to_other(owners, start, end) and _rest.has((end, start)))
    }

    panel = pieces[owner].panel
    proof owner_has_side(owners, pieces, from, to)
    if owners.get((to, from)) is some(other) {
      proof owner_has_side(owners, pieces, to, from)
      if owner <= other {
        seams.push(Seam { from, to, panel, beyond: :panel(pieces[other].panel) })
      }
    } else {
      if rim.has(from) { return none }
      rim[from] = (to, panel)
    }
  }

  (seams, rim)
}

// Follows the sides in `rim` around the outline. Returns none if they leave it, or any is left
// over.
fn seams_around(outline: Outline, take rim: Rim) -> List<Seam>? {
  claim if result is some(seams) { is_rim_moved(outline, old rim, Rim(), seams) }

  spec given = rim
  var seams = List<Seam>()
  for index, edge in outline.edges {
    var from = Point.at(edge.from)
    while from != Point.at(edge.to) {
      invariant is_rim_moved(outline, given, rim, seams) and edge.passes_through(from.ideal())

      (to, panel) = try rim.swap_remove(from)
      if not to.is_on(edge) { return none }
      seams.push(Seam { from, to, panel, beyond: :edge(index) })
      from = to
    }
  }

  if rim.is_empty() { seams } else { none }
}

// Whether the corners go once counterclockwise around a convex polygon that has some area.
fn is_convex(corners: [Point]) -> Bool {
  claim if result {
    every i in 0..corners.size { faces_inward(ideal_points(corners), i) }
  }

  for i, from in corners {
    invariant every j in 0..i { faces_inward(ideal_points(corners), j) }

    following = (i + 1) % corners.size
    prove following == next(i, corners.size)
    side = Plane.left_of(from, corners[following])
    signs = corners.map(corner => side.sign_at(corner))
    if corners[..i].has(from) or signs.has(-1) or not signs.has(1) { return false }
  }

  corners.size >= 3
}
