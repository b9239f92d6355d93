// Divides a slab into rigid panels.
//
// Each panel lies in a plane, and the planes are grouped in dishes. At every point a dish follows
// its plane that drops least, and the slab follows the dish that drops furthest. So the slab never
// tears, and its panels and hinges follow from the dishes alone.
//
// A funnel is a dish that's upside down. It follows its plane that drops furthest, and the slab
// never drops below it. So one funnel props a floor up at a column, however the rest of it moves.
part proofs/tiling

import ./exact { Plane, Point, Polygon, ideal_points }
import ./geometry { Rectangle }
import ./ideal { Triple, next, turn }
import ./outline { Edge, Outline }

pub type Dish = List<Plane>
pub type Funnel = List<Plane>

// A convex polygon. All the pieces that lie in one plane are one panel, even if they're apart, and
// so is all that stays still.
pub data Piece { plane: Plane, corners: List<Point> }

// Whether a point is in this piece or on one of its sides.
pub spec fn Piece.covers(self, at: Triple) -> Bool {
  opaque
  at.w > 0 and ideal.surrounds(ideal_points(@corners), at)
}

// Whether the slab drops as far as this plane does at a point. Some dish drops that far, and so
// does every funnel. Either no dish drops further, or some funnel doesn't.
pub spec fn leads(plane: Plane, dishes: [Dish], funnels: [Funnel], at: Triple) -> Bool {
  (any dish in dishes { is_lowest(plane, dish, at) })
    and (every funnel in funnels {
      any other in funnel { plane.drop(at) <= other.drop(at) }
    })
    and ((every dish in dishes {
      any other in dish { other.drop(at) <= plane.drop(at) }
    }) or any funnel in funnels { is_highest(plane, funnel, at) })
}

pub spec fn is_highest(plane: Plane, planes: [Plane], at: Triple) -> Bool {
  every other in planes { other.drop(at) <= plane.drop(at) }
}

pub spec fn is_lowest(plane: Plane, planes: [Plane], at: Triple) -> Bool {
  every other in planes { plane.drop(at) <= other.drop(at) }
}

// Whether two planes cross at a point. Such points lie on a few straight lines, and only they can
// be on the border between two pieces.
spec fn is_on_crease(dishes: [Dish], at: Triple) -> Bool {
  any dish in dishes {
    any plane in dish {
      any other in dishes { crosses(plane, other, at) }
    }
  }
}

spec fn crosses(plane: Plane, dish: [Plane], at: Triple) -> Bool {
  any other in dish { other != plane and other.drop(at) == plane.drop(at) }
}

pub type Beyond = panel(Plane) | edge(Int)

// A side of a piece, which is on its left and lies in the plane `panel`.
pub data Seam { from: Point, to: Point, panel: Plane, beyond: Beyond }

// Whether a piece has this side, on its way around counterclockwise.
pub spec fn Piece.has_side(self, from: Point, to: Point) -> Bool {
  any i, corner in @corners { corner == from and @corners[next(i, @corners.size)] == to }
}

// Whether just one piece has this side, and it belongs to `panel`.
pub spec fn is_side_of(pieces: [Piece], panel: Plane, from: Point, to: Point) -> Bool {
  opaque
  any i, piece in pieces {
    piece.plane == panel and every j, other in pieces { other.has_side(from, to) == (j == i) }
  }
}

pub spec fn Seam.lies_on(self, edge: Edge) -> Bool {
  edge.passes_through(@from.ideal()) and edge.passes_through(@to.ideal())
}

// Whether a seam isn't even in line with any edge.
pub spec fn Seam.is_inside(self, outline: Outline) -> Bool {
  every edge in outline.edges {
    edge.inset(@from.ideal()) != 0 or edge.inset(@to.ideal()) != 0
  }
}

// Whether there's one piece on the seam's left, and on its right either one piece or the edge that
// it names.
pub spec fn Seam.is_true_to(self, outline: Outline, pieces: [Piece]) -> Bool {
  is_side_of(pieces, @panel, @from, @to) and match @beyond {
    :panel(other) => is_side_of(pieces, other, @to, @from)
    :edge(i) => 0 <= i < outline.edges.size and @lies_on(outline.edges[i])
  }
}

// Whether a seam runs along this side, from either of the pieces that share it.
spec fn has_seam(seams: [Seam], from: Point, to: Point) -> Bool {
  any seam in seams {
    (seam.from == from and seam.to == to)
      or (seam.beyond is :panel(_) and seam.from == to and seam.to == from)
  }
}

spec fn has_every_side(seams: [Seam], pieces: [Piece]) -> Bool {
  every piece in pieces {
    every i, from in piece.corners {
      has_seam(seams, from, piece.corners[next(i, piece.corners.size)])
    }
  }
}

// A floor of a hundred columns has about 3,500 pieces. This many take about 120 MB to cut and
// check.
const most_pieces = 25_000

pub type Tiling {
  pub readonly outline: Outline,
  pub readonly dishes: List<Dish>,
  pub readonly funnels: List<Funnel>,
  pub readonly pieces: List<Piece>,
  pub readonly seams: List<Seam>,
}
  // The pieces cover the slab, with no gap and no overlap.
  claim every at: Triple {
    if at.w > 0 and @outline.covers(at) and not is_on_crease(@dishes + @funnels, at) {
      @pieces.count(piece => piece.covers(at)) == 1
    }
  }

  // No piece reaches off the slab, or past where the slab follows its plane.
  claim every piece in @pieces { piece.is_in_place(@outline, @dishes, @funnels) }

  // The panels stay joined: wherever two pieces touch, they drop by the same amount.
  claim every at: Triple {
    every a in @pieces {
      every b in @pieces {
        if a.covers(at) and b.covers(at) { a.plane.drop(at) == b.plane.drop(at) }
      }
    }
  }

  // Each seam borders exactly two pieces, or one piece and the outline, and no side lacks a seam.
  claim every seam in @seams { seam.is_true_to(@outline, @pieces) }
  claim has_every_side(@seams, @pieces)

  // A seam between two pieces is inside the slab.
  claim every seam in @seams {
    if seam.beyond is :panel(_) { seam.is_inside(@outline) }
  }

  claim @pieces.size <= most_pieces

  // No Tiling exists that hasn't passed the check.
  claim checked_seams(@outline, @pieces) == @seams

pub spec fn Piece.is_in_place(self, outline: Outline, dishes: [Dish], funnels: [Funnel]) -> Bool {
  (every corner in @corners { corner.ideal().w > 0 }) and every at: Triple {
    if @covers(at) { outline.covers(at) and leads(@plane, dishes, funnels, at) }
  }
}

// Where a dish cuts the slab. The panels and hinges are the same either way, but the pieces aren't,
// nor is the order in which a report has hinges that absorb the same work.
pub type Cutting =
  | everywhere    // The pieces grow as the square of the dishes.
  | where_needed  // This suits a floor of many bays, each with a few dishes of its own.

// Returns none if that would take too many pieces.
pub fn Tiling.new(
  outline: Outline,
  dishes: [Dish],
  funnels: [Funnel],
  cutting: Cutting,
) -> Tiling? {
  require dishes.size > 0 and dishes.all(dish => dish.size > 0)
  require funnels.all(funnel => funnel.size > 0)

  claim if result is some(tiling) {
    tiling.outline == outline and tiling.dishes == dishes and tiling.funnels == funnels
  }

  apart = as_pieces(try funneled(outline, dishes, funnels, cutting))
  pieces = if cutting == :everywhere { apart } else { with_shared_corners(apart) }
  seams = checked_seams(outline, pieces) else panic("the panels don't cover the slab exactly once")
  prove every seam in seams {
    if seam.beyond is :panel(_) { seam.is_inside(outline) }
  } by {
    shared_side_is_inside(outline, dishes, funnels, pieces, seam)
  }

  Tiling { outline, dishes, funnels, pieces, seams }
}

// A piece that's still being cut.
data Region { plane: Plane, polygon: Polygon }

// If each dish cuts the whole slab, even where another drops further, that makes more pieces than
// the panels need. But no corner of one is then partway along a side of another.
fn cut_into_regions(outline: Outline, dishes: [Dish], cutting: Cutting) -> List<Region>? {
  proved require dishes.size > 0 and every dish in dishes { dish.size > 0 }

  claim if result is some(cut) {
    every region in cut { region.follows(outline, dishes, dishes.size) }
  }

  claim if result is some(cut) {
    covers_once(cut, outline, dishes) and cut.size <= most_pieces
  }

  var regions = divided(Polygon(outline), dishes[0])
  if regions.size > most_pieces { return none }

  for done in 1..dishes.size {
    invariant every region in regions { region.follows(outline, dishes, done) }

    var parts = List<Region>()
    for i, region in regions {
      invariant every part in parts { part.follows(outline, dishes, done + 1) }
      invariant every at: Triple {
        if at.w > 0 and not is_on_crease(dishes, at) {
          layers(parts, at) == layers(regions[..i], at)
        }
      }

      parts.append(deepened(region, dishes[done], cutting))
      if parts.size > most_pieces { return none }
    }

    regions = parts
  }

  regions
}

// The dishes' regions, raised wherever they'd drop below a funnel.
fn funneled(
  outline: Outline,
  dishes: [Dish],
  funnels: [Funnel],
  cutting: Cutting,
) -> List<Region>? {
  proved require dishes.size > 0 and every dish in dishes { dish.size > 0 }
  proved require every funnel in funnels { funnel.size > 0 }

  claim if result is some(cut) {
    every region in cut { region.is_funneled(outline, dishes, funnels, funnels.size) }
  }

  claim if result is some(cut) {
    covers_once(cut, outline, dishes + funnels) and cut.size <= most_pieces
  }

  var regions = try cut_into_regions(outline, dishes, cutting)
  for done, funnel in funnels {
    invariant every region in regions { region.is_funneled(outline, dishes, funnels, done) }

    upturned = funnel.map(plane => plane.upturned())
    var parts = List<Region>()
    for i, region in regions {
      invariant every at: Triple {
        if at.w > 0 and not is_on_crease(dishes + funnels, at) {
          layers(parts, at) == layers(regions[..i], at)
        }
      }

      more = raised(region, funnel, upturned, cutting)
      prove every part in more { part.is_funneled(outline, dishes, funnels, done + 1) } by {
        one_more_funnel(part, region, outline, dishes, funnels, done)
      }

      parts.append(more)
      if parts.size > most_pieces { return none }
    }

    regions = parts
  }

  regions
}

// With the slab upside down, a funnel is one more dish.
fn raised(region: Region, funnel: Funnel, upturned: Dish, cutting: Cutting) -> List<Region> {
  proved require funnel.size > 0 and are_opposite(upturned, funnel)

  claim every part in result { part.rises(region, funnel) }
  claim every at: Triple {
    if at.w > 0 and not has_tie(funnel, at) and not crosses(region.plane, funnel, at) {
      layers(result, at) == layer(region.polygon, at)
    }
  }

  under = region.upturned()
  deeper = deepened(under, upturned, cutting)
  var parts = List<Region>()
  for i, part in deeper {
    invariant every at: Triple { layers(parts, at) == layers(deeper[..i], at) }

    righted = part.upturned()
    proof deepening_rises(righted, part, region, under, funnel, upturned)
    parts.push(righted)
  }

  proof opposites_cross_alike(region.plane, under.plane, funnel, upturned)
  parts
}

fn Region.upturned(self) -> Region {
  claim result.is_opposite(self)

  Region { plane: @plane.upturned(), polygon: @polygon }
}

// Cuts a region wherever one more dish folds, or drops further than it does.
fn deepened(region: Region, dish: Dish, cutting: Cutting) -> List<Region> {
  proved require dish.size > 0

  claim every part in result { part.deepens(region, dish) }
  claim every at: Triple {
    if at.w > 0 and not has_tie(dish, at) and not crosses(region.plane, dish, at) {
      layers(result, at) == layer(region.polygon, at)
    }
  }

  if cutting == :where_needed and stays_above(dish, region) { return [region] }

  var parts = List<Region>()
  rivals = divided(region.polygon, dish)
  for i, rival in rivals {
    invariant every at: Triple {
      if at.w > 0 and not crosses(region.plane, dish, at) {
        layers(parts, at) == layers(rivals[..i], at)
      }
    }

    parts.append(deeper_of(region.plane, rival))
  }

  parts
}

// Whether a dish drops no further than a region does, anywhere in it.
fn stays_above(dish: Dish, region: Region) -> Bool {
  claim if result { region.deepens(region, dish) }

  dish.has(region.plane) or where_lowest(region.polygon, dish, region.plane).is_empty()
}

// Splits a rival's region between its plane and the given one, by which of them drops further.
fn deeper_of(plane: Plane, rival: Region) -> List<Region> {
  claim every part in result {
    (part.plane == plane or part.plane == rival.plane) and every at: Triple {
      if at.w > 0 and part.polygon.covers(at) {
        rival.polygon.covers(at)
          and part.plane.drop(at) == max(plane.drop(at), rival.plane.drop(at))
      }
    }
  }

  claim every at: Triple {
    if at.w > 0 and (plane == rival.plane or plane.drop(at) != rival.plane.drop(at)) {
      layers(result, at) == layer(rival.polygon, at)
    }
  }

  if plane == rival.plane { return [rival] }
  kept = rival.polygon.clipped(plane.minus(rival.plane))
  if kept.is_empty() { return [rival] }

  as_regions(plane, kept) + as_regions(rival.plane, rival.polygon.clipped(rival.plane.minus(plane)))
}

// Divides a polygon among a dish's planes, by which of them drops least.
fn divided(polygon: Polygon, dish: Dish) -> List<Region> {
  proved require dish.size > 0

  claim every region in result { region.is_lowest_in(polygon, dish) }
  claim every at: Triple {
    if at.w > 0 and not has_tie(dish, at) { layers(result, at) == layer(polygon, at) }
  }

  var regions = List<Region>()
  for i, plane in dish {
    invariant every at: Triple {
      if at.w > 0 and not has_tie(dish, at) {
        layers(regions, at)
          == if first_lowest(dish, at, dish.size) < i { layer(polygon, at) } else { 0 }
      }
    }

    if not dish[..i].has(plane) {
      regions.append(as_regions(plane, where_lowest(polygon, dish, plane)))
    }
  }

  regions
}

fn where_lowest(polygon: Polygon, dish: Dish, plane: Plane) -> Polygon {
  claim is_where_lowest(result, polygon, dish, plane)

  var lowest = copy polygon
  for other in dish {
    if lowest.is_empty() { break }
    if other != plane { lowest = lowest.clipped(other.minus(plane)) }
  }

  lowest
}

// There's one region, or none if the polygon is empty.
fn as_regions(plane: Plane, polygon: Polygon) -> List<Region> {
  claim every region in result { region.plane == plane and identical(region.polygon, polygon) }
  claim every at: Triple { layers(result, at) == layer(polygon, at) }

  if polygon.is_empty() { [] } else { [Region { plane, polygon }] }
}

fn as_pieces(regions: [Region]) -> List<Piece> {
  claim result.size == regions.size and every i, piece in result { piece.is_made_of(regions[i]) }
  claim every at: Triple {
    if at.w > 0 {
      result.count(piece => piece.covers(at)) == layers(regions, at)
    }
  }

  var pieces = List<Piece>()
  for region in regions {
    pieces.push(Piece { plane: region.plane, corners: region.polygon.corners() })
  }

  pieces
}

// In meters. Rounding moves a corner by far less, even 10 km from the origin.
const hair = 1e-9

// Gives each piece a corner wherever another has one on its side, so that their sides pair up.
fn with_shared_corners(pieces: [Piece]) -> List<Piece> {
  proved require every piece in pieces { has_finite_corners(piece.corners) }

  claim result.size == pieces.size and every i, piece in result { piece.is_same_as(pieces[i]) }
  claim every at: Triple {
    result.count(piece => piece.covers(at)) == pieces.count(piece => piece.covers(at))
  }

  corners = Set.of(pieces.flat_map(piece => piece.corners)).map(at => (at.rounded(), at))
  var joined = List<Piece>()
  for i, piece in pieces {
    invariant joined.size == i and every j, each in joined { each.is_same_as(pieces[j]) }

    joined.push(with_corners(piece, near_sides(piece, corners)))
  }

  joined
}

// Floats rule out most of the corners, which saves time. Each comes with its rounded position.
fn near_sides(piece: Piece, corners: [(geometry.Point, Point)]) -> List<Point> {
  own = piece.corners.map(corner => corner.rounded())
  bounds = Rectangle.around(own)
  var near = List<Point>()
  for (at, corner) in corners {
    if (at - at.max(bounds.low).min(bounds.high)).max_abs_component() > hair { continue }
    for i, from in own {
      side = own[(i + 1) % own.size] - from
      if side.cross(at - from).abs() <= hair * (side.length() + hair) { near.push(corner) }
    }
  }

  near.filter(corner => not piece.corners.has(corner))
}

// Adds those of the points that are partway along a side.
fn with_corners(piece: Piece, points: [Point]) -> Piece {
  proved require has_finite_corners(piece.corners)

  claim result.is_same_as(piece)

  var corners = copy piece.corners
  for point in points { corners = with_corner(corners, point) }

  Piece { plane: piece.plane, corners }
}

fn with_corner(corners: [Point], point: Point) -> List<Point> {
  proved require has_finite_corners(corners)

  claim has_finite_corners(result) and surround_alike(result, corners)

  for i, from in corners {
    following = (i + 1) % corners.size
    if not point.splits(from, corners[following]) { continue }

    more = corners[..i + 1] + [point] + corners[i + 1..]
    prove every at: Triple {
      ideal.surrounds(ideal_points(more), at) == ideal.surrounds(ideal_points(corners), at)
    } by {
      ideal.split_surrounds(ideal_points(corners), ideal_points(more), i, at)
    }

    return more
  }

  copy corners
}

// Returns each side once, with what lies on both sides of it, or none unless the pieces cover the
// slab exactly once.
//
// Each piece winds once around the points inside it. If shared sides cancel in pairs and leave just
// the outline, then all the pieces together wind once around each point of the slab. So each point
// is in exactly one of them.
fn checked_seams(outline: Outline, pieces: [Piece]) -> List<Seam>? {
  claim if result is some(seams) {
    (every seam in seams { seam.is_true_to(outline, pieces) })
      and has_every_side(seams, pieces)
      and every piece in pieces { piece.is_convex() }
  }

  if not pieces.all(piece => is_convex(piece.corners)) { return none }
  owners = try owners_of_sides(pieces)
  (shared, rim) = try paired(owners, pieces)
  spec unshared = rim
  around = try seams_around(outline, rim)
  proof no_side_is_lost(owners, pieces, unshared, shared, around)
  shared + around
}

// The position of the piece that has each side.
type Owners = Map<(Point, Point), Int>

// For each corner where a side starts that no other piece shares, that side's end and its panel.
type Rim = Map<Point, (Point, Plane)>

// Returns none if two pieces are on the same side of one.
fn owners_of_sides(pieces: [Piece]) -> Owners? {
  claim if result is some(owners) {
    are_owners(owners, pieces) and has_sides_of(owners, pieces, pieces.size)
  }

  var owners = Owners()
  for owner, piece in pieces {
    for i, from in piece.corners {
      invariant are_owners(owners, pieces) and has_sides_of(owners, pieces, owner)
      invariant has_first_sides(owners, piece, owner, i)

      following = (i + 1) % piece.corners.size
      side = (from, piece.corners[following])
      if owners.has(side) { return none }
      owners[side] = owner
    }
  }

  owners
}

// Makes a seam of each side that two pieces share, and returns the other sides too.
fn paired(owners: Owners, pieces: [Piece]) -> (List<Seam>, Rim)? {
  proved require are_owners(owners, pieces) and has_sides_of(owners, pieces, pieces.size)

  claim if result is some((seams, rim)) {
    are_paired(seams, rim, pieces)
      and every (from, to), _ in owners { is_placed(seams, rim, from, to) }
  }

  var seams = List<Seam>(), rim = Rim()
  for (from, to), owner in owners {
    invariant are_paired(seams, rim, pieces)
    invariant every start, (end, _) in rim { not owners.has((end, start)) }
    invariant every (start, end), _ in owners {
      _rest.has((start, end))
        or is_placed(seams, rim, start, end)
        or (is_left_to_other(owners, start, end) and _rest.has((end, start)))
    }

    panel = pieces[owner].plane
    proof owner_has_side(owners, pieces, from, to)
    if owners.get((to, from)) is some(other) {
      proof owner_has_side(owners, pieces, to, from)
      if owner <= other {
        seams.push(Seam { from, to, panel, beyond: :panel(pieces[other].plane) })
      }
    } else {
      if rim.has(from) { return none }
      rim[from] = (to, panel)
    }
  }

  (seams, rim)
}

// Follows the sides in `rim` around the outline. Returns none if they leave it, or any is left
// over.
fn seams_around(outline: Outline, take rim: Rim) -> List<Seam>? {
  claim if result is some(seams) { is_rim_moved(outline, old rim, Rim(), seams) }

  spec given = rim
  var seams = List<Seam>()
  for index, edge in outline.edges {
    var from = Point.at(edge.from)
    while from != Point.at(edge.to) {
      invariant is_rim_moved(outline, given, rim, seams) and edge.passes_through(from.ideal())

      (to, panel) = try rim.swap_remove(from)
      if not to.is_on(edge) { return none }
      seams.push(Seam { from, to, panel, beyond: :edge(index) })
      from = to
    }
  }

  if rim.is_empty() { seams } else { none }
}

// Whether the corners go once counterclockwise around a convex polygon that has some area.
fn is_convex(corners: [Point]) -> Bool {
  claim if result {
    every i in 0..corners.size { faces_inward(ideal_points(corners), i) }
  }

  for i, from in corners {
    invariant every j in 0..i { faces_inward(ideal_points(corners), j) }

    following = (i + 1) % corners.size
    prove following == next(i, corners.size)
    side = Plane.left_of(from, corners[following])
    signs = corners.map(corner => side.sign_at(corner))
    if corners[..i].has(from) or signs.has(-1) or not signs.has(1) { return false }
  }

  corners.size >= 3
}
