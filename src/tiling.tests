import ./geometry { area_of, point }
import ./outline { Spot, grains_per_micron }
import ./samples { all_simple, rectangle, slab_of, unit_steel_and_load }

fn square() -> Outline { rectangle(4.0, 4.0, all_simple, unit_steel_and_load).outline }

// With so few choices, planes often coincide, or meet at a corner or along an edge.
type Small = Int where -2 <= it <= 2
type Offset = Int where -4 <= it <= 8
type Coefficients = List<(Small, Small, Offset)> where 1 <= it.size <= 8
type Dishes = List<Coefficients> where 1 <= it.size <= 4

type Funnels = List<Coefficients> where it.size <= 2

fn planes_of(given: Coefficients) -> List<geometry.Plane> {
  given.map(((x, y, offset)) => geometry.Plane {
    slope: point(F64(x), F64(y)),
    offset: F64(offset),
  })
}

fn exactly(groups: [List<geometry.Plane>]) -> List<Dish> {
  groups.map(group => group.map(plane => Plane.near(plane)))
}

test "every point is in one piece, which follows the deepest dish unless a funnel stops it" (
  given: Dishes,
  stops: Funnels,
  cutting: Cutting,
) {
  outline = slab_of(
    "corner 0 0 simple; corner 2 0 free; corner 4 0 free; corner 4 2 free; corner 2 4 free;"
      + "corner 0 4 free; {unit_steel_and_load}"
  ).outline
  (dishes, funnels) = (given.map(planes_of), stops.map(planes_of))
  tiling = Tiling(outline, exactly(dishes), exactly(funnels), cutting)
    else panic("there are too many pieces")
  shapes = tiling.pieces.map(piece => piece.corners.map(corner => corner.rounded()))
  expect shapes.sum(shape => area_of(shape).total).is_near(14.0, 1e-9)

  for step in 0..64 {
    at = point(F64(step % 8) / 2.0 + 0.12345, F64(step / 8) / 2.0 + 0.31416)
    expect shapes.count(shape => surrounds(shape, at)) == if at.x + at.y < 6.0 { 1 } else { 0 }
    found = shapes.find_where(shape => surrounds(shape, at)) else continue
    drops = dishes.filter_map(dish => dish.map(plane => plane.drop_at(at)).min())
    limits = funnels.filter_map(funnel => funnel.map(plane => plane.drop_at(at)).max())
    deepest = drops.max() else panic("there are no dishes")
    expect tiling.pieces[found].plane.rounded().drop_at(at) == (limits + [deepest]).min()
  }
}

test "dishes that are apart needn't cut one another" {
  var dishes: List<Dish> = [[Plane.still()]]
  for i in 0..25 {
    middle = point(F64(i % 5) * 0.7 + F64(i) / 50.0 + 0.4, F64(i / 5) * 0.7 + 0.4)
    slopes: List<geometry.Point> = [point(9.0, 1.0), point(-5.0, 8.0), point(-4.0, -9.0)]
    dishes.push(slopes.map(slope => Plane.near(geometry.Plane.through(middle, 1.0, slope))))
  }

  spared = piece_count(dishes, [], :where_needed) else panic("there are too many pieces")
  expect 75 < spared and piece_count(dishes, [], :everywhere) is some(all) and 2 * spared < all
}

fn piece_count(dishes: [Dish], funnels: [Funnel], cutting: Cutting) -> Int? {
  Tiling(square(), dishes, funnels, cutting)?.pieces.size
}

// Each group's planes touch a parabola that's clear of the slab, so two groups cut it into a grid.
test "cutting stops if there'd be too many pieces" {
  set_time_limit(120s)
  (lines, as_funnels) = (each(8, 160), each(false, true))
  sign = if as_funnels { 1.0 } else { -1.0 }
  groups = [point(1.0, 0.0), point(0.0, 1.0)].map(slope => {
    tangents = List.filled_by(lines, i => {
      at = 4.0 * (F64(i) + 0.5) / F64(lines)
      geometry.Plane { slope: slope * (2.0 * at), offset: 1.0 - at * at }.times(sign)
    })

    tangents.map(plane => Plane.near(plane))
  })

  still: List<Dish> = [[Plane.still()]]
  count = if as_funnels {
    piece_count(still, groups, :everywhere)
  } else {
    piece_count(still + groups, [], :everywhere)
  }

  expect count == if lines == 8 { 64 } else { none }
}

fn surrounds(shape: [geometry.Point], at: geometry.Point) -> Bool {
  for i, from in shape {
    if (shape[(i + 1) % shape.size] - from).cross(at - from) < 0.0 { return false }
  }

  true
}

const meter = 1_000_000 * grains_per_micron

fn level(drop: Int) -> Plane { Plane.near(geometry.Plane.level(F64(drop))) }

fn piece(drop: Int, corners: [(Int, Int)]) -> Piece {
  points = corners.map(((x, y)) => Point.at(Spot { x: x * meter, y: y * meter }))
  Piece { plane: level(drop), corners: points }
}

test "the check finds the two panels of a hinge, and rejects gaps and overlaps" {
  lower = piece(0, [(0, 0), (4, 0), (4, 4)])
  upper = piece(1, [(0, 0), (4, 4), (0, 4)])
  seams = checked_seams(square(), [lower, upper]) else panic("two halves cover the square")
  expect seams.map(seam => (seam.panel, seam.beyond)) == [
    (level(0), :panel(level(1))),
    (level(0), :edge(0)),
    (level(0), :edge(1)),
    (level(1), :edge(2)),
    (level(1), :edge(3)),
  ]

  island = piece(2, [(2, 1), (3, 1), (3, 2)])
  island_face_down = piece(3, [(3, 2), (3, 1), (2, 1)])
  overhang = piece(1, [(0, 0), (4, 4), (2, 5), (0, 4)])
  (west, north) = (piece(1, [(0, 0), (2, 2), (0, 4)]), piece(2, [(2, 2), (4, 4), (0, 4)]))
  expect checked_seams(square(), []) is none
  expect checked_seams(square(), [lower]) is none
  expect checked_seams(square(), [lower, upper, upper]) is none
  expect checked_seams(square(), [lower, upper, island]) is none
  expect checked_seams(square(), [lower, upper, island, island_face_down]) is none
  expect checked_seams(square(), [lower, overhang]) is none

  // These cover the square, but the diagonal would border three panels.
  expect checked_seams(square(), [lower, west, north]) is none
}

// The south side is two edges in a line, so a seam there could be given either one's support.
test "the check rejects a side that runs past the end of its edge" {
  outline = slab_of(
    "corner 0 0 free; corner 2 0 fixed; corner 4 0 free; corner 0 4 free; {unit_steel_and_load}"
  ).outline
  expect checked_seams(outline, [piece(0, [(0, 0), (4, 0), (0, 4)])]) is none

  seams = checked_seams(outline, [piece(0, [(0, 0), (2, 0), (4, 0), (0, 4)])])
  expect seams?.map(seam => seam.beyond) == [:edge(0), :edge(1), :edge(2), :edge(3)]
}
