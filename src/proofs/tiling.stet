// Why the pieces cover the slab once.
part of tiling

// How many times a point is covered.
spec fn layer(polygon: Polygon, at: Triple) -> Int {
  if polygon.covers(at) { 1 } else { 0 }
}

spec fn layers(regions: [Region], at: Triple) -> Int {
  regions.count(region => region.polygon.covers(at))
}

spec fn covers_once(regions: [Region], outline: Outline, dishes: [Dish]) -> Bool {
  every at: Triple {
    if at.w > 0 and outline.covers(at) and not is_on_crease(dishes, at) { layers(regions, at) == 1 }
  }
}

spec fn has_tie(dish: [Plane], at: Triple) -> Bool {
  any plane in dish { crosses(plane, dish, at) }
}

spec fn is_alone_lowest(plane: Plane, planes: [Plane], at: Triple) -> Bool {
  every other in planes { other == plane or plane.drop(at) < other.drop(at) }
}

spec fn is_where_lowest(part: Polygon, whole: Polygon, planes: [Plane], plane: Plane) -> Bool {
  every at: Triple {
    if at.w > 0 {
      (if part.covers(at) { whole.covers(at) and is_lowest(plane, planes, at) })
        and (if whole.covers(at) and is_alone_lowest(plane, planes, at) { part.covers(at) })
    }
  }
}

// Of planes that are the same, the first gets the region.
spec fn first_lowest(planes: [Plane], at: Triple, count: Int) -> Int {
  require 1 <= count <= planes.size
  claim 0 <= result < count
  claim every j in 0..count { planes[result].drop(at) <= planes[j].drop(at) }
  claim every j in 0..result { planes[result].drop(at) < planes[j].drop(at) }
  decreases count

  if count == 1 { return 0 }
  best = first_lowest(planes, at, count - 1)
  if planes[count - 1].drop(at) < planes[best].drop(at) { count - 1 } else { best }
}

spec fn Region.is_lowest_in(self, whole: Polygon, dish: [Plane]) -> Bool {
  dish.has(@plane) and every at: Triple {
    if at.w > 0 and @polygon.covers(at) { whole.covers(at) and is_lowest(@plane, dish, at) }
  }
}

// Whether this is a part of `whole`, and drops as far as the deeper of that and the dish.
spec fn Region.deepens(self, whole: Region, dish: [Plane]) -> Bool {
  (@plane == whole.plane or dish.has(@plane)) and every at: Triple {
    if at.w > 0 and @polygon.covers(at) {
      whole.polygon.covers(at)
        and @plane.drop(at) >= whole.plane.drop(at)
        and (any other in dish { other.drop(at) <= @plane.drop(at) })
        and (@plane.drop(at) == whole.plane.drop(at) or is_lowest(@plane, dish, at))
    }
  }
}

// Whether a region is on the slab, and drops as far as the deepest of the first `count` dishes.
spec fn Region.follows(self, outline: Outline, dishes: [Dish], count: Int) -> Bool {
  0 <= count <= dishes.size and (any dish in dishes { dish.has(@plane) }) and every at: Triple {
    if at.w > 0 and @polygon.covers(at) {
      outline.covers(at)
        and (every i in 0..count {
          any other in dishes[i] { other.drop(at) <= @plane.drop(at) }
        })
        and any i in 0..count { is_lowest(@plane, dishes[i], at) }
    }
  }
}

// Whether this is a part of `whole`, and drops as far as the higher of that and the funnel.
spec fn Region.rises(self, whole: Region, funnel: [Plane]) -> Bool {
  (@plane == whole.plane or funnel.has(@plane)) and every at: Triple {
    if at.w > 0 and @polygon.covers(at) {
      whole.polygon.covers(at)
        and @plane.drop(at) <= whole.plane.drop(at)
        and (any other in funnel { @plane.drop(at) <= other.drop(at) })
        and (@plane.drop(at) == whole.plane.drop(at) or is_highest(@plane, funnel, at))
    }
  }
}

// Whether a region is on the slab, and follows the dishes and the first `count` funnels.
spec fn Region.is_funneled(
  self,
  outline: Outline,
  dishes: [Dish],
  funnels: [Funnel],
  count: Int,
) -> Bool {
  0 <= count <= funnels.size
    and ((any dish in dishes { dish.has(@plane) }) or any funnel in funnels { funnel.has(@plane) })
    and every at: Triple {
      if at.w > 0 and @polygon.covers(at) {
        outline.covers(at) and leads(@plane, dishes, funnels[..count], at)
      }
    }
}

proof fn one_more_funnel(
  part: Region,
  whole: Region,
  outline: Outline,
  dishes: [Dish],
  funnels: [Funnel],
  done: Int,
) {
  require 0 <= done < funnels.size, whole.is_funneled(outline, dishes, funnels, done)
  require part.rises(whole, funnels[done])
  claim part.is_funneled(outline, dishes, funnels, done + 1)
}

spec fn are_opposite(planes: [Plane], others: [Plane]) -> Bool {
  planes.size == others.size and every i, plane in planes { plane.is_opposite(others[i]) }
}

spec fn Region.is_opposite(self, other: Region) -> Bool {
  @plane.is_opposite(other.plane) and identical(@polygon, other.polygon)
}

proof fn deepening_rises(
  part: Region,
  under_part: Region,
  whole: Region,
  under: Region,
  funnel: [Plane],
  dish: [Plane],
) {
  require part.is_opposite(under_part), under.is_opposite(whole), are_opposite(dish, funnel)
  require under_part.deepens(under, dish)
  claim part.rises(whole, funnel)

  exact.opposites_agree(part.plane, under_part.plane, whole.plane, under.plane)
  prove every i, plane in funnel {
    (plane == part.plane) == (dish[i] == under_part.plane)
      and every at: Triple { dish[i].drop(at) == -plane.drop(at) }
  } by {
    exact.opposites_agree(plane, dish[i], part.plane, under_part.plane)
  }
}

proof fn opposites_cross_alike(plane: Plane, opposite: Plane, funnel: [Plane], dish: [Plane]) {
  require opposite.is_opposite(plane), are_opposite(dish, funnel)
  claim every at: Triple {
    (not has_tie(dish, at) or has_tie(funnel, at))
      and (not crosses(opposite, dish, at) or crosses(plane, funnel, at))
  }

  prove every i, one in funnel {
    (one == plane) == (dish[i] == opposite)
      and every at: Triple { dish[i].drop(at) == -one.drop(at) }
  } by {
    exact.opposites_agree(one, dish[i], plane, opposite)
  }

  prove every i, one in funnel {
    every j, other in funnel { (one == other) == (dish[i] == dish[j]) }
  } by {
    exact.opposites_agree(one, dish[i], other, dish[j])
  }
}

spec fn has_finite_corners(corners: [Point]) -> Bool {
  every corner in corners { corner.ideal().w > 0 }
}

spec fn surround_alike(corners: [Point], others: [Point]) -> Bool {
  every at: Triple {
    ideal.surrounds(ideal_points(corners), at) == ideal.surrounds(ideal_points(others), at)
  }
}

// Whether two pieces differ only by corners along their sides.
spec fn Piece.is_same_as(self, other: Piece) -> Bool {
  @plane == other.plane
    and has_finite_corners(@corners)
    and every at: Triple { @covers(at) == other.covers(at) }
}

spec fn Piece.is_made_of(self, region: Region) -> Bool {
  @plane == region.plane
    and (every corner in @corners { corner.ideal().w > 0 })
    and every at: Triple { @covers(at) == (at.w > 0 and region.polygon.covers(at)) }
}

// Whether the corners are all left of the side that starts at corner `i` or on it, and not all on
// it.
spec fn faces_inward(corners: [Triple], i: Int) -> Bool {
  0 <= i < corners.size
    and (every corner in corners {
      turn(corners[i], corners[next(i, corners.size)], corner) >= 0
    })
    and any corner in corners { turn(corners[i], corners[next(i, corners.size)], corner) > 0 }
}

spec fn Piece.is_convex(self) -> Bool {
  every i in 0..@corners.size { faces_inward(ideal_points(@corners), i) }
}

spec fn are_owners(owners: Owners, pieces: [Piece]) -> Bool {
  every (from, to), owner in owners {
    0 <= owner < pieces.size and pieces[owner].has_side(from, to)
  }
}

spec fn has_first_sides(owners: Owners, piece: Piece, owner: Int, count: Int) -> Bool {
  every i, from in piece.corners {
    i >= count or owners.get((from, piece.corners[next(i, piece.corners.size)])) == owner
  }
}

spec fn has_sides_of(owners: Owners, pieces: [Piece], count: Int) -> Bool {
  every owner, piece in pieces {
    owner >= count or has_first_sides(owners, piece, owner, piece.corners.size)
  }
}

proof fn owner_has_side(owners: Owners, pieces: [Piece], from: Point, to: Point) {
  require are_owners(owners, pieces), has_sides_of(owners, pieces, pieces.size)
  claim if owners.get((from, to)) is some(owner) {
    0 <= owner < pieces.size and is_side_of(pieces, pieces[owner].plane, from, to)
  }
}

spec fn are_paired(seams: [Seam], rim: Rim, pieces: [Piece]) -> Bool {
  (every seam in seams {
    seam.beyond is :panel(other)
      and is_side_of(pieces, seam.panel, seam.from, seam.to)
      and is_side_of(pieces, other, seam.to, seam.from)
  }) and every from, (to, panel) in rim { is_side_of(pieces, panel, from, to) }
}

spec fn is_placed(seams: [Seam], rim: Rim, from: Point, to: Point) -> Bool {
  has_seam(seams, from, to) or (rim.get(from) is some((end, _)) and end == to)
}

// Of two pieces that share a side, the earlier one makes the seam.
spec fn is_left_to_other(owners: Owners, from: Point, to: Point) -> Bool {
  owners.get((from, to)) is some(owner) and owners.get((to, from)) is some(other) and other < owner
}

// Whether each side of `given` is still in `left` or has become a seam on an edge, and each seam
// was such a side.
spec fn is_rim_moved(outline: Outline, given: Rim, left: Rim, seams: [Seam]) -> Bool {
  (every from, side in left { given.get(from) == side })
    and (every from, (to, _) in given { left.has(from) or has_seam(seams, from, to) })
    and every seam in seams {
      given.get(seam.from) == (seam.to, seam.panel)
        and seam.beyond is :edge(i)
        and 0 <= i < outline.edges.size
        and seam.lies_on(outline.edges[i])
    }
}

proof fn no_side_is_lost(
  owners: Owners,
  pieces: [Piece],
  rim: Rim,
  shared: [Seam],
  around: [Seam],
) {
  require has_sides_of(owners, pieces, pieces.size)
  require every (from, to), _ in owners { is_placed(shared, rim, from, to) }
  require every from, (to, _) in rim { has_seam(around, from, to) }
  claim has_every_side(shared + around, pieces)

  prove every (from, to), _ in owners { has_seam(shared + around, from, to) }
}

// A side along an edge runs the way that the edge does, or its piece would be off the slab.
proof fn side_runs_with_edge(
  outline: Outline,
  dishes: [Dish],
  funnels: [Funnel],
  piece: Piece,
  i: Int,
  edge: Edge,
) {
  require piece.is_in_place(outline, dishes, funnels),
    piece.is_convex(),
    0 <= i < piece.corners.size

  spec corners = ideal_points(piece.corners)
  spec (from, to) = (corners[i], corners[next(i, corners.size)])

  require outline.edges.has(edge), edge.inset(from) == 0, edge.inset(to) == 0

  spec line = ideal.line_through(edge.from.ideal(), edge.to.ideal())
  claim turn(from, to, line) > 0

  ideal.line_through_runs(edge.from.ideal(), edge.to.ideal())
  prove line.at(line) > 0
  spec inner = corners[corners.find_where(corner => turn(from, to, corner) > 0) else 0]

  prove piece.covers(inner)
  prove line.at(inner) >= 0
  ideal.cramer(line, from, to, line, inner)
}

proof fn pieces_face_apart(
  outline: Outline,
  dishes: [Dish],
  funnels: [Funnel],
  left: Piece,
  right: Piece,
  seam: Seam,
) {
  require left.is_in_place(outline, dishes, funnels),
    left.is_convex(),
    left.has_side(seam.from, seam.to)
  require right.is_in_place(outline, dishes, funnels),
    right.is_convex(),
    right.has_side(seam.to, seam.from)
  claim seam.is_inside(outline)

  spec (from, to) = (seam.from.ideal(), seam.to.ideal())
  prove every i, start in left.corners {
    every j, end in right.corners {
      if start == seam.from
          and left.corners[next(i, left.corners.size)] == seam.to
          and end == seam.to
          and right.corners[next(j, right.corners.size)] == seam.from {
        seam.is_inside(outline)
      }
    }
  } by {
    // The two pieces face opposite ways, so they can't both face inward from one edge.
    prove faces_inward(ideal_points(left.corners), i)
      and faces_inward(ideal_points(right.corners), j)
    prove every at: Triple { turn(from, to, at) == -turn(to, from, at) }

    prove every edge in outline.edges { edge.inset(from) != 0 or edge.inset(to) != 0 } by {
      if edge.inset(from) == 0 and edge.inset(to) == 0 {
        side_runs_with_edge(outline, dishes, funnels, left, i, edge)
        side_runs_with_edge(outline, dishes, funnels, right, j, edge)
      }
    }
  }
}

proof fn shared_side_is_inside(
  outline: Outline,
  dishes: [Dish],
  funnels: [Funnel],
  pieces: [Piece],
  seam: Seam,
) {
  require every piece in pieces {
    piece.is_in_place(outline, dishes, funnels) and piece.is_convex()
  }

  require seam.is_true_to(outline, pieces)
  claim if seam.beyond is :panel(_) { seam.is_inside(outline) }

  prove every left in pieces {
    every right in pieces {
      if left.has_side(seam.from, seam.to) and right.has_side(seam.to, seam.from) {
        seam.is_inside(outline)
      }
    }
  } by {
    pieces_face_apart(outline, dishes, funnels, left, right, seam)
  }
}
