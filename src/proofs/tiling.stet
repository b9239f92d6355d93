// Why the pieces cover the slab once.
part of tiling

spec fn is_alone_lowest(plane: Plane, planes: [Plane], at: Triple) -> Bool {
  every other in planes { other == plane or plane.drop(at) < other.drop(at) }
}

spec fn is_where_lowest(polygon: Polygon, outline: Outline, planes: [Plane], plane: Plane) -> Bool {
  every at: Triple {
    if at.w > 0 {
      (if polygon.covers(at) { outline.covers(at) and is_lowest(plane, planes, at) })
        and (if outline.covers(at) and is_alone_lowest(plane, planes, at) { polygon.covers(at) })
    }
  }
}

// Of planes that are the same, the first gets the pieces.
spec fn owns(planes: [Plane], i: Int, at: Triple) -> Bool {
  0 <= i < planes.size
    and planes[i].drop(at) != 0
    and is_alone_lowest(planes[i], planes, at)
    and every j in 0..i { planes[j] != planes[i] }
}

// Whether the points that the first `done` planes own are covered once, and the rest not yet.
spec fn covers_once(pieces: [Piece], outline: Outline, planes: [Plane], done: Int) -> Bool {
  every at: Triple {
    every i in 0..planes.size {
      if at.w > 0 and outline.covers(at) and owns(planes, i, at) {
        pieces.count(piece => piece.covers(at)) == if i < done { 1 } else { 0 }
      }
    }
  }
}

spec fn first_lowest(planes: [Plane], at: Triple, count: Int) -> Int {
  require 1 <= count <= planes.size
  claim 0 <= result < count
  claim every j in 0..count { planes[result].drop(at) <= planes[j].drop(at) }
  claim every j in 0..result { planes[result].drop(at) < planes[j].drop(at) }
  decreases count

  if count == 1 { return 0 }
  best = first_lowest(planes, at, count - 1)
  if planes[count - 1].drop(at) < planes[best].drop(at) { count - 1 } else { best }
}

proof fn one_plane_owns(planes: [Plane], at: Triple) {
  require planes.size > 0, not is_on_crease(planes, at)
  claim owns(planes, first_lowest(planes, at, planes.size), at)
}
