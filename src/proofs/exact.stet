// Why clipping a convex polygon leaves just the part that it should.
part of exact

spec fn corners_of(sides: [Side]) -> [Triple] { sides.map(side => side.from.ideal()) }

spec fn is_within(sides: [Side], at: Triple) -> Bool {
  every side in sides { side.line.drop(at) >= 0 }
}

spec fn Side.leads_to(self, corner: Triple) -> Bool {
  runs_along(@from.ideal(), corner, @line.ideal())
}

// Whether each side leads to the next, and has all the corners on its left.
spec fn is_closed(sides: [Side]) -> Bool {
  (every side in sides {
    side.from.ideal().w > 0 and is_within(sides, side.from.ideal())
  }) and every i, side in sides { side.leads_to(sides[next(i, sides.size)].from.ideal()) }
}

spec fn is_middle(sides: [Side], at: Triple) -> Bool {
  ideal.encloses(corners_of(sides), at) and every side in sides { side.line.drop(at) > 0 }
}

spec fn is_convex(sides: [Side]) -> Bool {
  is_closed(sides) and any middle: Triple { is_middle(sides, middle) }
}

proof fn within_is_surrounded(sides: [Side], at: Triple) {
  require is_closed(sides), sides.size > 0, is_within(sides, at)
  claim surrounds(corners_of(sides), at)

  prove every i, side in sides {
    turn(side.from.ideal(), sides[next(i, sides.size)].from.ideal(), at) >= 0
  } by {
    ideal.line_tells_side(
      side.from.ideal(),
      sides[next(i, sides.size)].from.ideal(),
      side.line.ideal(),
      at,
    )
  }
}

proof fn surrounded_is_no_higher(sides: [Side], plane: Triple, at: Triple) {
  require is_convex(sides), at.w > 0, surrounds(corners_of(sides), at)
  require every side in sides { plane.at(side.from.ideal()) >= 0 }
  claim plane.at(at) >= 0

  prove every middle: Triple {
    if is_middle(sides, middle) { plane.at(at) >= 0 }
  } by {
    ideal.corners_decide(corners_of(sides), middle, plane, at)
  }
}

// The corners describe the same polygon as the lines do, in whatever terms they're given.
proof fn corners_match_lines(sides: [Side], corners: [Triple], at: Triple) {
  require is_convex(sides), at.w > 0, corners.size == sides.size
  require every i, corner in corners {
    corner.w > 0 and is_same_point(corner, sides[i].from.ideal())
  }

  claim surrounds(corners, at) == is_within(sides, at)

  ideal.same_corners_surround(corners, corners_of(sides), at)
  if is_within(sides, at) { within_is_surrounded(sides, at) }
  if surrounds(corners, at) {
    prove every side in sides { side.line.drop(at) >= 0 } by {
      surrounded_is_no_higher(sides, side.line.ideal(), at)
    }
  }
}

proof fn signs_decide(sides: [Side], fence: Triple) {
  require sides.is_empty() or is_convex(sides)
  claim if sides.size > 0 and every side in sides { fence.at(side.from.ideal()) >= 0 } {
    every at: Triple {
      if at.w > 0 and is_within(sides, at) { fence.at(at) >= 0 }
    }
  } by {
    prove every at: Triple {
      if at.w > 0 and is_within(sides, at) { fence.at(at) >= 0 }
    } by {
      within_is_surrounded(sides, at)
    }
  }

  claim if sides.size > 0 and every side in sides { fence.at(side.from.ideal()) <= 0 } {
    every at: Triple {
      if at.w > 0 and is_within(sides, at) { fence.at(at) <= 0 }
    }
  } by {
    spec reverse_fence = Triple { x: -fence.x, y: -fence.y, w: -fence.w }
    prove every at: Triple {
      if at.w > 0 and is_within(sides, at) { fence.at(at) <= 0 }
    } by {
      surrounded_is_no_higher(sides, reverse_fence, at)
    }
  }
}

proof fn outline_is_convex(outline: Outline, sides: [Side]) {
  require sides.size == outline.edges.size
  require every i, edge in outline.edges {
    sides[i].from.ideal() == edge.from.ideal()
      and sides[i].line.ideal() == ideal.line_through(edge.from.ideal(), edge.to.ideal())
  }

  claim is_convex(sides)

  spec edges = outline.edges
  prove every i, edge in edges {
    sides[i].leads_to(edge.to.ideal())
      and every at: Triple { sides[i].line.drop(at) == edge.inset(at) }
  } by {
    ideal.line_through_runs(edge.from.ideal(), edge.to.ideal())
  }

  // Three corners that aren't in a line have a middle that's clear of every side.
  prove every i, edge in edges {
    every j, apex in edges {
      if edge.inset(apex.from.ideal()) > 0 { is_convex(sides) }
    }
  } by {
    triangle_has_middle(sides, i, j)
  }
}

proof fn triangle_has_middle(sides: [Side], base: Int, apex: Int) {
  require is_closed(sides), 0 <= base < sides.size, 0 <= apex < sides.size
  require turn(
    sides[base].from.ideal(),
    sides[next(base, sides.size)].from.ideal(),
    sides[apex].from.ideal(),
  ) > 0
  claim is_convex(sides)

  spec (a, b) = (sides[base].from.ideal(), sides[next(base, sides.size)].from.ideal())
  spec c = sides[apex].from.ideal()
  spec middle = ideal.centroid(a, b, c)
  ideal.centroid_is_clear(a, b, c, sides[base].line.ideal())
  prove every i, side in sides { side.line.drop(middle) > 0 } by {
    prove side.leads_to(sides[next(i, sides.size)].from.ideal())
    ideal.centroid_is_clear(a, b, c, side.line.ideal())
  }

  within_is_surrounded(sides, middle)
}

// Whether a side starts in what's left of a polygon, and follows the fence or one of its lines.
spec fn Side.is_on(self, uncut: [Side], fence: Triple) -> Bool {
  @from.ideal().w > 0
    and fence.at(@from.ideal()) >= 0
    and is_within(uncut, @from.ideal())
    and (@line.ideal() == fence or any side in uncut { side.line.ideal() == @line.ideal() })
}

spec fn is_path_on(uncut: [Side], sides: [Side], fence: Triple) -> Bool {
  (every side in sides { side.is_on(uncut, fence) })
    and every i in 1..sides.size { sides[i - 1].leads_to(sides[i].from.ideal()) }
}

spec fn is_cut_from(uncut: [Side], sides: [Side], fence: Triple) -> Bool {
  is_path_on(uncut, sides, fence)
    and sides.size > 0
    and sides[sides.size - 1].leads_to(sides[0].from.ideal())
    and (any side in sides { fence.at(side.from.ideal()) == 0 })
    and any side in sides { fence.at(side.from.ideal()) > 0 }
}

// Whether a side leads on to this corner, or if that's cut off, to wherever the cut ends.
spec fn Side.heads_for(self, corner: Triple, uncut: [Side], fence: Triple) -> Bool {
  if fence.at(corner) >= 0 {
    @leads_to(corner)
  } else {
    every entry: Triple {
      if fence.at(entry) == 0 and is_within(uncut, entry) { @leads_to(entry) }
    }
  }
}

spec fn is_cut_so_far(uncut: [Side], sides: [Side], fence: Triple, done: Int) -> Bool {
  spec (first, here) = (uncut[0].from.ideal(), uncut[next(done - 1, uncut.size)].from.ideal())
  if sides.is_empty() {
    (every i in 0..done { fence.at(uncut[i].from.ideal()) < 0 })
      and (done == 0 or fence.at(here) <= 0)
  } else {
    sides[sides.size - 1].heads_for(here, uncut, fence)
      and (if fence.at(first) >= 0 {
        sides[0].from.ideal() == first
      } else {
        fence.at(sides[0].from.ideal()) == 0
      })
      and ((any side in sides { fence.at(side.from.ideal()) == 0 })
        or (fence.at(here) >= 0 and every i in 0..done { fence.at(uncut[i].from.ideal()) > 0 }))
      and ((any side in sides { fence.at(side.from.ideal()) > 0 })
        or every i in 0..done { fence.at(uncut[i].from.ideal()) <= 0 })
  }
}

// Sides that are all in line with a point off their lines never get anywhere.
proof fn stays_put(sides: [Side], middle: Triple, plane: Triple, at: Int) {
  require is_closed(sides), 0 <= at < sides.size, every side in sides { side.line.drop(middle) > 0 }
  require every i, side in sides {
    turn(side.from.ideal(), sides[next(i, sides.size)].from.ideal(), middle) == 0
  }

  claim (plane.at(sides[at].from.ideal()) > 0) == (plane.at(sides[0].from.ideal()) > 0)
  decreases at

  if at > 0 {
    spec (side, to) = (sides[at - 1], sides[at].from.ideal())
    stays_put(sides, middle, plane, at - 1)
    ideal.line_tells_side(side.from.ideal(), to, side.line.ideal(), middle)
    ideal.side_has_no_length(side.from.ideal(), to, side.line.ideal(), middle)
    ideal.same_point_same_sign(side.from.ideal(), to, plane)
  }
}

// The old middle, moved far enough toward a corner that's kept, is a middle of what's left.
proof fn cut_has_middle(uncut: [Side], sides: [Side], fence: Triple, old_middle: Triple) {
  require is_middle(uncut, old_middle), is_cut_from(uncut, sides, fence), is_closed(sides)
  claim is_convex(sides)

  spec kept = sides.find_where(side => fence.at(side.from.ideal()) > 0) else 0
  spec on_fence = sides.find_where(side => fence.at(side.from.ideal()) == 0) else 0
  spec (weight, corner) = (fence.at(old_middle).abs() + 1, sides[kept].from.ideal())
  spec middle = ideal.blend(1, old_middle, weight, corner)
  prove fence.at(corner) > 0 and corner.w > 0 and is_within(uncut, corner)
  ideal.drop_at_blend(fence, 1, old_middle, weight, corner)
  prove middle.w > 0 and fence.at(middle) > 0
  prove every side in uncut { side.line.drop(middle) > 0 } by {
    ideal.drop_at_blend(side.line.ideal(), 1, old_middle, weight, corner)
  }

  prove every side in sides { side.line.drop(middle) > 0 }
  within_is_surrounded(sides, middle)
  if not ideal.encloses(corners_of(sides), middle) {
    stays_put(sides, middle, fence, kept)
    stays_put(sides, middle, fence, on_fence)
  }
}

proof fn cut_is_convex(uncut: [Side], sides: [Side], fence: Triple) {
  require is_convex(uncut), is_cut_from(uncut, sides, fence)
  claim is_convex(sides)
  claim every at: Triple {
    if at.w > 0 {
      is_within(sides, at) == (is_within(uncut, at) and fence.at(at) >= 0)
    }
  }

  prove every at: Triple {
    if is_within(uncut, at) and fence.at(at) >= 0 { is_within(sides, at) }
  }

  prove every middle: Triple {
    if is_middle(uncut, middle) { is_convex(sides) }
  } by {
    cut_has_middle(uncut, sides, fence, middle)
  }

  prove every at: Triple {
    if at.w > 0 and is_within(sides, at) { is_within(uncut, at) and fence.at(at) >= 0 }
  } by {
    within_is_surrounded(sides, at)
    surrounded_is_no_higher(sides, fence, at)
    prove every side in uncut { side.line.drop(at) >= 0 } by {
      surrounded_is_no_higher(sides, side.line.ideal(), at)
    }
  }
}

// What `cut` needs to know about where one side meets the fence.
proof fn side_meets_fence(uncut: [Side], i: Int, fence: Triple) {
  require is_closed(uncut), 0 <= i < uncut.size
  require ideal.straddles(
    uncut[i].from.ideal(),
    uncut[next(i, uncut.size)].from.ideal(),
    uncut[i].line.ideal(),
    fence,
  )

  spec (side, to) = (uncut[i], uncut[next(i, uncut.size)].from.ideal())
  spec crossing = meeting(side.line.ideal(), fence)
  claim crossing.w > 0 and fence.at(crossing) == 0 and is_within(uncut, crossing)
  claim side.leads_to(crossing) and runs_along(crossing, to, side.line.ideal())

  ideal.meeting_is_between(side.from.ideal(), to, side.line.ideal(), fence, fence)
  ideal.both_parts_run_along(side.from.ideal(), to, side.line.ideal(), fence)
  prove every other in uncut { other.line.drop(crossing) >= 0 } by {
    ideal.meeting_is_between(side.from.ideal(), to, side.line.ideal(), fence, other.line.ideal())
  }
}

proof fn leaves_along_fence(uncut: [Side], i: Int, exit: Triple, fence: Triple) {
  require 0 <= i < uncut.size, fence.at(exit) == 0

  spec to = uncut[next(i, uncut.size)].from.ideal()

  require fence.at(to) < 0, runs_along(exit, to, uncut[i].line.ideal())

  claim every entry: Triple {
    if fence.at(entry) == 0 and is_within(uncut, entry) { runs_along(exit, entry, fence) }
  } by {
    ideal.fence_runs_on(exit, to, uncut[i].line.ideal(), fence, entry)
  }
}

// Whether one plane rises just as the other drops.
pub spec fn Plane.is_opposite(self, other: Plane) -> Bool {
  @a.value() == -other.a.value()
    and @b.value() == -other.b.value()
    and @c.value() == -other.c.value()
}

pub proof fn opposites_agree(a: Plane, opposite_a: Plane, b: Plane, opposite_b: Plane) {
  require opposite_a.is_opposite(a), opposite_b.is_opposite(b)
  claim (a == b) == (opposite_a == opposite_b)

  a.a.equals_by_value(b.a)
  a.b.equals_by_value(b.b)
  a.c.equals_by_value(b.c)
  opposite_a.a.equals_by_value(opposite_b.a)
  opposite_a.b.equals_by_value(opposite_b.b)
  opposite_a.c.equals_by_value(opposite_b.c)
}
