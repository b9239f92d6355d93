// Keeps the slab on its supports, whatever planes the search proposes.
import ./exact { Plane, Point }
import ./ideal { Triple }
import ./outline { Edge, Outline, Spot }
import ./prop { Prop, is_in_box }
import ./tiling { Dish, Funnel, Tiling, leads }

// Whether no piece drops or lifts at any point of a supported edge.
pub spec fn stays_on_supports(tiling: Tiling) -> Bool {
  opaque
  every edge in tiling.outline.edges {
    every piece in tiling.pieces {
      every at: Triple {
        if edge.support != :free and edge.passes_through(at) and piece.covers(at) {
          piece.plane.drop(at) == 0
        }
      }
    }
  }
}

// Whether no piece drops or lifts at any point of a column or an inner wall.
pub spec fn stays_on_props(tiling: Tiling, props: [Prop]) -> Bool {
  opaque
  every prop in props {
    every piece in tiling.pieces {
      every at: Triple {
        if prop.covers(at) and piece.covers(at) { piece.plane.drop(at) == 0 }
      }
    }
  }
}

// One plane is enough to keep a dish from dropping through a support, and one dish to keep the slab
// from lifting off it. A funnel can keep all the dishes up on a prop. Whatever the search proposes
// has them. If a caller's dishes don't, they get a panel that turns about the edge, or one that
// stays still. Returns none if there'd be too many pieces.
pub fn supported_tiling(
  outline: Outline,
  props: [Prop],
  dishes: [Dish],
  funnels: [Funnel],
) -> Tiling? {
  claim if result is some(tiling) {
    tiling.outline == outline and stays_on_supports(tiling) and stays_on_props(tiling, props)
  }

  floored = funnels.map(funnel => with_still(funnel))
  bare = without_funnels(props, floored)
  held =
    held_down(outline, props, dishes.map(dish => propped(outline, bare, held_up(outline, dish))))
  prove every dish in held {
    every prop in bare { is_kept_up(prop, dish) }
  }

  tiling =
    try Tiling(outline, held, floored, if props.is_empty() { :everywhere } else { :where_needed })
  prove every edge in outline.edges {
    every piece in tiling.pieces {
      every at: Triple {
        if edge.support != :free and edge.passes_through(at) and piece.covers(at) {
          piece.plane.drop(at) == 0
        }
      }
    }
  } by {
    if edge.support != :free and edge.passes_through(at) and piece.covers(at) {
      stays_level(edge, held, floored, piece.plane, at)
    }
  }

  prove every prop in props {
    every piece in tiling.pieces {
      every at: Triple {
        if prop.covers(at) and piece.covers(at) { piece.plane.drop(at) == 0 }
      }
    }
  } by {
    if prop.covers(at) and piece.covers(at) { stays_level_on(prop, held, floored, piece.plane, at) }
  }

  tiling
}

// Such a funnel lifts nothing.
fn with_still(take funnel: Funnel) -> Funnel {
  claim never_lifts(result)

  if funnel.has(Plane.still()) { funnel } else { funnel + [Plane.still()] }
}

// The props that are left for the dishes to hold up.
fn without_funnels(props: [Prop], funnels: [Funnel]) -> List<Prop> {
  claim every prop in props { result.has(prop) or is_in_a_funnel(prop, funnels) }

  props.filter(prop => not funnels.any(funnel => funnel.all(plane => keeps_up(plane, prop))))
}

fn held_down(outline: Outline, props: [Prop], take dishes: List<Dish>) -> List<Dish> {
  proved require every dish in dishes { is_held_up_all_around(outline, dish) }

  claim every dish in result { is_held_up_all_around(outline, dish) }
  claim every dish in result { (old dishes).has(dish) or dish == [Plane.still()] }
  claim every edge in outline.edges { is_held_down(edge, result) }
  claim every prop in props { is_kept_down(prop, result) }

  for edge in outline.edges {
    if edge.is_supported() and not dishes.any(dish => dish.all(plane => holds_down(plane, edge))) {
      return dishes + [[Plane.still()]]
    }
  }

  if props.all(prop => dishes.any(dish => dish.all(plane => keeps_down(plane, prop)))) {
    return dishes
  }

  dishes + [[Plane.still()]]
}

fn propped(outline: Outline, props: [Prop], take dish: Dish) -> Dish {
  proved require is_held_up_all_around(outline, dish)

  claim is_held_up_all_around(outline, result)
  claim every prop in props { is_kept_up(prop, result) }

  if props.all(prop => dish.any(plane => keeps_up(plane, prop))) { return dish }
  dish + [Plane.still()]
}

fn keeps_up(plane: Plane, prop: Prop) -> Bool {
  claim result == is_up_at_corners(plane.ideal(), prop)

  prop.corners().all(corner => plane.sign_at(Point.at(corner)) <= 0)
}

fn keeps_down(plane: Plane, prop: Prop) -> Bool {
  claim result == is_down_at_corners(plane.ideal(), prop)

  prop.corners().all(corner => plane.sign_at(Point.at(corner)) >= 0)
}

fn held_up(outline: Outline, take dish: Dish) -> Dish {
  claim is_held_up_all_around(outline, result)

  for i, edge in outline.edges {
    invariant every earlier in outline.edges[..i] { is_held_up(earlier, dish) }

    if edge.is_supported() and not dish.any(plane => holds_up(plane, edge)) {
      dish.push(Plane.about(edge, 1.0))
    }
  }

  dish
}

fn holds_up(plane: Plane, edge: Edge) -> Bool {
  claim result == stays_up(plane, edge)

  plane.sign_at(Point.at(edge.from)) <= 0 and plane.sign_at(Point.at(edge.to)) <= 0
}

fn holds_down(plane: Plane, edge: Edge) -> Bool {
  claim result == stays_down(plane, edge)

  plane.sign_at(Point.at(edge.from)) >= 0 and plane.sign_at(Point.at(edge.to)) >= 0
}

spec fn stays_up(plane: Plane, edge: Edge) -> Bool {
  plane.drop(edge.from.ideal()) <= 0 and plane.drop(edge.to.ideal()) <= 0
}

spec fn stays_down(plane: Plane, edge: Edge) -> Bool {
  plane.drop(edge.from.ideal()) >= 0 and plane.drop(edge.to.ideal()) >= 0
}

spec fn is_held_up(edge: Edge, dish: [Plane]) -> Bool {
  edge.support == :free or any plane in dish { stays_up(plane, edge) }
}

spec fn is_held_up_all_around(outline: Outline, dish: [Plane]) -> Bool {
  every edge in outline.edges { is_held_up(edge, dish) }
}

spec fn is_held_down(edge: Edge, dishes: [Dish]) -> Bool {
  edge.support == :free or any dish in dishes {
    every plane in dish { stays_down(plane, edge) }
  }
}

spec fn never_lifts(funnel: [Plane]) -> Bool {
  any plane in funnel {
    every at: Triple { plane.drop(at) == 0 }
  }
}

spec fn is_up_at_corners(plane: Triple, prop: Prop) -> Bool {
  every corner in prop.corners() { plane.at(corner.ideal()) <= 0 }
}

spec fn is_down_at_corners(plane: Triple, prop: Prop) -> Bool {
  every corner in prop.corners() { plane.at(corner.ideal()) >= 0 }
}

spec fn is_kept_up(prop: Prop, dish: [Plane]) -> Bool {
  any plane in dish { is_up_at_corners(plane.ideal(), prop) }
}

spec fn is_in_a_funnel(prop: Prop, funnels: [Funnel]) -> Bool {
  any funnel in funnels {
    every plane in funnel { is_up_at_corners(plane.ideal(), prop) }
  }
}

spec fn is_kept_down(prop: Prop, dishes: [Dish]) -> Bool {
  any dish in dishes {
    every plane in dish { is_down_at_corners(plane.ideal(), prop) }
  }
}

proof fn stays_level_on(prop: Prop, dishes: [Dish], funnels: [Funnel], leader: Plane, at: Triple) {
  require prop.covers(at), leads(leader, dishes, funnels, at), is_kept_down(prop, dishes)
  require is_in_a_funnel(prop, funnels) or every dish in dishes { is_kept_up(prop, dish) }
  require every funnel in funnels { never_lifts(funnel) }
  claim leader.drop(at) == 0

  prove every plane: Plane {
    (not is_up_at_corners(plane.ideal(), prop) or plane.drop(at) <= 0)
      and (not is_down_at_corners(plane.ideal(), prop) or plane.drop(at) >= 0)
  } by {
    corners_decide(prop, plane.ideal(), at)
  }
}

// A plane that drops at no corner of a prop drops nowhere on it, and likewise for lifting.
proof fn corners_decide(prop: Prop, plane: Triple, at: Triple) {
  require prop.covers(at)
  claim if is_up_at_corners(plane, prop) { plane.at(at) <= 0 }
  claim if is_down_at_corners(plane, prop) { plane.at(at) >= 0 }

  match prop {
    :point_column(spot) => box_is_between(spot, spot, plane, at)
    :cast_column(low, high) => box_is_between(low, high, plane, at)
    :wall(from, to) => {
      spec line = Edge { from, to, support: :simple }
      if from == to {
        box_is_between(from, to, plane, at)
      } else {
        if is_up_at_corners(plane, prop) { ends_decide(line, plane, at) }
        if is_down_at_corners(plane, prop) { lifts_nowhere(line, plane, at) }
      }
    }
  }
}

// On a box, a plane drops most at one corner, and least at the opposite one.
proof fn box_is_between(low: Spot, high: Spot, plane: Triple, at: Triple) {
  require is_in_box(low, high, at)

  spec most = Spot {
    x: if plane.x > 0 { high.x } else { low.x },
    y: if plane.y > 0 { high.y } else { low.y },
  }

  spec least = Spot {
    x: if plane.x > 0 { low.x } else { high.x },
    y: if plane.y > 0 { low.y } else { high.y },
  }

  claim if plane.at(most.ideal()) <= 0 { plane.at(at) <= 0 }
  claim if plane.at(least.ideal()) >= 0 { plane.at(at) >= 0 }

  // These are what the plane gains along x and along y, on the way from each corner to the point.
  prove plane.x * (at.x - most.x * at.w) <= 0 and plane.y * (at.y - most.y * at.w) <= 0
  prove plane.x * (at.x - least.x * at.w) >= 0 and plane.y * (at.y - least.y * at.w) >= 0
}

proof fn stays_level(edge: Edge, dishes: [Dish], funnels: [Funnel], leader: Plane, at: Triple) {
  require edge.support != :free, edge.from != edge.to, edge.passes_through(at)
  require leads(leader, dishes, funnels, at), is_held_down(edge, dishes)
  require every dish in dishes { is_held_up(edge, dish) }
  require every funnel in funnels { never_lifts(funnel) }
  claim leader.drop(at) == 0

  prove every dish in dishes {
    every plane in dish { not stays_up(plane, edge) or plane.drop(at) <= 0 }
  } by {
    if stays_up(plane, edge) { ends_decide(edge, plane.ideal(), at) }
  }

  prove every dish in dishes {
    every plane in dish { not stays_down(plane, edge) or plane.drop(at) >= 0 }
  } by {
    if stays_down(plane, edge) { lifts_nowhere(edge, plane.ideal(), at) }
  }
}

proof fn lifts_nowhere(edge: Edge, plane: Triple, at: Triple) {
  require edge.from != edge.to, edge.passes_through(at)
  require plane.at(edge.from.ideal()) >= 0, plane.at(edge.to.ideal()) >= 0
  claim plane.at(at) >= 0

  spec upturned = Triple { x: -plane.x, y: -plane.y, w: -plane.w }
  ends_decide(edge, upturned, at)
}

// A plane that drops at neither end of an edge drops nowhere along it.
proof fn ends_decide(edge: Edge, plane: Triple, at: Triple) {
  require edge.from != edge.to, edge.passes_through(at)

  spec (from, to) = (edge.from.ideal(), edge.to.ideal())

  require plane.at(from) <= 0, plane.at(to) <= 0

  claim plane.at(at) <= 0

  prove (to.x - from.x) * plane.at(at)
    == (to.x * at.w - at.x) * plane.at(from)
      + (at.x - from.x * at.w) * plane.at(to)
      + plane.y * edge.inset(at)
  prove (to.y - from.y) * plane.at(at)
    == (to.y * at.w - at.y) * plane.at(from)
      + (at.y - from.y * at.w) * plane.at(to)
      - plane.x * edge.inset(at)
}
