// A way for the slab to collapse, and the load at which it would.
import ./border { Border, Course, Fold, Kind, yields }
import ./exact
import ./geometry { Plane, Point }
import ./hinges { hinges_along }
import ./ideal { Triple, turn }
import ./outline { Outline }
import ./panel { Panel, panels_of }
import ./prop { Prop }
import ./relief { Relief, Surface }
import ./sketch { Sketch }
import ./slab { Slab, Steel }
import ./support { stays_on_props, stays_on_supports, supported_tiling }
import ./tiling { Piece, Seam, Tiling }
import ./work { Facet }

// A panel can be too thin for the search to see, and so steep that floats can't give its drop or
// its work. This leaves five good digits, and is looser than the limit that the search works to.
const greatest_cancellation = 1e10

// The same for the loads' work. It's looser, since a load may drop far less than the deepest point
// does, and leaves about three digits. Work that's nothing but rounding has over 1e15.
const greatest_work_cancellation = 1e13

// The deepest point drops by 1 m, and so work is in kNm.
pub type Pattern {
  pub readonly relief: Relief,

  // The exact panels and hinges, from which the facets and borders were rounded.
  tiling: ProofOnly<Tiling>,
  props: ProofOnly<List<Prop>>,

  // Its first planes are those of the moving panels, in the order of their names.
  pub readonly surface: Surface,
  pub readonly facets: List<Facet>,
  pub readonly borders: List<Border>,

  // The borders where the slab cracks, with those that continue one another joined into one.
  pub readonly cracks: List<Border>,
  pub readonly load_work: F64,

  // All the loads are multiplied by this at collapse.
  pub readonly load_factor: F64,
}
  claim @load_factor >= 0.0
  claim stays_on_supports(@tiling) and stays_on_props(@tiling, @props)

  // The panels that are drawn and loaded are the tiling's moving pieces.
  claim are_rounded_from(@facets, @tiling.pieces)

  // Each border's kind follows from where it lies, and no side of a moving panel lacks a border.
  claim every border in @borders {
    any seam in @tiling.seams {
      is_along(border, seam) and suits(border, seam, @tiling.outline)
    }
  }
  claim every seam in @tiling.seams {
    if seam.panel != plane_beyond(seam) {
      any border in @borders {
        is_along(border, seam) and suits(border, seam, @tiling.outline)
      }
    }
  }

  // At collapse, the hinges absorb just the work that the loads do.
  claim @load_work > 0.0
  claim @load_factor == @borders.sum(border => border.work.x + border.work.y) / @load_work

spec fn is_rounded_from(facet: Facet, piece: Piece) -> Bool {
  not piece.plane.is_still()
    and identical(facet.corners, piece.corners.map(corner => corner.rounded()))
}

spec fn are_rounded_from(facets: [Facet], pieces: [Piece]) -> Bool {
  opaque
  (every facet in facets {
    any piece in pieces { is_rounded_from(facet, piece) }
  })
    and every piece in pieces {
      piece.plane.is_still() or any facet in facets { is_rounded_from(facet, piece) }
    }
}

spec fn is_along(border: Border, seam: Seam) -> Bool {
  identical(border.course.from, seam.from.rounded())
    and identical(border.course.to, seam.to.rounded())
}

// All is still beyond the outline.
fn plane_beyond(seam: Seam) -> exact.Plane {
  if seam.beyond is :panel(other) { other } else { exact.Plane.still() }
}

// Whether a border may be of its kind. It has an edge's support only if it lies on that edge, and
// is otherwise inside the slab, between two different panels.
spec fn suits(border: Border, seam: Seam, outline: Outline) -> Bool {
  opaque
  spec is_between_moving = not seam.panel.is_still() and not plane_beyond(seam).is_still()
  seam.panel != plane_beyond(seam) and folds_as(border.course.fold, seam) and match border.kind {
    :edge(support) => any edge in outline.edges { edge.support == support and seam.lies_on(edge) }
    :moving(_) => seam.is_inside(outline) and is_between_moving
    :still => seam.is_inside(outline) and not is_between_moving
  }
}

// Where two planes meet along a seam, it sags just if the one beyond passes under the seam's own
// piece.
spec fn folds_as(fold: Fold, seam: Seam) -> Bool {
  opaque
  spec (from, to, beyond) = (seam.from.ideal(), seam.to.ideal(), plane_beyond(seam))
  every at: Triple {
    if from.w > 0
        and beyond.drop(from) == seam.panel.drop(from)
        and beyond.drop(to) == seam.panel.drop(to)
        and turn(from, to, at) > 0 {
      (fold == :sagging) == (beyond.drop(at) > seam.panel.drop(at))
    }
  }
}

// Whether a hinge absorbs what its bars do, as they bend through the change in slope across it.
spec fn is_priced(border: Border, planes: [Plane], steel: Steel) -> Bool {
  opaque
  Course { panel, kink, fold, .. } = border.course
  spec bars = if fold == :sagging { steel.bottom } else { steel.top }
  0 <= panel < planes.size and match border.kind {
    :moving(other) => {
      0 <= other < planes.size
        and other != panel
        and identical(kink, planes[panel].slope - planes[other].slope)
        and yields(border, bars)
    }
    :still | :edge(:fixed) => identical(kink, planes[panel].slope) and yields(border, bars)
    :edge(:simple) | :edge(:free) => true
  }
}

pub fn Pattern.from_sketch(slab: Slab, sketch: Sketch) -> Pattern? {
  Pattern.from_relief(slab, Relief.of(sketch))
}

// Returns none if the loads do no work, since nothing would then drive the collapse, if floats
// can't resolve the pattern, or if it's too intricate.
pub fn Pattern.from_relief(slab: Slab, relief: Relief) -> Pattern? {
  claim if result is some(pattern) {
    pattern.tiling.outline == slab.outline and pattern.props == slab.props
  }

  // The loads' work is that of all the slab's loads, on the very panels that are reported.
  claim if result is some(pattern) {
    work_of_loads(slab, relief, pattern.surface, pattern.facets) is some(done)
      and identical(pattern.load_work, done)
  }

  // The hinges' work is that of the slab's bars, as those panels turn against each other.
  claim if result is some(pattern) {
    every border in pattern.borders { is_priced(border, pattern.surface.planes, slab.steel) }
  }

  tiling =
    try supported_tiling(slab.outline, slab.props, relief.exact_dishes(), relief.exact_funnels())
  (names, surface) = try unit_surface(tiling)
  facets = moving_facets(tiling.pieces, names, surface.planes)
  load_work = try work_of_loads(slab, relief, surface, facets)
  if not (load_work > 0.0 and work.is_resolved(facets, greatest_cancellation)) { return none }

  borders = tiling.seams.filter_map(seam => border_along(seam, slab, names, surface.planes))
  load_factor = total_work(borders) / load_work
  if not (load_factor >= 0.0) { panic("a collapse load isn't a number") }

  cracks = hinges_along(borders, slab)
  Pattern {
    relief,
    tiling: proof_only(tiling),
    props: proof_only(slab.props),
    surface,
    facets,
    borders,
    cracks,
    load_work,
    load_factor,
  }
}

// Returns none if it may be only rounding. A load that ends on a panel's axis does no work, but
// floats can put a hair of it on the panel.
fn work_of_loads(slab: Slab, relief: Relief, surface: Surface, facets: [Facet]) -> F64? {
  // Either way would do for a sketch. But its last digit decides which of two equal patterns is
  // shown and refined, and so changes what the search finds.
  (carried, planes) = if relief.sketch() is none {
    (work.loads_on_surface(surface, facets, slab.loads), copy surface.planes)
  } else {
    (work.loads_on(facets, slab.loads), facets.map(facet => facet.plane))
  }

  done = work.done_on(carried, planes)
  terms = work.size_of_terms(carried, planes, slab.outline)
  if terms < done * greatest_work_cancellation { done } else { none }
}

fn total_work(borders: [Border]) -> F64 { borders.sum(border => border.work.total()) }

pub fn Pattern.absorbed_work(self) -> F64 {
  claim result / @load_work == @load_factor

  total_work(@borders)
}

pub fn Pattern.drop_at(self, at: Point) -> F64 { @surface.drop_at(at) }

// The one that absorbs most comes first.
pub fn Pattern.hinges(self) -> List<Border> { @cracks.sorted_by(hinge => -hinge.work.total()) }

// These are in the order of their names.
pub fn Pattern.panels(self) -> List<Panel> { panels_of(@facets) }

// The tiling's planes, both exact and scaled so that the greatest drop is 1. The moving panels'
// come first, in counterclockwise order, so that neighbors get neighboring names. Returns none if
// nothing drops.
fn unit_surface(tiling: Tiling) -> (List<exact.Plane>, Surface)? {
  var names = List<exact.Plane>(), depth = 0.0
  for piece in tiling.pieces {
    if piece.plane.is_still() { continue }
    names.push_unique(piece.plane)
    plane = piece.plane.rounded()
    for corner in piece.corners { depth = max(depth, plane.drop_at(corner.rounded())) }
  }

  if depth == 0.0 { return none }

  names.sort_by(plane => {
    slope = plane.rounded().times(1.0 / depth).slope
    slope.y.atan2(slope.x)
  })

  for group in tiling.dishes + tiling.funnels {
    for plane in group { names.push_unique(plane) }
  }

  planes = names.map(plane => plane.rounded().times(1.0 / depth))
  dishes = tiling.dishes.map(dish => dish.map(plane => panel_of(names, plane)))
  funnels = tiling.funnels.map(funnel => funnel.map(plane => panel_of(names, plane)))
  (names, Surface { planes, dishes, funnels })
}

fn moving_facets(pieces: [Piece], names: [exact.Plane], planes: [Plane]) -> List<Facet> {
  claim are_rounded_from(result, pieces)

  facets = pieces.filter(piece => not piece.plane.is_still()).map(piece => {
    panel = panel_of(names, piece.plane)
    Facet { panel, plane: planes[panel], corners: piece.corners.map(corner => corner.rounded()) }
  })

  facets.sorted_by(facet => facet.panel)
}

// Returns none for a seam within one panel, or where the still one meets the outline.
fn border_along(seam: Seam, slab: Slab, names: [exact.Plane], planes: [Plane]) -> Border? {
  proved require match seam.beyond {
    :edge(i) => 0 <= i < slab.outline.edges.size and seam.lies_on(slab.outline.edges[i])
    :panel(_) => seam.is_inside(slab.outline)
  }

  claim (result is none) == (seam.panel == plane_beyond(seam))
  claim if result is some(border) { is_along(border, seam) and suits(border, seam, slab.outline) }
  claim if result is some(border) { is_priced(border, planes, slab.steel) }

  beyond = plane_beyond(seam)
  if seam.panel == beyond { return none }

  (plane, kind) = match seam.beyond {
    :edge(edge) => (seam.panel, Kind.edge(slab.outline.edges[edge].support))
    :panel(other) if seam.panel.is_still() => (other, Kind.still)
    :panel(other) if other.is_still() => (seam.panel, Kind.still)
    :panel(other) => (seam.panel, Kind.moving(panel_of(names, other)))
  }

  panel = panel_of(names, plane)
  slope = planes[panel].slope
  kink = if kind is :moving(other) { slope - planes[other].slope } else { slope }

  fold: Fold = if beyond.minus(seam.panel).drops_left_of(seam.from, seam.to) {
    :sagging
  } else {
    :hogging
  }

  Border(
    kind,
    Course { panel, from: seam.from.rounded(), to: seam.to.rounded(), kink, fold },
    slab.steel,
  )
}

fn panel_of(names: [exact.Plane], plane: exact.Plane) -> Int {
  names.find(plane) else panic("a plane has no name")
}
