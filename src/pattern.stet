// A way for the slab to collapse, and the load at which it would.
import ./border { Border, Course, Kind, yields }
import ./geometry { Point }
import ./outline { Outline }
import ./sketch { Sketch }
import ./slab { Slab, Steel }
import ./support { stays_on_supports, supported_tiling }
import ./tiling { Piece, Seam, Tiling }
import ./work { Facet }

// A panel can be too thin for the search to see, and so steep that floats can't give its drop or
// its work. This leaves five good digits, and is looser than the limit that the search works to.
const greatest_cancellation = 1e10

// The deepest point drops by 1 m, and so work is in kNm.
pub type Pattern {
  pub readonly sketch: Sketch,

  // The exact panels and hinges, from which the facets and borders were rounded.
  tiling: ProofOnly<Tiling>,
  pub readonly facets: List<Facet>,
  pub readonly borders: List<Border>,
  pub readonly load_work: F64,

  // All the loads are multiplied by this at collapse.
  pub readonly load_factor: F64,
}
  claim @load_factor >= 0.0
  claim stays_on_supports(@tiling)

  // The panels that are drawn and loaded are the tiling's moving pieces.
  claim are_rounded_from(@facets, @tiling.pieces)

  // Each border's kind follows from where it lies, and no side of a moving panel lacks a border.
  claim every border in @borders {
    any seam in @tiling.seams {
      is_along(border, seam) and suits(border.kind, seam, @tiling.outline)
    }
  }
  claim every seam in @tiling.seams {
    if seam.panel is :moving(_) or seam.beyond is :panel(:moving(_)) {
      any border in @borders {
        is_along(border, seam) and suits(border.kind, seam, @tiling.outline)
      }
    }
  }

  // At collapse, the hinges absorb just the work that the loads do.
  claim @load_work > 0.0
  claim @load_factor == @borders.sum(border => border.work.x + border.work.y) / @load_work

spec fn is_rounded_from(facet: Facet, piece: Piece) -> Bool {
  piece.panel is :moving(_)
    and identical(facet.corners, piece.corners.map(corner => corner.rounded()))
}

spec fn are_rounded_from(facets: [Facet], pieces: [Piece]) -> Bool {
  opaque
  (every facet in facets {
    any piece in pieces { is_rounded_from(facet, piece) }
  })
    and every piece in pieces {
      piece.panel == :still or any facet in facets { is_rounded_from(facet, piece) }
    }
}

spec fn is_along(border: Border, seam: Seam) -> Bool {
  identical(border.course.from, seam.from.rounded())
    and identical(border.course.to, seam.to.rounded())
}

// Whether a border may be of this kind. It has an edge's support only if it lies on that edge, and
// is otherwise inside the slab.
spec fn suits(kind: Kind, seam: Seam, outline: Outline) -> Bool {
  opaque
  spec is_between_moving = seam.panel is :moving(_) and seam.beyond is :panel(:moving(_))
  match kind {
    :edge(support) => any edge in outline.edges { edge.support == support and seam.lies_on(edge) }
    :sagging(_) => seam.is_inside(outline) and is_between_moving
    :hogging => seam.is_inside(outline) and not is_between_moving
  }
}

// Whether a hinge absorbs what its bars do, as they bend through the change in slope across it.
spec fn is_priced(border: Border, facets: [Facet], steel: Steel) -> Bool {
  opaque
  Course { panel, kink, .. } = border.course
  0 <= panel < facets.size and match border.kind {
    :sagging(other) => {
      0 <= other < facets.size
        and identical(kink, facets[panel].plane.slope - facets[other].plane.slope)
        and yields(border, steel.bottom)
    }
    :hogging | :edge(:fixed) =>
      identical(kink, facets[panel].plane.slope) and yields(border, steel.top)
    :edge(:simple) | :edge(:free) => true
  }
}

// Returns none if no load moves, since nothing would then drive the collapse, or if floats can't
// resolve the pattern.
pub fn Pattern.from_sketch(slab: Slab, sketch: Sketch) -> Pattern? {
  claim if result is some(pattern) { pattern.tiling.outline == slab.outline }

  // The loads' work is that of all the slab's loads, on the very panels that are reported.
  claim if result is some(pattern) {
    identical(pattern.load_work, work_of_loads(slab, pattern.facets))
  }

  // The hinges' work is that of the slab's bars, as those panels turn against each other.
  claim if result is some(pattern) {
    every border in pattern.borders { is_priced(border, pattern.facets, slab.steel) }
  }

  tiling = supported_tiling(slab.outline, sketch.map(tilt => tilt.exact_plane()))
  facets_by_plane = unit_facets(tiling)
  facets = facets_by_plane.values()
  load_work = work_of_loads(slab, facets)
  if load_work <= 0.0 or not work.is_resolved(facets, greatest_cancellation) { return none }

  borders = tiling.seams.filter_map(seam => border_along(seam, slab, facets_by_plane))
  load_factor = total_work(borders) / load_work
  if not (load_factor >= 0.0) { panic("a collapse load isn't a number") }
  Pattern { sketch, tiling: proof_only(tiling), facets, borders, load_work, load_factor }
}

fn work_of_loads(slab: Slab, facets: [Facet]) -> F64 {
  work.done_by(work.loads_on(facets, slab.loads), facets)
}

fn total_work(borders: [Border]) -> F64 { borders.sum(border => border.work.total()) }

pub fn Pattern.absorbed_work(self) -> F64 {
  claim result / @load_work == @load_factor

  total_work(@borders)
}

pub fn Pattern.drop_at(self, at: Point) -> F64 {
  if work.facet_under(@facets, at) is some(i) { @facets[i].plane.drop_at(at) } else { 0.0 }
}

// The one that absorbs most comes first.
pub fn Pattern.hinges(self) -> List<Border> {
  @borders.filter(border => border.is_hinge()).sorted_by(border => -border.work.total())
}

// The moving panels, scaled so that the greatest drop is 1, by the positions of their planes.
// They're in counterclockwise order, so that neighbors get neighboring names.
fn unit_facets(tiling: Tiling) -> Map<Int, Facet> {
  claim are_rounded_from(result.values(), tiling.pieces)

  var facets = Map<Int, Facet>()
  for done, piece in tiling.pieces {
    invariant every i, facet in facets {
      any earlier in tiling.pieces[..done] {
        earlier.panel == :moving(i) and is_rounded_from(facet, earlier)
      }
    }

    invariant every earlier in tiling.pieces[..done] {
      if earlier.panel is :moving(i) {
        facets.get(i) is some(facet) and is_rounded_from(facet, earlier)
      }
    }

    :moving(i) = piece.panel else continue
    corners = piece.corners.map(corner => corner.rounded())
    facets[i] = Facet { panel: i, plane: tiling.planes[i].rounded(), corners }
  }

  scale = 1.0 / work.greatest_drop(facets.values())
  scaled = facets.map((i, facet) => (i, Facet { ..facet, plane: facet.plane.times(scale) }))
  Map.of_pairs(scaled.sorted_by(((_, facet)) => facet.plane.slope.y.atan2(facet.plane.slope.x)))
}

// Returns none for a seam that no moving panel touches.
fn border_along(seam: Seam, slab: Slab, facets: Map<Int, Facet>) -> Border? {
  proved require match seam.beyond {
    :edge(i) => 0 <= i < slab.outline.edges.size and seam.lies_on(slab.outline.edges[i])
    :panel(_) => seam.is_inside(slab.outline)
  }

  claim (result is not none) == (seam.panel is :moving(_) or seam.beyond is :panel(:moving(_)))
  claim if result is some(border) {
    is_along(border, seam) and suits(border.kind, seam, slab.outline)
  }

  claim if result is some(border) { is_priced(border, facets.values(), slab.steel) }

  (plane, kind) = match (seam.panel, seam.beyond) {
    (:still, :panel(:still)) | (:still, :edge(_)) => return none
    (:still, :panel(:moving(i))) | (:moving(i), :panel(:still)) => (i, Kind.hogging)
    (:moving(i), :panel(:moving(j))) => (i, Kind.sagging(panel_of(facets, j)))
    (:moving(i), :edge(edge)) => (i, Kind.edge(slab.outline.edges[edge].support))
  }

  panel = panel_of(facets, plane)
  slopes = facets.map((_, facet) => facet.plane.slope)
  kink = if kind is :sagging(other) { slopes[panel] - slopes[other] } else { slopes[panel] }
  Border(kind, Course { panel, from: seam.from.rounded(), to: seam.to.rounded(), kink }, slab.steel)
}

fn panel_of(facets: Map<Int, Facet>, plane: Int) -> Int {
  facets.keys().find(plane) else panic("a seam borders a panel that has no piece")
}
