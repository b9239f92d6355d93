// A way for the slab to collapse, and the load at which it would.
import ./border { Border, Course, Kind }
import ./exact
import ./geometry { Point }
import ./sketch { Sketch }
import ./slab { Slab }
import ./tiling { Seam, Tiling }
import ./work { Facet }

// The deepest point drops by 1 m, and so work is in kNm.
pub type Pattern {
  pub readonly sketch: Sketch,
  pub readonly facets: List<Facet>,
  pub readonly borders: List<Border>,
  pub readonly load_work: F64,

  // All the loads are multiplied by this at collapse.
  pub readonly load_factor: F64,
}
  claim @load_factor >= 0.0

  // At collapse, the hinges absorb just the work that the loads do.
  claim @load_work > 0.0
  claim @load_factor == @borders.sum(border => border.work.x + border.work.y) / @load_work

// Returns none if no load moves, since nothing would then drive the collapse.
pub fn Pattern.from_sketch(slab: Slab, sketch: Sketch) -> Pattern? {
  // The loads' work is that of all the slab's loads, on the very panels that are reported.
  claim if result is some(pattern) {
    pattern.load_work == work.done_by(work.loads_on(pattern.facets, slab.loads), pattern.facets)
  }

  planes = sketch.map(tilt => tilt.exact_plane())
  tiling = Tiling(slab.outline, planes)
  if tiling.seams.any(seam => leaves_support(seam, slab, planes)) {
    panic("a pattern drops through a support")
  }

  facets_by_plane = unit_facets(tiling, planes)
  facets = facets_by_plane.values()
  load_work = work.done_by(work.loads_on(facets, slab.loads), facets)
  if load_work <= 0.0 { return none }

  borders = tiling.seams.filter_map(seam => border_along(seam, slab, facets_by_plane))
  load_factor = total_work(borders) / load_work
  if not (load_factor >= 0.0) { panic("a collapse load isn't a number") }
  Pattern { sketch, facets, borders, load_work, load_factor }
}

fn total_work(borders: [Border]) -> F64 { borders.sum(border => border.work.total()) }

pub fn Pattern.absorbed_work(self) -> F64 {
  claim result / @load_work == @load_factor

  total_work(@borders)
}

pub fn Pattern.drop_at(self, at: Point) -> F64 {
  if work.facet_under(@facets, at) is some(i) { @facets[i].plane.drop_at(at) } else { 0.0 }
}

// The one that absorbs most comes first.
pub fn Pattern.hinges(self) -> List<Border> {
  @borders.filter(border => border.is_hinge()).sorted_by(border => -border.work.total())
}

fn leaves_support(seam: Seam, slab: Slab, planes: [exact.Plane]) -> Bool {
  (:moving(plane), :edge(edge)) = (seam.panel, seam.beyond) else return false
  slab.outline.edges[edge].is_supported()
    and (planes[plane].sign_at(seam.from) != 0 or planes[plane].sign_at(seam.to) != 0)
}

// The moving panels, scaled so that the greatest drop is 1, by the positions of their planes.
// They're in counterclockwise order, so that neighbors get neighboring names.
fn unit_facets(tiling: Tiling, planes: [exact.Plane]) -> Map<Int, Facet> {
  var facets = Map<Int, Facet>()
  for piece in tiling.pieces {
    :moving(i) = piece.panel else continue
    corners = piece.corners.map(corner => corner.rounded())
    facets[i] = Facet { plane: planes[i].rounded(), corners }
  }

  scale = 1.0 / work.greatest_drop(facets.values())
  scaled = facets.map((i, facet) => (i, Facet { ..facet, plane: facet.plane.times(scale) }))
  Map.of_pairs(scaled.sorted_by(((_, facet)) => facet.plane.slope.y.atan2(facet.plane.slope.x)))
}

// Returns none for a seam that no moving panel touches.
fn border_along(seam: Seam, slab: Slab, facets: Map<Int, Facet>) -> Border? {
  (plane, kind) = match (seam.panel, seam.beyond) {
    (:still, :panel(:still)) | (:still, :edge(_)) => return none
    (:still, :panel(:moving(i))) | (:moving(i), :panel(:still)) => (i, Kind.hogging)
    (:moving(i), :panel(:moving(j))) => (i, Kind.sagging(panel_of(facets, j)))
    (:moving(i), :edge(edge)) => (i, Kind.edge(slab.outline.edges[edge].support))
  }

  panel = panel_of(facets, plane)
  slopes = facets.map((_, facet) => facet.plane.slope)
  kink = if kind is :sagging(other) { slopes[panel] - slopes[other] } else { slopes[panel] }
  Border(kind, Course { panel, from: seam.from.rounded(), to: seam.to.rounded(), kink }, slab.steel)
}

fn panel_of(facets: Map<Int, Facet>, plane: Int) -> Int {
  facets.keys().find(plane) else panic("a seam borders a panel that has no piece")
}
