// Keeps the slab on its supports, whatever planes the search proposes.
import ./exact { Plane, Point }
import ./ideal { Triple }
import ./outline { Edge, Outline }
import ./tiling { Tiling }

// Whether no piece drops or lifts at any point of a supported edge.
pub spec fn stays_on_supports(tiling: Tiling) -> Bool {
  opaque
  every edge in tiling.outline.edges {
    every piece in tiling.pieces {
      every at: Triple {
        if edge.support != :free and edge.passes_through(at) and piece.covers(at) {
          piece.panel.drop(tiling.planes, at) == 0
        }
      }
    }
  }
}

// The slab follows the plane that drops least, so one plane is enough to hold an edge. Every sketch
// of the search has one for each wall. If a caller's doesn't, a panel is added that turns about it.
pub fn supported_tiling(outline: Outline, take planes: List<Plane>) -> Tiling {
  claim result.outline == outline and stays_on_supports(result)

  for i, edge in outline.edges {
    invariant every earlier in outline.edges[..i] { is_held(earlier, planes) }

    if edge.is_supported() and not planes.any(plane => holds(plane, edge)) {
      planes.push(Plane.about(edge, 1.0))
    }
  }

  tiling = Tiling(outline, planes)
  prove every edge in outline.edges {
    every plane in planes {
      every at: Triple {
        if stays_up(plane, edge) and edge.passes_through(at) { plane.drop(at) <= 0 }
      }
    }
  } by {
    ends_decide(edge, plane.ideal(), at)
  }

  tiling
}

fn holds(plane: Plane, edge: Edge) -> Bool {
  claim result == stays_up(plane, edge)

  plane.sign_at(Point.at(edge.from)) <= 0 and plane.sign_at(Point.at(edge.to)) <= 0
}

spec fn stays_up(plane: Plane, edge: Edge) -> Bool {
  plane.drop(edge.from.ideal()) <= 0 and plane.drop(edge.to.ideal()) <= 0
}

spec fn is_held(edge: Edge, planes: [Plane]) -> Bool {
  edge.support == :free or any plane in planes { stays_up(plane, edge) }
}

// A plane that drops at neither end of an edge drops nowhere along it.
proof fn ends_decide(edge: Edge, plane: Triple, at: Triple) {
  require edge.from != edge.to, edge.passes_through(at)

  spec (from, to) = (edge.from.ideal(), edge.to.ideal())

  require plane.at(from) <= 0, plane.at(to) <= 0

  claim plane.at(at) <= 0

  prove (to.x - from.x) * plane.at(at)
    == (to.x * at.w - at.x) * plane.at(from)
      + (at.x - from.x * at.w) * plane.at(to)
      + plane.y * edge.inset(at)
  prove (to.y - from.y) * plane.at(at)
    == (to.y * at.w - at.y) * plane.at(from)
      + (at.y - from.y * at.w) * plane.at(to)
      - plane.x * edge.inset(at)
}
