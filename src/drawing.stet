// Draws a pattern's plan in SVG.
import markup
import ./border { Border }
import ./geometry { Point, Rectangle, mean_of, point }
import ./outline { Edge }
import ./panel { Panel }
import ./pattern { Pattern }
import ./prop { Prop }
import ./slab { Load, Slab }
import ./wording { numbered_hinges, panel_name }

// These are in pixels.
const label_spacing = 19.0
const least_numbered_length = 24.0
const least_labeled_area = 900.0

// A panel whose drop varies by less than this has just one color.
const least_shaded_drop = 1e-3

const sagging_color = "#1558b0"
const hogging_color = "#c5301c"
const load_color = "#1c7a4a"
const prop_color = "#7b3fa0"

// Where on the page a plan goes.
pub type View { bounds: Rectangle, top_left: Point, pixels_per_meter: F64 }

pub fn View.new(slab: Slab, top_left: Point, room: Point) -> View {
  bounds = Rectangle.around(slab.outline.corners())
  fit = room.over(bounds.extent())
  View { bounds, top_left, pixels_per_meter: min(fit.x, fit.y) }
}

pub fn View.height(self) -> F64 { (@bounds.extent().y * @pixels_per_meter).ceil() }

fn View.locate(self, at: Point) -> Point {
  offset = point(at.x - @bounds.low.x, @bounds.high.y - at.y)
  (@top_left + offset * @pixels_per_meter).map(pixels => pixels.round_to(1))
}

fn View.points(self, corners: [Point]) -> Text {
  corners.map(corner => "{@locate(corner).x},{@locate(corner).y}").join(" ")
}

// The shading runs from the panel's axis to where it would drop by 1. One that's level has no axis.
fn View.panel(self, panel: Panel, id: Str) -> Html {
  (facet, slope) = (panel.facets[0], panel.plane.slope)
  if slope.length() * @bounds.extent().length() < least_shaded_drop {
    return @shape(panel, shade(facet.greatest_drop()))
  }

  run = slope * (1.0 / slope.length_squared())
  axis = facet.deepest_corner() - run * facet.greatest_drop()
  (from, to) = (@locate(axis), @locate(axis + run))
  """
    <linearGradient id="{id}" gradientUnits="userSpaceOnUse"
      x1="{from.x}" y1="{from.y}" x2="{to.x}" y2="{to.y}">
    <stop offset="0" stop-color="#fffaf0"/><stop offset="1" stop-color="#efb963"/></linearGradient>
    {@shape(panel, "url(#{id})")}
    """
}

// The color that the shading has at this drop.
fn shade(drop: F64) -> Text {
  [red, green, blue] = [(255.0, 239.0), (250.0, 185.0), (240.0, 99.0)].map(
    ((light, dark)) => (light + (dark - light) * drop.clamp(0.0, 1.0)).round()
  ) else panic("a color has three parts")
  "rgb({red},{green},{blue})"
}

// Several facets make one path, or else hairlines would show between them.
fn View.shape(self, panel: Panel, fill: Str) -> Html {
  if panel.facets is [only] {
    return "<polygon points=\"{@points(only.corners)}\" fill=\"{fill}\"/>\n"
  }

  outlines = panel.facets.map(facet => "M{@points(facet.corners)}Z").join("")
  "<path d=\"{outlines}\" fill=\"{fill}\"/>\n"
}

fn View.edge(self, edge: Edge) -> Html {
  (width, color, dashes) = match edge.support {
    :free => (1.0, "#333", "2 3")
    :simple => (5.0, "#999", "none")
    :fixed => (10.0, "#333", "none")
  }

  outward = edge.inward().slope * (-width / 2.0 / @pixels_per_meter)
  """
    <polyline points="{@points([edge.from.point() + outward, edge.to.point() + outward])}"
      stroke="{color}" stroke-width="{width}" stroke-dasharray="{dashes}"/>

    """
}

fn View.load(self, load: Load) -> Html {
  match load {
    :uniform(_) => ""
    :point(_, at) => "<circle cx='{@locate(at.point()).x}' cy='{@locate(at.point()).y}' r='5'/>\n"
    :line(_, from, to) => {
      "<polyline points='{@points([from.point(), to.point()])}' stroke-width='6' opacity='0.4'/>\n"
    }
    :patch(_, area) => "<polygon points='{@points(area.corners())}' fill-opacity='0.1'/>\n"
  }
}

// A point column is a ring, which hides little of a small fan, and is unlike a point load.
fn View.prop(self, prop: Prop) -> Html {
  match prop {
    :point_column(at) => {
      center = @locate(at.point())
      "<circle cx='{center.x}' cy='{center.y}' r='7' fill='none' stroke-width='3'/>\n"
    }
    :cast_column(_, _) => "<polygon points='{@points(prop.footprint())}' stroke-width='2'/>\n"
    :wall(_, _) =>
      "<polyline points='{@points(prop.footprint())}' stroke-width='10' opacity='0.5'/>\n"
  }
}

fn View.props(self, props: [Prop]) -> Html {
  if props.is_empty() { return "" }
  "<g fill='{prop_color}' stroke='{prop_color}'>{props.map(prop => @prop(prop))}</g>\n"
}

fn color_of(hinge: Border) -> Text {
  if hinge.sags() { sagging_color } else { hogging_color }
}

fn View.hinge(self, hinge: Border, most_work: F64) -> Html {
  weight = if most_work > 0.0 { hinge.work.total() / most_work } else { 0.0 }
  dashes = if hinge.sags() { "none" } else { "9 4" }
  """
    <polyline points="{@points([hinge.course.from, hinge.course.to])}" stroke="{color_of(hinge)}"
      stroke-width="{(1.2 + 2.8 * weight).round_to(1)}" stroke-dasharray="{dashes}"/>

    """
}

// Numbers the hinges and names the panels, wherever there's room.
fn View.labels(self, slab: Slab, pattern: Pattern) -> List<Html> {
  columns = slab.props.filter(prop => prop is not :wall(_, _))
  var taken = columns.map(column => @locate(mean_of(column.footprint()))), labels = List<Html>()
  for panel in pattern.panels() {
    area = panel.room_for_name()
    if area.total * @pixels_per_meter.powi(2) < least_labeled_area { continue }
    at = first_clear([@locate(area.center())], edit taken) else continue
    labels.push(
      "<text x='{at.x}' y='{at.y}' dy='5' font-size='14'>{panel_name(panel.number)}</text>\n"
    )
  }

  for i, hinge in numbered_hinges(pattern) {
    if hinge.course.length() * @pixels_per_meter < least_numbered_length { continue }
    places = [0.5, 0.3, 0.7].map(along => @locate(hinge.course.from.mix(hinge.course.to, along)))
    at = first_clear(places, edit taken) else continue
    labels.push("<circle cx='{at.x}' cy='{at.y}' r='8.5' fill='#fff' stroke='{color_of(hinge)}'/>")
    labels.push("<text x='{at.x}' y='{at.y}' dy='3.5' font-size='10'>{i + 1}</text>\n")
  }

  labels
}

fn first_clear(places: [Point], edit taken: List<Point>) -> Point? {
  clear = try places.first_where(at => taken.all(other => (at - other).length() >= label_spacing))
  taken.push(clear)
  clear
}

// `id` has to differ from that of any other plan on the page.
pub fn View.plan(self, slab: Slab, pattern: Pattern, id: Str) -> Html {
  hinges = numbered_hinges(pattern)
  panels = pattern.panels().map(panel => @panel(panel, "{id}-{panel.number}"))
  """
    <polygon points="{@points(slab.outline.corners())}" fill="#e4e6e9"/>
    {panels}{slab.outline.edges.map(edge => @edge(edge))}
    {@props(slab.props)}{hinges.map(hinge => @hinge(hinge, hinges[0].work.total()))}
    <g fill="{load_color}" stroke="{load_color}">{slab.loads.map(load => @load(load))}</g>
    <g text-anchor="middle">{@labels(slab, pattern)}</g>

    """
}
