// Draws a pattern in the terminal. Each Braille character is a grid of dots, 2 across and 4 down.
import ./geometry { Point, Rectangle, point }
import ./outline { Edge }
import ./pattern { Pattern }
import ./prop { Prop }
import ./slab { Slab }
import ./wording { panel_name }

const plain_legend = """
  In the plans, x runs right and y runs up. Letters name the panels that move, and * is a point load.
  Hinges are solid if they sag (bottom bars yield), and dashed if they hog (top bars yield).
  Edges are dotted if free, solid if simply supported, and hatched if fixed.
  """

const props_legend =
  "Under the slab, o is a point column, # is a cast-in column, and a row of = is a wall."

pub fn legend(slab: Slab) -> Text {
  if slab.props.is_empty() { plain_legend } else { "{plain_legend}\n{props_legend}" }
}

// These are in dots.
const room = point(132.0, 80.0)
const margin = 4.0
const hatch_spacing = 4.0
const hatch_length = 3.0
const wall_mark_spacing = 8.0
const least_labeled_area = 60.0

// Of every `period` dots along a line, the first `inked` are drawn.
table Stroke | inked: Int | period: Int {
  solid      | 1          | 1
  dashed     | 3          | 5
  dotted     | 1          | 4
}

const blank_braille: u32 = 0x2800
const dot_bits: [[u8; 2]; 4] = [[0x01, 0x08], [0x02, 0x10], [0x04, 0x20], [0x40, 0x80]]

type Cell = dots(u8) | letter(Char) | prop(Char)

type Canvas { top_left: Point, dots_per_meter: F64, rows: List<List<Cell>> }

fn whole(dots: F64) -> Int { dots.round().to_int() else panic("a position isn't finite") }

fn Canvas.new(bounds: Rectangle) -> Canvas {
  fit = room.over(bounds.extent())
  dots_per_meter = min(fit.x, fit.y)
  size = bounds.extent() * dots_per_meter + point(margin, margin) * 2.0
  row = List.filled(whole(size.x) / 2 + 1, Cell.dots(0))
  top_left = point(bounds.low.x, bounds.high.y)
  Canvas { top_left, dots_per_meter, rows: List.filled(whole(size.y) / 4 + 1, row) }
}

// How many dots a point is from the left, and from the top.
fn Canvas.locate(self, at: Point) -> (Int, Int) {
  offset = (at - @top_left) * @dots_per_meter
  (whole(margin + offset.x), whole(margin - offset.y))
}

fn Canvas.line(edit self, from: Point, to: Point, stroke: Stroke) {
  steps = whole(((to - from).max_abs_component() * @dots_per_meter).ceil())
  for step in 0..=steps {
    if step % stroke.period >= stroke.inked { continue }
    (x, y) = @locate(from.mix(to, F64(step) / F64(max(steps, 1))))
    edit cell = @rows[y / 4][x / 2]
    if cell is :dots(bits) { cell = :dots(bits | dot_bits[y % 4][x % 2]) }
  }
}

// A label that would run into another, or hide a column, is left out.
fn Canvas.label(edit self, at: Point, text: Str) {
  (x, y) = @locate(at)
  start = x / 2 - text.size / 2
  edit row = @rows[y / 4]
  if row[start - 1..].first_items(text.size + 2).any(cell => cell is :letter(_)) { return }
  if row[start..].first_items(text.size).any(cell => cell is :prop('o' | '#')) { return }
  for i, letter in text.char_list() { row[start + i] = :letter(letter) }
}

// A wall's marks are spaced out, so that a hinge over it shows between them.
fn Canvas.prop(edit self, prop: Prop) {
  match prop {
    :point_column(at) => @mark(@locate(at.point()), 'o')
    :cast_column(low, high) => {
      ((left, bottom), (right, top)) = (@locate(low.point()), @locate(high.point()))
      for y in top..=bottom {
        for x in left..=right { @mark((x, y), '#') }
      }
    }
    :wall(start, end) => {
      (from, to) = (start.point(), end.point())
      gaps = max(whole((to - from).length() * @dots_per_meter / wall_mark_spacing), 1)
      for i in 0..=gaps { @mark(@locate(from.mix(to, F64(i) / F64(gaps))), '=') }
    }
  }
}

fn Canvas.mark(edit self, dot: (Int, Int), mark: Char) { @rows[dot.1 / 4][dot.0 / 2] = :prop(mark) }

fn Canvas.edge(edit self, edge: Edge) {
  (from, to) = (edge.from.point(), edge.to.point())
  @line(from, to, if edge.is_supported() { :solid } else { :dotted })
  if edge.support != :fixed { return }

  hatch = edge.inward().slope * (-hatch_length / @dots_per_meter)
  gaps = max(whole((to - from).length() * @dots_per_meter / hatch_spacing), 1)
  for i in 0..=gaps {
    root = from.mix(to, F64(i) / F64(gaps))
    @line(root, root + hatch, :solid)
  }
}

fn Cell.char(self) -> Char {
  match self {
    :letter(letter) | :prop(letter) => letter
    :dots(0) => ' '
    :dots(bits) => Char.of(blank_braille + u32(bits)) else panic("Braille has 256 characters")
  }
}

fn Canvas.text(self) -> Text {
  lines = @rows.map(row => row.map(cell => "{cell.char()}").join(""))
  lines.map(line => line.trim_end()).join("\n").trim_chars("\n")
}

pub fn plot(slab: Slab, pattern: Pattern) -> Text {
  var canvas = Canvas(Rectangle.around(slab.outline.corners()))
  for edge in slab.outline.edges { canvas.edge(edge) }
  for crack in pattern.cracks {
    if crack.kind is :edge(_) { continue }
    canvas.line(crack.course.from, crack.course.to, if crack.sags() { :solid } else { :dashed })
  }

  // A column is drawn over any wall that it stands in.
  for prop in slab.props.sorted_by(each => each is not :wall(_, _)) { canvas.prop(prop) }

  for load in slab.loads {
    if load is :point(_, at) { canvas.label(at.point(), "*") }
  }

  for panel in pattern.panels() {
    area = panel.room_for_name()
    has_room = area.total * canvas.dots_per_meter.powi(2) >= least_labeled_area
    if has_room { canvas.label(area.center(), panel_name(panel.number)) }
  }

  canvas.text()
}
