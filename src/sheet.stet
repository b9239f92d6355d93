// Lays out the whole report as one SVG page.
import markup
import ./drawing { View }
import ./geometry { point }
import ./pattern { Pattern }
import ./slab { Slab }
import ./wording { Table }

// These are in pixels.
const least_width = 900.0
const margin = 40.0
const line_height = 19.0
const letter_width = 7.8
const column_gap = 24.0
const plan_room = point(least_width - 2.0 * margin, 500.0)

const legend = """
  Blue hinges sag (bottom bars yield) and dashed red ones hog (top bars yield). Thicker ones absorb more work.
  Deeper amber drops further, and gray stays still. Loads are green. x runs right, and y runs up.
  Edges are dotted if free, gray if simply supported, and black if fixed.
  """

const props_legend = "Under the slab, a purple ring is a point column, a purple block is a cast-in column, and a purple band is a wall."

// `y` is how far down the page has been filled. It widens to hold its widest table.
type Page { parts: List<Html> = [], y: F64 = 0.0, width: F64 = least_width }

fn Page.line(edit self, text: Str) {
  @y += line_height
  @parts.push("<text x='{margin}' y='{@y}'>{text}</text>\n")
}

fn Page.heading(edit self, text: Str) {
  @y += 3.0 * line_height
  @parts.push(
    "<text x='{margin}' y='{@y}' dy='-8' font-size='15' font-weight='bold'>{text}</text>\n"
  )
}

fn Page.grid(edit self, grid: Table) {
  var widths = List.filled(grid.rows[0].size, 0.0)
  for row in grid.rows {
    for i, cell in row {
      widths[i] = max(widths[i], (F64(cell.size) * letter_width).round())
    }
  }

  @width = max(@width, widths.sum() + F64(widths.size - 1) * column_gap + 2.0 * margin)
  @y += line_height
  for index, row in grid.rows {
    @y += line_height
    var left = margin, cells = List<Html>()
    for i, cell in row {
      (x, anchor) = if i < grid.text_columns { (left, "start") } else { (left + widths[i], "end") }
      cells.push("<text x='{x}' y='{@y}' text-anchor='{anchor}'>{cell}</text>")
      left += widths[i] + column_gap
    }

    @parts.push("<g font-weight='{if index == 0 { "bold" } else { "normal" }}'>{cells}</g>\n")
  }
}

fn Page.pattern(edit self, rank: Int, slab: Slab, pattern: Pattern) {
  @heading(wording.heading(rank, slab, pattern))
  view = View(slab, point(margin, @y + line_height), plan_room)
  @parts.push(view.plan(slab, pattern, "pattern-{rank + 1}"))
  @y += view.height() + 2.0 * line_height
  for line in wording.balance(pattern) { @line(line) }
  @grid(wording.hinge_table(pattern))
  @grid(wording.steel_table(slab, pattern))
}

// The first pattern is the one that governs.
pub fn sheet(slab: Slab, patterns: [Pattern]) -> Text {
  proved require patterns.size > 0
  proved require every each in patterns { patterns[0].load_factor <= each.load_factor }

  var page = Page {}
  summary = wording.summary(slab, patterns[0])
  page.heading(summary[0])
  for line in summary[1..] { page.line(line) }
  page.y += line_height
  for line in legend.lines() { page.line(line) }
  if not slab.props.is_empty() { page.line(props_legend) }
  for rank, pattern in patterns { page.pattern(rank, slab, pattern) }

  height = page.y + margin
  svg: Html = """
    <svg xmlns="http://www.w3.org/2000/svg" width="{page.width}" height="{height}"
      viewBox="0 0 {page.width} {height}" font-family="sans-serif" font-size="13" fill="#222">
    <title>How a slab would fold</title>
    <rect width="100%" height="100%" fill="#fff"/>
    {page.parts}</svg>

    """
  svg.text()
}
