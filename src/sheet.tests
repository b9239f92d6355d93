import ./geometry { Plane }
import ./ranking { weakest }
import ./report { report }
import ./samples { lifting_between_pads, on_four_pads, slab_of }
import ./search { search }

// A slab of 6 m by 4 m, whose southwest corner is at (x, y).
fn sheet_at(x: Int, y: Int, rest: Str) -> Text {
  slab = slab_of(
    "corner {x} {y} simple; corner {x + 6} {y} fixed; corner {x + 6} {y + 4} simple;"
      + "corner {x} {y + 4} free; {rest}"
  )
  sheet(slab, weakest(search(slab), 3))
}

fn number_between(text: Str, before: Str, after: Str) -> F64 {
  rest = text.cut_text(before).1 else panic("there's no {before}")
  rest.cut_text(after).0.to_float() else panic("there's no number after {before}")
}

// The last column of each table ends at its x.
fn expect_text_on_page(svg: Str) {
  width = number_between(svg, `width="`, `"`)
  expect number_between(svg, `viewBox="0 0 `, " ") == width
  for text in svg.split_text("<text").list()[1..] {
    expect 0.0 < number_between(text, "x='", "'") < width
  }
}

test "a slab in site coordinates keeps its last column" {
  expect_text_on_page(sheet_at(5000, 9000, "bottom 30 30; top 30 30; uniform 5"))
}

// With no top bars, a sliver under the point load turns through a huge angle.
test "every column is on the page, however long its figures are" {
  (origin, bottom, top) = (each(0, 100, -9999), each(1e-6, 30.0, 1e9), each(0.0, 30.0))
  loading = "bottom {bottom} {bottom}; top {top} {top}; point 10 at {origin} {origin + 1}"
  expect_text_on_page(sheet_at(origin, origin, loading))
}

test "both reports say which panels lift, and draw a panel that's in two places" {
  slab = slab_of(on_four_pads)
  pattern = Pattern.from_relief(slab, lifting_between_pads(slab)) else panic("no load moves")
  expect report(slab, [pattern]).contains(" kNm.\nPanels that lift: A, B, C, D\n\nNo.")

  svg = sheet(slab, [pattern])
  (_, below) = svg.cut_text("As the deepest point")
  expect below?.lines().get(1)?.ends_with(">Panels that lift: A, B, C, D</text>") == true
  expect svg.count("<path d=") >= 2 and svg.count(">B</text>") == 1
}

test "a panel that drops without turning gets one color" {
  slab = slab_of(on_four_pads)
  var relief = lifting_between_pads(slab)
  relief.tilts.push(:loose(Plane.level(0.5)))
  relief.dishes[0].push(4)
  svg = sheet(slab, [Pattern.from_relief(slab, relief) else panic("no load moves")])
  expect svg.contains(`fill="rgb(239,185,99)"`) and not svg.contains("NaN")
}
