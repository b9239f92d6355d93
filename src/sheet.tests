import ./ranking { weakest }
import ./samples { slab_of }
import ./search { search }

// A slab of 6 m by 4 m, whose southwest corner is at (x, y).
fn sheet_at(x: Int, y: Int, rest: Str) -> Text {
  slab = slab_of(
    "corner {x} {y} simple; corner {x + 6} {y} fixed; corner {x + 6} {y + 4} simple;"
      + "corner {x} {y + 4} free; {rest}"
  )
  sheet(slab, weakest(search(slab), 3))
}

fn number_between(text: Str, before: Str, after: Str) -> F64 {
  rest = text.cut_text(before).1 else panic("there's no {before}")
  rest.cut_text(after).0.to_float() else panic("there's no number after {before}")
}

// The last column of each table ends at its x.
fn expect_text_on_page(svg: Str) {
  width = number_between(svg, `width="`, `"`)
  expect number_between(svg, `viewBox="0 0 `, " ") == width
  for text in svg.split_text("<text").list()[1..] {
    expect 0.0 < number_between(text, "x='", "'") < width
  }
}

test "a slab in site coordinates keeps its last column" {
  expect_text_on_page(sheet_at(5000, 9000, "bottom 30 30; top 30 30; uniform 5"))
}

// With no top bars, a sliver under the point load turns through a huge angle.
test "every column is on the page, however long its figures are" {
  (origin, bottom, top) = (each(0, 100, -9999), each(1e-6, 30.0, 1e9), each(0.0, 30.0))
  loading = "bottom {bottom} {bottom}; top {top} {top}; point 10 at {origin} {origin + 1}"
  expect_text_on_page(sheet_at(origin, origin, loading))
}
