import ./geometry { Plane, point }
import ./samples {
  all_simple, any_slab_on_a_grid, lifting_between_pads, on_four_pads, rectangle, slab_of,
}
import ./search { search }
import ./sketch { Tilt }

test "figures have four significant digits" {
  values = [0.0, 24.0, 9.99999, 0.0123456, 123456.7, 2.5e-9]
  expect values.map(figure).join(" ") == "0 24.00 10.00 0.01235 123457 2.500e-9"
  expect meters(-1e-9) == "0.000"
}

test panel_name {
  0   => "A"
  25  => "Z"
  26  => "AA"
  702 => "AAA"
}

// The ridge of a slab that's nearly square is as long as the difference between its sides.
test "a hinge that's under 0.5 mm long has no row, but counts in the total" {
  ridge = each(0.0004, 0.0006)
  slab = rectangle(4.0 + ridge, 4.0, all_simple, "bottom 1 1; top 1 1; uniform 1")
  sketch = slab.outline.walls().map(wall => Tilt.about_wall(wall, 1.0))
  pattern = Pattern.from_sketch(slab, sketch) else panic("no load moves")
  expect pattern.hinges().size == 5
  expect hinge_count(pattern) == if ridge < 0.0005 { 4 } else { 5 }
  expect pattern.absorbed_work().is_near(8.0 + ridge, 1e-9)
  expect hinge_table(pattern).rows[1..].map(row => row[1])
    == List<Text>.filled(if ridge < 0.0005 { 4 } else { 5 }, "sagging") + ["total"]
}

// The ends lift by the pads' length, over the distance from the pads to the middle.
test "the panels that rise by over 1 mm are named under the sentence on work" {
  pad = each(0.0039, 0.0041, 0.2)
  slab = slab_of(on_four_pads.replace("0.2", "{pad}").replace("7.8", "{8.0 - pad}"))
  pattern = Pattern.from_relief(slab, lifting_between_pads(slab)) else panic("no load moves")
  lines = balance(pattern)
  expect lines[0].starts_with("As the deepest point drops 1 m")
  expect lines[1..].join("") == if pad > 0.004 { "Panels that lift: A, B, C, D" } else { "" }
}

test "a top crack between moving panels hogs, and names both" {
  slab = slab_of(on_four_pads)
  pattern = Pattern.from_relief(slab, lifting_between_pads(slab)) else panic("no load moves")
  expect hinge_table(pattern).rows[1..6]
      .map(row => "{row[1]} {row[2].split('/').list().sorted().join("/")}")
      .sorted()
    == ["hogging A/B", "hogging A/D", "hogging B/C", "hogging C/D", "sagging B/D"]
}

fn expect_work_reads_as(printed: Str, work: F64, pattern: Pattern) {
  if work * 1e6 < pattern.absorbed_work() {
    expect printed == "0"
  } else {
    expect printed.to_float()?.is_near(work, 0.0005 * work) == true
  }
}

// Some layers of these slabs' bars have no strength, so their figures are of every size.
test "any figure in any table is noise that's left out, or else is good to three digits" {
  set_time_limit(120s)
  slab = any_slab_on_a_grid(u32(each(0..16)))
  for pattern in search(slab) {
    (hinge_rows, steel_rows) = (hinge_table(pattern).rows, steel_table(slab, pattern).rows)
    for i, hinge in numbered_hinges(pattern) {
      (row, turn) = (hinge_rows[i + 1], hinge.course.kink.length())
      expect_work_reads_as(row[7], hinge.work.x + hinge.work.y, pattern)
      if row[7] == "0" and turn.round_to(4) > 1000.0 {
        expect row[6] == "tears"
      } else {
        expect row[6].to_float()?.is_near(turn, 0.005 * turn) == true
      }
    }

    for i, layer in Layer.all {
      expect_work_reads_as(steel_rows[i + 1][2], layer.work_in(pattern), pattern)
    }
  }
}

// A strip that's as long as `reach` snaps off its fixed edge, and turns by 1 / `reach`.
fn turn_of_cantilever(reach: F64, top: Int) -> Text {
  slab = rectangle(4.0, reach, "fixed free free free", "bottom 1 1; top {top} {top}; uniform 1")
  pattern =
    Pattern.from_sketch(slab, [:about_wall(slab.outline.edges[0], 1.0)]) else panic("no load moves")
  hinge_table(pattern).rows[1][6]
}

test turn_of_cantilever {
  100.0, 1 => "0.0100"
  100.1, 1 => "0.009990"
  100.1, 0 => "0.009990"
}

test "a hinge tears if it turns by over 1,000 rad, and absorbs nothing" {
  (gap, top) = (each(0.001, 0.0009), each(0, 1))
  slab = rectangle(4.0, 3.0, "fixed free free free", "bottom 1 1; top {top} {top}; uniform 1")
  strip = Tilt.loose(Plane.through(point(0.0, 3.0 - gap), 0.0, point(0.0, 1.0)))
  pattern = Pattern.from_sketch(slab, [:about_wall(slab.outline.edges[0], 1.0), strip])
    else panic("no load moves")
  expect hinge_table(pattern).rows[1][6]
    == if gap == 0.001 { "1000.0000" } else if top == 0 { "tears" } else { "1111.1111" }
}
