import ./geometry { Plane, point }
import ./samples { rectangle, slab_of, unit_steel_and_load }

fn about_walls(slab: Slab) -> Sketch {
  slab.outline.walls().map(wall => Tilt.about_wall(wall, 1.0))
}

fn folded(slab: Slab, sketch: Sketch) -> Pattern {
  Pattern.from_sketch(slab, sketch) else panic("no load moves")
}

// The slab stays still to the right of a top crack from `from` to `to`.
fn cracked(slab: Slab, from: Point, to: Point) -> Pattern {
  slope = (to - from).perpendicular() * (0.5 / (to - from).length())
  folded(slab, about_walls(slab) + [Tilt.loose(Plane.through(from, 0.0, slope))])
}

fn span(south: Str, loads: Str = "") -> Slab {
  rectangle(6.0, 4.0, "{south} free simple free", "{unit_steel_and_load}; {loads}")
}

test "a crack lies along an edge if it's within 10 mm of it, unless the edge is fixed" {
  (south, gap) = (each("simple", "free", "fixed"), each(1e-9, 0.001, 0.0099, 0.0101))
  slab = span(south)
  expect has_graze(slab, cracked(slab, point(0.0, gap), point(6.0, gap)))
    == (south != "fixed" and gap < 0.01)
}

test "a crack that cuts off a corner is real, unless it's flatter than 1 in 20" {
  slab = span("simple")
  (length, rise) = (each(0.001, 0.1), each(0.049, 0.051, 1.0))
  expect has_graze(slab, cracked(slab, point(0.0, rise * length), point(length, 0.0)))
    == (rise < 0.05)
}

// The south side has a pad at its west end, and is then free.
test "only the stretch of a crack that's beside an edge counts" {
  slab = slab_of(
    "corner 0 0 simple; corner 0.2 0 free; corner 6 0 free; corner 6 4 simple; corner 0 4 free;"
      + unit_steel_and_load
  )
  expect has_graze(slab, cracked(slab, point(0.0, 0.0), point(6.0, 0.1)))

  pad = slab.outline.edges[0]
  expect stretch_beside(pad, point(0.1999, 0.0), point(6.0, 0.1)) is none
  [start, end] = stretch_beside(pad, point(0.1, 0.0), point(1.1, 1.0)) else panic("they overlap")
  expect start == point(0.1, 0.0) and (end - point(0.2, 0.1)).length() < 1e-12
}

test "a sagging crack beside a support is real only if a load stands out there" {
  (load, is_real) = each(
    ("line 9 from 0 0.002 to 6 0.002", true),
    ("patch 9 from 0 0 to 6 0.002", true),
    ("point 9 at 3 0.002", true),
    ("line 9 from 3 0.001 to 3 2", false),
    ("point 9 at 3 0.02", false),
    ("", false),
  )
  slab = span("simple", load)
  walls = slab.outline.walls()
  pattern = folded(slab, [:about_wall(walls[0], 3999.0), :about_wall(walls[1], 1.0)])
  expect pattern.hinges()[0].course.from.y.is_near(0.001, 1e-9)
  expect has_graze(slab, pattern) == not is_real
}

test "straightening takes away the graze and its work, and leaves the rest of the fold" {
  slab = span("simple")
  grazing = cracked(slab, point(0.0, 0.001), point(6.0, 0.002))
  straight = folded(slab, straightened(slab, grazing) else panic("there's a graze"))
  [hinge] = straight.hinges() else panic("expected one hinge")
  expect hinge.course.from.y.is_near(8.0 / 3.0, 1e-6)
  expect straight.load_factor.is_near(9.0 / 16.0, 1e-6) and grazing.load_factor > 0.74
  expect straightened(slab, straight) is none
}
