import ./geometry { Plane }
import ./samples { rectangle }
import ./sketch { Tilt }

fn plan_of(width: F64, depth: F64) -> Text {
  loads = "bottom 1 1; top 1 1; uniform 1; point 1 at {width / 8.0} {depth / 2.0}"
  slab = rectangle(width, depth, "free simple free fixed", loads)
  sketch = slab.outline.walls().map(wall => Tilt.about_wall(wall, 1.0))
  crack = Tilt.loose(Plane.through(point(width * 0.75, 0.0), 0.0, point(-1.0, 0.0)))
  plot(slab, Pattern.from_sketch(slab, sketch + [crack]) else panic("no load moves"))
}

test "a plan shows each kind of edge and hinge, the panels and a point load" {
  expect plan_of(11.0, 1.0).lines() == [
    "⠈⠉⡇ ⠁ ⠁ ⠁ ⠁ ⠁ ⠁ ⠁ ⠁ ⠁ ⠁ ⠁ ⠁⡇⠁ ⠁ ⠁ ⠁ ⠁ ⠁ ⠁ ⠁ ⠁ ⠁ ⠁ ⠁⠸⠁ ⠁ ⠁ ⠁ ⠁ ⠁ ⠁ ⠁ ⡇",
    "⠈⠉⡇       *   A            ⡇           B           ⢰                ⡇",
    "⠈⠉⡇                        ⡇                       ⢠                ⡇",
    "⠈⠉⠁ ⠁ ⠁ ⠁ ⠁ ⠁ ⠁ ⠁ ⠁ ⠁ ⠁ ⠁ ⠁⠁⠁ ⠁ ⠁ ⠁ ⠁ ⠁ ⠁ ⠁ ⠁ ⠁ ⠁ ⠁⠈⠁ ⠁ ⠁ ⠁ ⠁ ⠁ ⠁ ⠁ ⠁",
  ]
}

test "a plan of any proportions fits in a terminal" {
  lines = plan_of(each(0.001, 3.0, 10_000.0), each(0.001, 2.0, 10_000.0))
    .lines()
    .map(line => line.char_count())
  expect 1 <= lines.size <= 24 and lines.all(width => width <= 80)
}

test "a plan shows columns and walls, and a hinge over a wall" {
  props = "column at 1 0.5; column 0.5 by 0.5 at 3 1.5; wall from 8 0 to 8 2; point 1 at 10 1"
  slab = rectangle(11.0, 2.0, "free free free free", "bottom 1 1; top 1 1; {props}")
  overhang = Tilt.against(slab.props[2].corners(), point(1.0, 0.0))
  expect plot(slab, Pattern.from_sketch(slab, [overhang]) else panic("no load moves")).lines() == [
    "  ⠁ ⠁ ⠁ ⠁ ⠁ ⠁ ⠁ ⠁ ####⠁ ⠁ ⠁ ⠁ ⠁ ⠁ ⠁ ⠁ ⠁ ⠁ ⠁ ⠁ ⠁ ⠁ = ⠁ ⠁ ⠁ ⠁ ⠁ ⠁ ⠁ ⠁ ⠁",
    "  ⠁               ####                            ⡆                 ⠁",
    "  ⠁               ####                            =                 ⠁",
    "  ⠁                                               ⡁        A  *     ⠁",
    "  ⠁     o                                         =                 ⠁",
    "  ⠁                                               ⠇                 ⠁",
    "  ⠁ ⠁ ⠁ ⠁ ⠁ ⠁ ⠁ ⠁ ⠁ ⠁ ⠁ ⠁ ⠁ ⠁ ⠁ ⠁ ⠁ ⠁ ⠁ ⠁ ⠁ ⠁ ⠁ ⠁ = ⠁ ⠁ ⠁ ⠁ ⠁ ⠁ ⠁ ⠁ ⠁",
  ]
}
