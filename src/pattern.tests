import ./geometry { Plane, point }
import ./samples {
  all_fixed, all_simple, lifting_between_pads, on_four_pads, rectangle, slab_of,
  unit_steel_and_load,
}
import ./sketch { Tilt }

fn about_walls(slab: Slab) -> Sketch {
  slab.outline.walls().map(wall => Tilt.about_wall(wall, 3.0))
}

fn folded(slab: Slab, more: List<Tilt> = []) -> Pattern {
  Pattern.from_sketch(slab, about_walls(slab) + more) else panic("no load moves")
}

test "a square's diagonals give 24 m/L², or 48 with fixed edges" {
  simple = folded(rectangle(1.0, 1.0, all_simple, unit_steel_and_load))
  expect simple.load_factor.is_near(24.0, 1e-9)
  expect simple.hinges().map(hinge => hinge.work.total().round_to(9)) == [2.0, 2.0, 2.0, 2.0]

  fixed = folded(rectangle(1.0, 1.0, all_fixed, unit_steel_and_load))
  expect fixed.load_factor.is_near(48.0, 1e-9)
  expect fixed.hinges().size == 8
}

test "a one-way span has one hinge, and its free edges absorb nothing" {
  span =
    folded(rectangle(4.0, 3.0, "free simple free simple", "bottom 10 99; top 99 99; uniform 1"))
  [hinge] = span.hinges() else panic("expected one hinge")
  expect hinge.sags() and hinge.kind == :moving(0) and hinge.course.panel == 1
  expect hinge.course.length() == 3.0 and hinge.course.rotation().is_near(1.0, 1e-12)
  expect span.absorbed_work().is_near(30.0, 1e-9)
  expect span.load_factor.is_near(8.0 * 10.0 / 16.0, 1e-9)
  expect span.borders.count(border => border.kind == :edge(:free)) == 4
}

test "a corner breaks off at twice the top strength, if the load is on it" {
  tip = Tilt.loose(Plane.through(point(4.0, 3.0), 1.0, point(1.0, 1.0)))
  supports = "fixed free free fixed"
  broken = folded(rectangle(4.0, 3.0, supports, "bottom 99 99; top 7 7; point 1 at 4 3"), [tip])
  expect broken.hinges().map(hinge => (hinge.course.fold, hinge.kind)) == [(:hogging, :still)]
  expect broken.load_factor.is_near(14.0, 1e-9)

  elsewhere = rectangle(4.0, 3.0, supports, "bottom 99 99; top 7 7; point 1 at 1 1")
  expect Pattern.from_sketch(elsewhere, about_walls(elsewhere) + [tip]) is none
}

test "a sketch that leaves out a wall still can't drop through it" {
  slab = rectangle(4.0, 3.0, "free simple free simple", unit_steel_and_load)
  (wall_count, load_factor) = each((0, 0.5), (1, 2.0 / 3.0), (2, 0.5))
  pattern = Pattern.from_sketch(slab, about_walls(slab)[..wall_count]) else panic("no load moves")
  expect pattern.facets.size == 2 and pattern.load_factor.is_near(load_factor, 1e-12)
  expect pattern.drop_at(point(each(0.0, 4.0), each(0.0, 1.0, 3.0))).is_near(0.0, 1e-12)
}

test "a panel that's too steep for floats to give its drop makes no pattern" {
  slab = rectangle(4.0, 3.0, "free simple free simple", unit_steel_and_load)
  (walls, slope) = (slab.outline.walls(), each(1e8, 1e17))
  pattern = Pattern.from_sketch(slab, [:about_wall(walls[0], slope), :about_wall(walls[1], 1.0)])
  expect (pattern is none) == (slope == 1e17)
}

test "where the ends lift between four pads, a top crack parts each end from each pad" {
  slab = slab_of(on_four_pads)
  pattern = Pattern.from_relief(slab, lifting_between_pads(slab)) else panic("no load moves")
  expect pattern.load_factor.is_near(1.0, 0.001) and pattern.panels().size == 4
  expect pattern.drop_at(point(4.0, 1.0)).is_near(1.0, 1e-12)
  expect pattern.drop_at(point(0.0, 2.0)).is_near(-0.2 / 3.8, 1e-12)

  hinges = pattern.hinges()
  expect hinges.all(hinge => hinge.kind is :moving(_))
  expect hinges.map(hinge => (hinge.course.fold, hinge.course.length().round_to(3)))
    == [(Fold.sagging, 4.0)] + List.filled(4, (Fold.hogging, 0.283))
}

test "a panel that lifts from a fixed edge cracks its underside" {
  slab = slab_of(on_four_pads.replace("simple", "fixed").replace("top 30 30", "top 7 7"))
  pattern = Pattern.from_relief(slab, lifting_between_pads(slab)) else panic("no load moves")
  at_pads = pattern.hinges().filter(hinge => hinge.kind is :edge(_))
  expect at_pads.size == 4
  expect at_pads.all(hinge => hinge.sags() and hinge.work.total().is_near(30.0 * 0.2 / 3.8, 1e-9))
}

test "a relief that would lift off a support is held down" {
  slab = slab_of(on_four_pads)
  relief = Relief { ..lifting_between_pads(slab), dishes: [[0, 1]] }
  pattern = Pattern.from_relief(slab, relief) else panic("no load moves")
  expect pattern.drop_at(point(each(0.0, 0.1, 8.0), each(0.0, 4.0))) == 0.0
}

test "whatever a relief proposes, no column or wall drops or lifts" {
  prop = each("column at {each(0.1, 4.0)} 2", "column 1 by 1 at 4 2", "wall from 0.1 1 to 0.1 3")
  slab = slab_of("{on_four_pads}; {prop}")
  var relief = lifting_between_pads(slab)

  // This dish drops beside the south edge, and is clear of every support.
  relief.dishes.push([4, 5, 6])
  relief.tilts.append(
    [point(1.0, 0.0), point(-1.0, 0.0), point(0.0, -1.0)].map(
      slope => Tilt.loose(Plane.through(point(4.0, 0.0), 1.0, slope))
    )
  )

  pattern = Pattern.from_relief(slab, relief) else panic("no load moves")
  for at in slab.props[0].footprint() { expect pattern.drop_at(at) == 0.0 }
}
