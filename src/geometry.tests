const floor = Rectangle.around([point(5.0, 1.0), point(1.0, 3.0)])

test "a rectangle's area acts at its middle" {
  area = area_of(floor.corners())
  expect area.total == 8.0
  expect (area.center() - point(3.0, 2.0)).length() < 1e-12
}

test "clipping keeps the side that drops" {
  slope = point(-1.0, -1.0)
  expect area_of(clip(floor.corners(), Plane.through(point(2.0, 1.0), 0.0, slope))).total == 0.5
  expect clip(floor.corners(), Plane.level(1.0)) == floor.corners()
  expect clip(floor.corners(), Plane.level(-1.0)).is_empty()
}

test "a force does work through the drop beneath it" {
  plane = Plane.through(point(1.0, 1.0), 0.5, point(0.25, 0.0))
  expect Resultant.at(point(3.0, 7.0), 10.0).work_on(plane) == 10.0
}
