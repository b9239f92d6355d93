fn corners_at(spots: [(Grains, Grains)]) -> List<Corner> {
  spots.map(((x, y)) => Corner { at: Spot { x, y }, support: :simple })
}

test "a clockwise outline is turned around, and each edge keeps its support" {
  var corners = corners_at([(0, 0), (0, 3), (4, 0)])
  corners[0].support = :fixed
  corners[1].support = :free
  (a, b, c) = (corners[0].at, corners[1].at, corners[2].at)
  expect Outline(corners).edges == [
    Edge { from: a, to: c, support: :simple },
    Edge { from: c, to: b, support: :free },
    Edge { from: b, to: a, support: :fixed },
  ]
}

test "a corner may lie along a side" {
  expect Outline(corners_at([(0, 0), (2, 1), (4, 2), (0, 3)])).edges.size == 4
}

test "an outline that isn't a convex polygon is refused" {
  expect Outline(corners_at([(0, 0), (1, 0)])) fails :too_few_corners
  expect Outline(corners_at([(0, 0), (1, 1), (2, 2)])) fails :no_area
  expect Outline(corners_at([(0, 0), (4, 0), (0, 4), (0, 0)])) fails :repeated(3)
  expect Outline(corners_at([(0, 0), (4, 0), (1, 1), (0, 4)])) fails :not_convex(2)
  expect Outline(corners_at([(0, 0), (0, 4), (1, 1), (4, 0)])) fails :not_convex(2)

  bow_tie = corners_at([(0, 0), (4, 4), (4, 0), (0, 4)])
  star = corners_at([(0, 10), (-6, -8), (10, 3), (-10, 3), (6, -8)])
  doubled_back = corners_at([(0, 0), (3, 0), (1, 0), (4, 0), (0, 4)])
  expect Outline(each(bow_tie, star, doubled_back)) fails :not_convex(_)
}

test "an outline contains its edges, and nothing a micron beyond" {
  triangle = Outline(corners_at([(0, 0), (4, 0), (0, 4)]))
  expect triangle.contains(Spot { x: 2, y: 2 })
  expect not triangle.contains(Spot { x: 2, y: 3 })
}

test "supports in a line are one wall, unless there's an opening between them" {
  var corners = corners_at([(2, 0), (3, 0), (4, 0), (5, 0), (6, 0), (0, 4), (0, 0)])
  corners[2].support = :free
  expect Outline(corners).walls().map(wall => (wall.from.x, wall.to.x))
    == [(0, 4), (5, 6), (6, 0), (0, 0)]
}
