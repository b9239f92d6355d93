import ./samples { all_free, columns, floor_on }

test "a floor is too large for every core only if most of 100 columns sink in several ways" {
  set_time_limit(120s)
  (across, load, is_too_large) = each(
    (10, "point 50 at 3 3", false),
    (10, "patch 5 from 5 5 to 47 47", true),
    (5, "patch 5 from 5 5 to 22 22", false),
  )
  side = 5.0 * F64(across) - 3.0
  slab = floor_on(side, side, all_free, "{columns(across, across, 1.0, "")}; {load}")
  expect are_too_large_together(slab) == is_too_large
}
