import random
import ./geometry { point }
import ./samples { all_free, rectangle }

// The slab is 6 m by 4 m, and `west` is the support along x = 0.
fn is_off_balance_on(west: Str, rest: Str) -> Bool {
  is_off_balance(rectangle(6.0, 4.0, "free free free {west}", "bottom 1 1; top 1 1; {rest}"))
}

test is_off_balance_on {
  "simple", "uniform 1; wall from 2.999 0 to 2.999 4"            => false
  "simple", "uniform 1; wall from 2.998999 0 to 2.998999 4"      => true
  "fixed", "uniform 1; wall from 2 0 to 2 4"                     => false
  "simple", "uniform 1; column 0.4 by 0.4 at 1 2"                => false
  "simple", "uniform 1; column at 2 2; point 12 at 0 2"          => false
  "simple", "uniform 1; column at 2 2; point 11.9 at 0 2"        => true
  "simple", "uniform 1; column at 2 2; line 3 from 0 0 to 0 4"   => false
  "simple", "patch 1 from 0 0 to 4 4; column at 2 2"             => false
  "simple", "patch 1 from 0 1 to 4 4; column at 2 2"             => true
  "simple", "column at 2 2; line 1 from 0 2 to 4 2"              => false
  "simple", "column at 2 2; line 1 from 0.1 2 to 4 2"            => true
  "simple", "column at 5 2; point 1 at 5.0011 2"                 => true
  "simple", "point 1 at 0.002 2; point 2 at 0 2"                 => false
  "free", "wall from 0 0 to 0 2; point 1 at 0 3"                 => true
  "free", "wall from 0 0 to 0 2; point 1 at 0 3; point 1 at 0 1" => false
}

fn is_in_triangle(at: Point, a: Point, b: Point, c: Point) -> Bool {
  turns = [(b - a).cross(at - a), (c - b).cross(at - b), (a - c).cross(at - c)]
  turns.all(turn => turn > 0.0) or turns.all(turn => turn < 0.0)
}

// A slab rests on its columns just if some three of them can carry its loads by pushing up.
test "a slab is off balance just if no three columns surround its loads' center" (seed: u32) {
  var rng = random.new(seed)
  columns = [point(1.0, 1.0), point(3.0, 1.0), point(2.0, 3.0)]
    + List.filled_by(rng.below(5), _ => point(6.0 * rng.float(), 4.0 * rng.float()))
  (loaded, on_column) = (point(4.0 + rng.float(), 4.0 * rng.float()), 60.0 * rng.float() + 1.0)
  lines = columns.map(at => "column at {at.x} {at.y}")
    + ["uniform 1", "point 10 at {loaded.x} {loaded.y}", "point {on_column} at 1 1"]
  slab = rectangle(6.0, 4.0, all_free, "bottom 1 1; top 1 1; {lines.join(";")}")

  moment = point(3.0, 2.0) * 24.0 + loaded * 10.0 + columns[0] * on_column
  center = moment * (1.0 / (34.0 + on_column))
  rests = columns.any(a => columns.any(b => {
    to_side =
      a.mix(b, ((center - a).dot(b - a) / max((b - a).length_squared(), 1e-12)).clamp(0.0, 1.0))
    (to_side - center).length() <= 0.001 or columns.any(c => is_in_triangle(center, a, b, c))
  }))

  expect is_off_balance(slab) == not rests
}
