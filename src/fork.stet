// Refines a pattern by forking its hinges. One fork in a corner makes a corner lever, and forking
// that again starts to round it into a fan.
import ./estimate { estimate }
import ./geometry { Plane, Point }
import ./sketch { Sketch }
import ./slab { Slab, Steel }

// The cosine of 15°. Forking a hinge between axes that are closer than that gains next to nothing.
const nearly_parallel = 0.966

// A new panel starts by cutting this fraction of the hinge's length off the corner.
const first_cut = 0.06

// Adds a narrow panel wherever a sagging hinge reaches the rim of the part that moves. Only there
// can one help: for a given rim, the bottom bars absorb the same work however the inside folds.
// Returns none if there's nothing to fork.
pub fn forked(slab: Slab, sketch: Sketch) -> Sketch? {
  var more = Sketch()
  for cell in (try estimate(slab, sketch)).cells {
    for i, side in cell.sides {
      next = cell.sides[(i + 1) % cell.sides.size]
      :neighbor(other) = side.fence else continue
      if next.fence is :neighbor(_) { continue }

      (left, right) = (sketch[cell.tilt].plane(), sketch[other].plane())
      if are_nearly_parallel(left, right, slab.steel) { continue }
      if wedge(left, right, side.from, next.from) is some(plane) { more.push(:loose(plane)) }
    }
  }

  if more.is_empty() { none } else { sketch + more }
}

fn are_nearly_parallel(left: Plane, right: Plane, steel: Steel) -> Bool {
  (a, b) = (left.slope.times(steel.stretch()), right.slope.times(steel.stretch()))
  a.dot(b) > nearly_parallel * a.length() * b.length()
}

// The plane of a panel that opens along the hinge between two others, from its inner end to the
// rim.
fn wedge(left: Plane, right: Plane, inner: Point, rim: Point) -> Plane? {
  inward = try (inner - rim).normalize()
  steepening = inward * (first_cut * (left.slope - right.slope).length())
  left.plus(right).times(0.5).plus(Plane.through(inner, 0.0, steepening))
}
