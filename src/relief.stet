// The shape of a slab that may crack on top between moving panels, and lift.
//
// In a dish, the slab follows the plane that drops least, so all of its hinges sag. A relief
// follows whichever of its dishes drops furthest, and hogs where two of them meet. Any way to fold
// into flat panels can be written so, and no choice of planes can tear the slab.
import ./geometry { Plane, Point }
import ./sketch { Sketch, Tilt }

// Positions among a relief's tilts. Dishes may share them.
pub type Dish = List<Int>

pub data Relief { tilts: List<Tilt>, dishes: List<Dish> }

// A sketch is one dish, which stays still wherever it would rise.
pub fn Relief.of(sketch: Sketch) -> Relief {
  Relief {
    tilts: sketch + [Tilt.still],
    dishes: [List.filled_by(sketch.size, i => i), [sketch.size]],
  }
}

// The position of the plane that the slab follows at a point.
pub fn leader_at(planes: [Plane], dishes: [Dish], at: Point) -> Int {
  var leader = 0, deepest = -F64.infinity()
  for dish in dishes {
    least = dish.min_by(i => planes[i].drop_at(at)) else panic("a dish has no planes")
    if planes[least].drop_at(at) > deepest {
      (leader, deepest) = (least, planes[least].drop_at(at))
    }
  }

  leader
}
