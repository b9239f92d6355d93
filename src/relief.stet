// The shape of a slab that may crack on top between moving panels, and lift.
//
// In a dish, the slab follows the plane that drops least, so all of its hinges sag. A relief
// follows whichever of its dishes drops furthest, and hogs where two of them meet. Any way to fold
// into flat panels can be written so, and no choice of planes can tear the slab.
//
// A fan around each of many columns would take a great many dishes, so a relief may also have
// funnels. Each follows its plane that drops furthest, and the slab never drops below it.
import ./geometry { Plane, Point }
import ./sketch { Sketch, Tilt }
import ./tiling

// Positions among a relief's tilts. Dishes may share them.
pub type Dish = List<Int>

// One of its tilts has to be the still one, so that it lifts nothing off a support.
pub type Funnel = List<Int>

pub data Relief { tilts: List<Tilt>, dishes: List<Dish>, funnels: List<Funnel> = [] }

// A sketch is one dish, which stays still wherever it would rise.
pub fn Relief.of(sketch: Sketch) -> Relief {
  Relief {
    tilts: sketch + [Tilt.still],
    dishes: [List.filled_by(sketch.size, i => i), [sketch.size]],
  }
}

// The sketch that a relief was made of. Returns none if it has any other shape.
pub fn Relief.sketch(self) -> Sketch? {
  sketch = @tilts.first_items(@tilts.size - 1)
  if Relief.of(copy sketch) == self { copy sketch } else { none }
}

pub fn Relief.surface(self) -> Surface {
  Surface { planes: @tilts.map(tilt => tilt.plane()), dishes: @dishes, funnels: @funnels }
}

pub fn Relief.exact_dishes(self) -> List<tiling.Dish> {
  planes = @tilts.map(tilt => tilt.exact_plane())
  @dishes.map(dish => dish.map(i => planes[i]))
}

pub fn Relief.exact_funnels(self) -> List<tiling.Funnel> {
  @funnels.map(funnel => funnel.map(i => @tilts[i].exact_plane()))
}

// A relief's planes, in floats.
pub data Surface { planes: List<Plane>, dishes: List<Dish>, funnels: List<Funnel> }

// The position of the plane that the slab follows at a point.
pub fn Surface.leader_at(self, at: Point) -> Int {
  var leader = 0, deepest = -F64.infinity()
  for dish in @dishes {
    least = dish.min_by(i => @planes[i].drop_at(at)) else panic("a dish has no planes")
    drop = @planes[least].drop_at(at)
    if drop > deepest { (leader, deepest) = (least, drop) }
  }

  for funnel in @funnels {
    most = funnel.max_by(i => @planes[i].drop_at(at)) else panic("a funnel has no planes")
    drop = @planes[most].drop_at(at)
    if drop < deepest { (leader, deepest) = (most, drop) }
  }

  leader
}

pub fn Surface.drop_at(self, at: Point) -> F64 { @planes[@leader_at(at)].drop_at(at) }
