// Which of a slab's four layers of bars absorb a pattern's work.
import ./border { Border }
import ./pattern { Pattern }
import ./slab { Steel }

pub table Layer | title: Str {
  bottom_x      | "bottom bars along x"
  bottom_y      | "bottom bars along y"
  top_x         | "top bars along x"
  top_y         | "top bars along y"
}

pub fn Layer.strength(self, steel: Steel) -> F64 {
  match self {
    :bottom_x => steel.bottom.x
    :bottom_y => steel.bottom.y
    :top_x => steel.top.x
    :top_y => steel.top.y
  }
}

fn Layer.work_along(self, border: Border) -> F64 {
  match (self, border.sags()) {
    (:bottom_x, true) | (:top_x, false) => border.work.x
    (:bottom_y, true) | (:top_y, false) => border.work.y
    else => 0.0
  }
}

pub fn Layer.work_in(self, pattern: Pattern) -> F64 {
  pattern.borders.sum(border => @work_along(border))
}

// Layers whose work is this close to the greatest are tied with it, as in a square slab.
const tie = 0.999

// The layers that absorb the most work. There are none if no steel resists the pattern.
pub fn governing(pattern: Pattern) -> List<Layer> {
  Layer.all.filter(layer => {
    work = layer.work_in(pattern)
    work > 0.0 and Layer.all.all(other => work >= tie * other.work_in(pattern))
  })
}
