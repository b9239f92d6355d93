// A straight side of a moving panel, and the work that is absorbed along it.
import ./geometry { Point }
import ./outline { Support }
import ./slab { Steel }
import ./work { BarWork, absorbed }

pub type Kind =
  | sagging(other_panel: Int)  // A hinge with another moving panel, which cracks the underside.
  | hogging                    // A hinge with the still panel, which cracks the top.
  | edge(Support)

// `panel` is a position among the pattern's moving panels, and `kink` is the change in slope.
pub data Course { panel: Int, from: Point, to: Point, kink: Point }

pub fn Course.length(self) -> F64 { (@to - @from).length() }

pub fn Course.rotation(self) -> F64 { @kink.length() }

pub type Border { pub readonly kind: Kind, pub readonly course: Course, pub readonly work: BarWork }
  // A free edge absorbs no work, and nor does a simple support.
  claim if @kind is :edge(:free) | :edge(:simple) { @work.x == 0.0 and @work.y == 0.0 }

pub fn Border.new(kind: Kind, course: Course, steel: Steel) -> Border {
  span = course.to - course.from
  work = match kind {
    :sagging(_) => absorbed(steel.bottom, span, course.kink)
    :hogging | :edge(:fixed) => absorbed(steel.top, span, course.kink)
    :edge(:simple) | :edge(:free) => BarWork { x: 0.0, y: 0.0 }
  }

  Border { kind, course, work }
}

// Whether the slab cracks here.
pub fn Border.is_hinge(self) -> Bool { @kind is not :edge(:free) | :edge(:simple) }
