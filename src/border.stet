// A straight side of a moving panel, and the work that is absorbed along it.
import ./geometry { Point }
import ./outline { Support }
import ./slab { Steel, Strength }
import ./work { BarWork, absorbed }

// What lies on the other side.
pub type Kind = moving(other_panel: Int) | still | edge(Support)

// A hinge that sags cracks the underside, and one that hogs cracks the top.
pub type Fold = sagging | hogging

// `panel` is a position among the pattern's moving panels, and `kink` is the change in slope.
pub data Course { panel: Int, from: Point, to: Point, kink: Point, fold: Fold }

pub fn Course.length(self) -> F64 { (@to - @from).length() }

pub fn Course.rotation(self) -> F64 { @kink.length() }

pub type Border { pub readonly kind: Kind, pub readonly course: Course, pub readonly work: BarWork }
  // A free edge absorbs no work, and nor does a simple support.
  claim if @kind is :edge(:free) | :edge(:simple) { @work.x == 0.0 and @work.y == 0.0 }

// Each layer absorbs its strength, times its change of slope, times the width of it that's crossed.
pub spec fn yields(hinge: Border, bars: Strength) -> Bool {
  Course { from, to, kink, .. } = hinge.course
  identical(hinge.work.x, bars.x * (kink.x * (to.y - from.y)).abs())
    and identical(hinge.work.y, bars.y * (kink.y * (to.x - from.x)).abs())
}

pub fn Border.new(kind: Kind, course: Course, steel: Steel) -> Border {
  claim result.kind == kind and identical(result.course, course)

  // Every hinge absorbs work: by the bottom bars if it sags, and otherwise by the top ones.
  claim if kind is not :edge(:free) | :edge(:simple) {
    yields(result, if course.fold == :sagging { steel.bottom } else { steel.top })
  }

  span = course.to - course.from
  work = match (kind, course.fold) {
    (:edge(:simple) | :edge(:free), _) => BarWork { x: 0.0, y: 0.0 }
    (_, :sagging) => absorbed(steel.bottom, span, course.kink)
    (_, :hogging) => absorbed(steel.top, span, course.kink)
  }

  Border { kind, course, work }
}

// Whether the slab cracks here.
pub fn Border.is_hinge(self) -> Bool { @kind is not :edge(:free) | :edge(:simple) }

pub fn Border.sags(self) -> Bool { @course.fold == :sagging }
