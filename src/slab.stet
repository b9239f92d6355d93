// A slab, with its steel and its loads. Forces are in kN.
import ./geometry { Point, Rectangle, Resultant, area_of, point }
import ./outline { Outline, Spot }
import ./prop { Prop }

// The moments that the bars along x and those along y resist, in kNm per meter of width.
pub data Strength { x: F64, y: F64 }

pub fn Strength.times(self, factor: F64) -> Strength { Strength { x: @x * factor, y: @y * factor } }

pub data Steel { bottom: Strength, top: Strength }

// A slab with unequal bars folds like one with equal bars that's stretched by these factors along x
// and y. They only guide the search, which can't use a stretch of zero.
pub fn Steel.stretch(self) -> Point {
  strength = point(@bottom.x + @top.x, @bottom.y + @top.y)
  shares = strength.normalize() else return point(1.0, 1.0)
  shares.map(share => max(share / shares.max_abs_component(), 0.01).sqrt())
}

// Every load acts downward.
pub type Load =
  | uniform(pressure: F64)
  | point(force: F64, at: Spot)
  | line(per_meter: F64, from: Spot, to: Spot)
  | patch(pressure: F64, area: Rectangle)

pub data Slab {
  outline: Outline,
  props: List<Prop>,
  steel: Steel,

  // These are the ones that bend the slab.
  loads: List<Load>,

  // The rest are only added up, so that rounding can't make them seem to do work.
  load_on_supports: Resultant,
}

pub fn Load.resultant(self, outline: Outline) -> Resultant {
  match self {
    :uniform(pressure) => area_of(outline.corners()).times(pressure)
    :point(force, at) => Resultant.at(at.point(), force)
    :line(per_meter, from, to) => {
      (start, end) = (from.point(), to.point())
      Resultant.at(start.mix(end, 0.5), per_meter * (end - start).length())
    }
    :patch(pressure, area) => area_of(outline.part_of(area.corners())).times(pressure)
  }
}

pub fn Load.force(self, outline: Outline) -> F64 { @resultant(outline).total }

pub fn resultant_of(loads: [Load], outline: Outline) -> Resultant {
  var sum = Resultant.zero()
  for load in loads { sum = sum.plus(load.resultant(outline)) }
  sum
}

// The corners of the place where a load stands, or none if it's everywhere.
pub fn Load.footprint(self) -> List<Point>? {
  match self {
    :uniform(_) => none
    :point(_, at) => [at.point()]
    :line(_, from, to) => [from.point(), to.point()]
    :patch(_, area) => area.corners()
  }
}

// This includes the loads that stand on supports.
pub fn Slab.resultant(self) -> Resultant { @load_on_supports.plus(resultant_of(@loads, @outline)) }

pub fn Slab.total_load(self) -> F64 { @resultant().total }
