// Finds a local minimum by the BFGS method. A collapse load has kinks, as when a hinge passes under
// a point load, and its minimum is often on one. BFGS still gets there if its line search asks only
// for the weak Wolfe conditions (Lewis and Overton, 2013).

const sufficient_decrease = 1e-4
const sufficient_flattening = 0.9
const trials_per_line = 40

// The search ends when a round of steps lowers the value by less than this.
const least_gain = 1e-7
const max_rounds = 40

pub data Sample { value: F64, gradient: List<F64> }

data Visit { at: List<F64>, sample: Sample }

fn dot(a: [F64], b: [F64]) -> F64 {
  var sum = 0.0
  for i, each in a { sum += each * b[i] }
  sum
}

fn moved(from: [F64], direction: [F64], distance: F64) -> List<F64> {
  List.filled_by(from.size, i => from[i] + direction[i] * distance)
}

// `measure` returns none where the function isn't defined. The result is no higher than `start`.
// No step is begun once it has taken `most_samples`. The first is `first_step` times the gradient.
pub fn minimize(
  start: [F64],
  most_samples: Int,
  first_step: F64,
  measure: fn([F64]) -> Sample?,
) -> List<F64>? {
  var here = Visit { at: start, sample: try measure(start) }
  var curvature = InverseHessian(start.size, first_step)
  var samples = 1
  for _ in 0..max_rounds {
    before = here.sample.value
    for _ in 0..start.size + 10 {
      if samples >= most_samples { return here.at }

      direction = curvature.times(here.sample.gradient).map(each => -each)
      next = search_line(here, direction, at => {
        samples += 1
        measure(at)
      }) else return here.at

      curvature.learn(
        moved(next.at, here.at, -1.0),
        moved(next.sample.gradient, here.sample.gradient, -1.0),
      )
      here = next
    }

    if before - here.sample.value <= least_gain { break }
  }

  here.at
}

// Returns none if nothing lower is found.
fn search_line(from: Visit, direction: [F64], measure: fn([F64]) -> Sample?) -> Visit? {
  descent = dot(from.sample.gradient, direction)
  if not (descent < 0.0) { return none }

  var too_short = 0.0, too_long = F64.infinity(), distance = 1.0, lower: Visit? = none
  for _ in 0..trials_per_line {
    at = moved(from.at, direction, distance)
    needed = from.sample.value + sufficient_decrease * distance * descent
    if measure(at) is some(sample) and sample.value < needed {
      has_flattened = dot(sample.gradient, direction) > sufficient_flattening * descent
      lower = Visit { at, sample }
      if has_flattened { break }
      too_short = distance
    } else {
      too_long = distance
    }

    distance = if too_long.is_finite() { (too_short + too_long) / 2.0 } else { 2.0 * distance }
  }

  lower
}

type InverseHessian { rows: List<List<F64>> }

fn InverseHessian.new(size: Size, first_step: F64) -> InverseHessian {
  var rows = List.filled(size, List.filled(size, 0.0))
  for i in 0..size { rows[i][i] = first_step }
  InverseHessian { rows }
}

fn InverseHessian.times(self, vector: [F64]) -> List<F64> { @rows.map(row => dot(row, vector)) }

// `turn` is the change in the gradient over `step`.
fn InverseHessian.learn(edit self, step: [F64], turn: [F64]) {
  bend = dot(step, turn)
  if bend <= 0.0 { return }

  predicted = @times(turn)
  weight = 1.0 + dot(turn, predicted) / bend
  for i, edit row in @rows {
    (of_step, of_predicted) = ((weight * step[i] - predicted[i]) / bend, step[i] / bend)
    for j, edit entry in row { entry += of_step * step[j] - of_predicted * predicted[j] }
  }
}
