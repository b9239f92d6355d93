const no_limit = Int.max_value()

fn rounded(found: List<F64>?) -> List<F64> {
  (found else panic("no minimum")).map(each => each.round_to(4))
}

test "it follows Rosenbrock's curved valley" {
  found = minimize([-1.2, 1.0], no_limit, 0.1, at => {
    (x, gap) = (at[0], at[1] - at[0] * at[0])
    value = 1.0 + (1.0 - x).powi(2) + 100.0 * gap * gap
    Sample { value, gradient: [2.0 * (x - 1.0) - 400.0 * x * gap, 200.0 * gap] }
  })

  expect rounded(found) == [1.0, 1.0]
}

test "it finds a minimum that lies on a kink" {
  found = minimize([0.3, 5.0], no_limit, 0.1, at => {
    (x, gap) = (at[0], at[1] - at[0])
    value = 1.0 + (x - 2.0).powi(2) + 10.0 * gap.abs()
    Sample { value, gradient: [2.0 * (x - 2.0) - 10.0 * gap.sign(), 10.0 * gap.sign()] }
  })

  expect rounded(found) == [2.0, 2.0]
}

fn ramp(at: [F64]) -> Sample? {
  if at[0] < 3.0 { none } else { Sample { value: at[0], gradient: [1.0] } }
}

test "it stays where the function is defined" {
  expect rounded(minimize([5.0], no_limit, 0.1, ramp)) == [3.0]
  expect minimize([1.0], no_limit, 0.1, ramp) is none
}

test "it begins no step once its samples are spent" {
  expect minimize([5.0], 1, 0.1, ramp) == [5.0]
}
