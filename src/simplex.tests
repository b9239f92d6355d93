import random

fn unknown(weights: [F64], up: F64, down: F64) -> Unknown {
  terms = List.filled_by(weights.size, i => Term { equation: i, weight: weights[i] })
  Unknown { terms, cost: Cost { up, down } }
}

fn Cost.of(self, value: F64) -> F64 { max(@up * value, -@down * value) }

test "an unknown goes negative if that's cheaper, and may be free" {
  unknowns = [
    unknown([1.0, 0.0], 3.0, 3.0),
    unknown([-2.0, 1.0], 9.0, 1.0),
    unknown([0.0, 1.0], 0.0, 0.0),
  ]
  expect cheapest(unknowns, [1.0, 0.0]) == [0.0, -0.5, 0.5]
}

test "equations that contradict each other have no solution" {
  expect cheapest([unknown([1.0, 1.0], 1.0, 1.0)], [1.0, 2.0]) is none
}

// Some cheapest solution of two equations has only two unknowns that aren't zero.
test "no pair of unknowns solves two equations more cheaply" (seed: u32) {
  var rng = random.new(seed)
  unknowns = List.filled_by(
    12,
    _ => unknown([rng.float() - 0.5, rng.float() - 0.5], rng.float(), rng.float()),
  )

  var least = F64.infinity()
  for i, a in unknowns {
    for b in unknowns[..i] {
      spread = a.terms[0].weight * b.terms[1].weight - a.terms[1].weight * b.terms[0].weight
      least =
        min(least, a.cost.of(b.terms[1].weight / spread) + b.cost.of(-a.terms[1].weight / spread))
    }
  }

  values = cheapest(unknowns, [1.0, 0.0]) else panic("there's a solution")
  costs = List.filled_by(12, i => unknowns[i].cost.of(values[i]))
  expect costs.sum().is_near(least, 1e-5 * least)
}
