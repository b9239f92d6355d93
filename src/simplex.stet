// Finds the cheapest solution of some linear equations, by the simplex method. Each unknown may
// have either sign, so every basis is a solution, and one step can carry many unknowns through zero
// (Barrodale and Roberts, 1973). Weights, costs and totals should be of about the size of 1.

// Each equation starts with a stand-in of its own, which costs so much that it's soon replaced.
const stand_in_cost = 1e6

// Most totals are zero, and steps would then go nowhere. So they're shifted by about this much.
const shift = 1e-7

// Anything smaller is only rounding.
const least_saving = 1e-7
const least_weight = 1e-9

// Rounding could keep the steps going forever. About ten for each equation are usually enough.
const steps_per_equation = 60

pub data Term { equation: Int, weight: F64 }

// What a unit of an unknown costs, if it's positive and if it's negative.
pub data Cost { up: F64, down: F64 }

pub data Unknown { terms: List<Term>, cost: Cost }

fn Unknown.dot(self, values: [F64]) -> F64 {
  var sum = 0.0
  for term in @terms { sum += term.weight * values[term.equation] }
  sum
}

// What a unit of it would save in its better direction, compared with what it costs. Rounding alone
// never makes this positive, or a free unknown would seem to gain the most, and crowd out the rest.
fn Unknown.gain(self, prices: [F64]) -> F64 {
  worth = @dot(prices)
  saving = max(worth - @cost.up, -worth - @cost.down)
  (saving - least_saving) / (@cost.up + @cost.down + least_saving)
}

// One of the unknowns that needn't be zero, with its row of the basis's inverse. `unknown` is none
// for a stand-in.
data Basic { unknown: Int?, cost: Cost, value: F64, is_up: Bool, inverse: List<F64> }

fn Basic.rate(self) -> F64 {
  if @is_up { @cost.up } else { -@cost.down }
}

// `prices` has what a unit of each equation's total is costing.
type Basis { basics: List<Basic>, prices: List<F64> }

fn add_multiple(edit sum: [F64], factor: F64, values: [F64]) {
  require sum.size == values.size

  for i in 0..sum.size { sum[i] += factor * values[i] }
}

fn Basis.new(totals: [F64]) -> Basis {
  basics = List.filled_by(totals.size, i => {
    value = totals[i] + shift * F64(i + 1).powi(2).sin()
    Basic {
      unknown: none,
      cost: Cost { up: stand_in_cost, down: stand_in_cost },
      value,
      is_up: value > 0.0,
      inverse: List.filled_by(totals.size, j => if i == j { 1.0 } else { 0.0 }),
    }
  })

  Basis { basics, prices: List.filled(totals.size, 0.0) }
}

// Steps keep the prices up to date, but their rounding errors add up.
fn Basis.reprice(edit self) {
  @prices = @prices.map(_ => 0.0)
  for basic in @basics { add_multiple(edit @prices, basic.rate(), basic.inverse) }
}

// Brings an unknown in, as far as that lowers the cost. Returns false if rounding prevents it.
fn Basis.bring_in(edit self, index: Int, unknown: Unknown) -> Bool {
  worth = unknown.dot(@prices)
  (sign, cost) = if worth > 0.0 { (1.0, unknown.cost.up) } else { (-1.0, unknown.cost.down) }
  falls = @basics.map(basic => sign * unknown.dot(basic.inverse))
  (leaving, crossing) = @first_to_stop(falls, worth.abs() - cost) else return false

  for i in crossing {
    edit basic = @basics[i]
    before = basic.rate()
    basic.is_up = not basic.is_up
    add_multiple(edit @prices, basic.rate() - before, basic.inverse)
  }

  distance = @basics[leaving].value / falls[leaving]
  inverse = @basics[leaving].inverse.map(each => each * sign / falls[leaving])
  for i, edit basic in @basics {
    if falls[i].abs() < 1e-14 { continue }
    basic.value -= distance * falls[i]
    add_multiple(edit basic.inverse, -sign * falls[i], inverse)
  }

  add_multiple(edit @prices, sign * cost - unknown.dot(@prices), inverse)
  @basics[leaving] = Basic {
    unknown: index,
    cost: unknown.cost,
    value: sign * distance,
    is_up: sign > 0.0,
    inverse,
  }

  true
}

// Each basic that's carried through zero takes some of the saving away. Returns the one that takes
// the last of it, and those before.
fn Basis.first_to_stop(self, falls: [F64], saving: F64) -> (Int, List<Int>)? {
  var nearing = List<(F64, Int)>()
  for i, basic in @basics {
    if falls[i].abs() > least_weight and (falls[i] > 0.0) == basic.is_up {
      nearing.push((basic.value / falls[i], i))
    }
  }

  var left = saving, crossing = List<Int>()
  while nearing.find_min_by(each => each.0) is some(nearest) {
    (_, i) = nearing.swap_remove(nearest)
    left -= (@basics[i].cost.up + @basics[i].cost.down) * falls[i].abs()
    if left <= 0.0 { return (i, crossing) }
    crossing.push(i)
  }

  none
}

// The values of the unknowns for the totals as they were given. The second pass mends the first
// one's rounding.
fn Basis.solution(self, unknowns: [Unknown], totals: [F64]) -> List<F64>? {
  var values = List.filled(unknowns.size, 0.0), unmet = copy totals
  for _ in 0..2 {
    wanted = copy unmet
    for basic in @basics {
      index = basic.unknown else continue
      var change = 0.0
      for i, weight in basic.inverse { change += weight * wanted[i] }
      values[index] += change
      for term in unknowns[index].terms { unmet[term.equation] -= change * term.weight }
    }
  }

  if unmet.all(each => each.abs() < least_weight) { values } else { none }
}

// Returns a value for each unknown, such that each equation's terms add up to its total, or none if
// no such values were found.
pub fn cheapest(unknowns: [Unknown], totals: [F64]) -> List<F64>? {
  var basis = Basis(totals), steps_left = steps_per_equation * totals.size
  while steps_left > 0 {
    basis.reprice()
    var promising = most_promising(unknowns, basis.prices), has_moved = false

    // Pricing all the unknowns takes longer than a step, so one list serves for several.
    for _ in 0..promising.size.ceil_div(4) {
      best = promising.find_max_by(i => unknowns[i].gain(basis.prices)) else break
      index = promising.swap_remove(best)
      if unknowns[index].gain(basis.prices) <= 0.0 { break }
      if basis.bring_in(index, unknowns[index]) { has_moved = true }
      steps_left -= 1
    }

    if not has_moved { break }
  }

  basis.solution(unknowns, totals)
}

// The unknown with the most to gain in each of some runs, which number as many as the equations.
fn most_promising(unknowns: [Unknown], prices: [F64]) -> List<Int> {
  var promising = List<Int>()
  run = unknowns.size / (prices.size + 1) + 1
  for start in 0..unknowns.size by run {
    var best = start, greatest = 0.0
    for i in start..min(start + run, unknowns.size) {
      gain = unknowns[i].gain(prices)
      if gain > greatest { (best, greatest) = (i, gain) }
    }

    if greatest > 0.0 { promising.push(best) }
  }

  promising
}
