// Finds the weights that meet some conditions with the least weight moved.
part proofs/nearest

import big { Integer }
import ./fraction { Fraction, integer }
import ./search { find_weights, meets, none_negative }
import ./simplex { Constraint }
import ./weights { Row, Weights, add_multiple, constant_row, entry, weighed }

// How much one criterion's weight rises, multiplied by both wholes.
pub spec fn rise(start: Weights, end: Weights, i: Int) -> Int {
  entry(end.parts, i) * start.whole.value() - entry(start.parts, i) * end.whole.value()
}

// The weight that changes hands, multiplied by both wholes.
pub spec fn moved(start: Weights, end: Weights) -> Int {
  range_list(0, start.parts.size).sum(i => max(rise(start, end, i), 0))
}

// Getting to `near` moves no more weight than getting to `far`.
pub spec fn is_no_farther(start: Weights, near: Weights, far: Weights) -> Bool {
  moved(start, near) * far.whole.value() <= moved(start, far) * near.whole.value()
}

fn count_moved(start: Weights, end: Weights) -> Integer {
  require start.parts.size == end.parts.size
  claim result.value() == moved(start, end)

  var total = integer(0)
  for at, part in start.parts {
    invariant total.value() == range_list(0, at).sum(i => max(rise(start, end, i), 0))

    change = end.parts[at].mul(start.whole).sub(part.mul(end.whole))
    if not change.negative { total = total.add(change) }
  }

  total
}

pub fn share_moved(start: Weights, end: Weights) -> Fraction {
  claim result.is_ratio(moved(start, end), start.whole.value() * end.whole.value())

  // What some criteria gain the others lose, so it's half of all the changes, up or down.
  claim result.is_ratio(
    range_list(0, start.parts.size).sum(i => max(rise(start, end, i), -rise(start, end, i))),
    2 * start.whole.value() * end.whole.value(),
  )

  proof rises_match_falls(start, end, start.parts.size)
  Fraction(count_moved(start, end), start.whole.mul(end.whole))
}

pub fn is_closer(start: Weights, near: Weights, far: Weights) -> Bool {
  claim result == not is_no_farther(start, far, near)

  count_moved(start, near).mul(far.whole).compare(count_moved(start, far).mul(near.whole)) < 0
}

// The variables are the new parts, out of the same whole as `start`, and then how much each rises.
// The constraints on the rises come first.
fn nearest_problem(start: Weights, rows: [Row]) -> List<Constraint> {
  size = start.parts.size
  zeros = constant_row(size, integer(0))
  var constraints = List<Constraint>()
  for at, part in start.parts {
    var row = zeros + zeros
    row[at] = integer(-1)
    row[size + at] = integer(1)
    constraints.push(Constraint { row, at_least: part.neg() })
  }

  for sign in [1, -1] {
    row = constant_row(size, integer(sign)) + zeros
    constraints.push(Constraint { row, at_least: start.whole.mul_int(sign) })
  }

  constraints + rows.map(row => Constraint { row: row + zeros, at_least: integer(0) })
}

// Returns the nearest weights that give no row a negative total. There have to be some.
pub fn find_nearest(start: Weights, rows: [Row]) -> Weights {
  proved require any weights: Weights {
    weights.parts.size == start.parts.size and none_negative(rows, weights)
  }

  claim result.parts.size == start.parts.size and none_negative(rows, result)
  claim is_nearest(start, result, rows)

  size = start.parts.size
  costs = constant_row(size, integer(0)) + constant_row(size, integer(1))
  :optimal(best) = simplex.minimize(costs, nearest_problem(start, rows))
    else panic("the solver missed the weights that meet these rows")
  found = Weights.from_parts(best.values[..size]) else panic("the solver's values aren't weights")
  if not meets(found, size, rows, [])
      or not shows_nearest(best.prices[..size], best.denominator, start, found, rows) {
    panic("the solver's nearest weights failed their check")
  }

  found
}

pub spec fn is_nearest(start: Weights, found: Weights, rows: [Row]) -> Bool {
  every weights: Weights {
    if weights.parts.size == start.parts.size and none_negative(rows, weights) {
      is_no_farther(start, found, weights)
    }
  }
}

// Counting each criterion's change at a price from 0 to `full_price` can only understate the weight
// that's moved, and that count is a row's total. So it's enough that no weights make even the count
// smaller than the move to `found`.
fn shows_nearest(
  prices: [Integer],
  full_price: Integer,
  start: Weights,
  found: Weights,
  rows: [Row],
) -> Bool {
  claim if result { is_nearest(start, found, rows) }

  if full_price.compare(integer(0)) <= 0 { return false }
  for price in prices {
    if price.negative or price.compare(full_price) > 0 { return false }
  }

  size = start.parts.size
  allowance = found.whole.mul(start.weigh(prices)).add(full_price.mul(count_moved(start, found)))
  saving = add_multiple(constant_row(size, allowance), found.whole.mul(start.whole).neg(), prices)
  spec saved = saving
  if find_weights(size, rows, [saving]) is not none { return false }

  prove every weights: Weights {
    if weights.parts.size == size and none_negative(rows, weights) {
      is_no_farther(start, found, weights)
    }
  } by {
    prove weighed(saved, weights) == saving_at(prices, full_price.value(), start, found, weights)
    no_saving_is_no_nearer(prices, full_price.value(), start, found, weights)
  }

  true
}
