// Weightings, and the rows of numbers that they weigh.
//
// A row has one number for each criterion. It may be an option's scores, or a condition such as
// "quality - 2 * speed", which a weighting meets if the row's total isn't negative.
import big { Integer }
import ./fraction { Fraction, divide_exactly, gcd, integer }

pub type Row = List<Integer>

// A criterion's weight is its part divided by the whole.
pub type Weights { pub readonly parts: List<Integer>, pub readonly whole: Integer }
  // No weight is negative, and they add up to exactly one.
  claim every part in @parts { part.value() >= 0 }
  claim @whole.value() > 0
  claim @whole.value() == range_list(0, @parts.size).sum(i => entry(@parts, i))

pub Weights is Equal

pub spec fn entry(row: [Integer], i: Int) -> Int {
  if 0 <= i < row.size { row[i].value() } else { 0 }
}

// The row's weighted total, multiplied by the whole so that it's an integer.
pub spec fn weighed(row: [Integer], weights: Weights) -> Int {
  range_list(0, weights.parts.size).sum(i => entry(row, i) * entry(weights.parts, i))
}

// Returns weights in these proportions, or none if a part is negative or they're all zero.
pub fn Weights.from_parts(parts: [Integer]) -> Weights? {
  claim if result is some(weights) { weights.parts == parts }

  var whole = integer(0)
  for at, part in parts {
    invariant every earlier in parts[..at] { earlier.value() >= 0 }
    invariant whole.value() == range_list(0, at).sum(i => entry(parts, i))

    if part.negative { return none }
    whole = whole.add(part)
  }

  if whole.is_zero() { return none }
  Weights { parts, whole }
}

pub spec fn is_divided(parts: [Integer], divisor: Int, weights: Weights) -> Bool {
  divisor > 0 and every i in 0..parts.size { divisor * entry(weights.parts, i) == entry(parts, i) }
}

// For parts that are known to be weights, such as a blend of other weights.
pub fn in_lowest_terms(parts: [Integer]) -> Weights {
  claim result.parts.size == parts.size
  claim any divisor: Integer { is_divided(parts, divisor.value(), result) }

  var common = integer(0)
  for part in parts { common = gcd(common, part) }
  weights = Weights.from_parts(parts.map(part => divide_exactly(part, common)))
    else panic("a blend of weights isn't weights")

  // This names the divisor that the claim asks for.
  prove is_divided(parts, common.value(), weights)
  weights
}

// Returns the smallest numbers that have the same proportions and signs.
pub fn reduced(row: [Integer]) -> Row {
  claim every weights: Weights {
    (weighed(result, weights) >= 0) == (weighed(row, weights) >= 0)
  }

  var common = integer(0)
  for number in row { common = gcd(common, number) }
  smaller = row.map(number => divide_exactly(number, common))
  prove every weights: Weights {
    weighed(row, weights) == common.value() * weighed(smaller, weights)
  } by {
    totals_add_up(row, [], common.value(), smaller, weights.parts, weights.parts.size)
  }

  smaller
}

pub fn is_never_negative(row: [Integer]) -> Bool {
  claim if result {
    every weights: Weights { weighed(row, weights) >= 0 }
  }

  row.all(number => not number.negative)
}

pub fn Weights.shares(self) -> List<Fraction> {
  claim result.size == @parts.size
  claim every at, share in result { share.is_ratio(entry(@parts, at), @whole.value()) }

  @parts.map(part => Fraction(part, @whole))
}

pub fn Weights.weigh(self, row: [Integer]) -> Integer {
  require row.size == @parts.size
  claim result.value() == weighed(row, self)

  var total = integer(0)
  for at, part in @parts {
    invariant total.value() == range_list(0, at).sum(i => entry(row, i) * entry(@parts, i))

    total = total.add(row[at].mul(part))
  }

  total
}

// Returns a row that has the same number for every criterion.
pub fn constant_row(size: Size, number: Integer) -> Row {
  claim result.size == size and every i in 0..size { entry(result, i) == number.value() }
  claim every weights: Weights {
    if weights.parts.size == size {
      weighed(result, weights) == number.value() * weights.whole.value()
    }
  }

  row = List.filled(size, number)
  prove every weights: Weights {
    if weights.parts.size == size {
      weighed(row, weights) == number.value() * weights.whole.value()
    }
  } by {
    sum_scaled(
      range_list(0, size),
      number.value(),
      i => entry(weights.parts, i),
      i => entry(row, i) * entry(weights.parts, i),
    )
  }

  row
}

// Returns `base + factor * row`.
pub fn add_multiple(base: [Integer], factor: Integer, row: [Integer]) -> Row {
  require base.size == row.size
  claim result.size == base.size
  claim every i in 0..base.size {
    entry(result, i) == entry(base, i) + factor.value() * entry(row, i)
  }

  claim every weights: Weights {
    weighed(result, weights) == weighed(base, weights) + factor.value() * weighed(row, weights)
  }

  var sum = Row()
  for at, number in base {
    invariant sum.size == at
    invariant every i in 0..at {
      entry(sum, i) == entry(base, i) + factor.value() * entry(row, i)
    }

    sum.push(number.add(factor.mul(row[at])))
  }

  prove every weights: Weights {
    weighed(sum, weights) == weighed(base, weights) + factor.value() * weighed(row, weights)
  } by {
    totals_add_up(sum, base, factor.value(), row, weights.parts, weights.parts.size)
  }

  sum
}

proof fn totals_add_up(
  sum: [Integer],
  base: [Integer],
  factor: Int,
  row: [Integer],
  parts: [Integer],
  count: Int,
) {
  require count >= 0
  require every i in 0..count { entry(sum, i) == entry(base, i) + factor * entry(row, i) }
  claim range_list(0, count).sum(i => entry(sum, i) * entry(parts, i))
    == range_list(0, count).sum(i => entry(base, i) * entry(parts, i))
      + factor * range_list(0, count).sum(i => entry(row, i) * entry(parts, i))

  if count > 0 { totals_add_up(sum, base, factor, row, parts, count - 1) }
}
