// Finds weights that meet some conditions, or shows that there are none.
//
// The simplex method proposes each answer, and the checks here decide whether to believe it.
import big { Integer }
import ./fraction { integer }
import ./simplex { Constraint }
import ./weights { Row, Weights, add_multiple, constant_row, entry, weighed }

pub spec fn none_negative(rows: [Row], weights: Weights) -> Bool {
  every row in rows { weighed(row, weights) >= 0 }
}

pub spec fn all_positive(rows: [Row], weights: Weights) -> Bool {
  every row in rows { weighed(row, weights) > 0 }
}

// Looks for weights on `size` criteria that give no `weak` row a negative total, and every `strict`
// row a positive one. It returns those that make the lowest of the strict totals highest.
pub fn find_weights(size: Size, weak: [Row], strict: [Row]) -> Weights? {
  claim if result is some(found) {
    found.parts.size == size and none_negative(weak, found) and all_positive(strict, found)
  }

  claim if result is none {
    every weights: Weights {
      if weights.parts.size == size {
        not (none_negative(weak, weights) and all_positive(strict, weights))
      }
    }
  }

  // The solver's values are parts of any whole, so something has to keep them from all being zero.
  ones = constant_row(size, integer(1))
  positive: List<Row> = if strict.is_empty() { [ones] } else { copy strict }
  constraints = weak.map(row => Constraint { row, at_least: integer(0) })
    + positive.map(row => Constraint { row, at_least: integer(1) })

  match simplex.minimize(ones, constraints) {
    :optimal(best) => {
      found = Weights.from_parts(best.values) else panic("the solver's values aren't weights")
      if not meets(found, size, weak, positive) { panic("the solver's weights failed their check") }
      found
    }
    :infeasible(multipliers) => {
      if not refutes(multipliers, size, weak, positive) {
        panic("the solver's refutation failed its check")
      }

      none
    }
  }
}

pub fn meets(weights: Weights, size: Size, weak: [Row], strict: [Row]) -> Bool {
  claim result
    == (weights.parts.size == size
      and none_negative(weak, weights)
      and all_positive(strict, weights))

  if weights.parts.size != size { return false }
  for row in weak {
    if weights.weigh(row).compare(integer(0)) < 0 { return false }
  }

  for row in strict {
    if weights.weigh(row).compare(integer(0)) <= 0 { return false }
  }

  true
}

// Checks that multiples of the rows, with at least one strict row among them, add up to a row with
// no positive number. Weights that met the conditions would give that row a positive total.
fn refutes(multipliers: [Integer], size: Size, weak: [Row], strict: [Row]) -> Bool {
  require multipliers.size == weak.size + strict.size
  claim if result {
    every weights: Weights {
      if weights.parts.size == size {
        not (none_negative(weak, weights) and all_positive(strict, weights))
      }
    }
  }

  var sum = constant_row(size, integer(0)), has_strict = false
  for at, multiplier in multipliers {
    invariant every weights: Weights {
      if weights.parts.size == size
          and none_negative(weak, weights)
          and all_positive(strict, weights) {
        weighed(sum, weights) >= if has_strict { 1 } else { 0 }
      }
    }

    if multiplier.negative { return false }
    if multiplier.is_zero() { continue }
    if at < weak.size {
      sum = add_multiple(sum, multiplier, weak[at])
    } else {
      sum = add_multiple(sum, multiplier, strict[at - weak.size])
      has_strict = true
    }
  }

  has_strict and is_never_positive(sum)
}

fn is_never_positive(row: [Integer]) -> Bool {
  claim if result {
    every weights: Weights { weighed(row, weights) <= 0 }
  }

  for number in row {
    if number.sign() > 0 { return false }
  }

  prove every weights: Weights { weighed(row, weights) <= 0 } by {
    sum_le(range_list(0, weights.parts.size), i => entry(row, i) * entry(weights.parts, i), _ => 0)
  }

  true
}
