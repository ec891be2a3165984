// Chooses the weights that stand in for the current ones, when the team gave none.
import ./fraction { Fraction, integer }
import ./nearest { find_nearest }
import ./scorecard { Scorecard, rows_of }
import ./weights { Weights, add_multiple, constant_row, in_lowest_terms }

// An average of a few dozen corners can have hundreds of digits, which every total would inherit.
const largest_readable_whole = 10_000

fn average(corners: [Weights]) -> Weights {
  require corners.size > 0

  scales = fraction.in_proportion(corners.map(corner => Fraction(integer(1), corner.whole)))
  var sum = constant_row(corners[0].parts.size, integer(0))
  for at, corner in corners { sum = add_multiple(sum, scales[at], corner.parts) }
  in_lowest_terms(sum)
}

// Rounds each weight by itself, so equal weights stay equal.
fn readable(weights: Weights) -> Weights {
  claim result.parts.size == weights.parts.size

  if weights.whole.compare(integer(largest_readable_whole)) <= 0 { return weights }
  parts = weights.parts.map(part => {
    part.mul_int(largest_readable_whole).div_rounded(weights.whole, :half_even)
      else panic("a whole is positive")
  })

  // With enough criteria, every weight is too small to survive rounding.
  Weights.from_parts(parts) else weights
}

// Returns acceptable weights at or next to these, with the same options in first place.
fn simplified(card: Scorecard, exact: Weights) -> Weights {
  proved require card.accepts(exact)
  claim card.accepts(result)
  claim every option in 0..card.options.size {
    card.is_first(option, result) == card.is_first(option, exact)
  }

  near = find_nearest(readable(exact), rows_of(card.preferences))
  if card.leaders(near) == card.leaders(exact) { near } else { exact }
}

// Returns acceptable weights at or next to the average of the corners.
pub fn find_middle(card: Scorecard, corners: [Weights]) -> Weights {
  claim card.accepts(result)

  exact = average(corners)
  if not card.broken_by(exact).is_empty() { panic("the corners are another scorecard's") }
  simplified(card, exact)
}
