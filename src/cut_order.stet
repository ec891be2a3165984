// Chooses the order in which the rows cut the region.
//
// The corners come out the same in any order, but the time doesn't. A ceiling on each criterion can
// make a hundred thousand corners, only for a few later rows to drop nearly all of them. So the
// rows that add the fewest corners and cut the deepest go first. This is only a rule of thumb.
import ./fraction { Fraction, integer }
import ./weights { Row }

// Equalities come first, each with its two halves together, since they take a dimension away. Next
// is any row with one positive number, such as "a >= 5%" or "a >= 2 * b", which adds no corner if
// it's the first to cut.
fn turn(row: Row, rows: [Row]) -> Int {
  opposite = row.map(number => number.neg())
  if (rows.find(row), rows.find(opposite)) is (some(at), some(other)) { return min(at, other) }
  if row.count(number => number.sign() > 0) <= 1 { rows.size } else { rows.size + 1 }
}

// How easily equal weights meet the row, on a scale that's alike for all rows.
fn slack(row: Row) -> Fraction {
  var total = integer(0), largest = integer(1)
  for number in row {
    total = total.add(number)
    if number.abs().compare(largest) > 0 { largest = number.abs() }
  }

  Fraction(total, largest)
}

pub fn tightest_first(rows: [Row]) -> List<Row> {
  claim is_permutation(result, rows)

  var sorted = copy rows
  sorted.sort_with((a, b) => slack(a).sub(slack(b)).sign() < 0)
  sorted.sort_by(row => turn(row, rows))
  sorted
}
