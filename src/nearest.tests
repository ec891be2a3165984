import ./helpers { Sketch, Start, row_of, weights_of }
import ./model { distance }

test "going from 50/50 to 60/40 moves 10%" {
  expect share_moved(weights_of([1, 1]), weights_of([6, 4])).as_share() == "10%"
}

test "takes weight from where it helps most" {
  found = find_nearest(weights_of([1, 1, 2]), [row_of([1, 0, -1])])
  expect found.shares() == weights_of([3, 2, 3]).shares()
}

test "the check rejects weights that aren't nearest, and prices that are out of range" {
  (start, rows) = (weights_of([1, 3]), [row_of([1, -1])])
  expect shows_nearest(row_of([1, 0]), integer(1), start, weights_of([1, 1]), rows)
  prices = row_of(each([1, 0], [2, 0], [1, -1]))
  expect not shows_nearest(prices, integer(1), start, weights_of([3, 1]), rows)
}

test "none of the model's candidates is nearer" (sketch: Sketch, start: Start) {
  candidates = model.nearest_candidates(start.triple(), model.agreed_rows(sketch))
  if candidates.is_empty() { return }
  rows = model.agreed_rows(sketch).map(row => row_of(row))
  found = find_nearest(weights_of(start.triple()), rows)
  expect model.is_acceptable(sketch, model.triple_of(found))

  shift = distance(start.triple(), model.triple_of(found))
  expect candidates.all(point => model.is_at_most(shift, distance(start.triple(), point)))
  expect share_moved(weights_of(start.triple()), found)
    == Fraction(integer(shift.0), integer(shift.1))
}
