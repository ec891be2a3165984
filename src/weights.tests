import ./helpers { row_of, weights_of }

test "parts become shares of one" {
  expect weights_of([2, 0, 6]).shares().map(share => share.as_share()) == ["25%", "0%", "75%"]
}

test "negative parts and empty ones aren't weights" {
  expect Weights.from_parts(row_of([2, -1])) is none
  expect Weights.from_parts(row_of([0, 0])) is none
  expect Weights.from_parts([]) is none
}

test "weighs rows and their combinations" {
  weights = weights_of([1, 3])
  expect weights.weigh(row_of([5, -2])) == integer(-1)
  expect weights.weigh(constant_row(2, integer(7))) == integer(28)
  expect add_multiple(row_of([1, 2]), integer(-2), row_of([3, -4])) == row_of([-5, 10])
}
