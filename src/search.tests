import ./helpers { Small, row_of, weights_of }

test "finds the weights with the widest margin" {
  found = find_weights(2, [], [row_of([3, -1]), row_of([-1, 1])]) else panic("there are some")
  expect found.shares() == weights_of([1, 2]).shares()
}

test "a single point is enough for weak rows, but not for a strict one" {
  rows = [row_of([2, -1]), row_of([-2, 1])]
  expect find_weights(2, rows, []).map(found => found.shares()) == weights_of([1, 2]).shares()
  expect find_weights(2, rows[..1], rows[1..]) is none
}

test "weights that are all zero don't count" {
  expect find_weights(2, [row_of([-1, 0]), row_of([0, -1])], []) is none
  expect find_weights(0, [], []) is none
}

test "the checks reject wrong evidence" {
  weak = [row_of([1, -1])]
  strict = [row_of([-1, 1])]
  expect refutes(row_of([1, 1]), 2, weak, strict)
  expect not refutes(row_of(each([0, 0], [2, 1], [0, 1], [-1, -1])), 2, weak, strict)
  expect not meets(weights_of(each([1, 1], [2, 1], [1, 2])), 2, weak, strict)
}

fn rows_of(rows: [[Small; 4]]) -> List<Row> { rows.map(row => row.map(number => integer(number))) }

test "the solver's evidence always passes" (weak: List<[Small; 4]>, strict: List<[Small; 4]>) {
  _ = find_weights(4, rows_of(weak), rows_of(strict))
}
