import ./helpers { row_of, weights_of }
import ./model

fn rounded(parts: [Int]) -> List<Int> {
  to_whole_percents(weights_of(parts)).parts.map(part => part.to_int() else panic("over 100%"))
}

test "the percents that are left go to the weights that lost the most" {
  expect rounded([1, 2]) == [33, 67]
  expect rounded([5, 8, 10]) == [22, 35, 43]
}

test "where two lost the same, the earlier goes first" {
  expect rounded([1, 1, 1]) == [34, 33, 33]
  expect rounded([1, 1, 4]) == [17, 17, 66]
  expect rounded([4, 1, 1]) == [67, 17, 16]
}

test "a whole percent stays, and a small weight may become nothing" {
  expect rounded([7]) == [100]
  expect rounded([0, 100, 125, 775]) == [0, 10, 13, 77]
  expect rounded([4, 996]) == [0, 100]
}

test "with more criteria than percents, the first hundred get one each" {
  expect rounded(List.filled(150, 1)) == List.filled(100, 1) + List.filled(50, 0)
}

test "the smallest difference between two losses decides" {
  huge = integer(10).pow(40)
  exact = Weights.from_parts([huge, huge, huge.add_int(1)]) else panic("these are weights")
  expect to_whole_percents(exact).parts == row_of([33, 33, 34])
}

test "rounds as the plain model does" (drawn: List<u8>) {
  parts = drawn.map(part => Int(part))
  if parts.sum() > 0 { expect rounded(parts) == model.whole_percents(parts) }
}
