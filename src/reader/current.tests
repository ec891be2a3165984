import ./samples { mistake_in }

test "names a mistake in the current weights" {
  top = "[scores]\nx, a, b\nAcme, 1, 2\n[current]\n"
  expect mistake_in(top + "a 1") == "5: expected a weight, such as \"a = 20%\""
  expect mistake_in(top + "c = 1") == "5: \"c\" isn't a criterion (a, b)"
  expect mistake_in(top + "a = 1") == "5: b has no current weight"
  expect mistake_in(top + "a = 1\na = 2") == "6: a already has a weight"
  expect mistake_in(top + "a = -1") == "5: a weight can't be negative"
  expect mistake_in(top + "a = 0\nb = 0") == "6: the current weights are all zero"
  expect mistake_in(top + "a = 60%\nb = 30%") == "6: the current weights add up to 90%, not 100%"
}
