// Rounds weights to whole percents that still add up to 100.
import big { Integer }
import ./fraction { integer }
import ./weights { Weights, entry }

// What a weight loses by becoming its whole percent, where `exact.whole` is one percent. It's
// negative for a weight that was rounded up.
spec fn loss(exact: Weights, percents: [Integer], i: Int) -> Int {
  100 * entry(exact.parts, i) - entry(percents, i) * exact.whole.value()
}

// No weight has moved by as much as a percent, so one that was whole is as it was.
spec fn are_near(exact: Weights, percents: [Integer]) -> Bool {
  every i in 0..exact.parts.size {
    -exact.whole.value() < loss(exact, percents, i) < exact.whole.value()
  }
}

// Each weight that went up would have lost more than any that didn't, or as much and is earlier.
spec fn favor_largest_losses(exact: Weights, percents: [Integer]) -> Bool {
  every up in 0..exact.parts.size {
    every down in 0..exact.parts.size {
      if loss(exact, percents, up) < 0 and loss(exact, percents, down) >= 0 {
        spared = loss(exact, percents, up) + exact.whole.value()
        spared > loss(exact, percents, down)
          or (spared == loss(exact, percents, down) and up < down)
      }
    }
  }
}

pub spec fn is_rounding_of(rounded: Weights, exact: Weights) -> Bool {
  rounded.whole.value() == 100
    and rounded.parts.size == exact.parts.size
    and are_near(exact, rounded.parts)
    and favor_largest_losses(exact, rounded.parts)
}

// Returns the position of the first of the largest.
fn find_largest(numbers: [Integer]) -> Size {
  require numbers.size > 0
  claim result < numbers.size
  claim every i in 0..numbers.size { entry(numbers, i) <= entry(numbers, result) }
  claim every i in 0..result { entry(numbers, i) < entry(numbers, result) }

  var largest: Size = 0
  for at, number in numbers {
    if number.compare(numbers[largest]) > 0 { largest = at }
  }

  largest
}

// Rounds each weight down, and hands the percents that are left to those that lost the most.
pub fn to_whole_percents(exact: Weights) -> Weights {
  claim is_rounding_of(result, exact)

  var percents = List<Integer>(), losses = List<Integer>(), left_over = integer(100)
  for at, part in exact.parts {
    invariant percents.size == at and losses.size == at
    invariant every i in 0..at {
      entry(losses, i) == loss(exact, percents, i) and 0 <= entry(losses, i) < exact.whole.value()
    }

    invariant left_over.value() == 100 - sum_before(percents, at)

    division = part.mul_int(100).div_rem_floor(exact.whole) else panic("a whole is positive")
    left_over = left_over.sub(division.quotient)
    percents.push(division.quotient)
    losses.push(division.remainder)
  }

  proof losses_add_up(exact, percents, percents.size)
  while left_over.sign() > 0 {
    invariant percents.size == exact.parts.size and losses.size == percents.size
    invariant every i in 0..percents.size { entry(losses, i) == loss(exact, percents, i) }
    invariant left_over.value() == 100 - sum_before(percents, percents.size)
    invariant left_over.value() >= 0
    invariant are_near(exact, percents)
    invariant favor_largest_losses(exact, percents)

    at = find_largest(losses)

    // The losses add up to the percents that are left, so the largest is a real loss.
    proof losses_add_up(exact, percents, percents.size)
    prove entry(losses, at) > 0
    spec before = percents
    percents[at] = percents[at].add_int(1)
    losses[at] = losses[at].sub(exact.whole)
    left_over = left_over.sub_int(1)
    proof one_more(before, percents, at, percents.size)
  }

  Weights.from_parts(percents) else panic("whole percents that add up to 100 are weights")
}

spec fn sum_before(numbers: [Integer], count: Int) -> Int {
  range_list(0, count).sum(i => entry(numbers, i))
}

proof fn losses_add_up(exact: Weights, percents: [Integer], count: Int) {
  require count >= 0

  spec total =
    100 * sum_before(exact.parts, count) - sum_before(percents, count) * exact.whole.value()
  claim if every i in 0..count { loss(exact, percents, i) >= 0 } { total >= 0 }
  claim if every i in 0..count { loss(exact, percents, i) <= 0 } { total <= 0 }

  if count > 0 { losses_add_up(exact, percents, count - 1) }
}

proof fn one_more(before: [Integer], after: [Integer], at: Int, count: Int) {
  require at >= 0, count >= 0
  require every i in 0..count {
    entry(after, i) == entry(before, i) + if i == at { 1 } else { 0 }
  }

  claim sum_before(after, count) == sum_before(before, count) + if at < count { 1 } else { 0 }

  if count > 0 { one_more(before, after, at, count - 1) }
}
