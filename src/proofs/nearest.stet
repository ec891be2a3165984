// The algebra behind `shows_nearest` and `share_moved`.
part of nearest

// The change from `start` to `end`, with each criterion at its price, multiplied by both wholes.
spec fn priced(prices: [Integer], start: Weights, end: Weights) -> Int {
  start.whole.value() * weighed(prices, end) - end.whole.value() * weighed(prices, start)
}

// Positive if the priced change to `other` is less than the weight that's moved to reach `found`.
spec fn saving_at(
  prices: [Integer],
  full_price: Int,
  start: Weights,
  found: Weights,
  other: Weights,
) -> Int {
  full_price * moved(start, found) * other.whole.value()
    - found.whole.value() * priced(prices, start, other)
}

proof fn no_saving_is_no_nearer(
  prices: [Integer],
  full_price: Int,
  start: Weights,
  found: Weights,
  other: Weights,
) {
  require full_price > 0 and other.parts.size == start.parts.size
  require every price in prices { 0 <= price.value() <= full_price }
  require saving_at(prices, full_price, start, found, other) <= 0
  claim is_no_farther(start, found, other)

  prices_understate(prices, full_price, start, other, start.parts.size)
  cancel_price(
    full_price,
    priced(prices, start, other),
    moved(start, found),
    found.whole.value(),
    moved(start, other),
    other.whole.value(),
  )
}

proof fn prices_understate(
  prices: [Integer],
  full_price: Int,
  start: Weights,
  end: Weights,
  count: Int,
) {
  require count >= 0
  require every i in 0..count { 0 <= entry(prices, i) <= full_price }
  claim start.whole.value() * range_list(0, count).sum(i => entry(prices, i) * entry(end.parts, i))
      - end.whole.value() * range_list(0, count).sum(i => entry(prices, i) * entry(start.parts, i))
    <= full_price * range_list(0, count).sum(i => max(rise(start, end, i), 0))

  if count > 0 {
    prices_understate(prices, full_price, start, end, count - 1)
    prove entry(prices, count - 1) * rise(start, end, count - 1)
      <= full_price * max(rise(start, end, count - 1), 0)
  }
}

proof fn cancel_price(
  full_price: Int,
  change: Int,
  near: Int,
  near_whole: Int,
  far: Int,
  far_whole: Int,
) {
  require full_price > 0 and near_whole > 0
  require change <= full_price * far
  require full_price * near * far_whole <= near_whole * change
  claim near * far_whole <= far * near_whole
}

proof fn rises_match_falls(start: Weights, end: Weights, count: Int) {
  require count >= 0
  claim 2 * range_list(0, count).sum(i => max(rise(start, end, i), 0))
      - range_list(0, count).sum(i => max(rise(start, end, i), -rise(start, end, i)))
    == start.whole.value() * range_list(0, count).sum(i => entry(end.parts, i))
      - end.whole.value() * range_list(0, count).sum(i => entry(start.parts, i))

  if count > 0 { rises_match_falls(start, end, count - 1) }
}
