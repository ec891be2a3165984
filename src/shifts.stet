// Finds the smallest shift of weights that dethrones a leader.
import ./nearest { find_nearest, is_closer, is_no_farther }
import ./scorecard { Scorecard, rows_of }
import ./weights { Weights }

// The rival catches up at `caught`. Totals are linear in the weights, so the rival is ahead at
// every later point on the way from there to `ahead`.
pub data Shift { rival: Size, caught: Weights, ahead: Weights }

spec fn dethrones(card: Scorecard, leader: Int, shift: Shift) -> Bool {
  shift.rival < card.options.size
    and card.accepts(shift.caught)
    and card.accepts(shift.ahead)
    and card.weighted_total(shift.rival, shift.caught) >= card.weighted_total(leader, shift.caught)
    and card.weighted_total(shift.rival, shift.ahead) > card.weighted_total(leader, shift.ahead)
}

spec fn catches_up(card: Scorecard, rival: Int, leader: Int, weights: Weights) -> Bool {
  card.accepts(weights)
    and card.weighted_total(rival, weights) >= card.weighted_total(leader, weights)
}

spec fn overtakes(card: Scorecard, rival: Int, leader: Int, weights: Weights) -> Bool {
  card.accepts(weights)
    and card.weighted_total(rival, weights) > card.weighted_total(leader, weights)
}

// Whether there's a shift, and it moves no more weight than getting to these weights does.
spec fn is_within(current: Weights, shift: Shift?, weights: Weights) -> Bool {
  shift is some(found) and is_no_farther(current, found.caught, weights)
}

// The shift is real, and the leader is first at all acceptable weights that are nearer. With no
// shift, the leader is first at all acceptable weights.
pub spec fn is_smallest_shift(
  card: Scorecard,
  current: Weights,
  leader: Int,
  shift: Shift?,
) -> Bool {
  (if shift is some(found) { dethrones(card, leader, found) }) and every weights: Weights {
    if card.accepts(weights) and not card.is_first(leader, weights) {
      is_within(current, shift, weights)
    }
  }
}

// Whether the rival can't overtake the leader at all, or can't catch up by a smaller shift.
spec fn is_covered(
  card: Scorecard,
  current: Weights,
  leader: Int,
  rival: Int,
  shift: Shift?,
) -> Bool {
  (every weights: Weights { not overtakes(card, rival, leader, weights) })
    or every weights: Weights {
      if catches_up(card, rival, leader, weights) { is_within(current, shift, weights) }
    }
}

// Whether the rival can't overtake the leader at all, or needs a larger shift than this one to
// catch up.
spec fn needs_more(
  card: Scorecard,
  current: Weights,
  leader: Int,
  rival: Int,
  shift: Shift,
) -> Bool {
  (every weights: Weights { not overtakes(card, rival, leader, weights) })
    or every weights: Weights {
      if catches_up(card, rival, leader, weights) {
        not is_no_farther(current, weights, shift.caught)
      }
    }
}

// No rival that's earlier in the file does it with an equally small shift.
pub spec fn shows_first_rival(
  card: Scorecard,
  current: Weights,
  leader: Int,
  shift: Shift?,
) -> Bool {
  if shift is some(found) {
    every earlier in 0..found.rival { needs_more(card, current, leader, earlier, found) }
  }
}

fn shift_toward(card: Scorecard, current: Weights, leader: Size, rival: Size) -> Shift? {
  require current.parts.size == card.criteria.size and rival < card.options.size
  claim if result is some(shift) { shift.rival == rival and dethrones(card, leader, shift) }
  claim is_covered(card, current, leader, rival, result)

  ahead = try card.find_ahead(rival, leader)
  var rows = rows_of(card.preferences)
  rows.push(card.lead(rival, leader))
  Shift { rival, caught: find_nearest(current, rows), ahead }
}

// Returns the first shift if they're the same size.
fn smaller(current: Weights, take first: Shift?, take second: Shift?) -> Shift? {
  claim result == old first or result == old second
  claim result == old first or every weights: Weights {
    if is_within(current, old first, weights) {
      result is some(found) and not is_no_farther(current, weights, found.caught)
    }
  }

  claim every weights: Weights {
    if is_within(current, old first, weights) or is_within(current, old second, weights) {
      is_within(current, result, weights)
    }
  }

  some(a) = first else return second
  some(b) = second else return first

  if is_closer(current, b.caught, a.caught) { second } else { first }
}

// Returns none if no acceptable weights put anyone ahead of the leader.
pub fn find_smallest_shift(card: Scorecard, current: Weights, leader: Size) -> Shift? {
  claim is_smallest_shift(card, current, leader, result)
  claim shows_first_rival(card, current, leader, result)

  var best: Shift? = none
  for rival in 0..card.options.size {
    invariant if best is some(found) { dethrones(card, leader, found) }
    invariant every done in 0..rival { is_covered(card, current, leader, done, best) }

    best = smaller(current, best, shift_toward(card, current, leader, rival))
  }

  best
}
