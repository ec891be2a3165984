// Decides whether an option can win.
import ./percents { to_whole_percents }
import ./scorecard { Scorecard, can_keep_up, rows_of }
import ./search { all_positive, find_weights }
import ./weights { Row, Weights }

pub type Standing =
  | wins(Weights)  // These put it first alone. Until they're rounded, they give its widest lead.
  | ties(Weights)  // These give it a share of first place, which is the best that it can do.
  | ruled_out(rivals: List<Size>)  // At least one of these is always ahead of it.

spec fn is_first_alone(card: Scorecard, option: Int, weights: Weights) -> Bool {
  every rival in 0..card.options.size {
    rival == option or card.weighted_total(option, weights) > card.weighted_total(rival, weights)
  }
}

// Whether the standing tells the truth about the option.
pub spec fn is_true_standing(card: Scorecard, option: Int, standing: Standing) -> Bool {
  match standing {
    :wins(found) => card.accepts(found) and is_first_alone(card, option, found)
    :ties(found) => card.accepts(found)
      and card.is_first(option, found)
      and every weights: Weights {
        if card.accepts(weights) { not is_first_alone(card, option, weights) }
      }
    :ruled_out(rivals) => not can_keep_up(card, option, rivals) and every weights: Weights {
      if card.accepts(weights) { not card.is_first(option, weights) }
    }
  }
}

fn find_outright_win(card: Scorecard, option: Size) -> Weights? {
  claim if result is some(found) { card.accepts(found) and is_first_alone(card, option, found) }
  claim if result is none {
    every weights: Weights {
      if card.accepts(weights) { not is_first_alone(card, option, weights) }
    }
  }

  var leads = List<Row>()
  for rival in 0..card.options.size {
    invariant every weights: Weights {
      all_positive(leads, weights) == every done in 0..rival {
        done == option or card.weighted_total(option, weights) > card.weighted_total(done, weights)
      }
    }

    if rival != option { leads.push(card.lead(option, rival)) }
  }

  find_weights(card.criteria.size, rows_of(card.preferences), leads)
}

// Drops each rival that isn't needed to keep the option from first place.
fn fewest_rivals(card: Scorecard, option: Size, rivals: [Size]) -> List<Size> {
  proved require not can_keep_up(card, option, rivals)
  claim not can_keep_up(card, option, result)

  var needed = rivals.sorted()
  for suspect in rivals {
    others = needed.filter(rival => rival != suspect)
    if card.find_keeping_up(option, others) is none { needed = others }
  }

  needed
}

// Rivals are brought in one at a time, as each is found in first place. A few are usually enough to
// rule an option out, however many there are.
pub fn find_standing(card: Scorecard, option: Size) -> Standing {
  claim is_true_standing(card, option, result)

  var rivals = List<Size>()
  loop {
    invariant every rival in rivals { rival < card.options.size }

    found = card.find_keeping_up(option, rivals)
      else return :ruled_out(fewest_rivals(card, option, rivals))
    leaders = card.leaders(found)
    if leaders.has(option) {
      return if find_outright_win(card, option) is some(widest) {
        :wins(widest)
      } else {
        :ties(found)
      }
    }

    rivals.push(leaders[0])
  }
}

// Returns the options that come first under these weights, or nobody if they aren't acceptable.
fn acceptable_leaders(card: Scorecard, weights: Weights) -> List<Size> {
  if card.broken_by(weights).is_empty() { card.leaders(weights) } else { [] }
}

// Rounds a possible winner's weights to whole percents. They stay exact if the rounded ones would
// break the agreement, or cost the option its win or its tie.
pub fn round_standing(card: Scorecard, option: Size, standing: Standing) -> Standing {
  require option < card.options.size
  claim if is_true_standing(card, option, standing) { is_true_standing(card, option, result) }
  claim match standing {
    :wins(exact) => {
      near = to_whole_percents(exact)
      still_wins = card.accepts(near) and is_first_alone(card, option, near)
      result is :wins(shown) and shown == if still_wins { near } else { exact }
    }
    :ties(exact) => {
      near = to_whole_percents(exact)
      still_ties = card.accepts(near) and card.is_first(option, near)
      result is :ties(shown) and shown == if still_ties { near } else { exact }
    }
    :ruled_out(_) => result == standing
  }

  match standing {
    :wins(exact) => {
      near = to_whole_percents(exact)
      leaders = acceptable_leaders(card, near)
      still_wins = leaders.has(option) and leaders.all(leader => leader == option)
      :wins(if still_wins { near } else { exact })
    }
    :ties(exact) => {
      near = to_whole_percents(exact)
      :ties(if acceptable_leaders(card, near).has(option) { near } else { exact })
    }
    :ruled_out(_) => standing
  }
}
