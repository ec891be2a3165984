// Decides who always beats whom.
import ./scorecard { Scorecard }
import ./weights { Weights }

// How an option does against one rival, over all the acceptable weights.
pub type Matchup =
  | always_ahead
  | ahead_or_level  // Each of those happens.
  | always_level
  | sometimes_behind

spec fn can_be_ahead(card: Scorecard, option: Int, rival: Int) -> Bool {
  any weights: Weights {
    card.accepts(weights)
      and card.weighted_total(option, weights) > card.weighted_total(rival, weights)
  }
}

spec fn is_always_ahead(card: Scorecard, option: Int, rival: Int) -> Bool {
  every weights: Weights {
    if card.accepts(weights) {
      card.weighted_total(option, weights) > card.weighted_total(rival, weights)
    }
  }
}

pub spec fn is_true_matchup(card: Scorecard, option: Int, rival: Int, matchup: Matchup) -> Bool {
  (matchup is :always_ahead) == is_always_ahead(card, option, rival)
    and (matchup is :sometimes_behind) == can_be_ahead(card, rival, option)
    and (if matchup is :always_level { not can_be_ahead(card, option, rival) })
    and (if matchup is :ahead_or_level { can_be_ahead(card, option, rival) })
}

// A matchup depends on which weights are acceptable, and not on how that was said.
pub proof fn same_matchup(
  card: Scorecard,
  other: Scorecard,
  option: Int,
  rival: Int,
  matchup: Matchup,
) {
  require card.options == other.options
  require every weights: Weights { card.accepts(weights) == other.accepts(weights) }
  require is_true_matchup(card, option, rival, matchup)
  claim is_true_matchup(other, option, rival, matchup)
}

pub fn find_matchup(card: Scorecard, option: Size, rival: Size) -> Matchup {
  claim is_true_matchup(card, option, rival, result)

  // This settles most pairs, so it's asked first.
  if card.find_ahead(rival, option) is not none { return :sometimes_behind }
  if card.find_keeping_up(rival, [option]) is none { return :always_ahead }
  if card.find_ahead(option, rival) is not none { :ahead_or_level } else { :always_level }
}
