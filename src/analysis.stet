// Answers every question about a scorecard, once its preferences are known to be compatible.
import ./conflicts { Conflict, are_true_conflicts, find_conflicts }
import ./corners { are_true_corners, find_corners, hide_nothing }
import ./matchups { Matchup, find_matchup, is_true_matchup, same_matchup }
import ./middle { find_middle }
import ./repeats { without_repeats }
import ./scorecard { Scorecard }
import ./shifts { Shift, find_smallest_shift, is_smallest_shift, shows_first_rival }
import ./standings { Standing, find_standing, is_true_standing, round_standing }
import ./weights { Weights }

// An option that's first at the current weights. It has no shift if nobody can overtake it.
pub data Leader { option: Size, shift: Shift? }

pub data Findings {
  corners: List<Weights>,
  current: Weights,  // The team's own, or else the middle of the acceptable ones.
  leaders: List<Leader>,
  standings: List<Standing>,      // One for each option.
  matchups: List<List<Matchup>>,  // By option, and then by rival.
}

pub type Outcome = contradictory(List<Conflict>) | ranked(Findings)

spec fn are_true_standings(card: Scorecard, standings: [Standing]) -> Bool {
  standings.size == card.options.size
    and every option, standing in standings { is_true_standing(card, option, standing) }
}

fn all_standings(card: Scorecard, should_round: Bool) -> List<Standing> {
  claim are_true_standings(card, result)

  card.all_options().map(option => {
    exact = find_standing(card, option)
    if should_round { round_standing(card, option, exact) } else { exact }
  })
}

spec fn are_true_matchups(card: Scorecard, matchups: [List<Matchup>]) -> Bool {
  matchups.size == card.options.size and every option, row in matchups {
    row.size == card.options.size
      and every rival, matchup in row { is_true_matchup(card, option, rival, matchup) }
  }
}

fn all_matchups(card: Scorecard) -> List<List<Matchup>> {
  claim are_true_matchups(card, result)

  // A matchup has only one right answer, so leaving out the repeats can't change it.
  lean = Scorecard { ..card, preferences: without_repeats(card.preferences) }
  options = card.all_options()
  matchups = options.map(option => options.map(rival => find_matchup(lean, option, rival)))
  prove every option, row in matchups {
    every rival, matchup in row { is_true_matchup(card, option, rival, matchup) }
  } by {
    same_matchup(lean, card, option, rival, matchup)
  }

  matchups
}

spec fn are_true_leaders(card: Scorecard, current: Weights, leaders: [Leader]) -> Bool {
  every leader in leaders {
    leader.option < card.options.size
      and card.is_first(leader.option, current)
      and is_smallest_shift(card, current, leader.option, leader.shift)
      and shows_first_rival(card, current, leader.option, leader.shift)
  }
    and every option in 0..card.options.size {
      if card.is_first(option, current) {
        any leader in leaders { leader.option == option }
      }
    }
}

fn all_leaders(card: Scorecard, current: Weights) -> List<Leader> {
  claim are_true_leaders(card, current, result)

  card.leaders(current)
    .map(option => Leader { option, shift: find_smallest_shift(card, current, option) })
}

// With `should_round`, the possible winners' weights are whole percents wherever they can be.
pub fn analyze(card: Scorecard, should_round: Bool = false) -> Outcome {
  // Nothing is ranked unless some weights are acceptable, and otherwise a conflict is named.
  claim (result is :ranked(_)) == any weights: Weights { card.accepts(weights) }
  claim if result is :contradictory(conflicts) {
    conflicts.size > 0 and are_true_conflicts(card, conflicts)
  }

  claim if result is :ranked(findings) {
    are_true_corners(card, findings.corners) and hide_nothing(card, findings.corners)
  }

  claim if result is :ranked(findings) { are_true_standings(card, findings.standings) }
  claim if result is :ranked(findings) { are_true_matchups(card, findings.matchups) }
  claim if result is :ranked(findings) {
    are_true_leaders(card, findings.current, findings.leaders)
  }

  claim if result is :ranked(findings) and card.current is some(given) { findings.current == given }
  claim if result is :ranked(findings) and card.current is none { card.accepts(findings.current) }

  conflicts = find_conflicts(card)
  if not conflicts.is_empty() { return :contradictory(conflicts) }

  corners = find_corners(card)
  current = card.current else find_middle(card, corners)
  :ranked(Findings {
    corners,
    current,
    leaders: all_leaders(card, current),
    standings: all_standings(card, should_round),
    matchups: all_matchups(card),
  })
}
