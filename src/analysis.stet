// Answers every question about a scorecard, once its preferences are known to be compatible.
import ./conflicts { Conflict, are_compatible, find_conflicts }
import ./corners { average, find_corners }
import ./scorecard { Scorecard }
import ./standings { Standing, find_standing, is_true_standing }
import ./weights { Weights }

pub data Findings {
  corners: List<Weights>,
  current: Weights,  // The team's own, or else the average of the corners.
  leaders: List<Size>,
  standings: List<Standing>,  // One for each option.
}

pub type Outcome = contradictory(List<Conflict>) | ranked(Findings)

spec fn are_true_standings(card: Scorecard, standings: [Standing]) -> Bool {
  standings.size == card.options.size
    and every option, standing in standings { is_true_standing(card, option, standing) }
}

fn all_standings(card: Scorecard) -> List<Standing> {
  claim are_true_standings(card, result)

  card.all_options().map(option => find_standing(card, option))
}

pub fn analyze(card: Scorecard) -> Outcome {
  // Nothing is ranked unless some weights are acceptable, and otherwise a conflict is named.
  claim (result is :ranked(_)) == any weights: Weights { card.accepts(weights) }
  claim if result is :contradictory(conflicts) {
    conflicts.size > 0
      and every conflict in conflicts { not are_compatible(card.criteria.size, conflict) }
  }

  claim if result is :ranked(findings) { are_true_standings(card, findings.standings) }

  conflicts = find_conflicts(card)
  if not conflicts.is_empty() { return :contradictory(conflicts) }

  corners = find_corners(card)
  current = card.current else average(corners)
  :ranked(Findings {
    corners,
    current,
    leaders: card.leaders(current),
    standings: all_standings(card),
  })
}
