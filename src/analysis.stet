// Answers every question about a scorecard, once its preferences are known to be compatible.
import ./conflicts { Conflict, are_compatible, find_conflicts }
import ./corners { average, find_corners }
import ./scorecard { Scorecard }
import ./weights { Weights }

pub data Findings {
  corners: List<Weights>,
  current: Weights,  // The team's own, or else the average of the corners.
  leaders: List<Size>,
}

pub type Outcome = contradictory(List<Conflict>) | ranked(Findings)

pub fn analyze(card: Scorecard) -> Outcome {
  // Nothing is ranked unless some weights are acceptable, and otherwise a conflict is named.
  claim (result is :ranked(_)) == any weights: Weights { card.accepts(weights) }
  claim if result is :contradictory(conflicts) {
    conflicts.size > 0
      and every conflict in conflicts { not are_compatible(card.criteria.size, conflict) }
  }

  conflicts = find_conflicts(card)
  if not conflicts.is_empty() { return :contradictory(conflicts) }

  corners = find_corners(card)
  current = card.current else average(corners)
  :ranked(Findings { corners, current, leaders: card.leaders(current) })
}
