// Leaves out the preferences that say nothing new, to save time.
//
// The searches for corners, matchups and contradictions do without them, since their answers are
// the same either way. Those for winners and shifts keep every line, because a repeat can decide
// which of several equally good answers the solver finds.
import ./scorecard { Preference, all_hold }
import ./search { none_negative }
import ./weights { Row, Weights, is_never_negative, reduced, weighed }

// Leaves out each preference whose rows are all met by every weighting, or are in the same
// proportions as rows of earlier ones.
pub fn without_repeats(preferences: [Preference]) -> List<Preference> {
  claim every preference in result { preferences.has(preference) }
  claim every weights: Weights { all_hold(result, weights) == all_hold(preferences, weights) }

  var kept = List<Preference>(), seen = Set<Row>()
  for preference in preferences {
    var is_new = false
    for done, row in preference.rows {
      // Every row that's been seen follows from the preferences that are kept.
      invariant every weights: Weights {
        if all_hold(kept, weights) and (not is_new or none_negative(preference.rows, weights)) {
          none_negative(preference.rows[..done], weights)
            and every other in seen { weighed(other, weights) >= 0 }
        }
      }

      if not is_never_negative(row) and seen.add(reduced(row)) { is_new = true }
    }

    if is_new { kept.push(preference) }
  }

  kept
}
