// Finds the preferences that contradict each other.
import ./scorecard { Preference, Scorecard, all_hold, rows_of }
import ./search { find_weights }
import ./weights { Weights }

pub type Conflict = List<Preference>

// Some weights on `size` criteria meet all of these preferences.
pub spec fn are_compatible(size: Int, preferences: [Preference]) -> Bool {
  any weights: Weights {
    weights.parts.size == size and all_hold(preferences, weights)
  }
}

fn can_all_hold(size: Size, preferences: [Preference]) -> Bool {
  claim result == are_compatible(size, preferences)

  find_weights(size, rows_of(preferences), []) is not none
}

// Drops each preference that the contradiction doesn't need.
fn narrow(size: Size, preferences: [Preference]) -> Conflict {
  proved require not are_compatible(size, preferences)
  claim not are_compatible(size, result)
  claim every preference in result { preferences.has(preference) }

  var needed = copy preferences
  for suspect in reverse preferences {
    others = needed.filter(preference => preference.line != suspect.line)
    if not can_all_hold(size, others) { needed = others }
  }

  needed
}

// Returns groups of preferences that can't all hold. No two groups share a preference, and the
// preferences that are in no group can all hold.
pub fn find_conflicts(card: Scorecard) -> List<Conflict> {
  require card.criteria.size > 0
  claim result.is_empty() == are_compatible(card.criteria.size, card.preferences)
  claim every conflict in result {
    not are_compatible(card.criteria.size, conflict)
      and every preference in conflict { card.preferences.has(preference) }
  }

  var conflicts = List<Conflict>(), rest = card.preferences
  while not can_all_hold(card.criteria.size, rest) {
    invariant if conflicts.is_empty() {
      rest == card.preferences
    } else {
      not are_compatible(card.criteria.size, card.preferences)
    }

    invariant every preference in rest { card.preferences.has(preference) }

    conflict = narrow(card.criteria.size, rest)
    rest.retain(preference => not conflict.has(preference))
    conflicts.push(conflict)
  }

  conflicts
}
