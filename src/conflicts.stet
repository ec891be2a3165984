// Finds the preferences that contradict each other.
import ./repeats { without_repeats }
import ./scorecard { Preference, Scorecard, all_hold, rows_of }
import ./search { find_weights, none_negative }
import ./weights { Weights }

pub type Conflict = List<Preference>

// Some weights on `size` criteria meet all of these preferences.
pub spec fn are_compatible(size: Int, preferences: [Preference]) -> Bool {
  any weights: Weights {
    weights.parts.size == size and all_hold(preferences, weights)
  }
}

spec fn can_hold_without(size: Int, preferences: [Preference], line: Int) -> Bool {
  any weights: Weights {
    weights.parts.size == size and every preference in preferences {
      preference.line == line or none_negative(preference.rows, weights)
    }
  }
}

// The conflict can't hold, but it could without any one of its lines.
spec fn is_minimal_conflict(size: Int, conflict: [Preference]) -> Bool {
  not are_compatible(size, conflict)
    and every preference in conflict { can_hold_without(size, conflict, preference.line) }
}

spec fn is_named(conflicts: [Conflict], preference: Preference) -> Bool {
  any conflict in conflicts { conflict.has(preference) }
}

// Each conflict is made of the scorecard's own lines and needs them all, no line is in two
// conflicts, and the lines that are in none can all hold.
pub spec fn are_true_conflicts(card: Scorecard, conflicts: [Conflict]) -> Bool {
  every at, conflict in conflicts {
    is_minimal_conflict(card.criteria.size, conflict) and every preference in conflict {
      card.preferences.has(preference) and not is_named(conflicts[..at], preference)
    }
  }
    and are_compatible(
      card.criteria.size,
      card.preferences.filter(preference => not is_named(conflicts, preference)),
    )
}

fn can_all_hold(size: Size, preferences: [Preference]) -> Bool {
  claim result == are_compatible(size, preferences)

  find_weights(size, rows_of(preferences), []) is not none
}

// Drops each preference that the contradiction doesn't need.
fn narrow(size: Size, preferences: [Preference]) -> Conflict {
  proved require not are_compatible(size, preferences)
  claim is_minimal_conflict(size, result)
  claim every preference in result { preferences.has(preference) }

  var needed = copy preferences
  for at, suspect in reverse preferences {
    invariant every preference in needed { preferences.has(preference) }
    invariant every tried in preferences[at..] {
      if needed.has(tried) { can_hold_without(size, needed, tried.line) }
    }

    others = needed.filter(preference => preference.line != suspect.line)
    if not can_all_hold(size, others) { needed = others }
  }

  needed
}

// Returns groups of preferences that can't all hold.
pub fn find_conflicts(card: Scorecard) -> List<Conflict> {
  require card.criteria.size > 0
  claim result.is_empty() == are_compatible(card.criteria.size, card.preferences)
  claim are_true_conflicts(card, result)

  var conflicts = List<Conflict>(), rest = card.preferences
  while not can_all_hold(card.criteria.size, rest) {
    invariant every preference in rest {
      card.preferences.has(preference) and not is_named(conflicts, preference)
    }

    invariant every preference in card.preferences {
      rest.has(preference) or is_named(conflicts, preference)
    }

    invariant every at, conflict in conflicts {
      is_minimal_conflict(card.criteria.size, conflict) and every preference in conflict {
        card.preferences.has(preference) and not is_named(conflicts[..at], preference)
      }
    }

    // Later lines are dropped first, so a repeat would never be needed. It stays in `rest`.
    conflict = narrow(card.criteria.size, without_repeats(rest))
    rest.retain(preference => not conflict.has(preference))
    conflicts.push(conflict)
  }

  conflicts
}
