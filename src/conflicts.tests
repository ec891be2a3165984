import ./helpers { Sketch, card_of }
import ./model

fn named(agreed: Str) -> List<Text> {
  conflicts = find_conflicts(card_of("Acme, 1, 2, 3", agreed))
  conflicts.map(conflict => conflict.map(preference => preference.text).join("; "))
}

test "names the preferences that clash, and no others" {
  expect named("a >= 2 * b\nc >= 5%\nb >= 40%\nc <= a") == ["a >= 2 * b; b >= 40%"]
  expect named("a >= 101%") == ["a >= 101%"]
  expect named("a >= 2 * b\nb >= 2 * c\nc >= 2 * a") == ["a >= 2 * b; b >= 2 * c; c >= 2 * a"]
}

test "names separate contradictions in one run" {
  expect named("a >= 30%\nb >= 20%\na <= 20%\nb <= 10%")
    == ["a >= 30%; a <= 20%", "b >= 20%; b <= 10%"]
}

test "preferences that leave one weighting aren't contradictory" {
  expect named("a >= 1/3\nb >= 1/3\nc >= 1/3") == []
  expect named("a >= 1/3\nb >= 1/3\nc >= 0.33333333333333333333333334").size == 1
  expect named("a >= 2 * b\nb >= 2 * a") == []
}

// Whether the model finds weights for these preferences. The first is on line 2.
fn has_weights(sketch: Sketch, preferences: [Preference]) -> Bool {
  rows = model.agreed_rows(sketch)
  not model.crossings(preferences.map(preference => rows[preference.line - 2])).is_empty()
}

test "each conflict is real and needs all its lines, and the rest can hold" (sketch: Sketch) {
  card = sketch.card()
  conflicts = find_conflicts(card)
  for conflict in conflicts {
    expect not has_weights(sketch, conflict)
    for dropped in conflict {
      expect has_weights(sketch, conflict.filter(each => each != dropped))
    }
  }

  rest = card.preferences.filter(each => not conflicts.any(conflict => conflict.has(each)))
  expect has_weights(sketch, rest)
}

test "a repeated line is named in a later contradiction, if it's needed there" {
  expect named("a >= 60%\nb >= 60%\n60% <= a\na + b + c = 1") == ["a >= 60%; b >= 60%"]
  expect named("a >= 60%\nb >= 60%\n60% <= a\n2 * b >= 120%")
    == ["a >= 60%; b >= 60%", "60% <= a; 2 * b >= 120%"]
}
