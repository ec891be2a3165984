import ./helpers { Sketch, Start, card_of, weights_of }
import ./model { distance, dot, minus }

fn shift_from(parts: [Int], options: Str, agreed: Str) -> Shift? {
  find_smallest_shift(card_of(options, agreed), weights_of(parts), 0)
}

test "the nearest threat needn't be the runner-up" {
  shift = shift_from([3, 1, 0], "Acme, 10, 10, 10\nBolt, 9, 11, 10\nCrux, 0, 20, 99", "")
    else panic("Acme can be overtaken")
  expect shift.rival == 2
  expect nearest.share_moved(weights_of([3, 1, 0]), shift.caught).as_share() == "5/99 (~5.05%)"
}

test "a rival that can only draw level doesn't dethrone the leader" {
  expect shift_from([1, 0, 0], "Acme, 1, 0, 0\nBolt, 0, 1, 0", "a >= b") is none
}

test "of the rivals that need equally small shifts, the first in the file is shown" {
  // Far needs more than the two that follow it, and Level can only tie.
  top = "Acme, 1, 0, 0\nFar, -9, 1, 0\nLevel, 1, 0, 0\n"
  equals = each(
    "Bolt, 0, 1, 0\nCrux, 0, 0, 1",
    "Crux, 0, 0, 1\nBolt, 0, 1, 0",
    "Bolt, 0, 1, 0\nDart, -4, 5, 0",
    "Dart, -4, 5, 0\nBolt, 0, 1, 0",
  )

  shift = shift_from([1, 0, 0], top + equals, "") else panic("Acme can be overtaken")
  expect shift.rival == 3
  expect nearest.share_moved(weights_of([1, 0, 0]), shift.caught).as_share() == "50%"
}

test "the smallest shift agrees with the model" (sketch: Sketch, start: Start) {
  agreed = model.agreed_rows(sketch)
  corners = model.crossings(agreed)
  if corners.is_empty() { return }
  card = sketch.card()
  scores = model.score_rows(sketch)
  for leader in card.leaders(weights_of(start.triple())) {
    threats = scores
      .map(rival => minus(rival, scores[leader]))
      .filter(lead => corners.any(corner => dot(lead, corner) > 0))
    found = find_smallest_shift(card, weights_of(start.triple()), leader)
    expect (found is none) == threats.is_empty()
    shift = found else continue

    (caught, ahead) = (model.triple_of(shift.caught), model.triple_of(shift.ahead))
    lead = minus(scores[shift.rival], scores[leader])
    expect model.is_acceptable(sketch, caught) and dot(lead, caught) >= 0
    expect model.is_acceptable(sketch, ahead) and dot(lead, ahead) > 0
    for threat in threats {
      for point in model.nearest_candidates(start.triple(), agreed + [threat]) {
        expect model.is_at_most(distance(start.triple(), caught), distance(start.triple(), point))
      }
    }
  }
}
