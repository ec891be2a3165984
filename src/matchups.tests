import ./helpers { Sketch, card_of }
import ./model { dot, minus }

fn acme_against_bolt(agreed: Str) -> Matchup {
  find_matchup(card_of("Acme, 1, 0, 5\nBolt, 3, 0, 4", agreed), 0, 1)
}

test "the agreement decides who always beats whom" {
  expect acme_against_bolt("") == :sometimes_behind
  expect acme_against_bolt("c >= 2 * a") == :ahead_or_level
  expect acme_against_bolt("c = 2 * a") == :always_level
  expect acme_against_bolt("c >= 2 * a + 1%") == :always_ahead
}

test "each matchup agrees with the totals at the model's corners" (sketch: Sketch) {
  corners = model.crossings(model.agreed_rows(sketch))
  if corners.is_empty() { return }
  card = sketch.card()
  scores = model.score_rows(sketch)
  for option in card.all_options() {
    for rival in card.all_options() {
      leads = corners.map(corner => dot(minus(scores[option], scores[rival]), corner))
      expect match find_matchup(card, option, rival) {
        :always_ahead => leads.all(lead => lead > 0)
        :ahead_or_level => leads.min() == 0 and leads.max() != 0
        :always_level => leads.all(lead => lead == 0)
        :sometimes_behind => leads.any(lead => lead < 0)
      }
    }
  }
}
