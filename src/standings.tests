import ./helpers { Sketch, card_of, weights_of }
import ./model { dot, minus }

fn compromise(score: Str) -> Standing {
  find_standing(card_of("Acme, 9, 0, 0\nBolt, 0, 9, 0\nCrux, {score}, {score}, 0", "c = 0"), 2)
}

test "an option may win only between the corners" {
  :wins(found) = compromise("4.5000000000000000000001") else panic("it should win")
  expect found.shares() == weights_of([1, 1, 0]).shares()
}

test "a tie at one weighting keeps an option in" {
  :ties(found) = compromise("4.5") else panic("it should tie")
  expect found.shares() == weights_of([1, 1, 0]).shares()
}

test "an option may be ruled out though no one rival always beats it" {
  expect compromise("4.4999999999999999999999") == :ruled_out([0, 1])
}

test "a lone option wins, and twins can only tie" {
  expect find_standing(card_of("Acme, 1, 2, 3"), 0) is :wins(_)
  expect find_standing(card_of("Acme, 1, 2, 3\nBolt, 1, 2, 3"), each(0, 1)) is :ties(_)
}

fn rounded(options: Str, agreed: Str, option: Size) -> Standing {
  card = card_of(options, "c = 0\n{agreed}")
  round_standing(card, option, find_standing(card, option))
}

fn wins_at(standing: Standing, parts: [Int]) -> Bool {
  standing is :wins(found) and found.shares() == weights_of(parts).shares()
}

fn ties_at(standing: Standing, parts: [Int]) -> Bool {
  standing is :ties(found) and found.shares() == weights_of(parts).shares()
}

const specialists = "Acme, 600, 0, 0\nBolt, 0, 300, 0"

test "a win is rounded only to weights that are acceptable" {
  expect wins_at(rounded(specialists, "a >= 12.5%", 1), [13, 87, 0])
  expect wins_at(rounded(specialists, "a >= 12.4%", 1), [124, 876, 0])
  expect wins_at(rounded(specialists, "b = 4 * a + 1%", 1), [198, 802, 0])
}

test "a win isn't rounded to a loss, or to a tie" {
  // At 33% and 67%, Bolt has 201.
  expect wins_at(rounded("{specialists}\nCrux, 202, 202, 0", "", 2), [33, 67, 0])
  expect wins_at(rounded("{specialists}\nCrux, {each("201, 201", "200.5, 200.5")}, 0", "", 2), [
    1, 2, 0,
  ])
}

test "a tie is rounded only if it's still an acceptable tie" {
  twins = "Acme, 1, 2, 0\nBolt, 1, 2, 0"
  thirds = Standing.ties(weights_of([1, 2, 0]))
  expect ties_at(round_standing(card_of(twins), 1, thirds), [33, 67, 0])
  expect round_standing(card_of(twins, "a >= 1/3"), 1, thirds) == thirds
  expect ties_at(rounded("{specialists}\nCrux, 200, 200, 0", "", 2), [1, 2, 0])
}

test "an option that's ruled out stays so" {
  expect rounded("{specialists}\nCrux, 199, 199, 0", "", 2) == :ruled_out([0, 1])
}

test "each standing agrees with the model" (sketch: Sketch) {
  if model.crossings(model.agreed_rows(sketch)).is_empty() { return }
  card = sketch.card()
  scores = model.score_rows(sketch)
  for option in card.all_options() {
    others = card.all_options().filter(other => other != option)
    leads = others.map(other => minus(scores[option], scores[other]))
    first_at = model.keeping_up(sketch, option, others)

    // If it's ahead of each rival at one of those corners, it's ahead of them all in the middle.
    can_win = leads.all(lead => first_at.any(point => dot(lead, point) > 0))
    match find_standing(card, option) {
      :wins(found) => {
        point = model.triple_of(found)
        expect model.is_acceptable(sketch, point) and leads.all(lead => dot(lead, point) > 0)
      }
      :ties(found) => {
        point = model.triple_of(found)
        expect model.is_acceptable(sketch, point) and leads.all(lead => dot(lead, point) >= 0)
        expect not can_win
      }
      :ruled_out(rivals) => {
        expect first_at.is_empty() and model.keeping_up(sketch, option, rivals).is_empty()
        for dropped in rivals {
          expect model.keeping_up(sketch, option, rivals.filter(each => each != dropped)).size > 0
        }
      }
    }
  }
}
