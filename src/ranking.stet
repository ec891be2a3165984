// Ranks the options under one weighting.
import ./scorecard { Scorecard }
import ./weights { Weights }

// Options with the same total share a place.
pub data Rank { place: Int, option: Size }

// Returns every option once, with the highest total first.
fn by_total(card: Scorecard, weights: Weights) -> List<Size> {
  claim is_permutation(result, card.all_options())
  claim every at, option in result {
    every later in result[at..] {
      card.weighted_total(option, weights) >= card.weighted_total(later, weights)
    }
  }

  totals = card.options.map(option => weights.weigh(option.scores))
  var order = card.all_options()
  order.sort_with((a, b) => totals[a].compare(totals[b]) > 0)
  order
}

spec fn count_ahead(card: Scorecard, weights: Weights, options: [Size], option: Int) -> Int {
  options.count(rival => card.weighted_total(rival, weights) > card.weighted_total(option, weights))
}

pub fn rank(card: Scorecard, weights: Weights) -> List<Rank> {
  claim is_permutation(result.map(each => each.option), card.all_options())
  claim every at in 1..result.size { result[at - 1].place <= result[at].place }
  claim every each in result {
    each.place == 1 + count_ahead(card, weights, card.all_options(), each.option)
  }

  order = by_total(card, weights)
  var ranks = List<Rank>(), place = 1
  for at, option in order {
    invariant ranks.size == at and place <= max(at, 1)
    invariant at == 0 or place == ranks[at - 1].place
    invariant every done, each in ranks {
      each.option == order[done]
        and each.place == 1 + count_ahead(card, weights, order, each.option)
    }

    if at > 0 and not weights.weigh(card.lead(order[at - 1], option)).is_zero() { place = at + 1 }
    prove place == 1 + count_ahead(card, weights, order, option) by {
      if place == at + 1 { ahead_of_new_place(card, weights, order, at) }
    }

    ranks.push(Rank { place, option })
  }

  ranks
}

proof fn ahead_of_new_place(card: Scorecard, weights: Weights, order: [Size], at: Int) {
  require 0 <= at < order.size
  require every i, rival in order {
    (i < at) == (card.weighted_total(rival, weights) > card.weighted_total(order[at], weights))
  }

  claim count_ahead(card, weights, order, order[at]) == at
}
