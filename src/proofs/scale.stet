// The rules that compare two scores, or one score in two units, and the algebra behind them.
part of scale

// A better score never gets fewer points. A Criterion's scale fits the direction that's reported.
pub proof fn better_gets_no_fewer(
  scale: Scale,
  direction: Direction,
  score: Fraction,
  better: Fraction,
) {
  require scale.fits(direction), is_no_better(score, better, direction)
  claim if scale.points(score) returns points {
    if scale.points(better) returns more { points.value.is_at_most(more.value) }
  }

  if scale is :given(ends) | :from_scores(ends) {
    progress_keeps_order(ends, score, better)
    shares_keep_order(ends.gained(score), ends.span(score), ends.gained(better), ends.span(better))
  }
}

// `new` is (number * times + plus) / over.
spec fn is_restated(number: Fraction, new: Fraction, times: Int, plus: Int, over: Int) -> Bool {
  new.is_ratio(
    number.numerator.value() * times + plus * number.denominator.value(),
    number.denominator.value() * over,
  )
}

// Restating a score and its ends in other units, or adding one amount to them all, changes nothing.
pub proof fn units_do_not_matter(
  ends: Ends,
  score: Fraction,
  new_ends: Ends,
  new_score: Fraction,
  times: Int,
  plus: Int,
  over: Int,
) {
  require times > 0, over > 0
  require is_restated(ends.worst.value, new_ends.worst.value, times, plus, over)
  require is_restated(ends.best.value, new_ends.best.value, times, plus, over)
  require is_restated(score, new_score, times, plus, over)
  claim new_ends.direction() == ends.direction()
  claim if ends.points(score) returns points {
    if new_ends.points(new_score) returns new_points {
      gap(new_points.value, points.value) == 0 and new_points.is_capped == points.is_capped
    }
  }

  gaps_stretch(
    ends.best.value, ends.worst.value, new_ends.best.value, new_ends.worst.value, times, plus, over,
  )
  gaps_stretch(score, ends.worst.value, new_score, new_ends.worst.value, times, plus, over)
  spec from = over * ends.best.value.denominator.value() * ends.worst.value.denominator.value()
    * score.denominator.value()
  spec to = times * new_ends.best.value.denominator.value()
    * new_ends.worst.value.denominator.value() * new_score.denominator.value()
  spec gained = ends.gained(score)
  spec span = ends.span(score)
  spec new_gained = new_ends.gained(new_score)
  spec new_span = new_ends.span(new_score)
  prove from * new_gained == to * gained
  prove from * new_span == to * span
  same_ratio(gained, span, new_gained, new_span, from, to)
  shares_keep_order(gained, span, new_gained, new_span)
  shares_keep_order(new_gained, new_span, gained, span)
}

proof fn same_sign(factor: Int, number: Int, other_factor: Int, other: Int) {
  require factor > 0, other_factor > 0, factor * number == other_factor * other
  claim (number < 0) == (other < 0) and (number > 0) == (other > 0)
}

proof fn same_ratio(above: Int, below: Int, new_above: Int, new_below: Int, from: Int, to: Int) {
  require from > 0, from * new_above == to * above, from * new_below == to * below
  claim above * new_below == new_above * below
}

proof fn quotient_is_progress(
  ends: Ends,
  score: Fraction,
  so_far: Fraction,
  whole_way: Fraction,
  quotient: Fraction,
) {
  require so_far.is_ratio(
    gap(score, ends.worst.value),
    score.denominator.value() * ends.worst.value.denominator.value(),
  )
  require whole_way.is_ratio(
    gap(ends.best.value, ends.worst.value),
    ends.best.value.denominator.value() * ends.worst.value.denominator.value(),
  )
  require quotient.numerator.value() * so_far.denominator.value() * whole_way.numerator.value()
    == so_far.numerator.value() * whole_way.denominator.value() * quotient.denominator.value()
  claim quotient.is_ratio(ends.gained(score), ends.span(score))

  same_sign(
    so_far.denominator.value() * whole_way.denominator.value(),
    quotient.numerator.value() * gap(ends.best.value, ends.worst.value) * score.denominator.value()
      - gap(score, ends.worst.value) * ends.best.value.denominator.value()
        * quotient.denominator.value(),
    1,
    0,
  )
}

proof fn share_in_other_terms(points: Points, progress: Fraction, gained: Int, span: Int) {
  require points.is_share(progress.numerator.value(), progress.denominator.value())
  require progress.is_ratio(gained, span)
  claim points.is_share(gained, span)
  claim 0 <= points.value.numerator.value() <= 100 * points.value.denominator.value()
}

proof fn between_ends(ends: Ends, score: Fraction) {
  claim (ends.gained(score) >= 0) == is_no_better(ends.worst.value, score, ends.direction())
  claim (ends.gained(score) <= ends.span(score))
    == is_no_better(score, ends.best.value, ends.direction())
}

proof fn progress_keeps_order(ends: Ends, score: Fraction, better: Fraction) {
  require is_no_better(score, better, ends.direction())
  claim ends.gained(score) * ends.span(better) <= ends.gained(better) * ends.span(score)

  spec whole_way = gap(ends.best.value, ends.worst.value)
  same_sign(
    1,
    ends.gained(better) * ends.span(score) - ends.gained(score) * ends.span(better),
    whole_way.abs() * ends.best.value.denominator.value() * ends.worst.value.denominator.value(),
    whole_way.sign() * gap(better, score),
  )
}

proof fn shares_keep_order(gained: Int, span: Int, more_gained: Int, more_span: Int) {
  require span > 0, more_span > 0, gained * more_span <= more_gained * span
  claim if more_gained < 0 { gained < 0 }
  claim if gained > span { more_gained > more_span }
  claim every points: Points {
    every more: Points {
      if points.is_share(gained, span) and more.is_share(more_gained, more_span) {
        points.value.is_at_most(more.value)
      }
    }
  } by {
    spec margin = max(0, min(more_gained, more_span)) * span - max(0, min(gained, span)) * more_span
    prove margin >= 0
  }
}

proof fn gaps_stretch(
  a: Fraction,
  b: Fraction,
  new_a: Fraction,
  new_b: Fraction,
  times: Int,
  plus: Int,
  over: Int,
) {
  require times > 0, over > 0
  require is_restated(a, new_a, times, plus, over), is_restated(b, new_b, times, plus, over)
  claim over * a.denominator.value() * b.denominator.value() * gap(new_a, new_b)
    == times * new_a.denominator.value() * new_b.denominator.value() * gap(a, b)
  claim gap(new_a, new_b).sign() == gap(a, b).sign()

  same_sign(
    over * a.denominator.value() * b.denominator.value(),
    gap(new_a, new_b),
    times * new_a.denominator.value() * new_b.denominator.value(),
    gap(a, b),
  )
}
