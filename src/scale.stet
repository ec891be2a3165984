// Turns a score in its criterion's own units into points, from 0 to 100.
part proofs/scale

import ./fraction { Fraction }
import ./scorecard { Direction }

// A number, and how it was typed.
pub data Numeral { value: Fraction, text: Text }

pub fn Numeral.has_percent_sign(self) -> Bool { @text.ends_with("%") }

pub data Ends { worst: Numeral, best: Numeral } where worst.value.compare(best.value) != 0

pub type Scale =
  | given(Ends)
  | from_scores(Ends)
  | flat  // From scores that are all equal.

// A score is capped if it's beyond an end.
pub data Points { value: Fraction, is_capped: Bool = false }

pub spec fn is_no_better(score: Fraction, other: Fraction, direction: Direction) -> Bool {
  if direction is :higher { score.is_at_most(other) } else { other.is_at_most(score) }
}

// `above` minus `below`, multiplied by both denominators.
spec fn gap(above: Fraction, below: Fraction) -> Int {
  above.numerator.value() * below.denominator.value()
    - below.numerator.value() * above.denominator.value()
}

// (score - worst) / (best - worst) is `gained` over `span`, with the signs that make `span`
// positive.
spec fn Ends.gained(self, score: Fraction) -> Int {
  gap(@best.value, @worst.value).sign() * gap(score, @worst.value) * @best.value.denominator.value()
}

spec fn Ends.span(self, score: Fraction) -> Int {
  gap(@best.value, @worst.value).abs() * score.denominator.value()
}

// The points are 100 times `gained` over `span`, once that's been brought within 0 and 1.
spec fn Points.is_share(self, gained: Int, span: Int) -> Bool {
  @is_capped == (gained < 0 or gained > span)
    and @value.is_ratio(100 * max(0, min(gained, span)), span)
}

pub fn Ends.direction(self) -> Direction {
  claim not is_no_better(@best.value, @worst.value, result)

  if @best.value.compare(@worst.value) < 0 { :lower } else { :higher }
}

// How far the score is along the way from the worst end, which is 0, to the best, which is 1.
fn Ends.progress(self, score: Fraction) -> Fraction {
  claim result.is_ratio(@gained(score), @span(score))

  (so_far, whole_way) = (score.sub(@worst.value), @best.value.sub(@worst.value))
  progress = so_far.div(whole_way)
  proof quotient_is_progress(self, score, so_far, whole_way, progress)
  progress
}

fn points_for(progress: Fraction) -> Points {
  claim result.is_share(progress.numerator.value(), progress.denominator.value())

  if progress.compare(Fraction.whole(0)) < 0 {
    return Points { value: Fraction.whole(0), is_capped: true }
  }

  if progress.compare(Fraction.whole(1)) > 0 {
    return Points { value: Fraction.whole(100), is_capped: true }
  }

  Points { value: progress.in_hundredths() }
}

fn Ends.points(self, score: Fraction) -> Points {
  claim result.is_share(@gained(score), @span(score))
  claim result.is_capped
    == not (is_no_better(@worst.value, score, @direction())
      and is_no_better(score, @best.value, @direction()))
  claim 0 <= result.value.numerator.value() <= 100 * result.value.denominator.value()

  progress = @progress(score)
  points = points_for(progress)
  proof share_in_other_terms(points, progress, @gained(score), @span(score))
  proof between_ends(self, score)
  points
}

// Whether the scale's ends are the right way around for this direction.
pub fn Scale.fits(self, direction: Direction) -> Bool {
  match self {
    :given(ends) | :from_scores(ends) => ends.direction() == direction
    :flat => true
  }
}

pub fn Scale.points(self, score: Fraction) -> Points {
  claim 0 <= result.value.numerator.value() <= 100 * result.value.denominator.value()
  claim if self is :given(ends) | :from_scores(ends) {
    result.is_share(ends.gained(score), ends.span(score))
  }

  claim if self is :flat { result.value.is_ratio(100, 1) and not result.is_capped }

  match self {
    :given(ends) | :from_scores(ends) => ends.points(score)
    :flat => Points { value: Fraction.whole(100) }
  }
}

// Takes each end from the first score that has its value.
pub fn from_scores(scores: [Numeral], direction: Direction) -> Scale {
  require scores.size > 0
  claim (result is :flat) == every score in scores {
    score.value.is_at_most(scores[0].value) and scores[0].value.is_at_most(score.value)
  }

  claim result is not :given(_)
  claim if result is :from_scores(ends) {
    ends.direction() == direction
      and scores.has(ends.worst)
      and scores.has(ends.best)
      and every score in scores {
        is_no_better(ends.worst.value, score.value, direction)
          and is_no_better(score.value, ends.best.value, direction)
      }
  }

  var lowest = 0, highest = 0
  for at, score in scores {
    invariant 0 <= lowest < scores.size and 0 <= highest < scores.size
    invariant every done in 0..at {
      scores[lowest].value.is_at_most(scores[done].value)
        and scores[done].value.is_at_most(scores[highest].value)
    }

    if score.value.compare(scores[lowest].value) < 0 { lowest = at }
    if score.value.compare(scores[highest].value) > 0 { highest = at }
  }

  if lowest == highest { return :flat }
  match direction {
    :lower => :from_scores(Ends { worst: scores[highest], best: scores[lowest] })
    :higher => :from_scores(Ends { worst: scores[lowest], best: scores[highest] })
  }
}
