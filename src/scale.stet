// Turns a score in its criterion's own units into points, from 0 to 100.
import ./fraction { Fraction }
import ./scorecard { Direction }

// A number, and how it was typed.
pub data Numeral { value: Fraction, text: Text }

pub data Ends { worst: Numeral, best: Numeral } where worst.value.compare(best.value) != 0

pub type Scale =
  | given(Ends)
  | from_scores(Ends)
  | flat  // From scores that are all equal.

// A score is capped if it's beyond an end.
pub data Points { value: Fraction, is_capped: Bool = false }

pub fn Ends.direction(self) -> Direction {
  if @best.value.compare(@worst.value) < 0 { :lower } else { :higher }
}

// How far the score is along the way from the worst end, which is 0, to the best, which is 1.
fn Ends.progress(self, score: Fraction) -> Fraction {
  score.sub(@worst.value).div(@best.value.sub(@worst.value))
}

fn Ends.points(self, score: Fraction) -> Points {
  progress = @progress(score)
  if progress.sign() < 0 { return Points { value: Fraction.whole(0), is_capped: true } }
  if progress.compare(Fraction.whole(1)) > 0 {
    return Points { value: Fraction.whole(100), is_capped: true }
  }

  Points { value: progress.in_hundredths() }
}

pub fn Scale.points(self, score: Fraction) -> Points {
  match self {
    :given(ends) | :from_scores(ends) => ends.points(score)
    :flat => Points { value: Fraction.whole(100) }
  }
}

// Takes each end from the first score that has its value.
pub fn from_scores(scores: [Numeral], direction: Direction) -> Scale {
  require scores.size > 0

  var lowest = 0, highest = 0
  for at, score in scores {
    if score.value.compare(scores[lowest].value) < 0 { lowest = at }
    if score.value.compare(scores[highest].value) > 0 { highest = at }
  }

  if lowest == highest { return :flat }
  match direction {
    :lower => :from_scores(Ends { worst: scores[highest], best: scores[lowest] })
    :higher => :from_scores(Ends { worst: scores[lowest], best: scores[highest] })
  }
}
