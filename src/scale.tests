import ./fraction { integer }

fn numeral(text: Str) -> Numeral {
  Numeral { value: fraction.parse(text) else panic("{text} isn't a number"), text }
}

fn ends(worst: Str, best: Str) -> Ends { Ends { worst: numeral(worst), best: numeral(best) } }

fn points(text: Str) -> Points { Points { value: numeral(text).value } }

fn capped(text: Str) -> Points { Points { ..points(text), is_capped: true } }

test "points are in exact proportion between the ends, in either direction" {
  expect ends("25000", "15000").points(numeral("18000").value) == points("70")
  expect ends("60%", "100%").points(numeral("91%").value) == points("77.5")
  expect ends("-1/3", "2/3").points(numeral("0").value) == points("100/3")
  expect ends("25000", "15000").direction() == :lower and ends("-2", "-1").direction() == :higher
}

test "a score is capped beyond an end, but not at it" {
  (score, expected) = each(
    ("25000.001", capped("0")),
    ("25000", points("0")),
    ("15000", points("100")),
    ("14999.999", capped("100")),
  )

  expect ends("25000", "15000").points(numeral(score).value) == expected
}

test "ends from the scores are the first of the lowest and the first of the highest" {
  scores = ["3", "1.0", "52", "1", "104/2"].map(text => numeral(text))
  expect from_scores(scores, :higher) == :from_scores(ends("1.0", "52"))
  expect from_scores(scores, :lower) == :from_scores(ends("52", "1.0"))
}

test "scores that are all equal each get 100" {
  scores = ["3", "3.0", "6/2"].map(text => numeral(text))
  scale = from_scores(scores[..each(1..=3)], each(Direction.all))
  expect scale == :flat and scale.points(scores[0].value) == points("100")
}

type Seventh = Int where -12 <= it <= 12

test "points match a count in whole steps" (worst: Seventh, best: Seventh, score: Seventh) {
  if worst == best { return }
  counted = score.clamp(min(worst, best), max(worst, best))
  expect ends("{worst}/7", "{best}/7").points(numeral("{score}/7").value) == Points {
    value: Fraction(integer(100 * (counted - worst).abs()), integer((best - worst).abs())),
    is_capped: counted != score,
  }
}
