import ./helpers { Sketch, card_of }
import ./model

fn kept(agreed: Str) -> List<Text> {
  without_repeats(card_of("Acme, 1, 2, 3", agreed).preferences).map(preference => preference.text)
}

test "leaves out a repeat in any words, and a line that every weighting meets" {
  spare = each(
    "10% <= a <= 40%",
    "a >= 0.1",
    "80% >= 2 * a",
    "b + c >= 60%",
    "0 <= a <= 2/5",
    "a + b + c = 100%",
    "b <= 1",
  )

  expect kept("10% <= a <= 40%\n{spare}") == ["10% <= a <= 40%"]
}

test "keeps a line that says anything new" {
  line = each("10% <= a <= 41%", "a <= 10%", "a = 40%", "b >= 10%", "a + b + c >= 101%")
  expect kept("10% <= a <= 40%\n{line}") == ["10% <= a <= 40%", line]
}

test "keeps just the first of each row that the model finds some weights to break" (
  sketch: Sketch,
) {
  rows = model.agreed_rows(sketch).map(row => model.reduced(row))
  var lines = List<Int>()
  for at, row in rows {
    if row.any(number => number < 0) and not rows[..at].has(row) { lines.push(at + 2) }
  }

  once = sketch.card().preferences
  expect without_repeats(once + once).map(preference => preference.line) == lines
}
