// Reads [current], which has the weights in use today, as percentages or as proportions.
import unicode
import ../fraction { Fraction }
import ../scale { Numeral }
import ../weights { Weights }
import ./line { Line }
import ./per_criterion { Wording, read_per_criterion }

fn read_weight(line: Line, text: Str) -> Numeral {
  weight = line.read_number(unicode.trim(text))
  if weight.value.sign() < 0 { fail line.mistake("a weight can't be negative") }
  weight
}

// Returns none if the section has no lines.
pub fn read_current(lines: [Line], criteria: [Text]) -> Weights? {
  last = try lines.last()
  given = read_per_criterion(
    lines,
    criteria,
    Wording { if_repeated: "already has a weight", if_missing: "has no current weight" },
    line => line.mistake("expected a weight, such as \"{criteria[0]} = 20%\""),
    (line, _, text) => read_weight(line, text),
  )

  var sum = Fraction.whole(0)
  for weight in given { sum = sum.add(weight.value) }
  if given.any(weight => weight.has_percent_sign()) and sum != Fraction.whole(1) {
    fail last.mistake("the current weights add up to {sum.as_share()}, not 100%")
  }

  weights = Weights.from_parts(fraction.in_proportion(given.map(weight => weight.value)))
    else fail last.mistake("the current weights are all zero")
  weights
}
