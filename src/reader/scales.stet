// Reads [scales], whose lines look like "fee = worst 25000, best 15000" or "fee = from the scores".
import unicode
import ../fraction
import ../scale { Ends, Numeral, Scale }
import ../scorecard { Criterion }
import ./headings { Column }
import ./line { Line, Mistake }
import ./names { name_key }
import ./per_criterion { Wording, read_per_criterion }
import ./percent_signs { PercentSigns }
import ./tabulation { Entry }

// It quotes the whole line, which names the criterion even if the = is missing.
fn not_a_scale(line: Line) -> Mistake {
  line.mistake(
    "\"{unicode.trim(line.text)}\" isn't a scale, so write it in the form "
      + "\"NAME = worst 0, best 10\" or \"NAME = from the scores\""
  )
}

// Reads the number in the part that begins with this word.
fn read_end(line: Line, criterion: Str, parts: [Str], word: Str) -> Numeral {
  part =
    parts.first_where(each => name_key(each).starts_with("{word} ")) else fail not_a_scale(line)
  [_, text] = unicode.words(part) else fail not_a_scale(line)
  value = fraction.parse(text)
    else fail line.mistake("\"{text}\" isn't a number, in the scale for \"{criterion}\"")
  Numeral { value, text }
}

// Reads "worst 0, best 10", in either order.
fn read_ends(line: Line, criterion: Str, text: Str) -> Ends {
  parts = text.split(',').list()
  if parts.size != 2 { fail not_a_scale(line) }
  (worst, best) =
    (read_end(line, criterion, parts, "worst"), read_end(line, criterion, parts, "best"))
  if worst.value.compare(best.value) == 0 {
    fail line.mistake("the worst and the best of \"{criterion}\" are equal")
  }

  Ends { worst, best }
}

// `text` is what follows the = on the column's line.
fn read_scale(line: Line, text: Str, column: Column, scores: [Numeral]) -> Criterion {
  name = column.name
  if name_key(text) == "from the scores" {
    direction = column.direction()
    return Criterion { name, direction, scale: scale.from_scores(scores, direction) }
  }

  ends = read_ends(line, name, text)

  // A forgotten % can also turn the ends around, so it's named first.
  var percent_signs = PercentSigns(name, "scores and ends")
  for number in [ends.worst, ends.best] + scores { percent_signs.check(line, number) }

  if column.remark is some(remark) and remark != ends.direction() {
    fail line.mistake(
      "the heading of \"{name}\" says that {remark.name} is better, "
        + "but its worst is {ends.worst.text} and its best is {ends.best.text}"
    )
  }

  Criterion { name, direction: ends.direction(), scale: Scale.given(ends) }
}

// Gives each column its scale. If [scales] has no lines, none of them has one.
pub fn read_criteria(lines: [Line], columns: [Column], entries: [Entry]) -> List<Criterion> {
  if lines.is_empty() {
    return columns.map(column => Criterion { name: column.name, direction: column.direction() })
  }

  names = columns.map(column => column.name)
  wording = Wording {
    if_repeated: "already has a scale",
    if_missing: "has no scale, so give every criterion one, or none",
  }

  read_per_criterion(lines, names, wording, not_a_scale, (line, at, text) => {
    read_scale(line, text, columns[at], entries.map(entry => entry.scores[at]))
  })
}
