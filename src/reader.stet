// Reads a scorecard file, whose format README.md describes.
import big { Integer }
import csv
import unicode
import ./fraction { Fraction }
import ./reader/hashes
import ./reader/layout { split_sections }
import ./reader/line { Line, Mistake }
import ./reader/names { name_key }
import ./reader/per_criterion { Wording, read_per_criterion }
import ./reader/percent_signs { PercentSigns }
import ./reader/preference
import ./reader/remarks { may_favor_low }
import ./scale { Ends, Numeral, Scale }
import ./scorecard { Criterion, Direction, Option, Preference, Scorecard }
import ./weights { Weights }

// Checks a new option's or criterion's name, and adds it to those that are taken.
fn reserve_name(line: Line, name: Str, edit taken: Set<Text>) {
  if name.is_empty() { fail line.mistake("a name is missing") }
  if name.char_list().any(char => char.is_unsafe_to_print()) {
    fail line.mistake("\"{name}\" has a control character in it")
  }

  if not taken.add(name_key(name)) { fail line.mistake("\"{name}\" is there twice") }
}

// `remark` is the direction that the heading gives, if it gives one.
data Column { name: Text, remark: Direction? }

fn Column.direction(self) -> Direction { @remark else :higher }

fn read_columns(header: Line, separator: csv.Separator) -> List<Column> {
  cells = header.cells(separator)
  if cells.size < 2 {
    fail header.mistake("expected headings, such as \"agency, speed, cost\"")
  }

  // Words about direction are refused wherever they'd be ignored, since the scores would silently
  // count the wrong way.
  if may_favor_low(cells[0]) {
    fail header.mistake(
      "\"{cells[0]}\" is over the names, so say which is better on each criterion"
    )
  }

  var columns = List<Column>(), taken = Set<Text>()
  for cell in cells[1..] {
    (name, direction) = remarks.split_remark(cell)
    hashes.check_no_lone_hash(header, name)
    reserve_name(header, name, edit taken)
    if direction is none and may_favor_low(name) {
      fail header.mistake(
        "if lower is better, end \"{name}\" with exactly \"(lower is better)\", "
          + "and if not, with \"(higher is better)\""
      )
    }

    // A preference couldn't tell such a name from a number.
    if not name.char_list().any(unicode.is_letter) {
      fail header.mistake("expected the name of a criterion, not \"{name}\"")
    }

    columns.push(Column { name, remark: direction })
  }

  hashes.check_no_remark_cut_off(header, cells[cells.size - 1])
  columns
}

data Table { criteria: List<Criterion>, options: List<Option>, denominator: Integer }

// An option, with its scores as they were typed.
data Entry { name: Text, scores: List<Numeral> }

fn Entry.counted(self, criteria: [Criterion]) -> List<Fraction> {
  require @scores.size == criteria.size

  List.filled_by(criteria.size, at => criteria[at].counted(@scores[at].value))
}

fn Entry.capped(self, criteria: [Criterion]) -> List<Size> {
  require @scores.size == criteria.size
  claim every at, criterion in criteria {
    result.has(at) == (criterion.scale is some(scale) and scale.points(@scores[at].value).is_capped)
  }

  var capped = List<Size>()
  for at, criterion in criteria {
    if criterion.scale is some(scale) and scale.points(@scores[at].value).is_capped {
      capped.push(at)
    }
  }

  capped
}

fn tabulate(criteria: [Criterion], entries: [Entry]) -> Table {
  // Each score is counted as the table's own criteria say, and the report prints those.
  claim result.criteria == criteria and result.options.size == entries.size
  claim every at, option in result.options {
    option.scores.size == criteria.size and every column, score in option.scores {
      if criteria[column].scale is some(scale) {
        scale.points(entries[at].scores[column].value).value
          .is_ratio(score.value(), result.denominator.value())
      } else {
        entries[at].scores[column].value.is_ratio(
          if criteria[column].direction is :higher { score.value() } else { -score.value() },
          result.denominator.value(),
        )
      }
    }
  }

  denominator = fraction.common_denominator(entries.flat_map(entry => entry.counted(criteria)))
  options = entries.map(entry => Option {
    name: entry.name,
    scores: fraction.scale_up(entry.counted(criteria), denominator),
    capped: entry.capped(criteria),
  })

  Table { criteria, options, denominator }
}

fn read_scores(lines: [Line]) -> (List<Column>, List<Entry>) {
  header = lines.first() else fail Mistake { line: none, message: "there are no [scores]" }
  if lines.get(1) is some(row) { hashes.check_no_name_cut_off(header, row) }
  separator = header.separator()
  columns = read_columns(header, separator)
  if lines.size == 1 {
    fail header.mistake("there are no options under these headings")
  }

  var entries = List<Entry>(), taken = Set<Text>()
  var percent_signs = columns.map(column => PercentSigns(column.name, "scores"))
  for line in lines[1..] {
    hashes.check_no_hash_in_front(line)
    cells = line.cells(separator)
    if cells.size != columns.size + 1 {
      fail line.mistake("expected a name and {columns.size.with_noun("score", "scores")}")
    }

    reserve_name(line, cells[0], edit taken)
    var scores = List<Numeral>()
    for at, cell in cells[1..] {
      score = line.read_number(cell)
      percent_signs[at].check(line, score)
      scores.push(score)
    }

    entries.push(Entry { name: cells[0], scores })
  }

  (columns, entries)
}

// It quotes the whole line, which names the criterion even if the = is missing.
fn not_a_scale(line: Line) -> Mistake {
  line.mistake(
    "\"{unicode.trim(line.text)}\" isn't a scale, so write it in the form "
      + "\"NAME = worst 0, best 10\" or \"NAME = from the scores\""
  )
}

// Reads the number in the part that begins with this word.
fn read_end(line: Line, criterion: Str, parts: [Str], word: Str) -> Numeral {
  part =
    parts.first_where(each => name_key(each).starts_with("{word} ")) else fail not_a_scale(line)
  [_, text] = unicode.words(part) else fail not_a_scale(line)
  value = fraction.parse(text)
    else fail line.mistake("\"{text}\" isn't a number, in the scale for \"{criterion}\"")
  Numeral { value, text }
}

// Reads "worst 0, best 10", in either order.
fn read_ends(line: Line, criterion: Str, text: Str) -> Ends {
  parts = text.split(',').list()
  if parts.size != 2 { fail not_a_scale(line) }
  (worst, best) =
    (read_end(line, criterion, parts, "worst"), read_end(line, criterion, parts, "best"))
  if worst.value.compare(best.value) == 0 {
    fail line.mistake("the worst and the best of \"{criterion}\" are equal")
  }

  Ends { worst, best }
}

// `text` is what follows the = on the column's line.
fn read_scale(line: Line, text: Str, column: Column, scores: [Numeral]) -> Criterion {
  name = column.name
  if name_key(text) == "from the scores" {
    direction = column.direction()
    return Criterion { name, direction, scale: scale.from_scores(scores, direction) }
  }

  ends = read_ends(line, name, text)

  // A forgotten % can also turn the ends around, so it's named first.
  var percent_signs = PercentSigns(name, "scores and ends")
  for number in [ends.worst, ends.best] + scores { percent_signs.check(line, number) }

  if column.remark is some(remark) and remark != ends.direction() {
    fail line.mistake(
      "the heading of \"{name}\" says that {remark.name} is better, "
        + "but its worst is {ends.worst.text} and its best is {ends.best.text}"
    )
  }

  Criterion { name, direction: ends.direction(), scale: Scale.given(ends) }
}

// Gives each column its scale. If [scales] has no lines, none of them has one.
fn read_criteria(lines: [Line], columns: [Column], entries: [Entry]) -> List<Criterion> {
  if lines.is_empty() {
    return columns.map(column => Criterion { name: column.name, direction: column.direction() })
  }

  names = columns.map(column => column.name)
  wording = Wording {
    if_repeated: "already has a scale",
    if_missing: "has no scale, so give every criterion one, or none",
  }

  read_per_criterion(lines, names, wording, not_a_scale, (line, at, text) => {
    read_scale(line, text, columns[at], entries.map(entry => entry.scores[at]))
  })
}

fn read_preference(line: Line, criteria: [Text]) -> Preference {
  rows = preference.parse(line.text, criteria) catch e { fail line.mistake(e.message) }
  Preference { line: line.number, text: unicode.words(line.text).join(" "), rows }
}

fn read_weight(line: Line, text: Str) -> Numeral {
  weight = line.read_number(unicode.trim(text))
  if weight.value.sign() < 0 { fail line.mistake("a weight can't be negative") }
  weight
}

// Returns none if the section has no lines.
fn read_current(lines: [Line], criteria: [Text]) -> Weights? {
  last = try lines.last()
  given = read_per_criterion(
    lines,
    criteria,
    Wording { if_repeated: "already has a weight", if_missing: "has no current weight" },
    line => line.mistake("expected a weight, such as \"{criteria[0]} = 20%\""),
    (line, _, text) => read_weight(line, text),
  )

  var sum = Fraction.whole(0)
  for weight in given { sum = sum.add(weight.value) }
  if given.any(weight => weight.has_percent_sign()) and sum != Fraction.whole(1) {
    fail last.mistake("the current weights add up to {sum.as_share()}, not 100%")
  }

  weights = Weights.from_parts(fraction.in_proportion(given.map(weight => weight.value)))
    else fail last.mistake("the current weights are all zero")
  weights
}

// Fails at the first mistake that these steps find. So one in the layout is named before any in
// [scores], and then come [scales], [agreed] and [current], whatever their order in the file.
pub fn read(file: Str) -> Scorecard {
  sections = split_sections(file)
  (columns, entries) = read_scores(sections.scores)
  Table { criteria, options, denominator } =
    tabulate(read_criteria(sections.scales, columns, entries), entries)
  names = criteria.map(criterion => criterion.name)
  preferences = sections.agreed.map(line => read_preference(line, names))
  current = read_current(sections.current, names)
  Scorecard { criteria, options, denominator, preferences, current }
}
