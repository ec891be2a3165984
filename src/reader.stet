// Reads a scorecard file, whose format README.md describes.
import big { Integer }
import csv
import unicode
import ./fraction { Fraction }
import ./heading { may_favor_low }
import ./preference { name_key }
import ./scorecard { Criterion, Option, Preference, Scorecard }
import ./weights { Row, Weights }

// `line` is none if no one line is at fault.
pub data Mistake { line: Int?, message: Text }

data Line { number: Int, text: Str, comment: Str }

fn Line.mistake(self, message: Str) -> Mistake { Mistake { line: @number, message } }

type Section = scores | agreed | current

// A # only begins a comment if it stands alone, since names such as "#1 Staffing" have one too.
fn split_comment(line: Str) -> (Str, Str) {
  for at, byte in line.bytes {
    if byte == '#'
        and (at == 0 or line[at - 1].is_space())
        and (at + 1 == line.size or line[at + 1].is_space()) {
      return (line[..at], line[at..])
    }
  }

  (line, "")
}

// Returns the lines under one heading, without comments or blank lines.
fn lines_of(file: Str, wanted: Section) -> List<Line> {
  var lines = List<Line>(), section: Section? = none
  for index, whole_line in file.trim_prefix("\u{feff}").lines() {
    (content, comment) = split_comment(whole_line)
    line = Line { number: index + 1, text: content, comment }
    text = unicode.trim(line.text)
    if text.is_empty() { continue }
    if text.starts_with("[") and text.ends_with("]") {
      section = Section.from_name(name_key(text.trim_prefix("[").trim_suffix("]")))
    } else if section == wanted {
      lines.push(line)
    }

    if section is none {
      fail line.mistake("expected [scores], [agreed] or [current]")
    }
  }

  lines
}

fn Line.cells(self, separator: csv.Separator) -> List<Text> {
  strict = csv.repair(@text.trim_end(), separator, csv.Leniency { trim_around_quotes: true })
  rows = csv.rows(strict, separator) catch e { fail @mistake("{e.kind.message()}") }
  [cells] = rows else fail @mistake("expected one row of the table")
  cells.map(cell => copy unicode.trim(cell))
}

// Tabs separate the headings unless they're only padding around commas.
fn Line.separator(self) -> csv.Separator {
  if not @text.has('\t') { return ',' }
  between_commas = @cells(',') catch _ { return '\t' }
  if between_commas.size < 2 or between_commas.any(cell => cell.has('\t')) { '\t' } else { ',' }
}

fn Line.read_number(self, text: Str) -> Fraction {
  fraction.parse(text) else fail @mistake("\"{text}\" isn't a number")
}

// Checks a new option's or criterion's name, and adds it to those that are taken.
fn Line.reserve_name(self, name: Str, edit taken: Set<Text>) {
  if name.is_empty() { fail @mistake("a name is missing") }
  if name.char_list().any(char => char.is_unsafe_to_print()) {
    fail @mistake("\"{name}\" has a control character in it")
  }

  if not taken.add(name_key(name)) { fail @mistake("\"{name}\" is there twice") }
}

fn Line.columns(self, separator: csv.Separator) -> List<Criterion> {
  cells = @cells(separator)
  if cells.size < 2 {
    fail @mistake("expected headings, such as \"agency, speed, cost\"")
  }

  // Words about direction are refused wherever they'd be ignored, since the scores would silently
  // count the wrong way.
  if may_favor_low(cells[0]) {
    fail @mistake("\"{cells[0]}\" is over the names, so say which is better on each criterion")
  }

  var columns = List<Criterion>(), taken = Set<Text>()
  for cell in cells[1..] {
    (name, direction) = heading.split_remark(cell)
    @reserve_name(name, edit taken)
    if direction is none and may_favor_low(name) {
      fail @mistake(
        "if lower is better, end \"{name}\" with exactly \"(lower is better)\", "
          + "and if not, with \"(higher is better)\""
      )
    }

    // A preference couldn't tell such a name from a number.
    if not name.char_list().any(unicode.is_letter) {
      fail @mistake("expected the name of a criterion, not \"{name}\"")
    }

    columns.push(Criterion { name, direction: direction else :higher })
  }

  // A # in the last heading, as in "Avg # of days (lower is better)", cuts off its remark.
  last = cells[cells.size - 1]
  if heading.split_remark(last).1 is none and may_favor_low("{last} {@comment}") {
    fail @mistake("\"{@comment}\" is a comment, so it can't say which scores are better")
  }

  columns
}

// A forgotten % would make a score a hundred times too large. `first` is the column's first score
// that isn't zero, as it was typed.
fn Line.check_percent_sign(self, criterion: Str, first: Str, score: Str) {
  if score.ends_with("%") != first.ends_with("%") {
    fail @mistake(
      "\"{criterion}\" has both {first} and {score}, so give all of its scores a %, or none"
    )
  }
}

data Table { criteria: List<Criterion>, options: List<Option>, denominator: Integer }

// An option, with its scores as they were typed.
data Entry { name: Text, scores: List<Fraction> }

fn counted_scores(criteria: [Criterion], scores: [Fraction], denominator: Integer) -> Row {
  require scores.size == criteria.size

  whole = fraction.scale_up(scores, denominator)
  List.filled_by(whole.size, at => if criteria[at].direction is :lower {
    whole[at].neg()
  } else {
    whole[at]
  })
}

fn tabulate(criteria: [Criterion], entries: [Entry]) -> Table {
  // Each score is added or subtracted as the table's own criteria say, and the report prints those.
  claim result.criteria == criteria and result.options.size == entries.size
  claim every at, option in result.options {
    option.scores.size == criteria.size and every column, score in option.scores {
      entries[at].scores[column].is_ratio(
        if criteria[column].direction is :higher { score.value() } else { -score.value() },
        result.denominator.value(),
      )
    }
  }

  denominator = fraction.common_denominator(entries.flat_map(entry => entry.scores))
  options = entries.map(entry => Option {
    name: entry.name,
    scores: counted_scores(criteria, entry.scores, denominator),
  })

  Table { criteria, options, denominator }
}

fn read_scores(lines: [Line]) -> Table {
  header = lines.first() else fail Mistake { line: none, message: "there are no [scores]" }
  separator = header.separator()
  columns = header.columns(separator)
  if lines.size == 1 {
    fail header.mistake("there are no options under these headings")
  }

  var entries = List<Entry>(), taken = Set<Text>()
  var first_nonzero = Map<Size, Text>()  // By column.
  for line in lines[1..] {
    // This may be a row that was commented out, or a name such as "#1 Staffing".
    if unicode.trim(line.text).starts_with("#") {
      fail line.mistake("put a space after the # for a comment, or put the name in quotes")
    }

    cells = line.cells(separator)
    if cells.size != columns.size + 1 {
      fail line.mistake("expected a name and {columns.size.with_noun("score", "scores")}")
    }

    line.reserve_name(cells[0], edit taken)
    var scores = List<Fraction>()
    for at, column in columns {
      cell = cells[at + 1]
      score = line.read_number(cell)
      if score.sign() != 0 {
        line.check_percent_sign(column.name, first_nonzero.get_or_insert(at, cell), cell)
      }

      scores.push(score)
    }

    entries.push(Entry { name: cells[0], scores })
  }

  tabulate(columns, entries)
}

fn Line.preference(self, criteria: [Text]) -> Preference {
  rows = preference.parse(@text, criteria) catch e { fail @mistake(e.message) }
  Preference { line: @number, text: unicode.words(@text).join(" "), rows }
}

fn read_current(lines: [Line], criteria: [Text]) -> Weights? {
  last = try lines.last()
  var given = Map<Size, Fraction>(), sum = Fraction.whole(0), has_percentage = false
  for line in lines {
    (name, some(value)) = line.text.cut_last('=')
      else fail line.mistake("expected a weight, such as \"{criteria[0]} = 20%\"")
    criterion = criteria.find_where(each => name_key(each) == name_key(name))
      else fail line.mistake("\"{unicode.trim(name)}\" isn't a criterion ({criteria.join(", ")})")
    if given.has(criterion) {
      fail line.mistake("{criteria[criterion]} already has a weight")
    }

    weight = line.read_number(unicode.trim(value))
    if weight.sign() < 0 { fail line.mistake("a weight can't be negative") }
    given[criterion] = weight
    sum = sum.add(weight)
    if value.has('%') { has_percentage = true }
  }

  var shares = List<Fraction>()
  for criterion, name in criteria {
    shares.push(given.get(criterion) else fail last.mistake("{name} has no current weight"))
  }

  if has_percentage and sum != Fraction.whole(1) {
    fail last.mistake("the current weights add up to {sum.as_share()}, not 100%")
  }

  weights = Weights.from_parts(fraction.in_proportion(shares))
    else fail last.mistake("the current weights are all zero")
  weights
}

pub fn read(file: Str) -> Scorecard {
  Table { criteria, options, denominator } = read_scores(lines_of(file, :scores))
  names = criteria.map(criterion => criterion.name)
  preferences = lines_of(file, :agreed).map(line => line.preference(names))
  current = read_current(lines_of(file, :current), names)
  Scorecard { criteria, options, denominator, preferences, current }
}
