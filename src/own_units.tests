// Types a generated scorecard that has scales, and checks its report against a plain model.
import ./helpers { Small, Start, agreed_lines, report_of }
import ./printed { Cells, Ratio, under, without }
import ./reader

const criteria: List<Text> = ["a", "b", "c"]

// With so few marks, equal scores and scores at an end are common. Eighths of 100 end in a half.
type Mark = Int where -4 <= it <= 4
type Count = Int where 1 <= it <= 1000

// A mark is typed as (mark * times + plus) / over.
data Units { times: Count, plus: i16, over: Count, has_percent: Bool }

fn Units.written(self, mark: Int) -> Text {
  "{mark * @times + @plus}/{@over}{if @has_percent { "%" } else { "" }}"
}

data Ends { worst: Mark, best: Mark } where worst != best

// With no ends, it's from the scores.
data Column { ends: Ends?, has_remark: Bool, is_lower_remark: Bool, units: Units }

fn Column.is_lower_better(self) -> Bool {
  if @ends is some(ends) { ends.best < ends.worst } else { @has_remark and @is_lower_remark }
}

fn Column.direction(self) -> Str {
  if @is_lower_better() { "lower" } else { "higher" }
}

data Draft {
  columns: [Column; 3],
  first: [Mark; 3],
  others: List<[Mark; 3]>,
  agreed: List<[Small; 3]>,
  current: Start?,
  should_round: Bool,
} where others.size <= 4 and agreed.size <= 2

fn Draft.marks(self) -> List<[Mark; 3]> { [@first] + @others }

// Returns the worst and the best.
fn Draft.ends(self, at: Int) -> (Int, Int) {
  if @columns[at].ends is some(ends) { return (ends.worst, ends.best) }
  marks = @marks().map(row => row[at]).sorted()
  (lowest, highest) = (marks[0], marks[marks.size - 1])
  if @columns[at].is_lower_better() { (highest, lowest) } else { (lowest, highest) }
}

fn Draft.nearest_in_range(self, at: Int, mark: Int) -> Int {
  (worst, best) = @ends(at)
  mark.clamp(min(worst, best), max(worst, best))
}

fn Draft.points(self, at: Int, mark: Int) -> Ratio {
  (worst, best) = @ends(at)
  if worst == best { return Ratio(100, 1) }
  Ratio(100 * (@nearest_in_range(at, mark) - worst).abs(), (best - worst).abs())
}

// The preferences come first, so that they have the same line numbers with scales and without.
fn Draft.file(self, headings: [Text], score: fn(Int, Int) -> Text) -> Text {
  var file = "[agreed]\n{agreed_lines(@agreed)}"
  if @current is some(start) {
    file.add("[current]\n")
    for at, name in criteria { file.add("{name} = {start.parts[at]}\n") }
  }

  file.add("[scores]\nagency, {headings.join(", ")}\n")
  for option, row in @marks() {
    file.add("option {option}, {score(0, row[0])}, {score(1, row[1])}, {score(2, row[2])}\n")
  }

  file
}

fn Draft.report_on(self, file: Str) -> Text { report_of(reader.read(file), @should_round) }

fn Draft.report(self) -> Text {
  var headings = Cells(), scales = "[scales]\n"
  for at, column in @columns {
    remark = if column.has_remark { " ({column.direction()} is better)" } else { "" }
    headings.push(criteria[at] + remark)
    scale = if column.ends is some(ends) {
      "worst {column.units.written(ends.worst)}, best {column.units.written(ends.best)}"
    } else {
      "from the scores"
    }

    scales.add("{criteria[at]} = {scale}\n")
  }

  @report_on(@file(headings, (at, mark) => @columns[at].units.written(mark)) + scales)
}

fn Draft.report_on_typed_points(self) -> Text {
  @report_on(@file(criteria, (at, mark) => {
    points = @points(at, mark)
    "{points.above}/{points.below}"
  }))
}

fn short(number: Ratio) -> Text {
  hundredths = (200 * number.above + number.below) / (2 * number.below)
  digits = "{hundredths / 100}.{(hundredths % 100).zero_pad(2)}"
  mark = if hundredths * number.below == 100 * number.above { "" } else { "~" }
  mark + digits.trim_suffix("0").trim_suffix("0").trim_suffix(".")
}

// Returns all of a report's cells, with a | for each line break.
fn cells_of(text: Str) -> Cells { printed.cells(text.replace("\n", "  |  ")) }

test "every answer is as if the exact points had been typed" (draft: Draft) {
  // A total is the only number that's followed by a rounded one with no %.
  expected = cells_of(without(draft.report_on_typed_points(), ["How the scores count"]))
    .map(cell => if cell.contains("(~") and not cell.has('%') {
      short(printed.number(cell))
    } else {
      cell
    })

  expect cells_of(without(draft.report(), ["How the scores count", "Points"])) == expected
}

test "the printed scales and points fit the typed ones" (draft: Draft) {
  text = draft.report()
  if text.starts_with("The preferences are contradictory") { return }

  for at, column in draft.columns {
    (worst, best) = draft.ends(at)
    ends = if worst == best {
      "100 points for all"
    } else {
      "0 points at {column.units.written(worst)}, 100 at {column.units.written(best)}"
    }

    source = if column.ends is none { ", from the scores" } else { "" }
    expect under(text, "How the scores count")[at]
      == [criteria[at], "{column.direction()} is better", ends + source]
  }

  var expected: List<Cells> = [criteria]
  for option, row in draft.marks() {
    expected.push(
      ["option {option}"] + List.filled_by(3, at => {
        is_capped = draft.nearest_in_range(at, row[at]) != row[at]
        short(draft.points(at, row[at])) + if is_capped { " (capped)" } else { "" }
      })
    )
  }

  expect under(text, "Points") == expected
}

test "other units change nothing in the report but the ends" (draft: Draft, units: [Units; 3]) {
  var restated = copy draft
  for at, edit column in restated.columns { column.units = units[at] }

  (before, after) = (draft.report(), restated.report())
  expect without(after, ["How the scores count"]) == without(before, ["How the scores count"])
  expect under(after, "How the scores count").map(row => copy row[..2])
    == under(before, "How the scores count").map(row => copy row[..2])
}

test "a better score, in the printed direction, never gets fewer printed points" (draft: Draft) {
  text = draft.report()
  for at, scale in under(text, "How the scores count") {
    sign = if scale[1] == "lower is better" { -1 } else { 1 }
    points = under(text, "Points")[1..]
      .map(row => printed.number(row[at + 1].trim_prefix("~").trim_suffix(" (capped)")))
    for option, own in points {
      expect 0 <= own.above <= 100 * own.below
      for rival, other in points {
        if sign * draft.marks()[option][at] >= sign * draft.marks()[rival][at] {
          expect own.above * other.below >= other.above * own.below
        }
      }
    }
  }
}
