import ./fraction { integer }
import ./helpers { row_of, weights_of }
import ./reader/samples {
  Name, Place, RowLayout, every_part, headings_with, in_own_units, mistake_in,
}
import ./scorecard { Criterion, Option }

test "reads every part of a file, in any order" {
  card = read(each(every_part, "\u{feff}" + every_part.replace("\n", "\r\n")))
  expect card.criteria == [
    Criterion { name: "speed", direction: :higher },
    Criterion { name: "cost", direction: :lower },
  ]
  expect card.denominator == integer(6)
  expect card.options == [
    scorecard.Option { name: "Smith, Jones", scores: row_of([9, -12]) },
    scorecard.Option { name: "#1 Staffing", scores: row_of([2, 24]) },
  ]
  expect card.preferences
    == [Preference { line: 3, text: "speed >= cost", rows: [row_of([1, -1])] }]
  expect card.current == weights_of([1, 3])
  expect card.total(0, weights_of([1, 3])).as_number() == "-9/8 (~-1.12)"
}

test "reads a table that's pasted from a spreadsheet, and needs no other part" {
  card = read("[scores]\n\tspeed\tcost\nSmith, Jones\t1\t2\n")
  expect card.criterion_names() == ["speed", "cost"]
  expect card.options == [scorecard.Option { name: "Smith, Jones", scores: row_of([1, 2]) }]
  expect card.preferences.is_empty() and card.current is none
}

test "any name may be quoted, and any row may have a comment" {
  table_text = each(
    "agency, speed, \"cost, total\"\n\"Smith, Jones\" , 1, 2",
    "agency\tspeed\t\"cost, total\"\nSmith, Jones\t1\t2",
    "agency\tspeed\tcost, total\nSmith, Jones\t1\t2\t# new this year",
  )

  card = read("[scores]\n{table_text}")
  expect card.criterion_names() == ["speed", "cost, total"]
  expect card.options == [scorecard.Option { name: "Smith, Jones", scores: row_of([1, 2]) }]
}

test "a table reads the same however it's separated, padded, quoted and commented" (
  corner: Name?,
  names: [Name; 3],
  layouts: [RowLayout; 2],
  has_tabs: Bool,
) {
  criteria: List<Text> = [names[0].words, "{names[1].words} again"]
  headings = layouts[0].written(["{corner?.words else ""}"] + criteria, has_tabs)
  var row_layout = copy layouts[1]
  if names[2] is :hash { row_layout.cells[0].is_quoted = true }
  row = row_layout.written([names[2].words, "1", "-2"], has_tabs)
  card = read("[scores]\n{headings}\n{row}")
  expect card.criterion_names() == criteria
  expect card.options == [scorecard.Option { name: names[2].words, scores: row_of([1, -2]) }]
}

test "names a mistake in the layout or the headings" {
  expect mistake_in("") == "0: there are no [scores]"
  expect mistake_in(each("a, b", "[score]"))
    == "1: expected [scales], [scores], [agreed] or [current]"
  expect mistake_in("[scores]\nx; a") == "2: expected headings, such as \"agency, speed, cost\""
  expect mistake_in("[scores]\nx, a") == "2: there are no options under these headings"
  expect mistake_in("[scores]\nx, a, A") == "2: \"A\" is there twice"
  expect mistake_in("[scores]\nx, a (low = better)").starts_with("2: if lower is better, end")
  expect mistake_in("[scores]\nx, a,") == "2: a name is missing"
  expect mistake_in("[scores]\nAcme, 7, 8") == "2: expected the name of a criterion, not \"7\""
}

test "refuses headings whose words about direction it would otherwise ignore" {
  headings = each(
    "agency, quality, Avg # of days to fill (lower is better)",
    "Rank (lower is better), quality, speed",
    "agency, quality, complaints (fewer is better)",
  )

  expect mistake_in("[scores]\n{headings}\nAcme, 1, 2").starts_with("2: ")
}

test "names a mistake further down" {
  top = "[scores]\nx, a, b\nAcme, 1, 2\n"
  expect mistake_in(top + each("Bolt, 1", "Bolt, 1, 2, 3")) == "4: expected a name and 2 scores"
  expect mistake_in(top + "Bolt, 1, n/a") == "4: \"n/a\" isn't a number"
  expect mistake_in(top + "ACME, 1, 2") == "4: \"ACME\" is there twice"
  expect mistake_in(top + "\"Bolt, 1, 2") == "4: a quote isn't closed"
  expect mistake_in(top + "B\u{1b}t, 1, 2") == "4: \"B\u{1b}t\" has a control character in it"
  expect mistake_in(top + "[agreed]\na") == "5: expected >=, <= or = at the end of the line"
}

test "names a mistake in the current weights" {
  top = "[scores]\nx, a, b\nAcme, 1, 2\n[current]\n"
  expect mistake_in(top + "a 1") == "5: expected a weight, such as \"a = 20%\""
  expect mistake_in(top + "c = 1") == "5: \"c\" isn't a criterion (a, b)"
  expect mistake_in(top + "a = 1") == "5: b has no current weight"
  expect mistake_in(top + "a = 1\na = 2") == "6: a already has a weight"
  expect mistake_in(top + "a = -1") == "5: a weight can't be negative"
  expect mistake_in(top + "a = 0\nb = 0") == "6: the current weights are all zero"
  expect mistake_in(top + "a = 60%\nb = 30%") == "6: the current weights add up to 90%, not 100%"
}

test "names a mistake in the layout first, and then goes by section, in any order of the file" {
  // Each has one mistake, and they're in the order in which those are named.
  parts = [
    ("[notes]\n", "expected [scales], [scores], [agreed] or [current]"),
    ("[scores]\nBolt, 1, n/a\n", "\"n/a\" isn't a number"),
    ("[scales]\na = from the scores\n", "b has no scale, so give every criterion one, or none"),
    ("[agreed]\na\n", "expected >=, <= or = at the end of the line"),
    ("[current]\na = -1\n", "a weight can't be negative"),
  ]

  first = each(0..parts.size)
  var sections = parts[first..].map(part => "{part.0}")
  if each(false, true) { sections.reverse() }
  expect mistake_in("[scores]\nx, a, b\nAcme, 1, 2\n{sections.join("")}").ends_with(parts[first].1)
}

test "of two mistakes in the layout, the earlier one is named" {
  expect mistake_in("[notes]\n[scores]\nx\ry").starts_with("1: expected [scales]")
  expect mistake_in("[scores]\nx\ry\n[notes]").starts_with("2: U+000D breaks")
}

// Whether a row of three headings has the scores under the one at `at` count against an option.
fn counts_against(headings: [Text], at: Size) -> Bool {
  card = read("[scores]\n{headings.join(", ")}\nAcme, 1, 1")

  // What's said over the names is about every criterion.
  card.options[0].scores[max(at - 1, 0)].negative
}

table Topic | words: Str {
  plain     | "cost"
  bracketed | "fee (USD)"
  counted   | "Avg # of days"
  with_low  | "Follow-up"
  with_best | "Uses best practices"
}

table Favored | words: Str | is_low: Bool {
  lower       | "lower"    | true
  lowest      | "Lowest"   | true
  less        | "less"     | true
  fewer       | "fewer"    | true
  shorter     | "shorter"  | true
  first       | "1"        | true
  higher      | "higher"   | false
  more        | "MORE"     | false
}

table Verdict | words: Str   | is_praise: Bool {
  better      | " is better" | true
  best        | "=Best"      | true
  good        | " is good"   | true
  wins        | " wins"      | true
  worse       | " is worse"  | false
  worst       | " = worst"   | false
  bad         | " is bad"    | false
}

table Frame | before: Str | after: Str {
  round     | " ("        | ")"
  square    | " ["        | "]"
  dashed    | " - "       | ""
  with_unit | " ("        | "; in days)"
}

test "scores count the way that their heading says, or it's refused" (
  topic: Topic,
  favored: Favored,
  verdict: Verdict,
  frame: Frame,
  at: Place,
) {
  heading = "{topic.words}{frame.before}{favored.words}{verdict.words}{frame.after}"
  is_against = counts_against(headings_with(heading, at), at) catch _ { return }
  expect is_against == (favored.is_low == verdict.is_praise)
}

test "either exact remark settles the direction, and isn't part of the name" {
  (topic, at) = (each(Topic.all), each(1, 2))
  if topic is :counted { return }  // Its # begins a comment.
  (remark, is_against) = each(("(lower is better)", true), ("(Higher is better)", false))
  headings = headings_with("{topic.words} {remark}", at)
  expect counts_against(headings, at) == is_against
  expect read("[scores]\n{headings.join(", ")}\nAcme, 1, 1").criteria[at - 1].name == topic.words
}

test "headings that don't speak against high scores need no remark" {
  heading = each("Follow-up", "Best practices", "Good fit", "goodwill", "fit - higher is better")
  at = each(0, 1, 2)
  expect not counts_against(headings_with(heading, at), at)
}

table Amount | digits: Str | is_zero: Bool {
  zero       | "0"         | true
  long_zero  | "-0.00"     | true
  ratio_zero | "0/3"       | true
  whole      | "70"        | false
  decimal    | "0.05"      | false
  negative   | "-1/3"      | false
}

data Score { amount: Amount, has_percent: Bool }
type ScoreRows = List<[Score; 2]> where 1 <= it.size <= 5

fn Score.written(self) -> Text { "{@amount.digits}{if @has_percent { "%" } else { "" }}" }

// Some score has a % and some other doesn't, leaving zeros aside.
fn is_mixed(rows: [[Score; 2]], column: Int) -> Bool {
  scores = rows.map(row => row[column]).filter(score => not score.amount.is_zero)
  scores.any(score => score.has_percent) and scores.any(score => not score.has_percent)
}

test "a table is refused at the first row that mixes % into a column, and only then" (
  rows: ScoreRows,
) {
  criteria = ["retention", "churn"]
  var file = "[scores]\nagency, retention, churn (lower is better)"
  for at, row in rows {
    file.add("\noption {at}, {row[0].written()}, {row[1].written()}")
  }

  for count in 1..=rows.size {
    for column, name in criteria {
      if is_mixed(rows[..count], column) {
        expect mistake_in(file).starts_with("{count + 2}: \"{name}\" has both ")
        return
      }
    }
  }

  expect mistake_in(file) == "none"
}

test "scales count each score as its points, however they're spaced and wherever they are" {
  fee = each("fee = worst 25000, best 15000", " FEE=Best\t15000.0 ,WORST  50000/2 # a note")
  file = each(
    "{in_own_units}retention = From  the scores\n{fee}\ndays = worst 60, best 20",
    "[ Scales ]\ndays = best 20, worst 60\n{in_own_units}{fee}\nretention = from the scores",
  )

  card = read(file)
  expect card.criteria.map(each => each.direction) == [:lower, :lower, :higher]
  expect card.denominator == integer(1)
  expect card.options.map(option => option.scores) == [row_of([70, 75, 0]), row_of([30, 0, 100])]
}

test "an empty section of scales is the same as none" {
  expect read("[scales]\n# none yet\n{every_part}").options == read(every_part).options
  expect read(in_own_units) == read(in_own_units.replace("[scales]", ""))
}

test "a criterion with a scale may have a comma or an = in its name" {
  card =
    read("[scores]\nx, \"fee, net = gross\"\nAcme, 1\n[scales]\nfee, net = gross = worst 0, best 4")
  expect card.options[0].scores == row_of([25])
}

test "refuses a scale that's in neither form" {
  line = each(
    "fee",
    "fee =",
    "fee worst 2, best 1",
    "fee = worst 2",
    "fee = worst 2 best 1",
    "fee = worst 2, best 1,",
    "fee = worst 2, worst 1",
    "fee = worst 2, best 1, best 0",
    "fee = worst 2, best 1, middle 0",
    "fee = from 2, to 1",
    "fee = worst 25,000, best 15,000",
    "fee = worst-2, best-1",
    "fee = from the score",
  )

  expect mistake_in(in_own_units + line).starts_with("6: \"{line}\" isn't a scale, so write it")
}

test "names the line and the criterion of any other mistake in a scale" {
  (lines, expected) = each(
    ("cost = from the scores", "6: \"cost\" isn't a criterion (fee, days, retention)"),
    ("fee = worst $2, best 1", "6: \"$2\" isn't a number, in the scale for \"fee\""),
    ("fee = from the scores\nFee = from the scores", "7: fee already has a scale"),
    ("fee = worst 2, best 4/2", "6: the worst and the best of \"fee\" are equal"),
    ("retention = worst 0, best 0%", "6: the worst and the best of \"retention\" are equal"),
    (
      "fee = worst 1, best 2",
      "6: the heading of \"fee\" says that lower is better, but its worst is 1 and its best is 2",
    ),
    (
      "retention = best 0, worst 9%",
      "6: the heading of \"retention\" says that higher is better, but its worst is 9% and its best is 0",
    ),
    (
      "retention = worst 60, best 100%",
      "6: \"retention\" has both 60 and 100%, so give all of its scores and ends a %, or none",
    ),
    (
      "retention = from the scores\n[scales]\nfee = from the scores\n# days\n",
      "8: days has no scale, so give every criterion one, or none",
    ),
    ("days = from the scores", "6: fee has no scale, so give every criterion one, or none"),
  )

  expect mistake_in(in_own_units + lines) == expected
}

test "a scale doesn't settle a doubtful heading" {
  file = "[scores]\nx, rank (1 = best)\nAcme, 1\n[scales]\nrank (1 = best) = worst 9, best 1"
  expect mistake_in(file).starts_with("2: if lower is better, end")
}

test "ends are refused exactly when they differ about % from each other or their column" {
  has_percent = [each(false, true), each(false, true), each(false, true)]
  [worst, best, score] = List.filled_by(3, at => Score {
    amount: each([Amount.zero, [Amount.negative, Amount.whole, Amount.decimal][at]]),
    has_percent: has_percent[at],
  }) else panic("there are three")

  if worst.amount.is_zero and best.amount.is_zero { return }

  message = mistake_in(
    "[scores]\nx, rate\nAcme, 0\nBolt, {score.written()}\n"
      + "[scales]\nrate = worst {worst.written()}, best {best.written()}"
  )

  if is_mixed([[worst, worst], [best, best], [score, score]], 0) {
    expect message.starts_with("6: \"rate\" has both ")
  } else {
    expect message == "none"
  }
}

const odd_breaks: List<Text> = ["\r", "\u{b}", "\u{c}", "\u{85}", "\u{2028}", "\u{2029}"]

const every_section =
  "{every_part} # Bo's\n[scales]\nspeed = from the scores\ncost = best 0, worst 9"

test "a line with text on both sides of an odd line break is refused, wherever that is" {
  odd_break = each(odd_breaks)
  lines = every_section.lines().map(line => "{line}")
  for index, line in lines {
    for at in 0..=line.size {
      (before, after) = (line[..at], line[at..])
      var changed = copy lines
      changed[index] = "{before}{odd_break}{after}"
      mistake = mistake_in(changed.join("\r\n"))
      if after.is_blank() {
        expect mistake == "none"
      } else if before.is_blank() {
        expect not mistake.contains("breaks this line in two")
      } else {
        expect mistake.starts_with("{index + 1}: ") and mistake.contains("breaks this line in two")
      }
    }
  }
}

test "a damaged file doesn't make it panic" (position: u16, new_byte: u8?) {
  scales = "fee = worst 2, best 1\ndays = from the scores\nretention = best 9%, worst 0"
  for whole in ["{every_part}", in_own_units + scales] {
    var file = copy whole.bytes
    at = Int(position) % file.size
    if new_byte is some(byte) { file[at] = byte } else { file.truncate(at) }
    _ = mistake_in(file.utf8_lossy())
  }
}
