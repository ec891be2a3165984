import ./fraction { integer }
import ./helpers { row_of, weights_of }

const every_part = """
  # A comment
  [agreed]
  speed  >= cost  # Ann's idea

  [ Scores ]
  agency, speed, cost (Lower is better)
  "Smith, Jones", 1.5, 2
  "#1 Staffing",  1/3, -4

  [current]
  Cost = 3
  speed = 1
  """

test "reads every part of a file, in any order" {
  card = read(each(every_part, "\u{feff}" + every_part.replace("\n", "\r\n")))
  expect card.criteria == [
    Criterion { name: "speed", direction: :higher },
    Criterion { name: "cost", direction: :lower },
  ]
  expect card.denominator == integer(6)
  expect card.options == [
    Option { name: "Smith, Jones", scores: row_of([9, -12]) },
    Option { name: "#1 Staffing", scores: row_of([2, 24]) },
  ]
  expect card.preferences
    == [Preference { line: 3, text: "speed >= cost", rows: [row_of([1, -1])] }]
  expect card.current == weights_of([1, 3])
  expect card.total(0, weights_of([1, 3])).as_number() == "-9/8 (~-1.12)"
}

test "reads a table that's pasted from a spreadsheet, and needs no other part" {
  card = read("[scores]\n\tspeed\tcost\nSmith, Jones\t1\t2\n")
  expect card.criterion_names() == ["speed", "cost"]
  expect card.options == [Option { name: "Smith, Jones", scores: row_of([1, 2]) }]
  expect card.preferences.is_empty() and card.current is none
}

test "any name may be quoted, and any row may have a comment" {
  table_text = each(
    "agency, speed, \"cost, total\"\n\"Smith, Jones\" , 1, 2",
    "agency\tspeed\t\"cost, total\"\nSmith, Jones\t1\t2",
    "agency\tspeed\tcost, total\nSmith, Jones\t1\t2\t# new this year",
  )

  card = read("[scores]\n{table_text}")
  expect card.criterion_names() == ["speed", "cost, total"]
  expect card.options == [Option { name: "Smith, Jones", scores: row_of([1, 2]) }]
}

table Name | words: Str {
  plain    | "Acme"
  comma    | "Smith, Jones"
  quote    | "The \"A\" Team"
  hash     | "#1 Qualité"
}

table Blank | text: Str {
  nothing   | ""
  spaces    | "  "
  tab       | "\t"
}

data Cell { before: Blank, is_quoted: Bool, after: Blank }
data RowLayout { cells: [Cell; 3], comment_after: Blank? }

fn Cell.written(self, text: Str, has_tabs: Bool) -> Text {
  needs_quotes = text.has('"') or (text.has(',') and not has_tabs)
  body = if @is_quoted or needs_quotes { "\"{text.replace("\"", "\"\"")}\"" } else { "{text}" }
  padded = "{@before.text}{body}{@after.text}"
  if has_tabs { padded.replace("\t", " ") } else { padded }
}

fn RowLayout.written(self, texts: [Text], has_tabs: Bool) -> Text {
  row = List
    .filled_by(3, at => @cells[at].written(texts[at], has_tabs))
    .join(if has_tabs { "\t" } else { "," })
  if @comment_after is some(blank) { "{row} {blank.text}# a \"note,\tin short" } else { row }
}

test "a table reads the same however it's separated, padded, quoted and commented" (
  corner: Name?,
  names: [Name; 3],
  layouts: [RowLayout; 2],
  has_tabs: Bool,
) {
  criteria: List<Text> = [names[0].words, "{names[1].words} again"]
  headings = layouts[0].written(["{corner?.words else ""}"] + criteria, has_tabs)
  var row_layout = copy layouts[1]
  if names[2] is :hash { row_layout.cells[0].is_quoted = true }
  row = row_layout.written([names[2].words, "1", "-2"], has_tabs)
  card = read("[scores]\n{headings}\n{row}")
  expect card.criterion_names() == criteria
  expect card.options == [Option { name: names[2].words, scores: row_of([1, -2]) }]
}

fn mistake_in(file: Str) -> Text {
  _ = read(file) catch e { return "{e.line else 0}: {e.message}" }
  "none"
}

test "names a mistake in the layout or the headings" {
  expect mistake_in("") == "0: there are no [scores]"
  expect mistake_in(each("a, b", "[score]")) == "1: expected [scores], [agreed] or [current]"
  expect mistake_in("[scores]\nx; a") == "2: expected headings, such as \"agency, speed, cost\""
  expect mistake_in("[scores]\nx, a") == "2: there are no options under these headings"
  expect mistake_in("[scores]\nx, a, A") == "2: \"A\" is there twice"
  expect mistake_in("[scores]\nx, a (low = better)").starts_with("2: if lower is better, end")
  expect mistake_in("[scores]\nx, a,") == "2: a name is missing"
  expect mistake_in("[scores]\nAcme, 7, 8") == "2: expected the name of a criterion, not \"7\""
}

test "refuses headings whose words about direction it would otherwise ignore" {
  headings = each(
    "agency, quality, Avg # of days to fill (lower is better)",
    "Rank (lower is better), quality, speed",
    "agency, quality, complaints (fewer is better)",
  )

  expect mistake_in("[scores]\n{headings}\nAcme, 1, 2").starts_with("2: ")
}

test "names a mistake further down" {
  top = "[scores]\nx, a, b\nAcme, 1, 2\n"
  expect mistake_in(top + each("Bolt, 1", "Bolt, 1, 2, 3")) == "4: expected a name and 2 scores"
  expect mistake_in(top + "Bolt, 1, n/a") == "4: \"n/a\" isn't a number"
  expect mistake_in(top + "ACME, 1, 2") == "4: \"ACME\" is there twice"
  expect mistake_in(top + "\"Bolt, 1, 2") == "4: a quote isn't closed"
  expect mistake_in(top + "B\u{1b}t, 1, 2") == "4: \"B\u{1b}t\" has a control character in it"
  expect mistake_in(top + "[agreed]\na") == "5: expected >=, <= or = at the end of the line"
}

test "names a mistake in the current weights" {
  top = "[scores]\nx, a, b\nAcme, 1, 2\n[current]\n"
  expect mistake_in(top + "a 1") == "5: expected a weight, such as \"a = 20%\""
  expect mistake_in(top + "c = 1") == "5: \"c\" isn't a criterion (a, b)"
  expect mistake_in(top + "a = 1") == "5: b has no current weight"
  expect mistake_in(top + "a = 1\na = 2") == "6: a already has a weight"
  expect mistake_in(top + "a = -1") == "5: a weight can't be negative"
  expect mistake_in(top + "a = 0\nb = 0") == "6: the current weights are all zero"
  expect mistake_in(top + "a = 60%\nb = 30%") == "6: the current weights add up to 90%, not 100%"
}

test "a damaged file doesn't make it panic" (position: u16, new_byte: u8?) {
  var file = copy every_part.bytes
  at = Int(position) % file.size
  if new_byte is some(byte) { file[at] = byte } else { file.truncate(at) }
  _ = mistake_in(file.utf8_lossy())
}

// Whether a row of three headings has the scores under the one at `at` count against an option.
fn counts_against(headings: [Text], at: Size) -> Bool {
  card = read("[scores]\n{headings.join(", ")}\nAcme, 1, 1")

  // What's said over the names is about every criterion.
  card.options[0].scores[max(at - 1, 0)].negative
}

fn headings_with(heading: Str, at: Size) -> List<Text> {
  var headings: List<Text> = ["agency", "speed", "quality"]
  headings[at] = heading
  headings
}

table Topic | words: Str {
  plain     | "cost"
  bracketed | "fee (USD)"
  counted   | "Avg # of days"
  with_low  | "Follow-up"
  with_best | "Uses best practices"
}

table Favored | words: Str | is_low: Bool {
  lower       | "lower"    | true
  lowest      | "Lowest"   | true
  less        | "less"     | true
  fewer       | "fewer"    | true
  shorter     | "shorter"  | true
  first       | "1"        | true
  higher      | "higher"   | false
  more        | "MORE"     | false
}

table Verdict | words: Str   | is_praise: Bool {
  better      | " is better" | true
  best        | "=Best"      | true
  good        | " is good"   | true
  wins        | " wins"      | true
  worse       | " is worse"  | false
  worst       | " = worst"   | false
  bad         | " is bad"    | false
}

table Frame | before: Str | after: Str {
  round     | " ("        | ")"
  square    | " ["        | "]"
  dashed    | " - "       | ""
  with_unit | " ("        | "; in days)"
}

type Place = Int where 0 <= it <= 2

test "scores count the way that their heading says, or it's refused" (
  topic: Topic,
  favored: Favored,
  verdict: Verdict,
  frame: Frame,
  at: Place,
) {
  heading = "{topic.words}{frame.before}{favored.words}{verdict.words}{frame.after}"
  is_against = counts_against(headings_with(heading, at), at) catch _ { return }
  expect is_against == (favored.is_low == verdict.is_praise)
}

test "either exact remark settles the direction, and isn't part of the name" {
  (topic, at) = (each(Topic.all), each(1, 2))
  if topic is :counted { return }  // Its # begins a comment.
  (remark, is_against) = each(("(lower is better)", true), ("(Higher is better)", false))
  headings = headings_with("{topic.words} {remark}", at)
  expect counts_against(headings, at) == is_against
  expect read("[scores]\n{headings.join(", ")}\nAcme, 1, 1").criteria[at - 1].name == topic.words
}

test "headings that don't speak against high scores need no remark" {
  heading = each("Follow-up", "Best practices", "Good fit", "goodwill", "fit - higher is better")
  at = each(0, 1, 2)
  expect not counts_against(headings_with(heading, at), at)
}

table Amount | digits: Str | is_zero: Bool {
  zero       | "0"         | true
  long_zero  | "-0.00"     | true
  ratio_zero | "0/3"       | true
  whole      | "70"        | false
  decimal    | "0.05"      | false
  negative   | "-1/3"      | false
}

data Score { amount: Amount, has_percent: Bool }
type ScoreRows = List<[Score; 2]> where 1 <= it.size <= 5

fn Score.written(self) -> Text { "{@amount.digits}{if @has_percent { "%" } else { "" }}" }

// Some score has a % and some other doesn't, leaving zeros aside.
fn is_mixed(rows: [[Score; 2]], column: Int) -> Bool {
  scores = rows.map(row => row[column]).filter(score => not score.amount.is_zero)
  scores.any(score => score.has_percent) and scores.any(score => not score.has_percent)
}

test "a table is refused at the first row that mixes % into a column, and only then" (
  rows: ScoreRows,
) {
  criteria = ["retention", "churn"]
  var file = "[scores]\nagency, retention, churn (lower is better)"
  for at, row in rows {
    file.add("\noption {at}, {row[0].written()}, {row[1].written()}")
  }

  for count in 1..=rows.size {
    for column, name in criteria {
      if is_mixed(rows[..count], column) {
        expect mistake_in(file).starts_with("{count + 2}: \"{name}\" has both ")
        return
      }
    }
  }

  expect mistake_in(file) == "none"
}

test "a row with a # in front is never an option: it's a comment, or it's refused" (
  indent: Blank,
  is_doubled: Bool,
  gap: Blank,
  name: Name,
  layout: RowLayout,
  has_tabs: Bool,
  at: Place,
) {
  var rows: List<Text> = ["agency,speed,cost", "Alder,9,5", "Cedar,5,9"]
  if has_tabs { rows = rows.map(row => row.replace(",", "\t")) }
  after = gap.text + layout.written([name.words, "9", "9"], has_tabs)
  rows.insert(at + 1, "{indent.text}{if is_doubled { "##" } else { "#" }}{after}")

  file = "[scores]\n{rows.join("\n")}"
  if not is_doubled and after[0].is_space() {
    expect read(file).options.map(option => option.name) == ["Alder", "Cedar"]
  } else {
    expect mistake_in(file).starts_with("{at + 3}: put a space after the #")
  }
}

test "a # may begin the headings or a name in quotes, and may come later in any name" {
  card = read("[scores]\n#agency, #hires\n \"#1 Staffing\", 1\nC# Talent, 2\nTeam #2, 3")
  expect card.criterion_names() == ["#hires"]
  expect card.options.map(option => option.name) == ["#1 Staffing", "C# Talent", "Team #2"]
}
