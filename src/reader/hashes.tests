import ../helpers { row_of }
import ../reader { read }
import ./samples { Blank, Name, Place, RowLayout, headings_with, mistake_in }

test "a # may begin the headings or a name in quotes, and may come later in any name" {
  card = read("[scores]\n#agency, #hires\n \"#1 Staffing\", 1\nC# Talent, 2\nTeam #2, 3")
  expect card.criterion_names() == ["#hires"]
  expect card.options.map(option => option.name) == ["#1 Staffing", "C# Talent", "Team #2"]
}

test "a row with a # in front is never an option: it's a comment, or it's refused" (
  indent: Blank,
  is_doubled: Bool,
  gap: Blank,
  name: Name,
  layout: RowLayout,
  has_tabs: Bool,
  at: Place,
) {
  var rows: List<Text> = ["agency,speed,cost", "Alder,9,5", "Cedar,5,9"]
  if has_tabs { rows = rows.map(row => row.replace(",", "\t")) }
  after = gap.text + layout.written([name.words, "9", "9"], has_tabs)
  rows.insert(at + 1, "{indent.text}{if is_doubled { "##" } else { "#" }}{after}")

  file = "[scores]\n{rows.join("\n")}"
  if not is_doubled and after[0].is_space() {
    expect read(file).options.map(option => option.name) == ["Alder", "Cedar"]
  } else {
    expect mistake_in(file).starts_with("{at + 3}: put a space after the #")
  }
}

test "a comment after the headings is still one, even above a row that doesn't fit" {
  expect read("[scores]\nx, a, Avg # of days\nAcme, 1, 2").criterion_names() == ["a", "Avg"]
  expect read("[scores]\nx\ta\t# a note\nAcme\t1").criterion_names() == ["a"]
  expect mistake_in("[scores]\nx, a # a note\nAcme, 1, 2") == "3: expected a name and 1 score"
}

test "a # beside a space that isn't ASCII begins no comment, but no criterion may have one" {
  expect read("[scores]\nx, a\nTeam #\u{a0}1, 2").options[0].name == "Team #\u{a0}1"
  expect mistake_in("[scores]\nx, #\u{a0}of hires\nAcme, 2").contains("would begin a comment")
}

table Word | text: Str {
  hash     | "#"
  plain    | "hires"
  sharp    | "C#"
  tag      | "#new"
}

table Space | text: Str  | is_ascii: Bool {
  plain     | " "        | true
  wide      | "  "       | true
  no_break  | "\u{a0}"   | false
  em        | "\u{2003}" | false
  full      | "\u{3000}" | false
}

data Phrase { first: Word, rest: List<(Space, Word)> } where rest.size <= 3

fn Phrase.written(self) -> Text {
  "{@first.text}{@rest.map(((space, word)) => "{space.text}{word.text}").join("")}"
}

fn Phrase.has_lone_hash(self) -> Bool { @first is :hash or @rest.any(((_, word)) => word is :hash) }

test "a preference about a criterion that was accepted is read in full" (
  phrase: Phrase,
  layout: RowLayout,
  has_tabs: Bool,
  is_last: Bool,
) {
  at = if is_last { 2 } else { 1 }
  headings = layout.written(headings_with(phrase.written(), at), has_tabs)
  scores = "[scores]\n{headings}\n{["Acme", "1", "2"].join(if has_tabs { "\t" } else { "," })}\n"
  card = read(scores) catch mistake {
    expect phrase.has_lone_hash() and mistake.line == 2
    expect mistake.message.ends_with("so use a name such as \"No. of hires\"")
    return
  }

  // After the last heading, a # that stands alone outside quotes is still a comment.
  name = card.criteria[at - 1].name
  expect name == phrase.written() or (is_last and not layout.cells[at].is_quoted)

  row = row_of(if is_last { [-3, 2] } else { [2, -3] })
  for line in ["{name} >= 60%", "60% <= {name}"] {
    expect read("{scores}[agreed]\n{line}").preferences.map(each => each.rows) == [[row]]
  }
}
