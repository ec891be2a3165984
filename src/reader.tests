import ./fraction { integer }
import ./helpers { row_of, weights_of }
import ./reader/samples { Name, RowLayout, every_part, in_own_units, mistake_in }
import ./scorecard { Criterion, Option }

test "reads every part of a file, in any order" {
  card = read(each(every_part, "\u{feff}" + every_part.replace("\n", "\r\n")))
  expect card.criteria == [
    Criterion { name: "speed", direction: :higher },
    Criterion { name: "cost", direction: :lower },
  ]
  expect card.denominator == integer(6)
  expect card.options == [
    scorecard.Option { name: "Smith, Jones", scores: row_of([9, -12]) },
    scorecard.Option { name: "#1 Staffing", scores: row_of([2, 24]) },
  ]
  expect card.preferences
    == [Preference { line: 3, text: "speed >= cost", rows: [row_of([1, -1])] }]
  expect card.current == weights_of([1, 3])
  expect card.total(0, weights_of([1, 3])).as_number() == "-9/8 (~-1.12)"
}

test "reads a table that's pasted from a spreadsheet, and needs no other part" {
  card = read("[scores]\n\tspeed\tcost\nSmith, Jones\t1\t2\n")
  expect card.criterion_names() == ["speed", "cost"]
  expect card.options == [scorecard.Option { name: "Smith, Jones", scores: row_of([1, 2]) }]
  expect card.preferences.is_empty() and card.current is none
}

test "any name may be quoted, and any row may have a comment" {
  table_text = each(
    "agency, speed, \"cost, total\"\n\"Smith, Jones\" , 1, 2",
    "agency\tspeed\t\"cost, total\"\nSmith, Jones\t1\t2",
    "agency\tspeed\tcost, total\nSmith, Jones\t1\t2\t# new this year",
  )

  card = read("[scores]\n{table_text}")
  expect card.criterion_names() == ["speed", "cost, total"]
  expect card.options == [scorecard.Option { name: "Smith, Jones", scores: row_of([1, 2]) }]
}

test "a table reads the same however it's separated, padded, quoted and commented" (
  corner: Name?,
  names: [Name; 3],
  layouts: [RowLayout; 2],
  has_tabs: Bool,
) {
  criteria: List<Text> = [names[0].words, "{names[1].words} again"]
  headings = layouts[0].written(["{corner?.words else ""}"] + criteria, has_tabs)
  var row_layout = copy layouts[1]
  if names[2] is :hash { row_layout.cells[0].is_quoted = true }
  row = row_layout.written([names[2].words, "1", "-2"], has_tabs)
  card = read("[scores]\n{headings}\n{row}")
  expect card.criterion_names() == criteria
  expect card.options == [scorecard.Option { name: names[2].words, scores: row_of([1, -2]) }]
}

test "names a mistake further down" {
  top = "[scores]\nx, a, b\nAcme, 1, 2\n"
  expect mistake_in(top + each("Bolt, 1", "Bolt, 1, 2, 3")) == "4: expected a name and 2 scores"
  expect mistake_in(top + "Bolt, 1, n/a") == "4: \"n/a\" isn't a number"
  expect mistake_in(top + "ACME, 1, 2") == "4: \"ACME\" is there twice"
  expect mistake_in(top + "\"Bolt, 1, 2") == "4: a quote isn't closed"
  expect mistake_in(top + "B\u{1b}t, 1, 2") == "4: \"B\u{1b}t\" has a control character in it"
  expect mistake_in(top + "[agreed]\na") == "5: expected >=, <= or = at the end of the line"
}

test "names a mistake in the current weights" {
  top = "[scores]\nx, a, b\nAcme, 1, 2\n[current]\n"
  expect mistake_in(top + "a 1") == "5: expected a weight, such as \"a = 20%\""
  expect mistake_in(top + "c = 1") == "5: \"c\" isn't a criterion (a, b)"
  expect mistake_in(top + "a = 1") == "5: b has no current weight"
  expect mistake_in(top + "a = 1\na = 2") == "6: a already has a weight"
  expect mistake_in(top + "a = -1") == "5: a weight can't be negative"
  expect mistake_in(top + "a = 0\nb = 0") == "6: the current weights are all zero"
  expect mistake_in(top + "a = 60%\nb = 30%") == "6: the current weights add up to 90%, not 100%"
}

test "names a mistake in the layout first, and then goes by section, in any order of the file" {
  // Each has one mistake, and they're in the order in which those are named.
  parts = [
    ("[notes]\n", "expected [scales], [scores], [agreed] or [current]"),
    ("[scores]\nBolt, 1, n/a\n", "\"n/a\" isn't a number"),
    ("[scales]\na = from the scores\n", "b has no scale, so give every criterion one, or none"),
    ("[agreed]\na\n", "expected >=, <= or = at the end of the line"),
    ("[current]\na = -1\n", "a weight can't be negative"),
  ]

  first = each(0..parts.size)
  var sections = parts[first..].map(part => "{part.0}")
  if each(false, true) { sections.reverse() }
  expect mistake_in("[scores]\nx, a, b\nAcme, 1, 2\n{sections.join("")}").ends_with(parts[first].1)
}

test "of two mistakes in the layout, the earlier one is named" {
  expect mistake_in("[notes]\n[scores]\nx\ry").starts_with("1: expected [scales]")
  expect mistake_in("[scores]\nx\ry\n[notes]").starts_with("2: U+000D breaks")
}

const odd_breaks: List<Text> = ["\r", "\u{b}", "\u{c}", "\u{85}", "\u{2028}", "\u{2029}"]

const every_section =
  "{every_part} # Bo's\n[scales]\nspeed = from the scores\ncost = best 0, worst 9"

test "a line with text on both sides of an odd line break is refused, wherever that is" {
  odd_break = each(odd_breaks)
  lines = every_section.lines().map(line => "{line}")
  for index, line in lines {
    for at in 0..=line.size {
      (before, after) = (line[..at], line[at..])
      var changed = copy lines
      changed[index] = "{before}{odd_break}{after}"
      mistake = mistake_in(changed.join("\r\n"))
      if after.is_blank() {
        expect mistake == "none"
      } else if before.is_blank() {
        expect not mistake.contains("breaks this line in two")
      } else {
        expect mistake.starts_with("{index + 1}: ") and mistake.contains("breaks this line in two")
      }
    }
  }
}

test "a damaged file doesn't make it panic" (position: u16, new_byte: u8?) {
  scales = "fee = worst 2, best 1\ndays = from the scores\nretention = best 9%, worst 0"
  for whole in ["{every_part}", in_own_units + scales] {
    var file = copy whole.bytes
    at = Int(position) % file.size
    if new_byte is some(byte) { file[at] = byte } else { file.truncate(at) }
    _ = mistake_in(file.utf8_lossy())
  }
}
