import ../helpers { row_of }
import ../reader { read }
import ../scorecard { Option }
import ./samples { Name, RowLayout, mistake_in }

test "reads a table that's pasted from a spreadsheet, and needs no other part" {
  card = read("[scores]\n\tspeed\tcost\nSmith, Jones\t1\t2\n")
  expect card.criterion_names() == ["speed", "cost"]
  expect card.options == [Option { name: "Smith, Jones", scores: row_of([1, 2]) }]
  expect card.preferences.is_empty() and card.current is none
}

test "any name may be quoted, and any row may have a comment" {
  table_text = each(
    "agency, speed, \"cost, total\"\n\"Smith, Jones\" , 1, 2",
    "agency\tspeed\t\"cost, total\"\nSmith, Jones\t1\t2",
    "agency\tspeed\tcost, total\nSmith, Jones\t1\t2\t# new this year",
  )

  card = read("[scores]\n{table_text}")
  expect card.criterion_names() == ["speed", "cost, total"]
  expect card.options == [Option { name: "Smith, Jones", scores: row_of([1, 2]) }]
}

test "a table reads the same however it's separated, padded, quoted and commented" (
  corner: Name?,
  names: [Name; 3],
  layouts: [RowLayout; 2],
  has_tabs: Bool,
) {
  criteria: List<Text> = [names[0].words, "{names[1].words} again"]
  headings = layouts[0].written(["{corner?.words else ""}"] + criteria, has_tabs)
  var row_layout = copy layouts[1]
  if names[2] is :hash { row_layout.cells[0].is_quoted = true }
  row = row_layout.written([names[2].words, "1", "-2"], has_tabs)
  card = read("[scores]\n{headings}\n{row}")
  expect card.criterion_names() == criteria
  expect card.options == [Option { name: names[2].words, scores: row_of([1, -2]) }]
}

test "refuses a scorecard that has no options" {
  expect mistake_in("") == "0: there are no [scores]"
  expect mistake_in("[scores]\nx, a") == "2: there are no options under these headings"
}

test "names a mistake in an option's row" {
  top = "[scores]\nx, a, b\nAcme, 1, 2\n"
  expect mistake_in(top + each("Bolt, 1", "Bolt, 1, 2, 3")) == "4: expected a name and 2 scores"
  expect mistake_in(top + "Bolt, 1, n/a") == "4: \"n/a\" isn't a number"
  expect mistake_in(top + "ACME, 1, 2") == "4: \"ACME\" is there twice"
  expect mistake_in(top + "\"Bolt, 1, 2") == "4: a quote isn't closed"
  expect mistake_in(top + "B\u{1b}t, 1, 2") == "4: \"B\u{1b}t\" has a control character in it"
}
