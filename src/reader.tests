// Tests of a file as a whole. Those of each part are beside its module, in src/reader/.
import ./fraction { integer }
import ./helpers { row_of, weights_of }
import ./reader/samples { every_part, in_own_units, mistake_in }
import ./scorecard { Criterion, Option }

test "reads every part of a file, in any order" {
  card = read(each(every_part, "\u{feff}" + every_part.replace("\n", "\r\n")))
  expect card.criteria == [
    Criterion { name: "speed", direction: :higher },
    Criterion { name: "cost", direction: :lower },
  ]
  expect card.denominator == integer(6)
  expect card.options == [
    Option { name: "Smith, Jones", scores: row_of([9, -12]) },
    Option { name: "#1 Staffing", scores: row_of([2, 24]) },
  ]
  expect card.preferences
    == [Preference { line: 3, text: "speed >= cost", rows: [row_of([1, -1])] }]
  expect card.current == weights_of([1, 3])
  expect card.total(0, weights_of([1, 3])).as_number() == "-9/8 (~-1.12)"
}

test "names the line of a mistake in a preference" {
  top = "[scores]\nx, a, b\nAcme, 1, 2\n"
  expect mistake_in(top + "[agreed]\na") == "5: expected >=, <= or = at the end of the line"
}

test "names a mistake in the layout first, and then goes by section, in any order of the file" {
  // Each has one mistake, and they're in the order in which those are named.
  parts = [
    ("[notes]\n", "expected [scales], [scores], [agreed] or [current]"),
    ("[scores]\nBolt, 1, n/a\n", "\"n/a\" isn't a number"),
    ("[scales]\na = from the scores\n", "b has no scale, so give every criterion one, or none"),
    ("[agreed]\na\n", "expected >=, <= or = at the end of the line"),
    ("[current]\na = -1\n", "a weight can't be negative"),
  ]

  first = each(0..parts.size)
  var sections = parts[first..].map(part => "{part.0}")
  if each(false, true) { sections.reverse() }
  expect mistake_in("[scores]\nx, a, b\nAcme, 1, 2\n{sections.join("")}").ends_with(parts[first].1)
}

test "a damaged file doesn't make it panic" (position: u16, new_byte: u8?) {
  scales = "fee = worst 2, best 1\ndays = from the scores\nretention = best 9%, worst 0"
  for whole in ["{every_part}", in_own_units + scales] {
    var file = copy whole.bytes
    at = Int(position) % file.size
    if new_byte is some(byte) { file[at] = byte } else { file.truncate(at) }
    _ = mistake_in(file.utf8_lossy())
  }
}
