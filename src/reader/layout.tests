import ./samples { every_part, mistake_in }

test "refuses a line before the first section, and a section that it doesn't know" {
  expect mistake_in(each("a, b", "[score]"))
    == "1: expected [scales], [scores], [agreed] or [current]"
}

const odd_breaks: List<Text> = ["\r", "\u{b}", "\u{c}", "\u{85}", "\u{2028}", "\u{2029}"]

const every_section =
  "{every_part} # Bo's\n[scales]\nspeed = from the scores\ncost = best 0, worst 9"

test "a line with text on both sides of an odd line break is refused, wherever that is" {
  odd_break = each(odd_breaks)
  lines = every_section.lines().map(line => "{line}")
  for index, line in lines {
    for at in 0..=line.size {
      (before, after) = (line[..at], line[at..])
      var changed = copy lines
      changed[index] = "{before}{odd_break}{after}"
      mistake = mistake_in(changed.join("\r\n"))
      if after.is_blank() {
        expect mistake == "none"
      } else if before.is_blank() {
        expect not mistake.contains("breaks this line in two")
      } else {
        expect mistake.starts_with("{index + 1}: ") and mistake.contains("breaks this line in two")
      }
    }
  }
}

test "of two mistakes in the layout, the earlier one is named" {
  expect mistake_in("[notes]\n[scores]\nx\ry").starts_with("1: expected [scales]")
  expect mistake_in("[scores]\nx\ry\n[notes]").starts_with("2: U+000D breaks")
}
