// Splits a scorecard file into its sections.
import unicode
import ./hashes { split_comment }
import ./line { Line, Mistake }
import ./names { name_key }

type Section = scales | scores | agreed | current

// The lines under each heading, without comments or blank lines. A heading may come more than once.
pub data Sections {
  scales: List<Line> = [],
  scores: List<Line> = [],
  agreed: List<Line> = [],
  current: List<Line> = [],
}

fn Sections.add(edit self, section: Section, take line: Line) {
  match section {
    :scales => @scales.push(line)
    :scores => @scores.push(line)
    :agreed => @agreed.push(line)
    :current => @current.push(line)
  }
}

// Some editors show these as the end of a line, so a comment could hide what looks like the next
// one.
fn check_no_break_inside(whole_line: Str, number: Int) {
  for char in unicode.trim(whole_line).chars {
    if char is '\r' | '\u{b}' | '\u{c}' | '\u{85}' | '\u{2028}' | '\u{2029}' {
      fail Mistake {
        line: number,
        message: "U+{Int(char).hex(4).upper_ascii()} breaks this line in two, so put an ordinary "
          + "line break in its place, since each row, scale, weight or preference needs its own line",
      }
    }
  }
}

pub fn split_sections(file: Str) -> Sections {
  var sections = Sections {}, section: Section? = none
  for index, whole_line in file.trim_prefix("\u{feff}").lines() {
    check_no_break_inside(whole_line, index + 1)
    (content, comment) = split_comment(whole_line)
    line = Line { number: index + 1, text: content, comment }
    text = unicode.trim(line.text)
    if text.is_empty() { continue }

    is_heading = text.starts_with("[") and text.ends_with("]")
    if is_heading {
      section = Section.from_name(name_key(text.trim_prefix("[").trim_suffix("]")))
    }

    known = section else fail line.mistake("expected [scales], [scores], [agreed] or [current]")
    if not is_heading { sections.add(known, line) }
  }

  sections
}
