// Reads a scorecard file, whose format README.md describes. The steps are in src/reader/.
import unicode
import ./reader/current { read_current }
import ./reader/layout { split_sections }
import ./reader/line { Line }
import ./reader/preference
import ./reader/scales { read_criteria }
import ./reader/scores { read_scores }
import ./reader/tabulation { Table, tabulate }
import ./scorecard { Preference, Scorecard }

fn read_preference(line: Line, criteria: [Text]) -> Preference {
  rows = preference.parse(line.text, criteria) catch e { fail line.mistake(e.message) }
  Preference { line: line.number, text: unicode.words(line.text).join(" "), rows }
}

// Fails at the first mistake that these steps find. So one in the layout is named before any in
// [scores], and then come [scales], [agreed] and [current], whatever their order in the file.
pub fn read(file: Str) -> Scorecard {
  sections = split_sections(file)
  (columns, entries) = read_scores(sections.scores)
  Table { criteria, options, denominator } =
    tabulate(read_criteria(sections.scales, columns, entries), entries)
  names = criteria.map(criterion => criterion.name)
  preferences = sections.agreed.map(line => read_preference(line, names))
  current = read_current(sections.current, names)
  Scorecard { criteria, options, denominator, preferences, current }
}
