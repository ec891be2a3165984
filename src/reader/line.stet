// One line of a scorecard file, and the mistakes that are found in one.
import csv
import unicode
import ../fraction
import ../scale { Numeral }

// `line` is none if no one line is at fault.
pub data Mistake { line: Int?, message: Text }

// `text` stops where the comment begins, and `comment` includes its #.
pub data Line { number: Int, text: Str, comment: Str }

pub fn Line.mistake(self, message: Str) -> Mistake { Mistake { line: @number, message } }

pub fn Line.cells(self, separator: csv.Separator) -> List<Text> {
  strict = csv.repair(@text.trim_end(), separator, csv.Leniency { trim_around_quotes: true })
  rows = csv.rows(strict, separator) catch e { fail @mistake("{e.kind.message()}") }
  [cells] = rows else fail @mistake("expected one row of the table")
  cells.map(cell => copy unicode.trim(cell))
}

// Tabs separate the headings unless they're only padding around commas.
pub fn Line.separator(self) -> csv.Separator {
  if not @text.has('\t') { return ',' }
  between_commas = @cells(',') catch _ { return '\t' }
  if between_commas.size < 2 or between_commas.any(cell => cell.has('\t')) { '\t' } else { ',' }
}

pub fn Line.read_number(self, text: Str) -> Numeral {
  value = fraction.parse(text) else fail @mistake("\"{text}\" isn't a number")
  Numeral { value, text }
}
