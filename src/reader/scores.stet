// Reads [scores], which has a row of headings and then a row for each option.
import ../scale { Numeral }
import ./hashes
import ./headings { Column, read_columns }
import ./line { Line, Mistake }
import ./names { reserve_name }
import ./percent_signs { PercentSigns }
import ./tabulation { Entry }

pub fn read_scores(lines: [Line]) -> (List<Column>, List<Entry>) {
  header = lines.first() else fail Mistake { line: none, message: "there are no [scores]" }
  if lines.get(1) is some(row) { hashes.check_no_name_cut_off(header, row) }
  separator = header.separator()
  columns = read_columns(header, separator)
  if lines.size == 1 {
    fail header.mistake("there are no options under these headings")
  }

  var entries = List<Entry>(), taken = Set<Text>()
  var percent_signs = columns.map(column => PercentSigns(column.name, "scores"))
  for line in lines[1..] {
    hashes.check_no_hash_in_front(line)
    cells = line.cells(separator)
    if cells.size != columns.size + 1 {
      fail line.mistake("expected a name and {columns.size.with_noun("score", "scores")}")
    }

    reserve_name(line, cells[0], edit taken)
    var scores = List<Numeral>()
    for at, cell in cells[1..] {
      score = line.read_number(cell)
      percent_signs[at].check(line, score)
      scores.push(score)
    }

    entries.push(Entry { name: cells[0], scores })
  }

  (columns, entries)
}
