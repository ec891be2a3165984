// Reads the row of headings at the top of [scores].
import csv
import unicode
import ../scorecard { Direction }
import ./hashes
import ./line { Line }
import ./names { reserve_name }
import ./remarks { may_favor_low, split_remark }

// `remark` is the direction that the heading gives, if it gives one.
pub data Column { name: Text, remark: Direction? }

pub fn Column.direction(self) -> Direction { @remark else :higher }

pub fn read_columns(header: Line, separator: csv.Separator) -> List<Column> {
  cells = header.cells(separator)
  if cells.size < 2 {
    fail header.mistake("expected headings, such as \"agency, speed, cost\"")
  }

  // Words about direction are refused wherever they'd be ignored, since the scores would silently
  // count the wrong way.
  if may_favor_low(cells[0]) {
    fail header.mistake(
      "\"{cells[0]}\" is over the names, so say which is better on each criterion"
    )
  }

  var columns = List<Column>(), taken = Set<Text>()
  for cell in cells[1..] {
    (name, direction) = split_remark(cell)
    hashes.check_no_lone_hash(header, name)
    reserve_name(header, name, edit taken)
    if direction is none and may_favor_low(name) {
      fail header.mistake(
        "if lower is better, end \"{name}\" with exactly \"(lower is better)\", "
          + "and if not, with \"(higher is better)\""
      )
    }

    // A preference couldn't tell such a name from a number.
    if not name.char_list().any(unicode.is_letter) {
      fail header.mistake("expected the name of a criterion, not \"{name}\"")
    }

    columns.push(Column { name, remark: direction })
  }

  hashes.check_no_remark_cut_off(header, cells[cells.size - 1])
  columns
}
