// Reads a report's tables and numbers back, with none of the program's code.
import ./model { Triple }

pub type Cells = List<Text>

// Cells are two or more spaces apart.
pub fn cells(line: Str) -> Cells {
  line.split_text("  ").filter(cell => not cell.is_blank()).map(cell => copy cell.trim())
}

// Returns the indented lines under the first heading that starts this way, split into their cells.
pub fn under(report: Str, heading: Str) -> List<Cells> {
  lines = report.lines()
  top = lines.find_where(line => line.starts_with(heading)) else return []
  var rows = List<Cells>()
  for line in lines[top + 1..] {
    if line.is_empty() or line == "  Nobody." { continue }
    if not line.starts_with("  ") { break }
    rows.push(cells(line))
  }

  rows
}

// Leaves out the sections whose headings start in these ways.
pub fn without(text: Str, headings: [Str]) -> Text {
  text.split_text("\n\n")
    .filter(part => not headings.any(each => part.starts_with(each)))
    .join("\n\n")
}

// Takes "a, b and c" apart. A name in quotes is kept whole, and its own quotes are doubled.
pub fn names(list: Str) -> Cells {
  var marked = ""
  for at, piece in list.split('"').list() {
    if at > 0 { marked.add("\"") }
    marked.add(if at % 2 == 1 { "{piece}" } else { piece.replace(" and ", "|").replace(", ", "|") })
  }

  marked.split('|').map(name => {
    if name.starts_with("\"") { name[1..name.size - 1].replace("\"\"", "\"") } else { copy name }
  })
}

// It's in its lowest terms, so `==` compares values.
pub data Ratio { above: Int, below: Int }

pub fn Ratio.new(above: Int, below: Int) -> Ratio {
  divisor = above.abs().gcd(below)
  Ratio { above: above / divisor, below: below / divisor }
}

fn whole_number(text: Str) -> Int { text.to_int() else panic("{text} isn't a whole number") }

// Reads "7.25", "+12.5%" or "1/3 (~33.33%)", and checks that the rounded part is close.
pub fn number(cell: Str) -> Ratio {
  if cell.cut_text(" (~") is (exact, some(rest)) {
    (above, some(below)) = exact.cut('/') else panic("{cell} has no fraction")
    (value, rounded) =
      (Ratio(whole_number(above), whole_number(below)), number(rest.trim_suffix(")")))
    error = i128(value.above) * rounded.below - i128(rounded.above) * value.below
    half_steps = if cell.has('%') { 20_000 } else { 200 }
    expect max(error, -error) * half_steps <= i128(value.below) * rounded.below
    return value
  }

  (units, after_point) = cell.trim_suffix("%").cut('.')
  places = after_point else ""
  Ratio(whole_number("{units}{places}"), 10.pow(places.size + if cell.has('%') { 2 } else { 0 }))
}

fn common_multiple(a: Int, b: Int) -> Int { a / a.gcd(b) * b }

// Reads three weights, and checks that none is negative and that they add up to exactly one.
pub fn weights(shares: [Text]) -> Triple {
  [a, b, c] = shares.map(cell => number(cell)) else panic("{shares} aren't three weights")
  whole = common_multiple(common_multiple(a.below, b.below), c.below)
  point = [whole / a.below * a.above, whole / b.below * b.above, whole / c.below * c.above]
  expect point.all(part => part >= 0) and point.sum() == whole
  point
}

// Returns each weight's change, and the share of all the weight that changes hands.
pub fn changes(start: Triple, end: Triple) -> (List<Ratio>, Ratio) {
  whole = common_multiple(start.sum(), end.sum())
  rises = List.filled_by(3, at => whole / end.sum() * end[at] - whole / start.sum() * start[at])
  (rises.map(rise => Ratio(rise, whole)), Ratio(rises.sum(rise => rise.abs()), 2 * whole))
}
