// Reads a section that has one "NAME = …" line for every criterion, as [scales] and [current] do.
import unicode
import ./line { Line, Mistake }
import ./names { name_key }

// What to say after the name of a criterion that has two lines, or none.
pub data Wording { if_repeated: Str, if_missing: Str }

fn find_criterion(line: Line, name: Str, criteria: [Text]) -> Size {
  criteria.find_where(each => name_key(each) == name_key(name))
    else fail line.mistake("\"{unicode.trim(name)}\" isn't a criterion ({criteria.join(", ")})")
}

// Returns the values in the criteria's order. `read_value` gets a line, its criterion and what
// follows its last =, since a name may have one too.
pub fn read_per_criterion<T>(
  lines: [Line],
  criteria: [Text],
  wording: Wording,
  if_no_equals_sign: fn(Line) -> Mistake,
  read_value: fn(Line, Size, Str) -> T fails Mistake,
) -> List<T> {
  require lines.size > 0

  var given = Map<Size, T>()
  for line in lines {
    (name, some(text)) = line.text.cut_last('=') else fail if_no_equals_sign(line)
    at = find_criterion(line, name, criteria)
    if given.has(at) { fail line.mistake("{criteria[at]} {wording.if_repeated}") }
    given[at] = read_value(line, at, text)
  }

  last = lines[lines.size - 1]
  var values = List<T>()
  for at, name in criteria {
    values.push(given.swap_remove(at) else fail last.mistake("{name} {wording.if_missing}"))
  }

  values
}
