// Compares and checks the names in a scorecard.
import unicode
import ./line { Line }

// Two names are the same if they differ only in case or in spacing.
pub fn name_key(name: Str) -> Text { unicode.words(unicode.name_key(name)).join(" ") }

// Checks a new option's or criterion's name, and adds it to those that are taken.
pub fn reserve_name(line: Line, name: Str, edit taken: Set<Text>) {
  if name.is_empty() { fail line.mistake("a name is missing") }
  if name.char_list().any(char => char.is_unsafe_to_print()) {
    fail line.mistake("\"{name}\" has a control character in it")
  }

  if not taken.add(name_key(name)) { fail line.mistake("\"{name}\" is there twice") }
}
