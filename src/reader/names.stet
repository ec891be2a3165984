// Compares the names of criteria, options and sections.
import unicode

// Two names are the same if they differ only in case or in spacing.
pub fn name_key(name: Str) -> Text { unicode.words(unicode.name_key(name)).join(" ") }
