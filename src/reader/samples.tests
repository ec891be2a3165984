// Scorecards, and ways to type their tables, that the reader's tests share.
import ../reader

// Returns the line's number and the message, or "none" if the file is read.
pub fn mistake_in(file: Str) -> Text {
  _ = reader.read(file) catch e { return "{e.line else 0}: {e.message}" }
  "none"
}

pub const every_part = """
  # A comment
  [agreed]
  speed  >= cost  # Ann's idea

  [ Scores ]
  agency, speed, cost (Lower is better)
  "Smith, Jones", 1.5, 2
  "#1 Staffing",  1/3, -4

  [current]
  Cost = 3
  speed = 1
  """

// It's ready for a test's scales, the first of which is on line 6.
pub const in_own_units = """
  [scores]
  agency, fee (lower is better), days, retention (higher is better)
  Alder, 18000, 30, 0
  Birch, 22000, 70, 70%
  [scales]

  """

pub table Name | words: Str {
  plain        | "Acme"
  comma        | "Smith, Jones"
  quote        | "The \"A\" Team"
  hash         | "#1 Qualité"
}

pub table Blank | text: Str {
  nothing       | ""
  spaces        | "  "
  tab           | "\t"
}

pub data Cell { before: Blank, is_quoted: Bool, after: Blank }
pub data RowLayout { cells: [Cell; 3], comment_after: Blank? }

fn Cell.written(self, text: Str, has_tabs: Bool) -> Text {
  needs_quotes = text.has('"') or (text.has(',') and not has_tabs)
  body = if @is_quoted or needs_quotes { "\"{text.replace("\"", "\"\"")}\"" } else { "{text}" }
  padded = "{@before.text}{body}{@after.text}"
  if has_tabs { padded.replace("\t", " ") } else { padded }
}

pub fn RowLayout.written(self, texts: [Text], has_tabs: Bool) -> Text {
  row = List
    .filled_by(3, at => @cells[at].written(texts[at], has_tabs))
    .join(if has_tabs { "\t" } else { "," })
  if @comment_after is some(blank) { "{row} {blank.text}# a \"note,\tin short" } else { row }
}

// One of three headings or rows.
pub type Place = Int where 0 <= it <= 2

pub fn headings_with(heading: Str, at: Size) -> List<Text> {
  var headings: List<Text> = ["agency", "speed", "quality"]
  headings[at] = heading
  headings
}
