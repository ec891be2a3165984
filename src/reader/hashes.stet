// Every rule about #, which either begins a comment or is part of a name. Where a # could be meant
// one way and read the other, these checks refuse the line.
import unicode
import ./line { Line }
import ./remarks { may_favor_low, split_remark }

// A # only begins a comment if it stands alone, since names such as "#1 Staffing" have one too. It
// stands alone between ASCII spaces or the ends of the line, even inside quotes.
pub fn split_comment(line: Str) -> (Str, Str) {
  for at, byte in line.bytes {
    if byte == '#'
        and (at == 0 or line[at - 1].is_space())
        and (at + 1 == line.size or line[at + 1].is_space()) {
      return (line[..at], line[at..])
    }
  }

  (line, "")
}

// A preference about such a criterion would be taken for a comment. Any Unicode space counts here,
// unlike in `split_comment`, since a preference may type the name with ordinary spaces in its
// place.
pub fn check_no_lone_hash(header: Line, name: Str) {
  words = unicode.words(name)
  if words.has("#") {
    fail header.mistake(
      "the # in \"{words.join(" ")}\" would begin a comment, so use a name such as \"No. of hires\""
    )
  }
}

// Whether these headings have a name for each score in the row.
fn fits(header: Line, row: Line) -> Bool {
  separator = header.separator()
  (headings, cells) = (header.cells(separator), row.cells(separator)) catch _ { return false }
  headings.size == cells.size and not headings[headings.size - 1].is_empty()
}

// If the headings only fit the row with some of their comment, its # was meant as part of a name.
pub fn check_no_name_cut_off(header: Line, row: Line) {
  if fits(header, row) { return }
  var text = copy header.text, comment = header.comment
  while comment.strip_prefix("#") is some(after_hash) {
    (more, rest) = split_comment(after_hash)
    text.add("#{more}")
    comment = rest
    longer = Line { number: header.number, text, comment }
    if fits(longer, row) {
      for cell in longer.cells(longer.separator())[1..] { check_no_lone_hash(header, cell) }
      return
    }
  }
}

// A # in the last heading, as in "Avg # of days (lower is better)", cuts off its remark.
pub fn check_no_remark_cut_off(header: Line, last_heading: Str) {
  if split_remark(last_heading).1 is none and may_favor_low("{last_heading} {header.comment}") {
    fail header.mistake(
      "\"{header.comment}\" is a comment, so it can't say which scores are better"
    )
  }
}

// This may be a row that was commented out, or a name such as "#1 Staffing".
pub fn check_no_hash_in_front(row: Line) {
  if unicode.trim(row.text).starts_with("#") {
    fail row.mistake("put a space after the # for a comment, or put the name in quotes")
  }
}
