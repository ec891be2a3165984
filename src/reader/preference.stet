// Reads a preference, such as "quality >= 2 * speed" or "10% <= cost <= 40%".
import scan
import unicode
import ../fraction { Fraction }
import ../weights { Row }
import ./names { name_key }
import ./slips { Slip, StrayNumber, has_comparison, own_line_advice, refusal_for }

pub data Unreadable { message: Text }

type Comparison = at_least | at_most | equal

// A multiplier for each criterion. Since the weights add up to one, a number that stands alone is
// the same as that multiple of every weight.
type Sum = List<Fraction>

data Term { sum: Sum, is_lone_number: Bool = false }

type Parser {
  scanner: scan.Scanner,
  criteria: [Text],
  slips: List<Slip> = [],
  last_number_end: Size? = none,  // An offset in the scanner's text.
}

const number_characters = ascii_set("0123456789./%")

fn Parser.expected(self, what: Str) -> Unreadable {
  rest = @scanner.rest.trim()
  place = if rest.is_empty() { "the end of the line" } else { "\"{rest}\"" }
  Unreadable { message: "expected {what} at {place}" }
}

fn Parser.expected_criterion(self) -> Unreadable {
  @expected("a criterion ({@criteria.join(", ")})")
}

// A name may have spaces or hyphens in it, so this takes the longest one that comes next.
fn Parser.criterion(edit self) -> Size? {
  _ = @scanner.skip_to_token()
  var longest: Size? = none, key_size = 0
  for at, name in @criteria {
    key = name_key(name)
    after = @scanner.rest.strip_prefix(key) else continue
    is_cut_short =
      scan.new(after).peek() is some(next) and (unicode.is_letter(next) or next.is_digit())
    if not is_cut_short and key.size > key_size {
      longest = at
      key_size = key.size
    }
  }

  if longest is some(at) { _ = @scanner.eat(name_key(@criteria[at])) }
  longest
}

fn Parser.number(edit self) -> (Str, Fraction)? {
  text = @scanner.eat_word(number_characters)
  if text.is_empty() { return none }
  number = fraction.parse(text) else fail Unreadable { message: "\"{text}\" isn't a number" }
  if @last_number_end is some(end) and @scanner.text_since(end) == "-{text}" {
    @slips.push(:tight_minus)
  }

  @last_number_end = @scanner.offset()
  (text, number)
}

fn Parser.eat_times(edit self) -> Bool { @scanner.eat_token("*") or @scanner.eat_token("×") }

// "cost <= 40" would quietly allow every weighting, when it almost surely means 40%.
fn lacks_percent_sign(text: Str, number: Fraction) -> Bool {
  not text.ends_with("%") and number.compare(Fraction.whole(1)) > 0
}

// Reads "speed", "2 * speed", "speed * 2" or "20%".
fn Parser.term(edit self) -> Term {
  is_line_start = @scanner.offset() == 0
  if @criterion() is some(criterion) {
    if not @eat_times() { return @multiple(Fraction.whole(1), criterion) }
    (_, multiplier) = @number() else fail @expected("a number")
    return @multiple(multiplier, criterion)
  }

  (text, number) = @number() else fail @expected("a number or a criterion ({@criteria.join(", ")})")
  has_times = @eat_times()
  if @criterion() is some(criterion) {
    if not has_times {
      stray = StrayNumber {
        number: text,
        criterion: @criteria[criterion],
        is_line_start,
        rest: @scanner.rest,
      }

      @slips.push(:stray_number(stray))
    }

    return @multiple(number, criterion)
  }

  if has_times { fail @expected_criterion() }
  if lacks_percent_sign(text, number) { @slips.push(:missing_percent_sign(text)) }
  Term { sum: List.filled(@criteria.size, number), is_lone_number: true }
}

fn Parser.multiple(self, multiplier: Fraction, criterion: Size) -> Term {
  var sum = List.filled(@criteria.size, Fraction.whole(0))
  sum[criterion] = multiplier
  Term { sum }
}

fn Parser.sum(edit self) -> Sum {
  var sum = List.filled(@criteria.size, Fraction.whole(0))
  var is_subtracted = @scanner.eat_token("-"), follows_lone_number = false
  loop {
    term = @term()
    for at, number in term.sum {
      sum[at] = if is_subtracted { sum[at].sub(number) } else { sum[at].add(number) }
    }

    if follows_lone_number and is_subtracted and term.is_lone_number { @slips.push(:range) }
    follows_lone_number = term.is_lone_number
    is_subtracted = @scanner.eat_token("-")
    if not is_subtracted and not @scanner.eat_token("+") { return sum }
  }
}

fn Parser.comparison(edit self, is_first: Bool) -> Comparison {
  if @scanner.eat_token(">=") or @scanner.eat_token("≥") { return :at_least }
  if @scanner.eat_token("<=") or @scanner.eat_token("≤") { return :at_most }
  if @scanner.eat_token("==") or @scanner.eat_token("=") { return :equal }
  if @scanner.peek() is some('<' | '>') {
    fail Unreadable {
      message: "use >= or <=, with a margin if you want one, as in \"a >= b + 5%\"",
    }
  }

  var problem = @expected(">=, <= or =")
  if not is_first and has_comparison(@scanner.rest) { problem.message.add(" ({own_line_advice})") }
  fail problem
}

// Whether a minus sign comes next that touches no number. Digits in a name aren't one.
fn Parser.is_at_bullet(self) -> Bool {
  var ahead = copy self
  if not ahead.scanner.eat("-") { return false }
  ahead.scanner.peek() is not some('0'..='9' | '.') or ahead.criterion() is not none
}

fn surplus(larger: Sum, smaller: Sum) -> Row {
  fraction.in_proportion(List.filled_by(larger.size, at => larger[at].sub(smaller[at])))
}

// Returns rows whose weighted totals are all zero or more exactly when the preference holds.
pub fn parse(text: Str, criteria: [Text]) -> List<Row> {
  key = name_key(text)
  var parser = Parser { scanner: scan.new(key), criteria }
  if parser.is_at_bullet() { parser.slips.push(:bullet) }
  var rows = List<Row>(), left = parser.sum()
  while rows.is_empty() or parser.scanner.skip_to_token() is not none {
    comparison = parser.comparison(is_first: rows.is_empty())
    right = parser.sum()
    if comparison is :at_least | :equal { rows.push(surplus(left, right)) }
    if comparison is :at_most | :equal { rows.push(surplus(right, left)) }
    left = right
  }

  // Slips wait for the end of the line, since in "50% - 2 sped" the mistake is the name.
  if refusal_for(parser.slips) is some(message) { fail Unreadable { message } }
  rows
}
