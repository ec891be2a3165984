// Preferences as a person might type them, and what their words mean. This shares no code with the
// program.
import ./model { Triple }

// One name begins with another, and one begins with a number and has a hyphen.
pub const criteria: List<Text> = ["time", "Time to hire", "90-day retention"]

// Every generated number is a whole count of these parts of one.
pub const unit = 120

type Criterion = Int where 0 <= it <= 2
type Count = Int where 0 <= it <= 3
type Divisor = Int where 1 <= it <= 6
type Tenths = Int where 0 <= it <= 15
type Fortieths = Int where 0 <= it <= 44

pub type Number = whole(Count) | decimal(Tenths) | ratio(Count, Divisor) | percent(Fortieths)

pub fn Number.written(self) -> Text {
  match self {
    :whole(count) => "{count}"
    :decimal(tenths) => "{tenths / 10}.{tenths % 10}"
    :ratio(above, below) => "{above}/{below}"
    :percent(steps) => if steps % 2 == 0 { "{steps * 5 / 2}%" } else { "{steps * 5 / 2}.5%" }
  }
}

pub fn Number.units(self) -> Int {
  match self {
    :whole(count) => count * unit
    :decimal(tenths) => tenths * unit / 10
    :ratio(above, below) => above * unit / below
    :percent(steps) => steps * unit / 40
  }
}

// Writes the same value with or without a %, as its column needs. A zero stays as it was drawn.
pub fn Number.written_as_score(self, has_percent: Bool) -> Text {
  if @units() == 0 or (self is :percent(_)) == has_percent { return @written() }
  if has_percent { "{100 * @units()}/{unit}%" } else { "{@units()}/{unit}" }
}

type Form = star | cross | number_last
type Term = weight(Criterion) | multiple(Number, Criterion, Form) | lone(Number)

fn Term.written(self, gap: Str) -> Text {
  match self {
    :weight(at) => criteria[at]
    :multiple(number, at, :star) => "{number.written()}{gap}*{gap}{criteria[at]}"
    :multiple(number, at, :cross) => "{number.written()}{gap}×{gap}{criteria[at]}"
    :multiple(number, at, :number_last) => "{criteria[at]}{gap}*{gap}{number.written()}"
    :lone(number) => number.written()
  }
}

fn Term.value(self, point: Triple) -> Int {
  match self {
    :weight(at) => unit * point[at]
    :multiple(number, at, _) => number.units() * point[at]
    :lone(number) => number.units() * point.sum()
  }
}

data Signed { is_subtracted: Bool, term: Term }
data Side { first: Signed, rest: List<Signed> } where rest.size <= 2

fn Side.terms(self) -> List<Signed> { [@first] + @rest }

fn Side.written(self, gap: Str) -> Text {
  var text = ""
  for at, each in @terms() {
    sign = if each.is_subtracted { "-" } else if at > 0 { "+" } else { "" }
    text.add("{gap}{sign}{gap}{each.term.written(gap)}")
  }

  text
}

// At the start of a line, a minus sign has to touch a number, so that term is written with one
// first.
fn Side.as_start(self) -> Side {
  if not @first.is_subtracted { return self }
  term: Term = match @first.term {
    :weight(at) => :multiple(:whole(1), at, :star)
    :multiple(number, at, :number_last) => :multiple(number, at, :star)
    else => @first.term
  }

  Side { ..self, first: Signed { is_subtracted: true, term } }
}

fn Side.value(self, point: Triple) -> Int {
  @terms()
    .sum(each => if each.is_subtracted { -each.term.value(point) } else { each.term.value(point) })
}

table Relation  | symbol: Str | may_be_above: Bool | may_be_below: Bool {
  at_least      | ">="        | true               | false
  at_least_sign | "≥"         | true               | false
  at_most       | "<="        | false              | true
  at_most_sign  | "≤"         | false              | true
  equal         | "="         | false              | false
  double_equal  | "=="        | false              | false
}

data Link { relation: Relation, side: Side }
type Look = spaced | tight | shouted

// A comparison, or a chain of up to three.
pub data Typed { start: Side, link: Link, more: List<Link>, look: Look } where more.size <= 2

fn Typed.links(self) -> List<Link> { [@link] + @more }

fn Typed.sides(self) -> List<Side> { [@start.as_start()] + @links().map(link => link.side) }

pub fn Typed.written(self) -> Text {
  gap = if @look is :tight { "" } else { " " }
  var text = @start.as_start().written(gap)
  if @start.first.is_subtracted { text = "{gap}-{text.trim_start()[1..].trim_start()}" }
  for link in @links() {
    text.add("{gap}{link.relation.symbol}{link.side.written(gap)}")
  }

  if @look is :shouted { text.upper_ascii() } else { text }
}

// How far each side is from breaking its comparisons with the next one.
fn Typed.margins(self, point: Triple) -> List<Int> {
  var margins = List<Int>(), left = @start.value(point)
  for link in @links() {
    right = link.side.value(point)
    if not link.relation.may_be_below { margins.push(left - right) }
    if not link.relation.may_be_above { margins.push(right - left) }
    left = right
  }

  margins
}

pub fn Typed.holds(self, point: Triple) -> Bool { @margins(point).all(margin => margin >= 0) }

// Changes each comparison that these weights break to one that they meet.
pub fn Typed.met_by(self, point: Triple) -> Typed {
  var links = @links(), left = @start.value(point)
  for edit link in links {
    right = link.side.value(point)
    if left > right and not link.relation.may_be_above { link.relation = :at_least }
    if left < right and not link.relation.may_be_below { link.relation = :at_most }
    left = right
  }

  Typed { ..self, link: links[0], more: links[1..] }
}

// The margins are linear in the weights, so three weightings give their rows.
pub fn Typed.rows(self) -> List<Triple> {
  (a, b, c) = (@margins([1, 0, 0]), @margins([0, 1, 0]), @margins([0, 0, 1]))
  List.filled_by(a.size, at => model.reduced([a[at], b[at], c[at]]))
}

// A number stands alone, has no %, and is above 1.
pub fn Typed.lacks_percent_sign(self) -> Bool {
  @sides()
    .flat_map(side => side.terms())
    .any(each => each.term is :lone(number) and number is not :percent(_) and number.units() > unit)
}

// A number that stands alone is followed by a minus sign and another that stands alone.
pub fn Typed.has_range(self) -> Bool {
  for side in @sides() {
    terms = side.terms()
    for at, next in side.rest {
      if terms[at].term is :lone(_) and next.is_subtracted and next.term is :lone(_) { return true }
    }
  }

  false
}

fn Term.begins_with_number(self) -> Bool {
  self is :lone(_) or (self is :multiple(_, _, form) and form is not :number_last)
}

fn Term.ends_with_number(self) -> Bool { self is :lone(_) | :multiple(_, _, :number_last) }

pub fn Typed.begins_with_number(self) -> Bool {
  not @start.first.is_subtracted and @start.first.term.begins_with_number()
}

// A minus sign touches a number on both sides.
pub fn Typed.has_tight_minus(self) -> Bool {
  if @look is not :tight { return false }
  for side in @sides() {
    terms = side.terms()
    for at, next in side.rest {
      if terms[at].term.ends_with_number()
          and next.is_subtracted
          and next.term.begins_with_number() {
        return true
      }
    }
  }

  false
}

pub fn Typed.has_slip(self) -> Bool { @has_range() or @has_tight_minus() or @lacks_percent_sign() }
