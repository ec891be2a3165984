// Exact fractions of any size, for the numbers that people type and read.
import big { Integer }

// A fraction in its lowest terms, so that `==` compares values.
pub type Fraction { pub readonly numerator: Integer, pub readonly denominator: Integer }
  claim @denominator.value() > 0

pub Fraction is Equal

// The fraction's value is exactly `above` divided by `below`.
pub spec fn Fraction.is_ratio(self, above: Int, below: Int) -> Bool {
  below > 0 and @numerator.value() * below == above * @denominator.value()
}

pub spec fn Fraction.is_at_most(self, other: Fraction) -> Bool {
  @numerator.value() * other.denominator.value() <= other.numerator.value() * @denominator.value()
}

pub fn integer(n: Int) -> Integer { Integer.from_int(n) }

pub fn gcd(a: Integer, b: Integer) -> Integer {
  claim result.value() >= 0

  a.magnitude.gcd(b.magnitude).to_integer()
}

// Divides by a number that's known to leave no remainder.
pub fn divide_exactly(dividend: Integer, divisor: Integer) -> Integer {
  claim divisor.value() != 0 and result.value() * divisor.value() == dividend.value()

  division = dividend.div_rem_truncated(divisor) else panic("divided by zero")
  if not division.remainder.is_zero() { panic("an exact division left a remainder") }
  take division.quotient
}

pub fn Fraction.new(numerator: Integer, denominator: Integer) -> Fraction {
  require denominator.sign() > 0
  claim result.is_ratio(numerator.value(), denominator.value())

  common = gcd(numerator, denominator)
  Fraction {
    numerator: divide_exactly(numerator, common),
    denominator: divide_exactly(denominator, common),
  }
}

pub fn Fraction.whole(n: Int) -> Fraction { Fraction(integer(n), integer(1)) }

pub fn Fraction.add(self, other: Fraction) -> Fraction {
  claim result.is_ratio(
    @numerator.value() * other.denominator.value() + other.numerator.value() * @denominator.value(),
    @denominator.value() * other.denominator.value(),
  )

  Fraction(
    @numerator.mul(other.denominator).add(other.numerator.mul(@denominator)),
    @denominator.mul(other.denominator),
  )
}

pub fn Fraction.neg(self) -> Fraction {
  claim result.is_ratio(-@numerator.value(), @denominator.value())

  Fraction(@numerator.neg(), @denominator)
}

pub fn Fraction.sub(self, other: Fraction) -> Fraction {
  claim result.is_ratio(
    @numerator.value() * other.denominator.value() - other.numerator.value() * @denominator.value(),
    @denominator.value() * other.denominator.value(),
  )

  @add(other.neg())
}

pub fn Fraction.div(self, other: Fraction) -> Fraction {
  require other.sign() != 0
  claim result.numerator.value() * @denominator.value() * other.numerator.value()
    == @numerator.value() * other.denominator.value() * result.denominator.value()

  above = @numerator.mul(other.denominator)
  Fraction(
    if other.sign() < 0 { above.neg() } else { above },
    @denominator.mul(other.numerator.abs()),
  )
}

pub fn Fraction.in_hundredths(self) -> Fraction { Fraction(@numerator.mul_int(100), @denominator) }

pub fn Fraction.sign(self) -> Int { @numerator.sign() }

// Returns -1, 0 or 1, as this is less than, equal to or greater than `other`.
pub fn Fraction.compare(self, other: Fraction) -> Int {
  claim (result <= 0) == @is_at_most(other) and (result >= 0) == other.is_at_most(self)

  @numerator.mul(other.denominator).compare(other.numerator.mul(@denominator))
}

// Returns the smallest positive number that makes all of these whole when it multiplies them.
pub fn common_denominator(fractions: [Fraction]) -> Integer {
  claim result.value() > 0

  var common = integer(1)
  for each in fractions {
    common = common.mul(divide_exactly(each.denominator, gcd(common, each.denominator)))
  }

  common
}

// Multiplies each fraction by `scale`, which has to be a multiple of all their denominators.
pub fn scale_up(fractions: [Fraction], scale: Integer) -> List<Integer> {
  claim result.size == fractions.size
  claim every at, whole in result {
    if scale.value() > 0 { fractions[at].is_ratio(whole.value(), scale.value()) }
  }

  fractions.map(each => each.numerator.mul(divide_exactly(scale, each.denominator)))
}

// Returns whole numbers in the same proportions, and with the same signs.
pub fn in_proportion(fractions: [Fraction]) -> List<Integer> {
  scale_up(fractions, common_denominator(fractions))
}

fn parse_digits(digits: Str) -> Integer? {
  (try big.Nat.parse_decimal(digits, digits.size)).to_integer()
}

fn parse_unsigned(text: Str) -> Fraction? {
  if text.cut('/') is (above, some(below)) {
    denominator = try parse_digits(below)
    if denominator.is_zero() { return none }
    return Fraction(try parse_digits(above), denominator)
  }

  (units, after_point) = text.cut('.')
  places = after_point else ""
  Fraction(try parse_digits("{units}{places}"), integer(10).pow(places.size))
}

// Reads a number such as 7, -0.25, 2/3 or 12.5%.
pub fn parse(text: Str) -> Fraction? {
  size = try parse_unsigned(text.trim_prefix("-").trim_suffix("%"))
  number = if text.starts_with("-") { size.neg() } else { size }
  if not text.ends_with("%") { return number }
  Fraction(number.numerator, number.denominator.mul_int(100))
}

// A number that needs more decimal places than this is shown as a fraction.
const shown_places = 2

// Returns the number rounded to `shown_places`, and whether that's its exact value.
fn Fraction.decimal(self, rounding: Round = :half_even) -> (Text, Bool) {
  scaled = @numerator.mul(integer(10).pow(shown_places))
  rounded = scaled.div_rounded(@denominator, rounding) else panic("a denominator is positive")
  digits = rounded.abs().decimal().pad_start(shown_places + 1, '0')
  point = digits.size - shown_places
  sign = if @sign() < 0 { "-" } else { "" }
  places = digits[point..].trim_suffix("0").trim_suffix("0")
  text = if places.is_empty() {
    "{sign}{digits[..point]}"
  } else {
    "{sign}{digits[..point]}.{places}"
  }

  (text, rounded.mul(@denominator) == scaled)
}

// Returns the exact value, as in "7.25" or "22/3 (~7.33)".
pub fn Fraction.as_number(self) -> Text {
  (decimal, is_exact) = @decimal()
  if is_exact { decimal } else { "{@numerator}/{@denominator} (~{decimal})" }
}

// Returns "7.25", or only the rounded value if it needs more places, as in "~7.33".
pub fn Fraction.as_short_number(self) -> Text {
  (decimal, is_exact) = @decimal(:half_up)
  if is_exact { decimal } else { "~{decimal}" }
}

// Returns the exact value, as in "12.5%" or "1/3 (~33.33%)".
pub fn Fraction.as_share(self) -> Text {
  (percent, is_exact) = @in_hundredths().decimal()
  if is_exact { "{percent}%" } else { "{@numerator}/{@denominator} (~{percent}%)" }
}
