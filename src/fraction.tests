fn ratio(above: Int, below: Int) -> Fraction { Fraction(integer(above), integer(below)) }

test "reads whole numbers, decimals, fractions and percentages" {
  expect parse("7") == ratio(7, 1)
  expect parse("-0.25") == ratio(-1, 4)
  expect parse(".5") == ratio(1, 2)
  expect parse("4/6") == ratio(2, 3)
  expect parse("12.5%") == ratio(1, 8)
  expect parse("-0") == ratio(0, 1)
}

test "refuses what isn't a number" {
  text =
    each("", ".", "-", "%", "--1", "1%%", "1/0", "1/-2", "1/2/3", "1.2.3", "1.-2", "1e3", "1 2")
  expect parse(text) is none
}

test "a number of any length is exact" {
  tiny = parse("0.{"0".repeat(6000)}1") else panic("it's a number")
  expect Fraction.whole(1).add(tiny).sub(Fraction.whole(1)) == tiny and tiny.sign() == 1
}

test "a rounded number is marked, and follows the exact one" {
  expect ratio(100, 1).as_number() == "100"
  expect ratio(-1, 20).as_number() == "-0.05"
  expect ratio(22, 3).as_number() == "22/3 (~7.33)"
  expect ratio(0, 1).as_share() == "0%"
  expect ratio(1, 8).as_share() == "12.5%"
  expect ratio(2, 3).as_share() == "2/3 (~66.67%)"
  expect ratio(1, 1_000_000).as_share() == "1/1000000 (~0%)"
}

test "a short number is exact, or else only rounded, with halves going up" {
  expect ratio(155, 2).as_short_number() == "77.5"
  expect ratio(200, 3).as_short_number() == "~66.67"
  expect ratio(25, 8).as_short_number() == "~3.13"
  expect ratio(70_001, 1000).as_short_number() == "~70"
  expect ratio(99_995, 1000).as_short_number() == "~100"
  expect ratio(1, 800).as_short_number() == "~0"

  // Without scales, and for weights, halves still go to the even digit.
  expect ratio(25, 8).as_number() == "25/8 (~3.12)" and ratio(1, 32).as_share() == "1/32 (~3.12%)"
}

test "what's shown reads back as the same number" (above: i32, below: u16) {
  number = ratio(above, Int(below) + 1)
  expect parse(number.as_number().cut(' ').0) == number
  expect parse(number.as_share().cut(' ').0) == number
}

test "fractions become whole numbers in the same proportions" {
  expect in_proportion([ratio(1, 4), ratio(-1, 6), ratio(0, 1)]) == [3, -2, 0].map(integer)
}
