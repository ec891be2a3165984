import ../helpers { row_of, weights_of }
import ../model
import ../search
import ../typed { Number, Typed }

const usual: List<Text> = ["speed", "cost", "quality"]

fn problem_with(text: Str, criteria: [Text] = usual) -> Text {
  _ = parse(text, criteria) catch e { return e.message }
  "none"
}

test "the ways to say that quality counts at least twice as much as speed" {
  text = each(
    "quality >= 2 * speed",
    "Quality>=2*speed",
    "speed * 2 <= QUALITY",
    "2 × speed ≤ quality",
    "speed <= 50% * quality",
    "quality - speed ≥ speed",
    "-1 * speed + 1/2 * quality >= 0",
  )

  expect parse(text, usual) == [row_of([-2, 0, 1])]
}

test "a number that stands alone is a share of all the weight" {
  expect parse(each("cost >= 20%", "cost >= 0.2", "cost >= 1/5"), usual) == [row_of([-1, 4, -1])]
  expect parse("quality >= speed + 10%", usual) == [row_of([-11, -1, 9])]
  expect parse("10 * speed + 5 * cost <= 700%", usual) == [row_of([-3, 2, 7])]
  expect parse(each("cost <= 2/3", "3 * cost <= 200%"), usual) == [row_of([2, -1, 2])]
}

test "an equality and a chain each give two rows" {
  expect parse("speed = cost", usual) == [row_of([1, -1, 0]), row_of([-1, 1, 0])]
  expect parse("10% <= cost <= 40%", usual) == [row_of([-1, 9, -1]), row_of([2, -3, 2])]
}

test "a name may have spaces, hyphens, digits and accents" {
  criteria: List<Text> = ["time", "Time to hire", "90-day retention", "Qualité"]
  expect parse("time  to hire-time >= 2 * 90-day retention + QUALITÉ", criteria)
    == [row_of([-1, 1, -2, -1])]
}

test "a minus sign that touches two numbers is a range, even if they're multipliers" {
  text = each(
    "quality = 1-2 * speed",
    "quality = 1/2-.75 speed",
    "cost >= 20%-30% * quality",
    "quality = speed * 1-1",
    "speed * 2-3 * cost >= 0",
  )

  expect problem_with(text).starts_with("a minus sign that touches two numbers looks like a range")
}

test "a minus sign subtracts if it has a space on either side, or touches a name" {
  minus = each(" - ", " -", "- ")
  expect parse("cost <= 50%{minus}2 * speed", usual) == [row_of([-3, -1, 1])]

  criteria: List<Text> = ["30-60 day fill", "tier 1"]
  expect parse("2 * 30-60 day fill >= 1-30-60 day fill", criteria) == [row_of([2, -1])]
  expect parse("tier 1-2 * 30-60 day fill >= 0", criteria) == [row_of([-2, 1])]
}

test "a typed preference means what its words do" (line: Typed) {
  rows = parse(line.written(), typed.criteria) catch e {
    expect line.has_slip()
    expect e.message.contains("looks like a range") == (line.has_range() or line.has_tight_minus())
    expect e.message.contains("did you mean")
      == (line.lacks_percent_sign() and not line.has_range())
    return
  }

  expect not line.has_slip()
  for a in 0..=12 {
    for b in 0..=12 - a {
      point = [a, b, 12 - a - b]
      expect search.meets(weights_of(point), 3, rows, []) == line.holds(point)
    }
  }

  // A limit that's slightly off could slip between those weightings.
  found = rows.map(row => row.map(number => number.to_int() else panic("the numbers are small")))
  expect found.map(row => model.reduced([row[0], row[1], row[2]])) == line.rows()
}

test "a minus sign at the start may touch a number, but not digits in a name" {
  expect parse("-10% <= speed - cost", usual) == [row_of([11, -9, 1])]
  expect parse("-.5 * speed >= -cost", usual) == [row_of([-1, 2, 0])]
  expect parse("-90-day retention <= 40%", typed.criteria) fails Unreadable { .. }
}

fn is_read(text: Str) -> Bool { problem_with(text, typed.criteria) == "none" }

const spaces: List<Text> = [" ", "   ", "\t", "\u{a0}", "\u{2003}"]

test "no bullet is read as part of a preference, but for a minus sign that touches a number" (
  line: Typed,
) {
  for bullet in ["-", "--", "–", "—", "−", "*", "×", "+", "•", "·", ">"] {
    for gap in [""] + spaces {
      is_sign = bullet == "-" and gap == "" and line.begins_with_number()
      expect is_read(" {bullet}{gap}{line.written().trim()}") == (is_sign and not line.has_slip())
    }
  }
}

test "a number right before a criterion is refused anywhere, but digits in a name aren't one" {
  text = each("Quality>=2speed", "1.speed >= 50%", "cost + 1/2 speed <= 1", "-2 speed >= -1")
  expect problem_with(text).ends_with("a multiplier needs its *, as in \"2 * speed\"")

  criteria: List<Text> = ["star reviews", "5 star reviews", "tier 1"]
  expect parse("5 star reviews >= tier 1", criteria) == [row_of([0, 1, -1])]
  expect problem_with("4 star reviews >= tier 1", criteria).starts_with("\"4\" is right before")
}

test "no number multiplies a criterion without its * or ×" (line: Typed) {
  for sign in ["*", "×"] {
    pieces = line.written().split_text(sign).map(piece => copy piece)
    for at in 1..pieces.size {
      expect not is_read("{pieces[..at].join(sign)} {pieces[at..].join(sign)}")
    }
  }
}

// A line that begins with a minus sign is left out of these two, since that reads as subtraction.
test "a list's number is never read as part of a preference" (number: Number, line: Typed) {
  text = line.written()
  if text.trim().starts_with("-") { return }
  for ending in ["", ".", ")", ":", ".)"] {
    for gap in spaces { expect not is_read("{number.written()}{ending}{gap}{text}") }
  }
}

test "two preferences on a line are never read as one" (first: Typed, second: Typed) {
  if second.written().trim().starts_with("-") { return }
  for gap in spaces + [", ", "; ", " and ", " • "] {
    problem = problem_with("{first.written()}{gap}{second.written()}", typed.criteria)
    expect problem != "none"
    if not first.has_slip() and not second.has_slip() {
      expect problem.contains("each preference needs its own line")
    }
  }
}

test "says what's wrong, and where" {
  expect problem_with("speedy >= cost")
    == "expected a number or a criterion (speed, cost, quality) at \"speedy >= cost\""
  expect problem_with("cost >= 2 * sped")
    == "expected a criterion (speed, cost, quality) at \"sped\""
  expect problem_with("cost") == "expected >=, <= or = at the end of the line"
  expect problem_with("cost >= speed quality") == "expected >=, <= or = at \"quality\""
  expect problem_with("cost * speed >= 0") == "expected a number at \"speed >= 0\""
  expect problem_with("cost <= 50% - 2 sped") == "expected >=, <= or = at \"sped\""
  expect problem_with("cost >= 1/0") == "\"1/0\" isn't a number"
  expect problem_with("cost <= 40") == "the weights add up to 1, so did you mean 40%?"
  expect problem_with("10 speed + 5 cost <= 7") == "the weights add up to 1, so did you mean 7%?"
  expect problem_with("cost > speed").starts_with("use >= or <=")
}

test "which of a line's mistakes is named doesn't depend on where they are" {
  // Each has one mistake, and they're in the order in which those are named.
  sides = [
    ("sped", "expected a number or a criterion"),
    ("30% - 20%", "a number minus a number looks like a range"),
    ("1-2 * cost", "a minus sign that touches two numbers"),
    ("40", "the weights add up to 1"),
    ("2 cost", "\"2\" is right before \"cost\""),
  ]

  first = each(0..sides.size)
  var chain = ["speed"] + sides[first..].map(side => "{side.0}")
  if each(false, true) { chain.reverse() }
  expect problem_with(chain.join(" <= ")).starts_with(sides[first].1)
}

test "a bullet is named only before a number that's right before a criterion" {
  expect problem_with("- 2 cost <= speed").contains("looks like a bullet")
  expect not problem_with("- speed <= {each("sped", "30% - 20%", "1-2 * cost", "40")}")
    .contains("bullet")
}

test "of two mistakes of one kind, the first is named" {
  expect problem_with("20 <= cost <= 40").ends_with("did you mean 20%?")
  expect problem_with("3 speed <= 2 cost").starts_with("\"3\" is right before \"speed\"")
}

test "no text makes it panic" (text: Text) { _ = problem_with(text) }
