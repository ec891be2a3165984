// What the command says about a scorecard that it refuses, in the order that it looks for mistakes.
import server/scenarios
import ../main { acme_and_bolt, check_refusal, two_agencies }

// The layout

test "refuses a preference that comes after a comment and a lone CR" with scenarios {
  agreed = "speed >= 60% # agreed in May\rquality >= 60%\n"
  check_refusal(
    acme_and_bolt + agreed,
    "line 6: U+000D breaks this line in two, so put an ordinary line break in its place, "
      + "since each row, scale, weight or preference needs its own line",
  )
}

test "names an odd line break before a mistake on an earlier line" with scenarios {
  input = acme_and_bolt.replace("9, 2", "9, n/a") + "speed >= 60%\u{2028}quality >= 10%\n"
  check_refusal(
    input,
    "line 6: U+2028 breaks this line in two, so put an ordinary line break in its place, "
      + "since each row, scale, weight or preference needs its own line",
  )
}

// [scores]

test "refuses a criterion whose name has a # that stands alone" with scenarios {
  (headings, name) = each(
    ("agency,speed,# of hires", "# of hires"),
    ("agency,speed,\"#\u{a0}of hires\"", "# of hires"),
    ("agency, speed, # of hires", "# of hires"),
    ("agency,speed,\"Avg # of hires\" # last year, roughly", "Avg # of hires"),
    ("agency,Avg # of hires,speed", "Avg # of hires"),
  )

  input = "[scores]\n{headings}\nAcme,9,2\nBolt,3,8\n[agreed]\n{name} >= 60%\nspeed >= 60%\n"
  check_refusal(
    input,
    "line 2: the # in \"{name}\" would begin a comment, so use a name such as \"No. of hires\"",
  )
}

test "refuses a row that was commented out without a space" with scenarios {
  input = "[scores]\nagency, speed, cost\nAlder, 9, 5\n#Birch, 9, 9\n"
  check_refusal(input, "line 4: put a space after the # for a comment, or put the name in quotes")
}

test "refuses a column in which a % was forgotten" with scenarios {
  input = "[scores]\nagency, fill rate, retention\nAlder, 80%, 91%\nBirch, 60%, 70\n"
  check_refusal(
    input,
    "line 4: \"retention\" has both 91% and 70, so give all of its scores a %, or none",
  )
}

// [scales]

const fee_and_retention = """
  [scores]
  agency, fee (lower is better), retention
  Alder, 18000, 91%
  Birch, 22000, 70%
  [scales]

  """

test "refuses a mistake in the scales, even if the preferences are contradictory too"
    with scenarios {
  (rest, message) = each(
    (
      "fee = worst 15000, best 25000\nretention = from the scores",
      "line 6: the heading of \"fee\" says that lower is better, "
        + "but its worst is 15000 and its best is 25000",
    ),
    (
      "fee = worst 25000, best 15000\nretention = worst 60, best 100",
      "line 7: \"retention\" has both 60 and 91%, so give all of its scores and ends a %, or none",
    ),
    (
      "fee = from the scores\n[agreed]\nfee >= 60%\nretention >= 60%",
      "line 6: retention has no scale, so give every criterion one, or none",
    ),
    (
      "retention = worst 0, best 100%\nfee = worst 20000, best 20000.0",
      "line 7: the worst and the best of \"fee\" are equal",
    ),
  )

  check_refusal("{fee_and_retention}{rest}\n", message)
}

// [agreed]

test "refuses a range that's written with a minus sign" with scenarios {
  (agreed, line) = each(
    ("cost = 20%-30%", 6),
    ("cost >= 20%-30%", 6),
    ("cost = 20-30%", 6),
    ("speed >= 10%\ncost >= 0.2 - 0.3", 7),
  )

  check_refusal(
    "{two_agencies}{agreed}\n",
    "line {line}: a number minus a number looks like a range, "
      + "so write it in the form \"20% <= cost <= 30%\"",
  )
}

test "refuses a range of multipliers, and names a missing % too" with scenarios {
  (agreed, also) = each(
    ("quality = 1-2 * speed", ""),
    ("quality = 2-3 * speed", " (and the weights add up to 1, so did you mean 2%?)"),
  )

  check_refusal(
    "{two_agencies}{agreed}\n",
    "line 6: a minus sign that touches two numbers looks like a range, so write it in the form "
      + "\"speed <= quality <= 2 * speed\", or put spaces around it to subtract{also}",
  )
}

test "a large multiplier doesn't hide a stray number" with scenarios {
  agreed = each("quality = 2 - 3 * speed", "cost <= 3 * speed + 2", "3 * cost <= 2")
  check_refusal("{two_agencies}{agreed}\n", "line 6: the weights add up to 1, so did you mean 2%?")
}

test "names a missing % before a bullet" with scenarios {
  check_refusal(
    "{acme_and_bolt}- speed <= 40\n",
    "line 6: the weights add up to 1, so did you mean 40%?",
  )
}

test "refuses a bullet, and any other minus sign at the start that touches no number"
    with scenarios {
  line = each("- speed <= 40%", "- speed >= 40%", "-speed <= 40%", "- 10% <= speed")
  check_refusal(
    "{acme_and_bolt}quality >= 10%\n{line}\n",
    "line 7: a minus sign at the start looks like a bullet, "
      + "so take it off, or write \"-1 * speed\" to subtract",
  )
}

test "refuses the first line of a numbered list" with scenarios {
  (agreed, number, name) = each(
    ("1. speed >= 50%\n2. quality >= 60%", "1.", "speed"),
    ("2 quality >= 60%", "2", "quality"),
  )

  check_refusal(
    "{acme_and_bolt}{agreed}\n",
    "line 6: \"{number}\" is right before \"{name}\": a list needs its numbers taken off, "
      + "and a multiplier needs its *, as in \"2 * {name}\"",
  )
}

test "refuses a multiplier that has no *" with scenarios {
  check_refusal(
    "{acme_and_bolt}speed >= 10%\nquality >= 2 speed\n",
    "line 7: \"2\" is right before \"speed\": a multiplier needs its *, as in \"2 * speed\"",
  )
}

test "refuses two preferences on one line" with scenarios {
  (line, number) =
    each(("speed >= 60%   quality >= 10%", "60%"), ("speed >= 10%\tquality >= 20%", "10%"))

  check_refusal(
    "{acme_and_bolt}{line}\n",
    "line 6: \"{number}\" is right before \"quality\": each preference needs its own line, "
      + "and a multiplier needs its *, as in \"2 * quality\"",
  )
}
