import ../fraction { integer }
import ../helpers { row_of }
import ../reader { read }
import ./samples { every_part, in_own_units, mistake_in }

test "scales count each score as its points, however they're spaced and wherever they are" {
  fee = each("fee = worst 25000, best 15000", " FEE=Best\t15000.0 ,WORST  50000/2 # a note")
  file = each(
    "{in_own_units}retention = From  the scores\n{fee}\ndays = worst 60, best 20",
    "[ Scales ]\ndays = best 20, worst 60\n{in_own_units}{fee}\nretention = from the scores",
  )

  card = read(file)
  expect card.criteria.map(each => each.direction) == [:lower, :lower, :higher]
  expect card.denominator == integer(1)
  expect card.options.map(option => option.scores) == [row_of([70, 75, 0]), row_of([30, 0, 100])]
}

test "an empty section of scales is the same as none" {
  expect read("[scales]\n# none yet\n{every_part}").options == read(every_part).options
  expect read(in_own_units) == read(in_own_units.replace("[scales]", ""))
}

test "a criterion with a scale may have a comma or an = in its name" {
  card =
    read("[scores]\nx, \"fee, net = gross\"\nAcme, 1\n[scales]\nfee, net = gross = worst 0, best 4")
  expect card.options[0].scores == row_of([25])
}

test "refuses a scale that's in neither form" {
  line = each(
    "fee",
    "fee =",
    "fee worst 2, best 1",
    "fee = worst 2",
    "fee = worst 2 best 1",
    "fee = worst 2, best 1,",
    "fee = worst 2, worst 1",
    "fee = worst 2, best 1, best 0",
    "fee = worst 2, best 1, middle 0",
    "fee = from 2, to 1",
    "fee = worst 25,000, best 15,000",
    "fee = worst-2, best-1",
    "fee = from the score",
  )

  expect mistake_in(in_own_units + line).starts_with("6: \"{line}\" isn't a scale, so write it")
}

test "names the line and the criterion of any other mistake in a scale" {
  (lines, expected) = each(
    ("cost = from the scores", "6: \"cost\" isn't a criterion (fee, days, retention)"),
    ("fee = worst $2, best 1", "6: \"$2\" isn't a number, in the scale for \"fee\""),
    ("fee = from the scores\nFee = from the scores", "7: fee already has a scale"),
    ("fee = worst 2, best 4/2", "6: the worst and the best of \"fee\" are equal"),
    ("retention = worst 0, best 0%", "6: the worst and the best of \"retention\" are equal"),
    (
      "fee = worst 1, best 2",
      "6: the heading of \"fee\" says that lower is better, but its worst is 1 and its best is 2",
    ),
    (
      "retention = best 0, worst 9%",
      "6: the heading of \"retention\" says that higher is better, but its worst is 9% and its best is 0",
    ),
    (
      "retention = worst 60, best 100%",
      "6: \"retention\" has both 60 and 100%, so give all of its scores and ends a %, or none",
    ),
    (
      "retention = from the scores\n[scales]\nfee = from the scores\n# days\n",
      "8: days has no scale, so give every criterion one, or none",
    ),
    ("days = from the scores", "6: fee has no scale, so give every criterion one, or none"),
  )

  expect mistake_in(in_own_units + lines) == expected
}
