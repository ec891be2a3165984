// The misreadings that README.md lists under "Limits". If one is mended, that list changes too.
import ../helpers { row_of }
import ../reader { read }
import ../weights { Row }
import ./line { Mistake }

fn rows_for(preference: Str) -> List<Row> {
  card = read("[scores]\nagency, speed, Avg # of hires\nAcme, 9, 2\n[agreed]\n{preference}")
  card.preferences[0].rows
}

test "a mark written 9/10 is 0.9" {
  expect read("[scores]\nx, a\nAcme, 9/10\nBolt, 3") == read("[scores]\nx, a\nAcme, 0.9\nBolt, 3")
}

test "a 1 with no % is all of the weight" { expect rows_for("speed >= 1") == [row_of([0, -1])] }

test "a heading that says \"minimize\" counts higher as better" {
  expect read("[scores]\nx, cost (minimize)\nAcme, 1").criteria[0].direction == :higher
}

test "a lone # in an option's name begins a comment, even in quotes" {
  top = "[scores]\nx, a, b\nAcme, 1, 2\n"
  expect read("{top}# 1 Staffing,9,9") == read(top)
  expect read("{top}\"Team # 1\",9,9") fails Mistake { message: "a quote isn't closed", .. }
}

test "a lone # in a preference begins a comment" {
  expect rows_for("60% <= Avg # of hires <= 70%") == rows_for("60% <= Avg")
}

test "a second preference that makes good arithmetic joins the first" {
  expect rows_for("speed >= 60% * Avg >= 10%")
    == rows_for("speed >= 0.6 * Avg") + rows_for("0.6 * Avg >= 10%")
}
