import ./samples { mistake_in }

table Amount | digits: Str | is_zero: Bool {
  zero       | "0"         | true
  long_zero  | "-0.00"     | true
  ratio_zero | "0/3"       | true
  whole      | "70"        | false
  decimal    | "0.05"      | false
  negative   | "-1/3"      | false
}

data Score { amount: Amount, has_percent: Bool }
type ScoreRows = List<[Score; 2]> where 1 <= it.size <= 5

fn Score.written(self) -> Text { "{@amount.digits}{if @has_percent { "%" } else { "" }}" }

// Some score has a % and some other doesn't, leaving zeros aside.
fn is_mixed(rows: [[Score; 2]], column: Int) -> Bool {
  scores = rows.map(row => row[column]).filter(score => not score.amount.is_zero)
  scores.any(score => score.has_percent) and scores.any(score => not score.has_percent)
}

test "a table is refused at the first row that mixes % into a column, and only then" (
  rows: ScoreRows,
) {
  criteria = ["retention", "churn"]
  var file = "[scores]\nagency, retention, churn (lower is better)"
  for at, row in rows {
    file.add("\noption {at}, {row[0].written()}, {row[1].written()}")
  }

  for count in 1..=rows.size {
    for column, name in criteria {
      if is_mixed(rows[..count], column) {
        expect mistake_in(file).starts_with("{count + 2}: \"{name}\" has both ")
        return
      }
    }
  }

  expect mistake_in(file) == "none"
}

test "ends are refused exactly when they differ about % from each other or their column" {
  has_percent = [each(false, true), each(false, true), each(false, true)]
  [worst, best, score] = List.filled_by(3, at => Score {
    amount: each([Amount.zero, [Amount.negative, Amount.whole, Amount.decimal][at]]),
    has_percent: has_percent[at],
  }) else panic("there are three")

  if worst.amount.is_zero and best.amount.is_zero { return }

  message = mistake_in(
    "[scores]\nx, rate\nAcme, 0\nBolt, {score.written()}\n"
      + "[scales]\nrate = worst {worst.written()}, best {best.written()}"
  )

  if is_mixed([[worst, worst], [best, best], [score, score]], 0) {
    expect message.starts_with("6: \"rate\" has both ")
  } else {
    expect message == "none"
  }
}
