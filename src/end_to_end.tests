// Types a generated scorecard, and checks the printed report against what the typed words mean.
import ./helpers { Start, report_of }
import ./model { Triple, dot, minus }
import ./printed { Cells, Ratio, under, without }
import ./reader
import ./typed { Number, Typed }

// Some of these have the marks that a list of names is made with.
const names: List<Text> = ["Acme", "Bolt, Inc.", "Crux and Co", "\"D\" Team", "Echo"]

data Score { is_negative: Bool, size: Number }

data Draft {
  first: [Score; 3],
  others: List<[Score; 3]>,
  is_lower_better: [Bool; 3],
  has_percent: [Bool; 3],
  lines: List<Typed>,
  // Unrelated lines seldom agree, so they may be bent to allow these weights.
  common_ground: Start?,
  current: Start?,
} where others.size <= 4 and lines.size <= 4

fn Draft.agreed(self) -> List<Typed> {
  @lines
    .filter(line => not line.has_slip())
    .map(line => if @common_ground is some(start) { line.met_by(start.triple()) } else { line })
}

// The first preference is on line 2.
fn Draft.written(self) -> Text {
  var file = "[agreed]\n"
  for line in @agreed() { file.add("{line.written()}\n") }

  file.add("[scores]\nagency")
  for at, name in typed.criteria {
    file.add(if @is_lower_better[at] { ", {name} (lower is better)" } else { ", {name}" })
  }

  for at, scores in [@first] + @others {
    file.add("\n\"{names[at].replace("\"", "\"\"")}\"")
    for column, score in scores {
      sign = if score.is_negative { "-" } else { "" }
      file.add(", {sign}{score.size.written_as_score(@has_percent[column])}")
    }
  }

  if @current is some(start) {
    file.add("\n[current]")
    for at in reverse 0..3 { file.add("\n{typed.criteria[at]} = {start.parts[at]}") }
  }

  file
}

fn Draft.report(self, should_round: Bool = false) -> Text {
  report_of(reader.read(@written()), should_round)
}

// Higher is better in these.
fn Draft.scores(self) -> List<Triple> {
  ([@first] + @others).map(scores => {
    var row: Triple = [0; 3]
    for at, score in scores {
      row[at] = score.size.units() * if score.is_negative != @is_lower_better[at] { -1 } else { 1 }
    }

    row
  })
}

fn Draft.options(self) -> Cells { names[..@others.size + 1] }

fn Draft.scores_of(self, name: Str) -> Triple {
  @scores()[names.find_where(each => each == name) else panic("{name} isn't an option")]
}

fn Draft.total(self, name: Str, point: Triple) -> Ratio {
  Ratio(dot(@scores_of(name), point), point.sum() * typed.unit)
}

fn Draft.lead(self, name: Str, rival: Str) -> Triple { minus(@scores_of(name), @scores_of(rival)) }

fn Draft.count_ahead(self, name: Str, point: Triple) -> Int {
  @options().count(rival => dot(@lead(rival, name), point) > 0)
}

fn Draft.first_at(self, point: Triple) -> Cells {
  @options().filter(name => @count_ahead(name, point) == 0)
}

fn Draft.accepts(self, point: Triple) -> Bool { @agreed().all(line => line.holds(point)) }

fn corners_of(lines: [Typed], more_rows: [Triple] = []) -> List<Triple> {
  model.crossings(lines.flat_map(line => line.rows()) + more_rows)
}

// Returns the preferences that these rows name, and checks that they're quoted as they were typed.
fn Draft.quoted(self, rows: [Cells]) -> List<Typed> {
  rows.map(row => {
    number = row[0].trim_prefix("line ").trim_suffix(":").to_int() else panic("{row} names no line")
    line = @agreed()[number - 2]
    expect row[1..] == [line.written().words().list().join(" ")]
    line
  })
}

fn Draft.check_conflicts(self, text: Str) {
  parts = text.split_text("\n\n").list()
  expect parts[0] == "The preferences are contradictory, so nothing was ranked."

  groups = parts[1..].map(part => @quoted(under(part, "No weights")))
  expect groups.size > 0 and groups.all(group => corners_of(group).is_empty())
}

fn Draft.check_standings(self, text: Str) {
  var listed = Cells()
  winners = under(text, "Who can win")
  expect winners[0] == typed.criteria
  for row in winners[1..] {
    point = printed.weights(row[2..])
    expect @accepts(point) and @first_at(point).has(row[0])
    expect row[1] == if @first_at(point).size == 1 { "wins at" } else { "at best ties, at" }
    listed.push(row[0])
  }

  for row in under(text, "Who is ruled out") {
    rivals = printed.names(row[1].trim_prefix("always trails ").trim_prefix("at least one of "))
    expect row[1].contains("at least one of") == (rivals.size > 1)
    expect corners_of(@agreed(), rivals.map(rival => @lead(row[0], rival))).is_empty()
    listed.push(row[0])
  }

  expect listed.sorted() == @options().sorted()
}

fn Draft.check_corners(self, text: Str, corners: [Triple]) {
  rows = under(text, "The acceptable weights have {corners.size} corner")
  expect rows[0] == typed.criteria + ["first there"]

  points = rows[1..].map(row => printed.weights(row[..3]))
  expect points.size == corners.size and corners.all(corner => points.has(corner))
  for at, row in rows[1..] { expect printed.names(row[3]) == @first_at(points[at]) }
}

test "the printed winners, corners and contradictions fit the typed scorecard" (draft: Draft) {
  (text, corners) = (draft.report(), corners_of(draft.agreed()))
  if corners.is_empty() { return draft.check_conflicts(text) }
  draft.check_standings(text)
  draft.check_corners(text, corners)
}

test "rounded winners still fit the typed scorecard, and nothing else changes" (draft: Draft) {
  (exact, rounded) = (draft.report(), draft.report(should_round: true))
  expect without(rounded, ["Who can win"]) == without(exact, ["Who can win"])
  if corners_of(draft.agreed()).is_empty() { return }
  draft.check_standings(rounded)

  expected = under(exact, "Who can win")[1..].map(row => {
    percents = model.whole_percents(printed.weights(row[2..]))
    point = [percents[0], percents[1], percents[2]]
    first = draft.first_at(point)
    is_true = if row[1] == "wins at" { first == [row[0]] } else { first.has(row[0]) }
    if is_true and draft.accepts(point) { row[..2] + percents.map(each => "{each}%") } else { row }
  })

  expect under(rounded, "Who can win")[1..] == expected
}

// Returns the current weights that were printed.
fn Draft.check_current_weights(self, text: Str) -> Triple {
  rows = under(text, "Current weights")
  expect rows.size == 2 and rows[0] == typed.criteria

  now = printed.weights(rows[1])
  expect if @current is some(given) { now == model.reduced(given.triple()) } else { @accepts(now) }
  expect @quoted(under(text, "The current weights aren't acceptable"))
    == @agreed().filter(line => not line.holds(now))
  now
}

fn Draft.check_ranking(self, text: Str, now: Triple) {
  rows = under(text, "Ranking")
  expect rows.map(row => row[1]) == @options().sorted_by(name => @count_ahead(name, now))
  for row in rows {
    expect row[0] == "{@count_ahead(row[1], now) + 1}."
    expect printed.number(row[2]) == @total(row[1], now)
  }
}

fn Draft.check_shift(self, text: Str, leader: Str, now: Triple) {
  rows = under(text, "Smallest shift that dethrones {leader}")
  header = rows.first_where(row => row.size == 5) else panic("the shift has no table")
  rival = header[4]
  expect header[..4] == typed.criteria + [leader]

  var stages = Map<Text, Triple>()
  for row in rows.filter(row => row.size == 6) {
    point = printed.weights(row[1..4])
    expect row[4..].map(cell => printed.number(cell))
      == [@total(leader, point), @total(rival, point)]
    stages[row[0]] = point
  }

  ahead = stages.get("ahead") else panic("the rival is never ahead")
  expect stages.get("now") == now and @accepts(ahead) and dot(@lead(rival, leader), ahead) > 0

  summary = rows[0][0]
  if summary.starts_with("{rival} is already level.") {
    expect stages.size == 2 and @accepts(now) and dot(@lead(rival, leader), now) == 0
    return
  }

  (amount, some(outcome)) =
    summary.trim_prefix("Move ").cut_text(" of the weight") else panic("{summary} has no amount")
  if stages.get("level") is some(level) {
    expect outcome == ", and {rival} draws level."
    expect @accepts(level) and dot(@lead(rival, leader), level) == 0
  } else {
    expect outcome == " to meet the agreement, and {rival} is ahead." and not @accepts(now)
  }

  (changes, moved) = printed.changes(now, stages.get("level") else ahead)
  shift = rows.first_where(row => row[0] == "shift") else panic("the changes aren't shown")
  expect shift[1..].map(cell => printed.number(cell)) == changes and printed.number(amount) == moved
}

fn Draft.check_leaders(self, text: Str, now: Triple, corners: [Triple]) {
  var answer = "No"
  for leader in @first_at(now) {
    is_safe = corners.all(corner => @count_ahead(leader, corner) == 0)
    expect text.contains("No shift dethrones {leader}") == is_safe
    expect text.contains("Smallest shift that dethrones {leader}") == not is_safe
    if is_safe {
      rest = under(text, "No shift dethrones {leader}")[0][0].cut_text(", though ").1
      can_tie = rest.map(words => printed.names(words.trim_suffix(" can tie."))) else []
      expect can_tie == @options().filter(
        rival => rival != leader and corners.any(corner => @count_ahead(rival, corner) == 0)
      )
    } else {
      @check_shift(text, leader, now)
      answer = "Yes"
    }
  }

  top = text.lines()
  expect top[0] == "Would other weights change it? {answer}."
  expect printed.names(top[1].cut_text(" lead").0.trim_suffix(" share the")) == @first_at(now)
}

fn Draft.check_matchups(self, text: Str, corners: [Triple]) {
  rows = under(text, "Who always beats whom")
  for name in @options() {
    for rival in @options() {
      leads = corners.map(corner => dot(@lead(name, rival), corner))
      expected: Cells = if name == rival or leads.any(lead => lead < 0) {
        []
      } else if leads.all(lead => lead > 0) {
        ["always beats"]
      } else if leads.all(lead => lead == 0) {
        ["always ties"]
      } else {
        ["beats or ties"]
      }

      said = rows.filter(row => row[0] == name and printed.names(row[2]).has(rival))
      expect said.map(row => row[1]) == expected
    }
  }
}

test "the printed ranking, shifts and matchups fit the typed scorecard" (draft: Draft) {
  (text, corners) = (draft.report(), corners_of(draft.agreed()))
  if corners.is_empty() { return }
  now = draft.check_current_weights(text)
  draft.check_ranking(text, now)
  draft.check_leaders(text, now, corners)
  draft.check_matchups(text, corners)
}

test "a report that ranks says which way each criterion counts, and its totals agree" (
  draft: Draft,
) {
  text = draft.report()
  rows = under(text, "How the scores count")
  if corners_of(draft.agreed()).is_empty() {
    expect not text.contains("How the scores count")
    return
  }

  expect rows.size == 3
  for at, name in typed.criteria {
    better = if draft.is_lower_better[at] { "lower" } else { "higher" }
    expect rows[at] == [name, "{better} is better"]
  }

  draft.check_ranking(text, draft.check_current_weights(text))
}
