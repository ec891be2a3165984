import ../reader { read }
import ./samples { Place, headings_with, mistake_in }

test "names a mistake in the headings" {
  expect mistake_in("[scores]\nx; a") == "2: expected headings, such as \"agency, speed, cost\""
  expect mistake_in("[scores]\nx, a, A") == "2: \"A\" is there twice"
  expect mistake_in("[scores]\nx, a (low = better)").starts_with("2: if lower is better, end")
  expect mistake_in("[scores]\nx, a,") == "2: a name is missing"
  expect mistake_in("[scores]\nAcme, 7, 8") == "2: expected the name of a criterion, not \"7\""
}

test "refuses headings whose words about direction it would otherwise ignore" {
  headings = each(
    "agency, quality, Avg # of days to fill (lower is better)",
    "Rank (lower is better), quality, speed",
    "agency, quality, complaints (fewer is better)",
  )

  expect mistake_in("[scores]\n{headings}\nAcme, 1, 2").starts_with("2: ")
}

// Whether a row of three headings has the scores under the one at `at` count against an option.
fn counts_against(headings: [Text], at: Size) -> Bool {
  card = read("[scores]\n{headings.join(", ")}\nAcme, 1, 1")

  // What's said over the names is about every criterion.
  card.options[0].scores[max(at - 1, 0)].negative
}

table Topic | words: Str {
  plain     | "cost"
  bracketed | "fee (USD)"
  counted   | "Avg # of days"
  with_low  | "Follow-up"
  with_best | "Uses best practices"
}

table Favored | words: Str | is_low: Bool {
  lower       | "lower"    | true
  lowest      | "Lowest"   | true
  less        | "less"     | true
  fewer       | "fewer"    | true
  shorter     | "shorter"  | true
  first       | "1"        | true
  higher      | "higher"   | false
  more        | "MORE"     | false
}

table Verdict | words: Str   | is_praise: Bool {
  better      | " is better" | true
  best        | "=Best"      | true
  good        | " is good"   | true
  wins        | " wins"      | true
  worse       | " is worse"  | false
  worst       | " = worst"   | false
  bad         | " is bad"    | false
}

table Frame | before: Str | after: Str {
  round     | " ("        | ")"
  square    | " ["        | "]"
  dashed    | " - "       | ""
  with_unit | " ("        | "; in days)"
}

test "scores count the way that their heading says, or it's refused" (
  topic: Topic,
  favored: Favored,
  verdict: Verdict,
  frame: Frame,
  at: Place,
) {
  heading = "{topic.words}{frame.before}{favored.words}{verdict.words}{frame.after}"
  is_against = counts_against(headings_with(heading, at), at) catch _ { return }
  expect is_against == (favored.is_low == verdict.is_praise)
}

test "either exact remark settles the direction, and isn't part of the name" {
  (topic, at) = (each(Topic.all), each(1, 2))
  if topic is :counted { return }  // Its # begins a comment.
  (remark, is_against) = each(("(lower is better)", true), ("(Higher is better)", false))
  headings = headings_with("{topic.words} {remark}", at)
  expect counts_against(headings, at) == is_against
  expect read("[scores]\n{headings.join(", ")}\nAcme, 1, 1").criteria[at - 1].name == topic.words
}

test "headings that don't speak against high scores need no remark" {
  heading = each("Follow-up", "Best practices", "Good fit", "goodwill", "fit - higher is better")
  at = each(0, 1, 2)
  expect not counts_against(headings_with(heading, at), at)
}

test "a scale doesn't settle a doubtful heading" {
  file = "[scores]\nx, rank (1 = best)\nAcme, 1\n[scales]\nrank (1 = best) = worst 9, best 1"
  expect mistake_in(file).starts_with("2: if lower is better, end")
}
