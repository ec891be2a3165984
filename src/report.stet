// Puts the findings into words and tables.
import unicode
import ./analysis { Findings, Outcome }
import ./conflicts { Conflict }
import ./matchups { Matchup }
import ./scorecard { Preference, Scorecard }
import ./standings { Standing }
import ./weights { Weights }

type Cells = List<Text>

fn indented_table(rows: [Cells]) -> Text {
  unicode.format_table(rows, []).lines().map(line => "  {line}\n").join("")
}

fn table_or_nobody(rows: [Cells]) -> Text {
  if rows.is_empty() { "  Nobody.\n" } else { indented_table(rows) }
}

fn shares(weights: Weights) -> Cells { weights.shares().map(share => share.as_share()) }

// Joins words as in "a, b and c".
fn listed(words: [Text]) -> Text {
  if words.size <= 1 { return words.join("") }
  "{words[..words.size - 1].join(", ")} and {words[words.size - 1]}"
}

fn names(card: Scorecard, options: [Size]) -> Text {
  listed(options.map(option => card.options[option].name))
}

fn quoted(preferences: [Preference]) -> Text {
  indented_table(preferences.map(preference => ["line {preference.line}:", preference.text]))
}

fn conflicts_section(conflicts: [Conflict]) -> Text {
  var text = "The preferences are contradictory, so nothing was ranked.\n"
  for conflict in conflicts {
    what = if conflict.size == 1 { "this line" } else { "these lines together" }
    text.add("\nNo weights that add up to 100% meet {what}:\n{quoted(conflict)}")
  }

  text
}

fn current_weights_section(card: Scorecard, current: Weights) -> Text {
  var text = if card.current is none {
    "Current weights (none were given, so these are the average of the corners)\n"
  } else {
    "Current weights\n"
  }

  text.add(indented_table([card.criteria, shares(current)]))
  broken = card.preferences.filter(each => each.rows.any(row => current.weigh(row).negative))
  if not broken.is_empty() {
    text.add("\nThe current weights aren't acceptable, because they break:\n{quoted(broken)}")
  }

  text
}

// Options with the same total share a place.
fn ranking_section(card: Scorecard, current: Weights) -> Text {
  totals = card.options.map(option => current.weigh(option.scores))
  var order = card.all_options()
  order.sort_with((a, b) => totals[a].compare(totals[b]) > 0)

  var rows = List<Cells>(), place = 1
  for at, option in order {
    if at > 0 and totals[option] != totals[order[at - 1]] { place = at + 1 }
    rows.push(["{place}.", card.options[option].name, card.total(option, current).as_number()])
  }

  "Ranking at the current weights\n{indented_table(rows)}"
}

fn standings_section(card: Scorecard, standings: [Standing]) -> Text {
  var winners: List<Cells> = [["", ""] + card.criteria], losers = List<Cells>()
  for at, standing in standings {
    name = card.options[at].name
    match standing {
      :wins(weights) => winners.push([name, "wins at"] + shares(weights))
      :ties(weights) => winners.push([name, "at best ties, at"] + shares(weights))
      :ruled_out(rivals) => {
        some_of = if rivals.size > 1 { "at least one of " } else { "" }
        losers.push([name, "always trails {some_of}{names(card, rivals)}"])
      }
    }
  }

  "Who can win\n{indented_table(winners)}\nWho is ruled out\n{table_or_nobody(losers)}"
}

table verb(matchup: Matchup) -> Str {
  :always_ahead     => "always beats"
  :ahead_or_level   => "beats or ties"
  :always_level     => "always ties"
  :sometimes_behind => "can lose to"
}

fn matchups_section(card: Scorecard, matchups: [List<Matchup>]) -> Text {
  var rows = List<Cells>()
  for option, against in matchups {
    for kind in Matchup.all {
      if kind is :sometimes_behind { continue }
      rivals = card.all_options().filter(rival => rival != option and against[rival] == kind)
      if not rivals.is_empty() {
        rows.push([card.options[option].name, verb(kind), names(card, rivals)])
      }
    }
  }

  "Who always beats whom\n{table_or_nobody(rows)}"
}

fn corners_section(card: Scorecard, corners: [Weights]) -> Text {
  var rows: List<Cells> = [card.criteria + ["first there"]]
  for corner in corners {
    rows.push(shares(corner) + [names(card, card.leaders(corner))])
  }

  "The acceptable weights have {corners.size.with_noun("corner", "corners")}\n{indented_table(rows)}"
}

fn findings_sections(card: Scorecard, findings: Findings) -> List<Text> {
  [
    current_weights_section(card, findings.current),
    ranking_section(card, findings.current),
    standings_section(card, findings.standings),
    matchups_section(card, findings.matchups),
    corners_section(card, findings.corners),
  ]
}

pub fn write(card: Scorecard, outcome: Outcome) -> Text {
  match outcome {
    :contradictory(conflicts) => conflicts_section(conflicts)
    :ranked(findings) => findings_sections(card, findings).join("\n")
  }
}
