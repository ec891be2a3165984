// Puts the findings into words and tables.
import unicode
import ./analysis { Findings, Leader, Outcome }
import ./conflicts { Conflict }
import ./fraction { Fraction }
import ./matchups { Matchup }
import ./nearest { share_moved }
import ./ranking { rank }
import ./scale { Ends, Scale }
import ./scorecard { Criterion, Preference, Scorecard }
import ./shifts { Shift }
import ./standings { Standing }
import ./weights { Weights }

type Cells = List<Text>

fn indented_table(rows: [Cells]) -> Text {
  unicode.format_table(rows, []).lines().map(line => "  {line}\n").join("")
}

fn table_or_nobody(rows: [Cells]) -> Text {
  if rows.is_empty() { "  Nobody.\n" } else { indented_table(rows) }
}

fn shares(weights: Weights) -> Cells { weights.shares().map(share => share.as_share()) }

// Scales make fractions that are too long to read.
fn total(card: Scorecard, option: Size, weights: Weights) -> Text {
  exact = card.total(option, weights)
  if card.has_scales() { exact.as_short_number() } else { exact.as_number() }
}

// Puts a name in quotes if it could be taken for a list, or for a name that's in quotes.
fn as_item(name: Str) -> Text {
  is_plain = not name.has(',') and not name.has('"') and not unicode.words(name).has("and")
  if is_plain { name } else { "\"{name.replace("\"", "\"\"")}\"" }
}

// Joins words as in "a, b and c".
fn listed(words: [Text]) -> Text {
  items = words.map(word => as_item(word))
  if items.size <= 1 { return items.join("") }
  "{items[..items.size - 1].join(", ")} and {items[items.size - 1]}"
}

fn names(card: Scorecard, options: [Size]) -> Text {
  listed(options.map(option => card.options[option].name))
}

fn quoted(preferences: [Preference]) -> Text {
  indented_table(preferences.map(preference => ["line {preference.line}:", preference.text]))
}

fn conflicts_section(conflicts: [Conflict]) -> Text {
  var text = "The preferences are contradictory, so nothing was ranked.\n"
  for conflict in conflicts {
    what = if conflict.size == 1 { "this line" } else { "these lines together" }
    text.add("\nNo weights that add up to 100% meet {what}:\n{quoted(conflict)}")
  }

  text
}

fn headline(card: Scorecard, leaders: [Leader]) -> Text {
  answer = if leaders.any(leader => leader.shift is not none) { "Yes" } else { "No" }
  lead = if leaders.size == 1 { "leads" } else { "share the lead" }
  "Would other weights change it? {answer}.\n"
    + "{names(card, leaders.map(leader => leader.option))} {lead} at the current weights.\n"
}

fn changes(start: Weights, end: Weights) -> Cells {
  var cells = Cells()
  before = start.shares()
  for at, share in end.shares() {
    change = share.sub(before[at])
    cells.push(if change.sign() > 0 { "+{change.as_share()}" } else { change.as_share() })
  }

  cells
}

fn shift_section(card: Scorecard, current: Weights, leader: Size, shift: Shift) -> Text {
  (name, rival) = (card.options[leader].name, card.options[shift.rival].name)
  amount = share_moved(current, shift.caught)

  // A rival is only ahead as soon as it catches up if the current weights aren't acceptable.
  is_level = card.total(leader, shift.caught) == card.total(shift.rival, shift.caught)

  var stages: List<(Text, Weights)> = [("now", current)]
  if is_level and amount.sign() > 0 { stages.push(("level", shift.caught)) }
  stages.push(("ahead", if is_level { shift.ahead } else { shift.caught }))

  var rows: List<Cells> = [[""] + card.criterion_names() + [name, rival]]
  for at, (label, weights) in stages {
    if at == 1 and amount.sign() > 0 { rows.push(["shift"] + changes(current, weights)) }
    totals = [leader, shift.rival].map(option => total(card, option, weights))
    rows.push([label] + shares(weights) + totals)
  }

  summary = if not is_level {
    "Move {amount.as_share()} of the weight to meet the agreement, and {rival} is ahead."
  } else if amount.sign() > 0 {
    "Move {amount.as_share()} of the weight, and {rival} draws level.\n"
      + "  Any further step toward the last row puts it ahead of {name}."
  } else {
    "{rival} is already level. Any step toward the last row puts it ahead."
  }

  "Smallest shift that dethrones {name}\n  {summary}\n\n{indented_table(rows)}"
}

fn leader_section(card: Scorecard, findings: Findings, leader: Leader) -> Text {
  if leader.shift is some(shift) {
    return shift_section(card, findings.current, leader.option, shift)
  }

  against = findings.matchups[leader.option]
  level =
    card.all_options().filter(rival => rival != leader.option and against[rival] != :always_ahead)
  exception = if level.is_empty() { "" } else { ", though {names(card, level)} can tie" }
  "No shift dethrones {card.options[leader.option].name}\n"
    + "  No acceptable weights put anyone ahead of it{exception}.\n"
}

fn ends_in_words(ends: Ends) -> Text { "0 points at {ends.worst.text}, 100 at {ends.best.text}" }

fn scale_in_words(scale: Scale) -> Text {
  match scale {
    :given(ends) => ends_in_words(ends)
    :from_scores(ends) => "{ends_in_words(ends)}, from the scores"
    :flat => "100 points for all, from the scores"
  }
}

fn directions_section(criteria: [Criterion]) -> Text {
  var rows = List<Cells>()
  for criterion in criteria {
    var row: Cells = [criterion.name, "{criterion.direction.name} is better"]
    if criterion.scale is some(scale) { row.push(scale_in_words(scale)) }
    rows.push(row)
  }

  "How the scores count\n{indented_table(rows)}"
}

fn points_section(card: Scorecard) -> Text {
  var rows: List<Cells> = [[""] + card.criterion_names()]
  for option in card.options {
    var row: Cells = [option.name]
    for at, score in option.scores {
      points = Fraction(score, card.denominator).as_short_number()
      row.push(if option.capped.has(at) { "{points} (capped)" } else { points })
    }

    rows.push(row)
  }

  "Points\n{indented_table(rows)}"
}

fn current_weights_section(card: Scorecard, current: Weights) -> Text {
  var text = if card.current is none {
    "Current weights (none were given, so these are in the middle of the acceptable ones)\n"
  } else {
    "Current weights\n"
  }

  text.add(indented_table([card.criterion_names(), shares(current)]))
  broken = card.broken_by(current)
  if not broken.is_empty() {
    text.add("\nThe current weights aren't acceptable, because they break:\n{quoted(broken)}")
  }

  text
}

fn ranking_section(card: Scorecard, current: Weights) -> Text {
  var rows = List<Cells>()
  for each in rank(card, current) {
    rows.push(["{each.place}.", card.options[each.option].name, total(card, each.option, current)])
  }

  "Ranking at the current weights\n{indented_table(rows)}"
}

fn standings_section(card: Scorecard, standings: [Standing]) -> Text {
  var winners: List<Cells> = [["", ""] + card.criterion_names()], losers = List<Cells>()
  for at, standing in standings {
    name = card.options[at].name
    match standing {
      :wins(weights) => winners.push([name, "wins at"] + shares(weights))
      :ties(weights) => winners.push([name, "at best ties, at"] + shares(weights))
      :ruled_out(rivals) => {
        some_of = if rivals.size > 1 { "at least one of " } else { "" }
        losers.push([name, "always trails {some_of}{names(card, rivals)}"])
      }
    }
  }

  "Who can win\n{indented_table(winners)}\nWho is ruled out\n{table_or_nobody(losers)}"
}

table verb(matchup: Matchup) -> Str {
  :always_ahead     => "always beats"
  :ahead_or_level   => "beats or ties"
  :always_level     => "always ties"
  :sometimes_behind => "can lose to"
}

fn matchups_section(card: Scorecard, matchups: [List<Matchup>]) -> Text {
  var rows = List<Cells>()
  for option, against in matchups {
    for kind in Matchup.all {
      if kind is :sometimes_behind { continue }
      rivals = card.all_options().filter(rival => rival != option and against[rival] == kind)
      if not rivals.is_empty() {
        rows.push([card.options[option].name, verb(kind), names(card, rivals)])
      }
    }
  }

  "Who always beats whom\n{table_or_nobody(rows)}"
}

fn corners_section(card: Scorecard, corners: [Weights]) -> Text {
  var rows: List<Cells> = [card.criterion_names() + ["first there"]]
  for corner in corners {
    rows.push(shares(corner) + [names(card, card.leaders(corner))])
  }

  "The acceptable weights have {corners.size.with_noun("corner", "corners")}\n{indented_table(rows)}"
}

fn findings_sections(card: Scorecard, findings: Findings) -> List<Text> {
  var sections: List<Text> = [headline(card, findings.leaders), directions_section(card.criteria)]
  if card.has_scales() { sections.push(points_section(card)) }
  sections.push(current_weights_section(card, findings.current))
  sections.push(ranking_section(card, findings.current))
  for leader in findings.leaders { sections.push(leader_section(card, findings, leader)) }
  sections.push(standings_section(card, findings.standings))
  sections.push(matchups_section(card, findings.matchups))
  sections.push(corners_section(card, findings.corners))
  sections
}

pub fn write(card: Scorecard, outcome: Outcome) -> Text {
  match outcome {
    :contradictory(conflicts) => conflicts_section(conflicts)
    :ranked(findings) => findings_sections(card, findings).join("\n")
  }
}
