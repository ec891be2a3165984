// Puts the findings into words and tables.
import unicode
import ./analysis { Findings, Outcome }
import ./conflicts { Conflict }
import ./scorecard { Preference, Scorecard }
import ./weights { Weights }

type Cells = List<Text>

fn indented_table(rows: [Cells]) -> Text {
  unicode.format_table(rows, []).lines().map(line => "  {line}\n").join("")
}

fn shares(weights: Weights) -> Cells { weights.shares().map(share => share.as_share()) }

fn quoted(preferences: [Preference]) -> Text {
  indented_table(preferences.map(preference => ["line {preference.line}:", preference.text]))
}

fn conflicts_section(conflicts: [Conflict]) -> Text {
  var text = "The preferences are contradictory, so nothing was ranked.\n"
  for conflict in conflicts {
    what = if conflict.size == 1 { "this line" } else { "these lines together" }
    text.add("\nNo weights that add up to 100% meet {what}:\n{quoted(conflict)}")
  }

  text
}

fn corners_section(card: Scorecard, corners: [Weights]) -> Text {
  var rows: List<Cells> = [card.criteria]
  for corner in corners { rows.push(shares(corner)) }
  "The acceptable weights have {corners.size.with_noun("corner", "corners")}\n{indented_table(rows)}"
}

fn findings_sections(card: Scorecard, findings: Findings) -> List<Text> {
  [corners_section(card, findings.corners)]
}

pub fn write(card: Scorecard, outcome: Outcome) -> Text {
  match outcome {
    :contradictory(conflicts) => conflicts_section(conflicts)
    :ranked(findings) => findings_sections(card, findings).join("\n")
  }
}
