// Helpers that several modules' tests share.
import ./analysis
import ./fraction { integer }
import ./reader
import ./report
import ./scorecard { Scorecard }
import ./weights { Row, Weights }

pub fn row_of(numbers: [Int]) -> Row { numbers.map(integer) }

pub fn weights_of(parts: [Int]) -> Weights {
  Weights.from_parts(row_of(parts)) else panic("these parts aren't weights")
}

// A scorecard whose criteria are a, b and c. Its options are given as lines of the table.
pub fn card_of(options: Str, agreed: Str = "") -> Scorecard {
  reader.read("[agreed]\n{agreed}\n[scores]\nname, a, b, c\n{options}")
}

// Analyzes the scorecard and writes its report, as the command does.
pub fn report_of(card: Scorecard, should_round: Bool = false) -> Text {
  report.write(card, analysis.analyze(card, should_round))
}

// Small numbers make ties, flat regions and the solver's stalls common.
pub type Small = Int where -2 <= it <= 2

// Writes a line of [agreed] for each row, which says that its weighted total isn't negative. A
// multiplier can't be typed as "+ -1 * b", so each is raised by 2. The weights add up to one, so
// that raises the total by 200%.
pub fn agreed_lines(rows: [[Small; 3]]) -> Text {
  rows.map(row => "{row[0] + 2} * a + {row[1] + 2} * b + {row[2] + 2} * c >= 200%\n").join("")
}

// A small scorecard for a generated test.
pub data Sketch { first: [Small; 3], others: List<[Small; 3]>, agreed: List<[Small; 3]> }
  where others.size <= 4 and agreed.size <= 5

pub fn Sketch.scores(self) -> List<[Small; 3]> { [@first] + @others }

pub fn Sketch.card(self) -> Scorecard {
  var options = ""
  for at, row in @scores() { options.add("option {at}, {row[0]}, {row[1]}, {row[2]}\n") }
  card_of(options, agreed_lines(@agreed))
}

pub type Part = Int where 0 <= it <= 4
pub data Start { parts: [Part; 3] } where parts.any(part => part > 0)

pub fn Start.triple(self) -> [Int; 3] { [@parts[0], @parts[1], @parts[2]] }
