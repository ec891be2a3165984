// Helpers that several modules' tests share.
import ./fraction { integer }
import ./reader
import ./scorecard { Scorecard }
import ./weights { Row, Weights }

pub fn row_of(numbers: [Int]) -> Row { numbers.map(integer) }

pub fn weights_of(parts: [Int]) -> Weights {
  Weights.from_parts(row_of(parts)) else panic("these parts aren't weights")
}

// A scorecard whose criteria are a, b and c. Its options are given as lines of the table.
pub fn card_of(options: Str, agreed: Str = "") -> Scorecard {
  reader.read("[agreed]\n{agreed}\n[scores]\nname, a, b, c\n{options}")
}

pub type Small = Int where -2 <= it <= 2

// A small scorecard for a generated test. With so few numbers, ties and flat regions are common.
pub data Sketch { first: [Small; 3], others: List<[Small; 3]>, agreed: List<[Small; 3]> }
  where others.size <= 4 and agreed.size <= 5

pub fn Sketch.scores(self) -> List<[Small; 3]> { [@first] + @others }

pub fn Sketch.card(self) -> Scorecard {
  var options = "", agreed = ""
  for at, row in @scores() { options.add("option {at}, {row[0]}, {row[1]}, {row[2]}\n") }
  for row in @agreed {
    agreed.add("{row[0] + 2} * a + {row[1] + 2} * b + {row[2] + 2} * c >= 200%\n")
  }

  card_of(options, agreed)
}

pub type Part = Int where 0 <= it <= 4
pub data Start { parts: [Part; 3] } where parts.any(part => part > 0)

pub fn Start.triple(self) -> [Int; 3] { [@parts[0], @parts[1], @parts[2]] }
