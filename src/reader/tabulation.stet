// Turns the scores as they were typed into the whole numbers that are weighed.
import big { Integer }
import ../fraction { Fraction }
import ../scale { Numeral }
import ../scorecard { Criterion, Option }

pub data Table { criteria: List<Criterion>, options: List<Option>, denominator: Integer }

// An option, with its scores as they were typed.
pub data Entry { name: Text, scores: List<Numeral> }

fn Entry.counted(self, criteria: [Criterion]) -> List<Fraction> {
  require @scores.size == criteria.size

  List.filled_by(criteria.size, at => criteria[at].counted(@scores[at].value))
}

fn Entry.capped(self, criteria: [Criterion]) -> List<Size> {
  require @scores.size == criteria.size
  claim every at, criterion in criteria {
    result.has(at) == (criterion.scale is some(scale) and scale.points(@scores[at].value).is_capped)
  }

  var capped = List<Size>()
  for at, criterion in criteria {
    if criterion.scale is some(scale) and scale.points(@scores[at].value).is_capped {
      capped.push(at)
    }
  }

  capped
}

pub fn tabulate(criteria: [Criterion], entries: [Entry]) -> Table {
  // Each score is counted as the table's own criteria say, and the report prints those.
  claim result.criteria == criteria and result.options.size == entries.size
  claim every at, option in result.options {
    option.scores.size == criteria.size and every column, score in option.scores {
      if criteria[column].scale is some(scale) {
        scale.points(entries[at].scores[column].value).value
          .is_ratio(score.value(), result.denominator.value())
      } else {
        entries[at].scores[column].value.is_ratio(
          if criteria[column].direction is :higher { score.value() } else { -score.value() },
          result.denominator.value(),
        )
      }
    }
  }

  denominator = fraction.common_denominator(entries.flat_map(entry => entry.counted(criteria)))
  options = entries.map(entry => Option {
    name: entry.name,
    scores: fraction.scale_up(entry.counted(criteria), denominator),
    capped: entry.capped(criteria),
  })

  Table { criteria, options, denominator }
}
