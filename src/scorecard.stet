// What a team has entered, and the terms that the claims about it use.
import big { Integer }
import ./fraction { Fraction, integer }
import ./scale { Scale }
import ./search { find_weights, meets, none_negative }
import ./weights { Row, Weights, add_multiple, weighed }

// Which scores are better.
pub type Direction = lower | higher

// Either all of a scorecard's criteria have a scale, or none has.
pub data Criterion { name: Text, direction: Direction, scale: Scale? = none }
  where scale is not some(its_scale) or its_scale.fits(direction)

// What a score adds to an option's total, before it's weighted.
pub fn Criterion.counted(self, score: Fraction) -> Fraction {
  if @scale is some(scale) { return scale.points(score).value }
  if @direction is :lower { score.neg() } else { score }
}

// Higher is always better here, since these are the scores as they're counted. `capped` has
// the criteria on which its score is beyond an end of the scale.
pub data Option { name: Text, scores: Row, capped: List<Size> = [] }

// One line of the agreement. It holds when none of its rows has a negative total.
pub data Preference { line: Int, text: Text, rows: List<Row> }

pub data Scorecard {
  criteria: List<Criterion>,
  options: List<Option>,
  denominator: Integer,  // Every score has been multiplied by this, to make it whole.
  preferences: List<Preference>,
  current: Weights?,
}

pub spec fn all_hold(preferences: [Preference], weights: Weights) -> Bool {
  every preference in preferences { none_negative(preference.rows, weights) }
}

pub spec fn Scorecard.accepts(self, weights: Weights) -> Bool {
  weights.parts.size == @criteria.size and all_hold(@preferences, weights)
}

// An option's weighted total, multiplied by both denominators to make it whole. Under one
// weighting, those are the same for all the options.
pub spec fn Scorecard.weighted_total(self, option: Int, weights: Weights) -> Int {
  if 0 <= option < @options.size { weighed(@options[option].scores, weights) } else { 0 }
}

// A tie for first place counts.
pub spec fn Scorecard.is_first(self, option: Int, weights: Weights) -> Bool {
  every rival in 0..@options.size {
    @weighted_total(option, weights) >= @weighted_total(rival, weights)
  }
}

pub fn Scorecard.criterion_names(self) -> List<Text> { @criteria.map(criterion => criterion.name) }

pub fn Scorecard.has_scales(self) -> Bool {
  @criteria.any(criterion => criterion.scale is not none)
}

pub fn Scorecard.all_options(self) -> List<Size> {
  claim result.size == @options.size and every at, option in result { option == at }

  List.filled_by(@options.size, option => Size(option))
}

// Returns the row whose total is how far the option is ahead of its rival.
pub fn Scorecard.lead(self, option: Size, rival: Size) -> Row {
  claim every weights: Weights {
    weighed(result, weights) == @weighted_total(option, weights) - @weighted_total(rival, weights)
  }

  add_multiple(@options[option].scores, integer(-1), @options[rival].scores)
}

// Finds acceptable weights that put the option as far ahead of its rival as it can get.
pub fn Scorecard.find_ahead(self, option: Size, rival: Size) -> Weights? {
  claim if result is some(found) {
    @accepts(found) and @weighted_total(option, found) > @weighted_total(rival, found)
  }

  claim if result is none {
    every weights: Weights {
      if @accepts(weights) {
        @weighted_total(option, weights) <= @weighted_total(rival, weights)
      }
    }
  }

  find_weights(@criteria.size, rows_of(@preferences), [@lead(option, rival)])
}

pub spec fn keeps_up(card: Scorecard, option: Int, rivals: [Size], weights: Weights) -> Bool {
  every rival in rivals {
    card.weighted_total(option, weights) >= card.weighted_total(rival, weights)
  }
}

pub spec fn can_keep_up(card: Scorecard, option: Int, rivals: [Size]) -> Bool {
  any weights: Weights {
    card.accepts(weights) and keeps_up(card, option, rivals, weights)
  }
}

// Finds acceptable weights under which none of these rivals is ahead of the option.
pub fn Scorecard.find_keeping_up(self, option: Size, rivals: [Size]) -> Weights? {
  claim if result is some(found) { @accepts(found) and keeps_up(self, option, rivals, found) }
  claim if result is none { not can_keep_up(self, option, rivals) }

  var rows = rows_of(@preferences)
  for at, rival in rivals {
    invariant every weights: Weights {
      none_negative(rows, weights)
        == (all_hold(@preferences, weights) and keeps_up(self, option, rivals[..at], weights))
    }

    rows.push(@lead(option, rival))
  }

  find_weights(@criteria.size, rows, [])
}

// Returns the options that come first under these weights.
pub fn Scorecard.leaders(self, weights: Weights) -> List<Size> {
  claim every option in result { option < @options.size and @is_first(option, weights) }
  claim every option in 0..@options.size {
    if @is_first(option, weights) { result.has(option) }
  }

  var leaders = List<Size>(), best: Integer? = none
  for at, option in @options {
    invariant if best is some(top) {
      leaders.size > 0
        and every leader in leaders {
          leader < at and @weighted_total(leader, weights) == top.value()
        }
        and every done in 0..at {
          @weighted_total(done, weights) < top.value() or leaders.has(done)
        }
    } else {
      at == 0 and leaders.is_empty()
    }

    total = weights.weigh(option.scores)
    order = if best is some(top) { total.compare(top) } else { 1 }
    if order > 0 {
      leaders.clear()
      best = total
    }

    if order >= 0 { leaders.push(at) }
  }

  leaders
}

// Returns the preferences that these weights don't meet.
pub fn Scorecard.broken_by(self, weights: Weights) -> List<Preference> {
  require weights.parts.size == @criteria.size
  claim result == @preferences.filter(preference => not none_negative(preference.rows, weights))
  claim result.is_empty() == @accepts(weights)

  @preferences.filter(preference => not meets(weights, @criteria.size, preference.rows, []))
}

// An option's weighted total as the report shows it: in points if there are scales, and otherwise
// in the units that its scores were entered in.
pub fn Scorecard.total(self, option: Size, weights: Weights) -> Fraction {
  claim result.is_ratio(
    @weighted_total(option, weights),
    weights.whole.value() * @denominator.value(),
  )

  Fraction(weights.weigh(@options[option].scores), weights.whole.mul(@denominator))
}

// These are all the preferences' rows, and no others.
pub spec fn has_rows_of(rows: [Row], preferences: [Preference]) -> Bool {
  every preference in preferences {
    every row in preference.rows { rows.has(row) }
  }
    and every row in rows {
      any preference in preferences { preference.rows.has(row) }
    }
}

pub fn rows_of(preferences: [Preference]) -> List<Row> {
  claim has_rows_of(result, preferences)
  claim every weights: Weights {
    none_negative(result, weights) == all_hold(preferences, weights)
  }

  var rows = List<Row>()
  for preference in preferences { rows.extend(preference.rows) }

  rows
}
