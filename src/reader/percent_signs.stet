// Refuses a criterion that has a % on only some of its numbers, since a forgotten one would make a
// number a hundred times too large.
import ../scale { Numeral }
import ./line { Line }

pub type PercentSigns {
  criterion: Text,
  numbers: Text,  // What a refusal calls them.
  first_nonzero: Numeral? = none,
}

pub fn PercentSigns.new(criterion: Str, numbers: Str) -> PercentSigns {
  PercentSigns { criterion, numbers }
}

// The first number that isn't zero settles it. A zero may be written either way.
pub fn PercentSigns.check(edit self, line: Line, number: Numeral) {
  if number.value.sign() == 0 { return }
  first = @first_nonzero else {
    @first_nonzero = number
    return
  }

  if number.has_percent_sign() != first.has_percent_sign() {
    fail line.mistake(
      "\"{@criterion}\" has both {first.text} and {number.text}, "
        + "so give all of its {@numbers} a %, or none"
    )
  }
}
