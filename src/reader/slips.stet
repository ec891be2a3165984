// A slip is a mistake in a preference that could still be read as arithmetic. The parser notes each
// one and carries on, and this chooses the one to name.

pub type Slip =
  | range                              // cost = 20%-30%
  | tight_minus                        // quality = 1-2 * speed
  | missing_percent_sign(number: Str)  // cost <= 40
  | bullet                             // - speed <= 40%
  | stray_number(StrayNumber)          // 1. speed >= 50%

// A number that's right before a criterion. `rest` is what follows them on the line.
pub data StrayNumber { number: Str, criterion: Str, is_line_start: Bool, rest: Str }

// The slip with the lowest rank is named, and the earliest of those if there are several.
table rank(slip: Slip) -> Int {
  :range                   => 1
  :tight_minus             => 2
  :missing_percent_sign(_) => 3
  :bullet                  => 4
  :stray_number(_)         => 5
}

pub const own_line_advice = "each preference needs its own line"

// Whether the rest of a line may be a second preference.
pub fn has_comparison(rest: Str) -> Bool { rest.char_list().any(char => char is '=' | '≥' | '≤') }

// The number may be a list's, or end another preference, or be a multiplier that lacks its *.
fn StrayNumber.message(self) -> Text {
  also = if @is_line_start {
    "a list needs its numbers taken off, and "
  } else if has_comparison(@rest) {
    "{own_line_advice}, and "
  } else {
    ""
  }

  "\"{@number}\" is right before \"{@criterion}\": "
    + "{also}a multiplier needs its *, as in \"2 * {@criterion}\""
}

fn Slip.message(self) -> Text {
  match self {
    :range => "a number minus a number looks like a range, "
      + "so write it in the form \"20% <= cost <= 30%\""
    :tight_minus => "a minus sign that touches two numbers looks like a range, so write it in the "
      + "form \"speed <= quality <= 2 * speed\", or put spaces around it to subtract"
    :missing_percent_sign(number) => "the weights add up to 1, so did you mean {number}%?"
    :bullet => "a minus sign at the start looks like a bullet, "
      + "so take it off, or write \"-1 * speed\" to subtract"
    :stray_number(stray) => stray.message()
  }
}

// Returns why a line with these slips is refused, or none if it has none.
pub fn refusal_for(slips: [Slip]) -> Text? {
  named = try slips.min_by(rank)

  // Someone who meant to subtract would otherwise add the spaces, and be refused again.
  if named is :tight_minus
      and slips.first_where(slip => slip is :missing_percent_sign(_)) is some(also) {
    return "{named.message()} (and {also.message()})"
  }

  named.message()
}
