// Reads what a heading says about which scores are better.
import unicode
import ../scorecard { Direction }
import ./names { name_key }

// Takes "(lower is better)" or "(higher is better)" off the end of a heading.
pub fn split_remark(heading: Str) -> (Str, Direction?) {
  (name, some(remark)) = heading.cut_last('(') else return (heading, none)
  match name_key(remark)[..] {
    "lower is better)" => (unicode.trim(name), :lower)
    "higher is better)" => (unicode.trim(name), :higher)
    else => (heading, none)
  }
}

const verdicts: List<Text> = ["better", "best", "good", "wins", "worse", "worst", "bad"]
const word_breaks = ascii_set_where(byte => not byte.is_letter() and not byte.is_digit())

// Whether the words could be saying that low scores are better, as "cost (1 = best)" does.
pub fn may_favor_low(text: Str) -> Bool {
  key = name_key(text).replace("higher is better", "")
  if key.contains("low") and key.contains("better") { return true }

  // A verdict that comes first is part of a name, as in "Best practices".
  key.split_in(word_breaks)[1..].any(word => verdicts.has(word))
}
