import ./helpers { card_of, report_of }
import ./printed

fn report_on(options: Str, agreed: Str = "") -> Text { report_of(card_of(options, agreed)) }

test "without current weights it uses the middle of the acceptable ones, and says so" {
  expect report_on("Acme, 1, 2, 3", "a = 0").contains("""
    Current weights (none were given, so these are in the middle of the acceptable ones)
      a   b    c
      0%  50%  50%
    """)
}

test "options with the same total share a place" {
  expect report_on("Acme, 0, 0, 1\nBolt, 1, 2, 3\nCrux, 3, 2, 1").contains("""
    Ranking at the current weights
      1.  Bolt  2
      1.  Crux  2
      3.  Acme  1/3 (~0.33)
    """)
}

test "names the preferences that the current weights break" {
  text = report_on("Acme, 1, 2, 3\n[current]\na = 1\nb = 1\nc = 1", "a >= b\nc >= 2 * a")
  expect text.contains("aren't acceptable, because they break:\n  line 3:  c >= 2 * a\n\n")
}

test "a chain is broken if either half is, and a limit that's just met isn't" {
  agreed = "10% <= a <= 30%\na <= 1/3\n40% <= b <= 50%"
  text = report_on("Acme, 1, 2, 3\n[current]\na = 1\nb = 1\nc = 1", agreed)
  expect text.contains("break:\n  line 2:  10% <= a <= 30%\n  line 4:  40% <= b <= 50%\n\n")
}

test "tells a winner from an option that can only tie, and says who rules the others out" {
  options = "Acme, 6, 0, 0\nBolt, 0, 3, 0\nCrux, 2, 2, 0\nDart, 1, 2, 0\nEcho, 4, -1, 0"
  expect report_on(options, "c = 0").contains("""
    Who can win
                              a              b              c
      Acme  wins at           100%           0%             0%
      Bolt  wins at           0%             100%           0%
      Crux  at best ties, at  1/3 (~33.33%)  2/3 (~66.67%)  0%

    Who is ruled out
      Dart  always trails at least one of Acme and Bolt
      Echo  always trails Acme
    """)
}

test "keeps a sure win apart from one that may be a tie" {
  expect report_on("Acme, 2, 2, 2\nBolt, 2, 1, 1\nCrux, 1, 1, 1\nDart, 1, 1, 1").contains("""
    Who always beats whom
      Acme  always beats   Crux and Dart
      Acme  beats or ties  Bolt
      Bolt  beats or ties  Crux and Dart
      Crux  always ties    Dart
      Dart  always ties    Crux
    """)
  expect report_on("Acme, 1, 0, 0\nBolt, 0, 1, 0").contains("Who always beats whom\n  Nobody.\n")
}

const two_specialists = "Acme, 1, 0, 0\nBolt, 0, 1, 0\n[current]\nc = 0\n"

test "a leader that can only be tied is safe" {
  text = report_on(two_specialists + "a = 3\nb = 1", "a >= b")
  expect text.starts_with("Would other weights change it? No.\nAcme leads at the current weights.")
  expect text.contains("""
    No shift dethrones Acme
      No acceptable weights put anyone ahead of it, though Bolt can tie.
    """)
  expect report_on(two_specialists + "a = 3\nb = 1", "a >= 51%").contains("ahead of it.\n")
}

test "each of two tied leaders gets its own answer" {
  text = report_on(two_specialists + "a = 1\nb = 1", "a >= b")
  expect text.starts_with("Would other weights change it? Yes.\nAcme and Bolt share the lead")
  expect text.contains("No shift dethrones Acme\n")
  expect text.contains("""
    Smallest shift that dethrones Bolt
      Acme is already level. Any step toward the last row puts it ahead.

             a     b    c   Bolt  Acme
      now    50%   50%  0%  0.5   0.5
      ahead  100%  0%   0%  0     1
    """)
}

test "a leader that needs unacceptable weights loses at the nearest acceptable ones" {
  expect report_on(two_specialists + "a = 3\nb = 1", "b >= 60%").contains("""
    Smallest shift that dethrones Acme
      Move 35% of the weight to meet the agreement, and Bolt is ahead.

             a     b     c   Acme  Bolt
      now    75%   25%   0%  0.75  0.25
      shift  -35%  +35%  0%
      ahead  40%   60%   0%  0.4   0.6
    """)
}

test "two rivals in a list can't be taken for one with a longer name" {
  top = "Top, 3, 3, 3\nSmith and Jones, "
  expect report_on(top + "9, 0, 0\nSmith, 1, 1, 1\nJones, 2, 2, 2")
    .contains("always beats  Smith and Jones\n")
  expect report_on(top + "0, 0, 0").contains("always beats  \"Smith and Jones\"\n")
}

table Piece | text: Str {
  word      | "Smith"
  and_word  | "and"
  comma     | ","
  quote     | "\""
  space     | " "
}

type Name = List<Piece> where 1 <= it.size <= 5

test "a list reads back as the names in it" (drawn: List<Name>) {
  words = drawn
    .map(name => copy name.map(piece => piece.text).join("").trim())
    .filter(word => not word.is_empty())
  if not words.is_empty() { expect printed.names(listed(words)) == words }
}

// The solver's path depends on every row that it's given, so these searches have to keep them all.
test "a repeated line still has its say in which of two equally good answers is shown" {
  options = "Acme, 1, 1, 2\nBolt, 1, 3, 2\nCrux, 3, 1, 0\nDune, 1, 2, 3"
  expect report_on(options, "b >= 20%\nb <= a").contains("Acme  always trails Bolt\n")
  expect report_on(options, "b >= 20%\nb <= a\n3 * b >= 60%").contains("Acme  always trails Dune\n")
}
