import ./corners { find_corners }
import ./helpers { card_of, weights_of }
import ./reader

fn middle_of(agreed: Str) -> List<Fraction> {
  card = card_of("Acme, 1, 2, 3", agreed)
  find_middle(card, find_corners(card)).shares()
}

test "a short average is kept exactly" {
  expect middle_of("") == weights_of([1, 1, 1]).shares()
  expect middle_of("a >= b >= c") == weights_of([11, 5, 2]).shares()
}

test "a long average is rounded" {
  // The corners are 1, 0, 0 and 101/201, 100/201, 0 and 10403/30703, 10300/30703, 10000/30703.
  expect middle_of("a >= 1.01 * b\nb >= 1.03 * c") == weights_of([6138, 2777, 1086]).shares()
}

test "rounding doesn't leave the acceptable weights" {
  expect middle_of("a = 1/30001\nb = c") == weights_of([1, 15000, 15000]).shares()
}

test "rounding doesn't choose between two options that mirror each other" {
  card = reader.read("""
    [scores]
    name, a, b, c, d
    Acme, 9, 1, 5, 5
    Bolt, 1, 9, 5, 5
    [agreed]
    a + b = c
    1.37 * d <= c <= 2.3 * d
    """)
  expect card.leaders(find_middle(card, find_corners(card))) == [0, 1]
}
