import ./helpers { card_of, weights_of }

test "options that tie share a place, and stay in the file's order" {
  card = card_of("Acme, 1, 0, 0\nBolt, 0, 2, 0\nCrux, 0, 0, 1\nDart, 1, 0, 1\nEcho, 0, 0, -1")
  ranks =
    rank(card, weights_of([1, 1, 1])).map(each => (each.place, card.options[each.option].name))
  expect ranks == [(1, "Bolt"), (1, "Dart"), (3, "Acme"), (3, "Crux"), (5, "Echo")]
}
