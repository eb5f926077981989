import ./helpers { bought, card, fraud, suspect }

fn regular() -> Card {
  card([
    bought(:crumb, 6), bought(:crumb, 7), bought(:crumb, 8), bought(:crumb, 8), fraud(9),
    bought(:crumb, 10),
  ])
}

test "only a card's first visit in the window counts" {
  expect roles(regular(), suspect(:crumb, 7, 10))
    == [:elsewhere, :counted, :repeat, :repeat, :too_late, :too_late]
}

test "the audit covers the affected cards' purchases in the window, and no others" {
  cards = [
    regular(),
    card([fraud(7), bought(:crumb, 8), bought(:crumb, 9)]),
    card([bought(:crumb, 8)]),
  ]
  expect audit(cards, suspect(:crumb, 7, 10))
    == Audit { purchases: 6, too_late: 3, repeats: 2, counted: 1 }
  expect cards_used_at(cards, suspect(:crumb, 7, 10)) == cards[..2]
}
