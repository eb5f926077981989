import ./tests/support/helpers { bought, card, fraud, suspect }

fn regular() -> Card {
  card([
    bought(:crumb, 6), bought(:crumb, 7), bought(:crumb, 8), bought(:crumb, 8), fraud(9),
    bought(:crumb, 10),
  ])
}

test "only a card's first visit in the window counts" {
  expect roles(regular(), suspect(:crumb, 7, 10))
    == [:elsewhere, :counted, :repeat, :repeat, :too_late, :too_late]
}

test "the audit covers the affected cards' purchases in the window, and no others" {
  cards = [
    regular(),
    card([fraud(7), bought(:crumb, 8), bought(:crumb, 9)]),
    card([bought(:crumb, 8)]),
  ]
  expect audit(cards, suspect(:crumb, 7, 10))
    == Audit { purchases: 6, too_late: 3, repeats: 2, counted: 1 }
  expect cards_used_at(cards, suspect(:crumb, 7, 10)) == cards[..2]
}

test "under a terminal filter, a purchase on another terminal is no repeat, and isn't too late" {
  pumps = Suspect { ..suspect(:gull_fuel, 7, 10), terminal: :pump }
  at_the_till = Purchase { ..bought(:gull_fuel, 7), terminal: :counter }
  cards = [
    card([at_the_till, bought(:gull_fuel, 8), fraud(9)]),
    card([at_the_till, fraud(9)]),
    card([fraud(6), at_the_till]),
  ]
  expect audit(cards, pumps) == Audit { purchases: 1, too_late: 0, repeats: 0, counted: 1 }
  expect roles(cards[0], pumps) == [:elsewhere, :counted, :too_late]
  expect cards_used_at(cards, pumps) == cards[..1]
}
