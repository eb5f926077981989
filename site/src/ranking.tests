import ./helpers { bought, card, fraud, suspect }

fn suspects(cards: [Card], filter: Filter = Filter {}) -> List<Suspect> {
  rank(cards, filter).map(lead => lead.best.suspect)
}

test "a small shop that affected cards share is listed, and a giant that everyone uses isn't" {
  cards = [
    card([bought(:colossal, 1), bought(:quill, 4), bought(:crumb, 8), fraud(9)]),
    card([bought(:colossal, 1), bought(:quill, 6), fraud(9)]),
    card([bought(:colossal, 1), bought(:colossal, 1)]),
    card([bought(:colossal, 1)]),
    card([bought(:colossal, 1)]),
  ]
  expect suspects(cards) == [suspect(:quill, 4, 6), suspect(:crumb, 8, 8)]
}

test "where the thieves spent isn't a lead" {
  expect suspects([card([fraud(9), fraud(10)]), card([fraud(9)]), card([])]).is_empty()
}

test "of windows that tie, the shortest wins, and then the earliest" {
  cards = [card([bought(:quill, 4), bought(:quill, 6), fraud(9)]), card([])]
  expect suspects(cards) == [suspect(:quill, 4, 4)]
}

test "a region narrows the shops, and a terminal narrows the purchases" {
  cards = [card([bought(:gull_fuel, 4), bought(:crumb, 5), fraud(9)]), card([])]
  expect suspects(cards, filter: Filter { region: :old_town }) == [suspect(:crumb, 5, 5)]
  expect suspects(cards, filter: Filter { terminal: :counter })
    == [Suspect { ..suspect(:crumb, 5, 5), terminal: :counter }]
  expect suspects(cards, filter: Filter { region: :old_town, terminal: :pump }).is_empty()
}

expect suspects([]).is_empty()
