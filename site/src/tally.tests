import ./tests/support/helpers { bought, card, fraud, suspect }

test "a card counts once, however often it shopped there" {
  regular = card([bought(:crumb, 2), bought(:crumb, 2), bought(:crumb, 3), fraud(9)])
  cards = [
    regular,
    card([fraud(9)]),
    card([bought(:crumb, 3), bought(:crumb, 3)]),
    card([]),
    card([]),
  ]
  counted = tally(cards, suspect(:crumb, 2, 3))
  expect counted.affected == Share { visitors: 1, cards: 2 }
  expect counted.unaffected == Share { visitors: 1, cards: 3 }
  expect counted.points().to_fixed(1) == "16.7"
}

test "equal shares have no gap, though the groups differ in size" {
  equal = Tally {
    affected: Share { visitors: 9, cards: 10 },
    unaffected: Share { visitors: 900, cards: 1000 },
  }

  expect equal.gap() == 0 and equal.points() == 0.0
}

test "with an empty group there's nothing to compare" {
  lonely = tally([card([bought(:crumb, 2), fraud(9)])], suspect(:crumb, 2, 2))
  expect lonely.points() == 0.0 and lonely.unaffected.percent() == 0.0
}

test "the points that are shown are the difference of the percentages that are shown" (it: Tally) {
  if it.affected.cards == 0 or it.unaffected.cards == 0 { return }
  expect it.points().is_near(it.affected.percent() - it.unaffected.percent(), 1e-9)
}
