import ./tests/support/helpers { bought, fraud, suspect }

test "a day's stack has the cards that were set aside, then the suspected, and then the rest" {
  cards = [
    Card("1", [fraud(12)]),
    Card("2", [bought(:quill, 5), fraud(12)]),
    Card("3", [bought(:quill, 5), bought(:crumb, 2), fraud(12)]),
    Card("4", [bought(:quill, 5)]),
  ]
  days = by_day(cards, [suspect(:crumb, 2, 2)], suspect(:quill, 5, 5))
  expect days.map(day => day.tiles.size) == [3, 0, 0, 0, 0, 0, 0]
  expect days[0].tiles.map(tile => (tile.number, tile.standing))
    == [("3", :set_aside(0)), ("2", :suspected), ("1", :unexplained)]
}

test "every affected card has one tile" (histories: List<List<cards.Purchase>>) {
  all_cards = histories.map(purchases => Card("0", purchases))
  expect by_day(all_cards, [], none).sum(day => day.tiles.size)
    == histories.count(purchases => purchases.any(purchase => purchase.is_fraud))
}
