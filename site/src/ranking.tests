import ./cards { Purchase }
import ./tests/support/helpers { bought, card, fraud, suspect }
import ./tests/support/model
import ./town { Region, Shop }

fn suspects(cards: [Card], filter: Filter = Filter {}) -> List<Suspect> {
  rank(cards, town.merchants, filter).map(lead => lead.best.suspect)
}

test "a small shop that affected cards share is listed, and a giant that everyone uses isn't" {
  cards = [
    card([bought(:colossal, 1), bought(:quill, 4), bought(:crumb, 8), fraud(9)]),
    card([bought(:colossal, 1), bought(:quill, 6), fraud(9)]),
    card([bought(:colossal, 1), bought(:colossal, 1)]),
    card([bought(:colossal, 1)]),
    card([bought(:colossal, 1)]),
  ]
  expect suspects(cards) == [suspect(:quill, 4, 6), suspect(:crumb, 8, 8)]
}

test "where the thieves spent isn't a lead" {
  expect suspects([card([fraud(9), fraud(10)]), card([fraud(9)]), card([])]).is_empty()
}

test "of windows that tie, the shortest wins, and then the earliest" {
  cards = [card([bought(:quill, 4), bought(:quill, 6), fraud(9)]), card([])]
  expect suspects(cards) == [suspect(:quill, 4, 4)]
}

test "shops that tie keep the town's order, whichever was visited first" {
  cards = [card([bought(:quill, 2), bought(:crumb, 3), bought(:suds, 4), fraud(9)]), card([])]
  expect suspects(cards) == [suspect(:suds, 4, 4), suspect(:quill, 2, 2), suspect(:crumb, 3, 3)]
}

test "a region narrows the shops, and a terminal narrows the purchases" {
  cards = [card([bought(:gull_fuel, 4), bought(:crumb, 5), fraud(9)]), card([])]
  expect suspects(cards, filter: Filter { region: "Old Town" }) == [suspect(:crumb, 5, 5)]
  expect suspects(cards, filter: Filter { terminal: :counter })
    == [Suspect { ..suspect(:crumb, 5, 5), terminal: :counter }]
  expect suspects(cards, filter: Filter { region: "Old Town", terminal: :pump }).is_empty()
}

expect suspects([]).is_empty()

// With just three terminals and two moments in a week, purchases often tie with each other and a
// fraud.
type Place = forecourt | till | bakery
data Visit { place: Place, week: quarter.Week, is_late_on_sunday: Bool, is_fraud: Bool }

fn purchase_for(visit: Visit) -> Purchase {
  (shop, terminal): (Shop, Terminal) = match visit.place {
    :forecourt => (:gull_fuel, :pump)
    :till => (:gull_fuel, :counter)
    :bakery => (:crumb, :counter)
  }

  at = visit.week * 10_080 + if visit.is_late_on_sunday { 10_079 } else { 0 }
  Purchase { shop: shop.index(), terminal, at, cents: 1, is_fraud: visit.is_fraud }
}

test "the ranking agrees with a plain model" (
  histories: List<List<Visit>>,
  region: Region?,
  terminal: Terminal?,
) {
  filter = Filter { region: region.map(it => Text(it.label)), terminal }
  cards = histories.map(visits => card(visits.map(purchase_for)))
  ranked = rank(cards, town.merchants, filter).map(lead => {
    (it, counted) = (lead.best.suspect, lead.best.tally)
    model.Row {
      shop: Shop.all[it.shop],
      first: it.window.first,
      last: it.window.last,
      hit: counted.affected.visitors,
      affected: counted.affected.cards,
      spared: counted.unaffected.visitors,
      unaffected: counted.unaffected.cards,
    }
  })

  expect ranked == model.rows(cards, region, terminal)
}
