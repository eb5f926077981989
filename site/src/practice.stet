// Eighteen cards, which are few enough to check by hand. The page's tests do just that.
import ./cards { Card, Purchase, Suspect }
import ./quarter { DateWindow, Week, minutes_a_day, minutes_a_week }
import ./town { Shop }

pub const sources: List<Suspect> = [
  Suspect {
    shop: Shop.gull_fuel.index(),
    window: DateWindow { first: 2, last: 3 },
    terminal: :pump,
  },
  Suspect { shop: Shop.boathouse.index(), window: DateWindow { first: 6, last: 7 } },
]

// Five in six of each group buy their groceries at the same store.
const groceries = visit(:colossal, 1, 5)

pub fn make_cards() -> List<Card> { affected_cards() + unaffected_cards() }

fn affected_cards() -> List<Card> {
  [
    Card("1001", [groceries, fuel(2, 0), visit(:suds, 2, 1), fuel(2, 4), fuel(3, 2), fraud(9, 1)]),
    Card("1002", [groceries, visit(:suds, 2, 3), fuel(3, 1), fraud(10, 0)]),
    Card("1003", [
      groceries,
      fuel(2, 2),
      visit(:suds, 2, 5),
      fraud(9, 4),
      visit(:gull_fuel, 11, 0),
    ]),
    Card("1004", [groceries, fuel(3, 5), fraud(11, 2), fraud(11, 3)]),
    Card("1005", [groceries, visit(:boathouse, 6, 4), fraud(9, 2), visit(:crumb, 10, 5)]),
    Card("1006", [visit(:boathouse, 7, 5), fraud(10, 1), visit(:crumb, 10, 3)]),
  ]
}

fn unaffected_cards() -> List<Card> {
  [
    Card("2001", [groceries, fuel(2, 3), visit(:suds, 2, 4)]),
    Card("2002", [groceries, Purchase { ..fuel(3, 3), terminal: :counter }]),
    Card("2003", [groceries, visit(:boathouse, 6, 1), visit(:boathouse, 6, 5)]),
    Card("2004", [groceries, visit(:crumb, 10, 2)]),
    Card("2005", [groceries, visit(:colossal, 1, 6)]),
    Card("2006", [groceries, fuel(8, 1)]),
    Card("2007", [groceries, visit(:quill, 4, 5)]),
    Card("2008", [groceries]),
    Card("2009", [groceries]),
    Card("2010", [groceries]),
    Card("2011", [visit(:otter, 5, 2)]),
    Card("2012", [visit(:hammer, 7, 5)]),
  ]
}

// A visit is at noon, and `day` counts from Monday.
fn visit(shop: Shop, week: Week, day: Int) -> Purchase {
  at = week * minutes_a_week + day * minutes_a_day + 12 * 60
  Purchase { shop: shop.index(), terminal: shop.trade.usual, at, cents: shop.trade.typical_cents }
}

fn fuel(week: Week, day: Int) -> Purchase { visit(:gull_fuel, week, day) }

fn fraud(week: Week, day: Int) -> Purchase {
  Purchase { ..visit(:voltage, week, day), cents: 49_900, is_fraud: true }
}
