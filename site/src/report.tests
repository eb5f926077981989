import random
import ./cases
import ./tests/support/helpers { bought, fraud, suspect }
import ./tests/support/model
import ./quarter
import ./town { Shop }

fn cells(cards: [Card], accepted: [Suspect]) -> List<List<Text>> {
  csv.rows(as_csv(cards, accepted, town.town_setting), ',')[1..]
}

test "a row names each later finding that the card counts for, as the page does" {
  pumps = Suspect { ..suspect(:gull_fuel, 2, 3), terminal: :pump }
  counter = Suspect { ..pumps, terminal: :counter }
  visits = [bought(:crumb, 1), bought(:gull_fuel, 2), bought(:otter, 4), bought(:quill, 10)]
  accepted = [counter, suspect(:otter, 4, 4), suspect(:quill, 10, 10), pumps, suspect(:crumb, 1, 1)]
  others = "Gull Point Fuel, Oct 19 – Nov 1 · Fuel pump only; Crumb Bakery, Oct 12 – Oct 18"

  // The misused card went to the bookshop only after its fraud.
  expect cells([Card("1", visits), Card("2", visits + [fraud(9)]), Card("3", [])], accepted) == [
    ["2", "Misused", "Otter Café", "2026-11-02", "2026-11-08", "Any", others],
    [
      "1",
      "At risk",
      "Otter Café",
      "2026-11-02",
      "2026-11-08",
      "Any",
      "Quill & Page Books, Dec 14 – Dec 20; {others}",
    ],
  ]
}

test "a dozen findings drawn at random give the rows that a plain model does" {
  set_time_limit(120s)
  number = each(1, 2, 3, 4, 100, 9994)
  var rng = random.new(number), accepted = List<Suspect>()
  for _ in 0..12 {
    shop = Shop.all[rng.below(Shop.all.size)]
    window = quarter.windows[rng.below(quarter.windows.size)]
    terminal = if rng.chance(0.3) { some(shop.trade.usual) } else { none }
    accepted.push(Suspect { shop: shop.index(), window, terminal })
  }

  cards = cases.open(number).cards
  expected = model.download(cards, accepted)
  expect expected.any(row => row[6].has(';')) and expected.any(row => row[2] == "")
  expect cells(cards, accepted) == expected
}
