// Draws cases with enough cards for every label, and compares the page's advice with a plain model.
import random
import test_tabs { BrowserTab, css }
import ../cards { Card, Purchase }
import ../purchase_file
import ../quarter { DateWindow }
import ../setting { Terminal }
import ../town { Region, Shop }
import ./support/helpers { bought, fraud }
import ./support/model { Row }
import ./support/reading { accept, as_shown, dossier, open_tab_with_file, rows }

with test_tabs

// These go in the same order by name as in the town, so they tie the same way in her file.
const shops: List<Shop> = [:gull_fuel, :summit_fuel, :weir_fuel]

// The others are the shop where the thieves spend, and the one that every card uses.
const merchant_count = 5

// A crowd is in one week at one terminal. It's a few misused cards alone, which gives a narrow gap
// with a good label, or else many of each group, which gives a wider gap with a poor one.
fn draw_cards(seed: Int) -> List<Card> {
  var rng = random.new(seed)
  var histories: List<List<Purchase>> = List.filled_by(160, i => {
    if i < 32 { [bought(:everything, 12), fraud(12)] } else { [bought(:everything, 12)] }
  })

  for shop in shops {
    for crowd in 0..3 {
      terminal: Terminal = if rng.chance(0.5) { :pump } else { :counter }
      visit = Purchase { ..bought(shop, rng.below(12)), terminal }
      is_busy = crowd == 0
      misused = if is_busy { rng.between(16, 23) } else { rng.between(0, 1 + seed % 8) }
      spared = if is_busy { 48 } else { 0 }
      for i in rng.sample(List.filled_by(32, i => i), misused) { histories[i].push(visit) }
      for i in rng.sample(List.filled_by(128, i => 32 + i), spared) { histories[i].push(visit) }
    }
  }

  List.filled_by(histories.size, i => Card("{i}", histories[i]))
}

fn ways(count: Int, chosen: Int) -> F64 {
  var total = 1.0
  for i in 0..chosen { total = total * F64(count - i) / F64(i + 1) }
  total
}

fn label(row: Row) -> Str {
  var as_bad = 0.0
  for moved in 0..=min(row.affected - row.hit, row.spared) {
    as_bad += ways(row.affected, row.hit + moved) * ways(row.unaffected, row.spared - moved)
  }

  all_ways = ways(row.affected + row.unaffected, row.hit + row.spared)
  by_luck = as_bad / all_ways * F64(46 * merchant_count)
  if by_luck < 0.005 { "Strong" } else if by_luck < 0.2 { "Possible" } else { "Chance" }
}

// Returns the window with the best label, then the widest gap, the fewest weeks and the earliest.
fn best_labeled(cards: [Card], shop: Shop, terminal: Terminal?) -> Row {
  var windows = List<Row>()
  for first in 0..13 {
    for last in first..min(first + 4, 13) {
      windows.push(model.row_at(cards, shop, first, last, terminal))
    }
  }

  windows.sorted_by(row => {
    (label(row) != "Strong", label(row) != "Possible", -row.gap(), row.last - row.first, row.first)
  })[0]
}

fn weeks(row: Row) -> Text {
  town.calendar.label(DateWindow { first: row.first, last: row.last })
}

// Returns the kinds of advice that were due, to show that the draws reach them all.
fn compare(tab: BrowserTab, cards: [Card], region: Region?, terminal: Terminal?) -> List<Text> {
  tab.click(region?.label else "All regions")
  tab.click(terminal?.label else "All types")
  listed = shops
    .filter(shop => region is none or region == shop.region)
    .map(shop => model.best_row(cards, shop, terminal))
    .filter(row => row.gap() > 0)
    .sorted_by(row => -row.gap())
  expect rows(tab) == listed.map(as_shown)
  expect tab.texts(css(".gap + .strength")) == listed.map(row => Text(label(row)))

  var due = List<Text>(), labels = List<Text>()
  for i, row in listed {
    best = best_labeled(cards, row.shop, terminal)
    labels.push(label(best))
    button = css(".leads tbody tr:nth-child({i + 1}) .stronger")
    if label(best) == label(row) {
      expect tab.count(button) == 0
      continue
    }

    expect tab.texts(button) == ["{weeks(best)} is {label(best)}"]
    tab.click(button)
    expect dossier(tab)[0] == row.shop.label and dossier(tab)[1].contains(weeks(best))
    due.push("{label(best)} behind {label(row)}")
  }

  is_hidden = not labels.has("Strong")
    and shops.any(shop => label(best_labeled(cards, shop, none)) == "Strong")
  expect tab.is_visible("Nothing here is Strong, but something is Strong outside the filter.")
    == is_hidden
  expect tab.count("Clear the filters")
    == Int(is_hidden or (listed.is_empty() and (region, terminal) != (none, none)))
  if is_hidden {
    due.push(if listed.is_empty() { "hidden by an empty list" } else { "hidden" })
  }

  is_only_luck = not is_hidden and not listed.is_empty() and labels.all(it => it == "Chance")
  expect tab.is_visible("Nothing in this list stands out from luck.") == is_only_luck
  if is_only_luck { due.push("only luck") }
  due
}

const filters: List<(Region?, Terminal?)> = [
  (:harbor, none), (none, :pump), (:riverside, :counter), (none, :atm), (none, none),
]

test "the page gives the model's labels and advice, under each filter and after an acceptance" {
  set_time_limit(5m)
  var due = Set<Text>()
  for seed in 0..16 {
    var cards = draw_cards(seed)
    tab = open_tab_with_file("drawn.csv", purchase_file.write(cards, town.town_setting))
    for round in 0..2 {
      for (region, terminal) in filters {
        for kind in compare(tab, cards, region, terminal) { due.add(kind) }
      }

      if round == 1 { break }
      tab.click(css(".merchant", text: shops[seed % 3].label))
      accept(tab)
      cards = model.without(cards, model.best_row(cards, shops[seed % 3], none), none)
    }

    tab.close()
  }

  expect due.keys().sorted() == [
    "Possible behind Chance",
    "Strong behind Chance",
    "Strong behind Possible",
    "hidden",
    "hidden by an empty list",
    "only luck",
  ]
}
