import csv
import ./chance
import ./ranking { Filter, rank }
import ./words

test "a case is the same each time, and differs from the next" {
  expect open(77) == open(77)
  expect open(77).cards != open(78).cards
}

test "made-up cards are plausible" {
  cards = open(each(1, 2, 3, 4, 500, 9999)).cards
  expect Set.of(cards.map(card => card.number)).size == cards.size
  expect 40 <= cards.count(card => card.is_affected()) <= 400
  for card in cards {
    expect card.purchases.is_sorted_by(purchase => purchase.at)
    expect card.purchases.all(
      purchase => Shop.all[purchase.shop].has(purchase.terminal) and purchase.cents > 0
    )
  }
}

test "the first case's larger leak tops the list, and its neighbors hide the smaller one" {
  shops =
    rank(open(1).cards, town.merchants, Filter {}).map(lead => Shop.all[lead.best.suspect.shop])
  expect shops[0] == :gull_fuel and shops[1].street == 1 and shops[2].street == 1
}

test "the eighteen cards rank as they do by hand" {
  rows = rank(open(5).cards, town.merchants, Filter {}).map(lead => {
    "{Shop.all[lead.best.suspect.shop].name} {town.calendar.label(lead.best.suspect.window)} {lead.best.tally.points().to_fixed(1)}"
  })

  expect rows == [
    "gull_fuel Oct 19 – Nov 1 50.0",   // 4 of 6, against 2 of 12
    "suds Oct 19 – Oct 25 41.7",       // 3 of 6, against 1 of 12
    "boathouse Nov 16 – Nov 29 25.0",  // 2 of 6, against 1 of 12
  ]
}

// Returns each listed merchant's weeks, counts and label, in order of name.
fn standings(case: Case, terminal: Terminal?) -> List<Text> {
  merchants = case.setting.merchants
  rank(case.cards, merchants, Filter { terminal })
    .map(lead => {
      (suspect, tally) = (lead.best.suspect, lead.best.tally)
      counts = "{words.fraction(tally.affected)}, {words.fraction(tally.unaffected)}"
      "{words.name(suspect, case.setting)}: {counts}, {chance.strength(tally, merchants.size).label}"
    })
    .sorted()
}

test "a case's purchases go by card and time, and as a file give each merchant the same standing" {
  set_time_limit(120s)
  case = open(each(1, 2))
  sample = purchase_file.write(case.cards, case.setting)
  expect csv.rows(sample, ',')[1..].is_sorted_by(cells => (cells[0][..], cells[1][..]))
  reopened = open_file("sample.csv", sample)
  expect purchase_file.write(reopened.cards, reopened.setting).lines().sorted()
    == sample.lines().sorted()
  for terminal in [none, some(Terminal.kiosk)] {
    expect standings(reopened, terminal) == standings(case, terminal)
  }
}
