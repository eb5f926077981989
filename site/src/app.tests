// The page as a whole.
import test_tabs { css, open_tab }
import ./cases
import ./tests/support/model
import ./tests/support/reading { accept, as_shown, open_eighteen_cards, open_tab_with_file, rows }
import ./tests/support/samples { bank }

with test_tabs

test "the list has the figures that were worked out by hand" {
  tab = open_eighteen_cards()
  expect tab.has_text(css(".story"), "6 cards were misused.")
  expect tab.has_text(css(".story"), "for 12 unaffected cards")
  expect rows(tab) == [
    "Gull Point Fuel | Oct 19 – Nov 1 | 66.7% | 16.7% | +50.0",
    "Suds Car Wash | Oct 19 – Oct 25 | 50.0% | 8.3% | +41.7",
    "Boathouse Grill | Nov 16 – Nov 29 | 33.3% | 8.3% | +25.0",
  ]
}

test "a full-size case reads as a plain model says, before and after an acceptance" {
  set_time_limit(120s)
  cards = cases.open(1).cards
  tab = open_tab("/")
  before = model.rows(cards, none, none)
  expect rows(tab) == before[..10].map(as_shown)

  accept(tab)
  tab.click("Riverside")
  tab.click("Counter")
  expect rows(tab)
    == model.rows(model.without(cards, before[0], none), :riverside, :counter).map(as_shown)
}

test "random clicking breaks nothing" {
  set_time_limit(120s)
  open_eighteen_cards().run_random_steps(50)
}

test "random clicking in her case breaks nothing" {
  set_time_limit(120s)
  open_tab_with_file("bank.csv", bank()).run_random_steps(30)
}
