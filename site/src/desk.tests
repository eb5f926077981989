import test_tabs { css, open_tab }
import ./cases
import ./tests/support/model
import ./tests/support/reading { accept, as_shown, merchants, open_eighteen_cards, rows }

with test_tabs

test "a random case with findings stays on the menu" {
  tab = open_tab("/?case=100")
  accept(tab)
  tab.type("Case", "Eighteen cards")
  tab.type("Case", "Random case 100")
  expect tab.count(css(".finding")) == 1

  // It leaves the menu with its last finding.
  tab.click(css(".finding button.small"))
  tab.type("Case", "Eighteen cards")
  expect tab.count(css(".masthead option")) == 5
}

test "the first case runs out of strong leads after its two sources" {
  tab = open_tab("/")
  quiet = "Nothing in this list stands out from luck."
  expect merchants(tab).find("Boathouse Grill") == 3
  accept(tab)
  expect merchants(tab)[0] == "Boathouse Grill" and not tab.is_visible(quiet)
  accept(tab)
  expect tab.is_visible(quiet)
}

test "a full-size case reads as a plain model says, before and after an acceptance" {
  set_time_limit(120s)
  cards = cases.open(1).cards
  tab = open_tab("/")
  before = model.rows(cards, none, none)
  expect rows(tab) == before[..10].map(as_shown)

  accept(tab)
  tab.click("Riverside")
  tab.click("Counter")
  expect rows(tab)
    == model.rows(model.without(cards, before[0], none), :riverside, :counter).map(as_shown)
}

test "random clicking breaks nothing" {
  set_time_limit(120s)
  open_eighteen_cards().run_random_steps(50)
}
