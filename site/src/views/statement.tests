import test_tabs { css }
import ../tests/support/reading { accept, open_eighteen_cards, open_statement, statement_rows }

with test_tabs

test "a card's statement marks the one purchase that counts" {
  tab = open_eighteen_cards()
  tab.click(css(`.evidence [aria-label="Card 1001"]`))
  expect tab.texts(css(".standing")) == ["First misused on Dec 8, 12:00. Still unexplained."]
  expect statement_rows(tab) == [
    "Colossal Superstore|Oct 17, 12:00|Counter|$42.00|",
    "Gull Point Fuel|Oct 19, 12:00|Fuel pump|$45.00|Counts",
    "Suds Car Wash|Oct 20, 12:00|Kiosk|$11.00|",
    "Gull Point Fuel|Oct 23, 12:00|Fuel pump|$45.00|Repeat",
    "Gull Point Fuel|Oct 28, 12:00|Fuel pump|$45.00|Repeat",
    "Voltage Electronics|Dec 8, 12:00|Web|$499.00|Fraud",
  ]
  tab.press("escape")
  expect tab.count(css(".statement")) == 0
}

test "a card that's been set aside is read against its finding" {
  tab = open_eighteen_cards()
  accept(tab)
  open_statement(tab, "1003")
  expect tab.has_text(css(".standing"), "Explained by Gull Point Fuel, Oct 19 – Nov 1.")
  expect tab.texts(css(".note")) == ["Counts", "Fraud", "Too late to count"]
}

test "a card is read against its own finding, when that isn't the first" {
  tab = open_eighteen_cards()
  accept(tab)
  accept(tab)
  open_statement(tab, "1005")
  expect tab.has_text(css(".standing"), "Explained by Boathouse Grill, Nov 16 – Nov 29.")
  expect tab.texts(css(".note")) == ["Counts", "Fraud", "Too late to count"]
}

test "going back to another case closes the statement for good" {
  tab = open_eighteen_cards()
  tab.type("Case", "The rumor")
  tab.back()
  open_statement(tab, "1003")
  expect tab.count(css(".statement")) == 1
  tab.forward()
  tab.back()
  expect tab.count(css(".statement")) == 0
}
