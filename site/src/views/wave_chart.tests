import test_tabs { BrowserTab, css }
import ../tests/support/reading { accept, open_eighteen_cards }

with test_tabs

fn colors(tab: BrowserTab) -> List<Int> {
  ["source-0", "source-1", "affected", "unexplained"].map(name => tab.count(css(".tile.{name}")))
}

test "the tiles show what's been set aside, and what the open suspect would explain" {
  tab = open_eighteen_cards()
  expect colors(tab) == [0, 0, 4, 2]
  tab.click("Suds Car Wash")
  expect colors(tab) == [0, 0, 3, 3]
  accept(tab)
  expect colors(tab) == [3, 0, 2, 1]
  accept(tab)
  expect colors(tab) == [3, 2, 1, 0]

  // Each finding has its tiles' color.
  expect tab.has_text(css(".finding.source-0"), "Suds Car Wash")
  expect tab.has_text(css(".finding.source-1"), "Boathouse Grill")
}

test "a card is on the day of its first fraud" {
  tab = open_eighteen_cards()
  expect tab.texts(css(".day small")) == ["Dec 7", "Dec 14", "Dec 21", "Dec 28"]
  expect tab.attribute(css(".day:nth-child(2) .tile"), "data-tip") == "Card 1001"
  expect tab.attribute(css(".day:nth-child(17) .tile"), "data-tip") == "Card 1004"
}
