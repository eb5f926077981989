import test_tabs { BrowserTab, css }
import ../tests/support/files { buy, file_of, misuse }
import ../tests/support/reading { accept, open_eighteen_cards, open_tab_with_file }

with test_tabs

fn colors(tab: BrowserTab) -> List<Int> {
  ["source-0", "source-1", "affected", "unexplained"].map(name => tab.count(css(".tile.{name}")))
}

test "the tiles show what's been set aside, and what the open suspect would explain" {
  tab = open_eighteen_cards()
  expect colors(tab) == [0, 0, 4, 2]
  tab.click("Suds Car Wash")
  expect colors(tab) == [0, 0, 3, 3]
  accept(tab)
  expect colors(tab) == [3, 0, 2, 1]
  accept(tab)
  expect colors(tab) == [3, 2, 1, 0]

  // Each finding has its tiles' color.
  expect tab.has_text(css(".finding.source-0"), "Suds Car Wash")
  expect tab.has_text(css(".finding.source-1"), "Boathouse Grill")
}

test "the sixth finding and its tile have the first one's color, and no other finding has it" {
  numbers = [1, 2, 3, 4, 5, 6]
  own_shops = numbers.flat_map(n => buy("M", n, n, "S{n}", "2025-03-04"))
  lines = own_shops + misuse("M", 1, 6) + ["U,2025-03-04,Cafe,East,Counter,10,No"]
  tab = open_tab_with_file("six.csv", file_of(lines))
  for _ in numbers { accept(tab) }
  expect tab.texts(css(".finding strong")) == numbers.flat_map(n => ["S{n}", "1 set aside"])

  by_color: List<List<Text>> = [["S1", "S6"], ["S2"], ["S3"], ["S4"], ["S5"]]
  for color, shops in by_color {
    expect tab.texts(css(".finding.source-{color} div:first-child strong")) == shops
    expect tab.count(css(".tile.source-{color}")) == shops.size
  }

  expect tab.count(css(`.tile.source-0:is([aria-label="Card M1"], [aria-label="Card M6"])`)) == 2
}

test "a card is on the day of its first fraud" {
  tab = open_eighteen_cards()
  expect tab.texts(css(".day small")) == ["Dec 7", "Dec 14", "Dec 21", "Dec 28"]
  expect tab.attribute(css(".day:nth-child(2) .tile"), "data-tip") == "Card 1001"
  expect tab.attribute(css(".day:nth-child(17) .tile"), "data-tip") == "Card 1004"
}
