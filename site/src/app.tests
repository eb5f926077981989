import test_tabs { css, open_tab, wait }
import ./tests/support/reading { merchants, open_eighteen_cards, rows }

with test_tabs

test "the list has the figures that were worked out by hand" {
  tab = open_eighteen_cards()
  expect tab.has_text(css(".story"), "6 cards were misused.")
  expect tab.has_text(css(".story"), "for 12 unaffected cards")
  expect rows(tab) == [
    "Gull Point Fuel | Oct 19 – Nov 1 | 66.7% | 16.7% | +50.0",
    "Suds Car Wash | Oct 19 – Oct 25 | 50.0% | 8.3% | +41.7",
    "Boathouse Grill | Nov 16 – Nov 29 | 33.3% | 8.3% | +25.0",
  ]
}

test "the filters narrow the list, and can be cleared" {
  tab = open_eighteen_cards()
  tab.click("Harbor")
  expect merchants(tab) == ["Gull Point Fuel", "Suds Car Wash"]
  tab.click("Fuel pump")
  expect rows(tab) == ["Gull Point Fuel | Oct 19 – Nov 1 | 66.7% | 8.3% | +58.3"]
  tab.click("Counter")
  expect merchants(tab).is_empty()
  tab.click("Clear the filters")
  expect merchants(tab).size == 3
}

test "a new filter shows the top of the list, and not the page that was open" {
  tab = open_tab("/")
  tab.click(css(`.leads [aria-label="Page 2"]`))
  expect tab.texts(css(".rank"))[0] == "11"
  tab.click("Counter")
  expect tab.texts(css(".rank"))[0] == "1"
}

test "another case opens with no filter, and Back returns" {
  tab = open_eighteen_cards()
  tab.click("Harbor")
  tab.type("Case", "In plain sight")
  expect merchants(tab)[0] == "Colossal Superstore"
  tab.back()
  expect merchants(tab).size == 3
}

test "another case opens on its top suspect, and not on the one that was picked" {
  tab = open_eighteen_cards()
  tab.click("Suds Car Wash")
  tab.type("Case", "In plain sight")
  expect tab.texts(css(".dossier h2")) == ["Colossal Superstore"]
}

test "a random case is still there after a reload" {
  tab = open_eighteen_cards()
  tab.click("Random case")
  dealt = rows(tab)
  expect dealt.size == 10 and tab.count(css(".masthead option")) == 6
  tab.reload()
  expect rows(tab) == dealt
}

test "an address with no such case opens the first" {
  tab = open_tab("/?case={each("0", "10000", "two", "")}")
  expect tab.value("Case") == "1"
}

test "a search keeps each merchant's rank, and an acceptance brings back the whole list" {
  tab = open_eighteen_cards()
  tab.type("Find a merchant", "suds")
  expect merchants(tab) == ["Suds Car Wash"] and tab.texts(css(".rank")) == ["2"]
  tab.click("Suds Car Wash")
  tab.click(css("#accept"))
  expect merchants(tab) == ["Boathouse Grill", "Gull Point Fuel"]
}

test "when a filter hides the merchant that she searched for, clearing it finds that merchant" {
  tab = open_eighteen_cards()
  tab.click("Harbor")
  tab.type("Find a merchant", "boat")
  expect merchants(tab).is_empty() and tab.is_visible("No merchant on this list has that name.")
  tab.click(css(".leads button", showing: "Clear"))
  expect merchants(tab) == ["Boathouse Grill"]
}

test "an empty list offers to clear the filters just when one is on, and that clears them all" {
  set_time_limit(120s)
  (region, terminal) = (each("All regions", "Harbor", "Online"), each("All types", "Counter"))
  search = each("", "boat", "colossal")
  tab = open_eighteen_cards()
  tab.click(region)
  tab.click(terminal)
  tab.type("Find a merchant", search)
  clear = css(".leads button", showing: "Clear")
  is_filtered = region != "All regions" or terminal != "All types"
  expect tab.is_visible(clear) == (is_filtered and merchants(tab).is_empty())
  if not tab.is_visible(clear) { return }
  tab.click(clear)
  expect tab.texts(css(`.filters [aria-pressed="true"]`)) == ["All regions", "All types"]
  expect tab.value("Find a merchant") == search
}

test "sorting by another column keeps each row's figures together" {
  tab = open_eighteen_cards()
  ranked = rows(tab)
  tab.click("Merchant")
  expect rows(tab) == [ranked[2], ranked[0], ranked[1]]
}

test "the help opens and closes" {
  tab = open_eighteen_cards()
  tab.click("How it works")
  expect tab.is_visible("Working a case") and tab.is_visible("Opening your own purchases")
  tab.click("Close")
  expect not tab.is_visible("Working a case")
}

test "the help gives both forms of a Time and the limit on size, and says to leave refunds out" {
  tab = open_eighteen_cards()
  tab.click("How it works")
  help = css(".help")
  expect tab.has_text(help, "a date like 2025-03-04, or a date and time like 2025-03-04 10:00")
  expect tab.has_text(help, "Leave refunds out") and tab.has_text(help, "up to 500 MB")
}

test "the help opens at its top, though it's taller than the window" {
  tab = open_eighteen_cards()
  tab.resize(390, 700)
  tab.click("How it works")
  wait(1s)
  expect tab.bounding_box(css(".help h2")).y > 0.0
}

test "nothing scrolls sideways, from a phone to a wide screen" {
  tab = open_tab("/?case=3")
  tab.click(css("#accept"))
  for width in [360, 720, 1060, 1500] {
    tab.resize(width, 800)
    expect not tab.overflows_horizontally(css("html"))
    expect tab.bounding_box(css(".leads table")).width
      <= tab.bounding_box(css(".leads > header")).width + 20.0
  }
}

test "on a phone, picking a suspect scrolls to its figures" {
  tab = open_tab("/")
  tab.resize(390, 800)
  tab.click("Suds Car Wash")
  wait(1s)
  expect 0.0 < tab.bounding_box(css(".sum")).y < 500.0
}
