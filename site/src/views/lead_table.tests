import test_tabs { css, open_tab }
import ../quarter
import ../tests/support/reading { accept, merchants, open_eighteen_cards, rows }
import ../town

with test_tabs

const mondays = List.filled_by(quarter.week_count, week => town.calendar.week_label(week))

test "a row's bars and week strip are drawn from its own figures" {
  tab = open_eighteen_cards()
  suds = ".leads tbody tr:nth-child(2)"
  expect tab.attribute(css("{suds} .affected .track i"), "style") == "width: 50%;"
  expect tab.count(css("{suds} .strip i")) == 13 and tab.count(css("{suds} .inside")) == 1
  expect tab.attribute(css("{suds} .strip .inside:nth-child(3)"), "style") == "--heat: 1;"
  expect tab.attribute(css("{suds} .strip i:nth-child(4)"), "style") == "--heat: 0;"
}

test "rows say how far the latest finding moved them" {
  tab = open_eighteen_cards()
  expect tab.count(css(".move")) == 0
  tab.click("Suds Car Wash")
  accept(tab)
  expect merchants(tab) == ["Boathouse Grill", "Gull Point Fuel"]
  expect tab.texts(css(".move")) == ["▲2", "▼1"]

  // The four cards that are left all went to the giant, which puts it on the list.
  tab.click("Reopen Suds Car Wash, Oct 19 – Oct 25")
  tab.click("Boathouse Grill")
  accept(tab)
  expect merchants(tab) == ["Gull Point Fuel", "Suds Car Wash", "Colossal Superstore"]
  expect tab.texts(css(".move")) == ["new"]
}

test "the list and the dossier say how strong a lead is" {
  tab = open_tab("/")
  expect tab.texts(css(".leads .strength"))[3..7] == ["Strong", "Chance", "Chance", "Possible"]
  tab.click("Dockside Market")
  expect tab.texts(css(".advice .strength")) == ["Chance"]
  expect tab.has_text(css(".advice"), "luck alone could make a gap like this")
}

test "the rumor's giant is only chance, and a kiosk's leak sharpens under its filter" {
  tab = open_tab("/?case=4")
  tab.type("Find a merchant", "Colossal")
  expect tab.texts(css(".leads .strength")) == ["Chance"]

  tab.type("Case", "In plain sight")
  blurred = tab.texts(css(".leads .gap"))[0].to_float() else panic("a gap is a number")
  tab.click("Kiosk")
  sharp = tab.texts(css(".leads .gap"))[0].to_float() else panic("a gap is a number")
  expect merchants(tab)[0] == "Colossal Superstore" and sharp > blurred + 10.0
}

test "sorting by another column keeps each row's figures together" {
  tab = open_eighteen_cards()
  ranked = rows(tab)
  tab.click("Merchant")
  expect rows(tab) == [ranked[2], ranked[0], ranked[1]]
}

test "the list sorts by date, by the affected share and by gap" {
  tab = open_tab("/")
  tab.click("Riverside")
  tab.click("Weeks")
  starts = tab.texts(css(".leads .weeks")).map(weeks => {
    mondays.find_where(monday => weeks.starts_with("{monday} –"))
      else panic("it starts on a Monday")
  })

  expect starts.size == 9 and starts == starts.sorted()

  for (column, figure) in [("Cards used there", ".affected .figure"), ("Gap", ".gap")] {
    tab.click(column)
    figures = tab.texts(css(".leads " + figure))
      .map(text => { text.replace("%", "").to_float() else panic("it's a number") })
    expect figures.size == 9 and figures.is_sorted_by(it => it)
  }
}

test "the filters narrow the list, and can be cleared" {
  tab = open_eighteen_cards()
  tab.click("Harbor")
  expect merchants(tab) == ["Gull Point Fuel", "Suds Car Wash"]
  tab.click("Fuel pump")
  expect rows(tab) == ["Gull Point Fuel | Oct 19 – Nov 1 | 66.7% | 8.3% | +58.3"]
  tab.click("Counter")
  expect merchants(tab).is_empty()
  tab.click("Clear the filters")
  expect merchants(tab).size == 3
}

test "a new filter shows the top of the list, and not the page that was open" {
  tab = open_tab("/")
  tab.click(css(`.leads [aria-label="Page 2"]`))
  expect tab.texts(css(".rank"))[0] == "11"
  tab.click("Counter")
  expect tab.texts(css(".rank"))[0] == "1"
}

test "a search keeps each merchant's rank, and an acceptance brings back the whole list" {
  tab = open_eighteen_cards()
  tab.type("Find a merchant", "suds")
  expect merchants(tab) == ["Suds Car Wash"] and tab.texts(css(".rank")) == ["2"]
  tab.click("Suds Car Wash")
  tab.click(css("#accept"))
  expect merchants(tab) == ["Boathouse Grill", "Gull Point Fuel"]
}

test "when a filter hides the merchant that she searched for, clearing it finds that merchant" {
  tab = open_eighteen_cards()
  tab.click("Harbor")
  tab.type("Find a merchant", "boat")
  expect merchants(tab).is_empty() and tab.is_visible("No merchant on this list has that name.")
  tab.click(css(".leads button", showing: "Clear"))
  expect merchants(tab) == ["Boathouse Grill"]
}

test "an empty list offers to clear the filters just when one is on, and that clears them all" {
  set_time_limit(120s)
  (region, terminal) = (each("All regions", "Harbor", "Online"), each("All types", "Counter"))
  search = each("", "boat", "colossal")
  tab = open_eighteen_cards()
  tab.click(region)
  tab.click(terminal)
  tab.type("Find a merchant", search)
  clear = css(".leads button", showing: "Clear")
  is_filtered = region != "All regions" or terminal != "All types"
  expect tab.is_visible(clear) == (is_filtered and merchants(tab).is_empty())
  if not tab.is_visible(clear) { return }
  tab.click(clear)
  expect tab.texts(css(`.filters [aria-pressed="true"]`)) == ["All regions", "All types"]
  expect tab.value("Find a merchant") == search
}
