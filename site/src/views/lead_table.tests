import test_tabs { css, open_tab }
import ../quarter
import ../tests/support/reading { accept, merchants, open_eighteen_cards }
import ../town

with test_tabs

const mondays = List.filled_by(quarter.week_count, week => town.calendar.week_label(week))

test "a row's bars and week strip are drawn from its own figures" {
  tab = open_eighteen_cards()
  suds = ".leads tbody tr:nth-child(2)"
  expect tab.attribute(css("{suds} .affected .track i"), "style") == "width: 50%;"
  expect tab.count(css("{suds} .strip i")) == 13 and tab.count(css("{suds} .inside")) == 1
  expect tab.attribute(css("{suds} .strip .inside:nth-child(3)"), "style") == "--heat: 1;"
  expect tab.attribute(css("{suds} .strip i:nth-child(4)"), "style") == "--heat: 0;"
}

test "rows say how far the latest finding moved them" {
  tab = open_eighteen_cards()
  expect tab.count(css(".move")) == 0
  tab.click("Suds Car Wash")
  accept(tab)
  expect merchants(tab) == ["Boathouse Grill", "Gull Point Fuel"]
  expect tab.texts(css(".move")) == ["▲2", "▼1"]

  // The four cards that are left all went to the giant, which puts it on the list.
  tab.click("Reopen Suds Car Wash, Oct 19 – Oct 25")
  tab.click("Boathouse Grill")
  accept(tab)
  expect merchants(tab) == ["Gull Point Fuel", "Suds Car Wash", "Colossal Superstore"]
  expect tab.texts(css(".move")) == ["new"]
}

test "the list and the dossier say how strong a lead is" {
  tab = open_tab("/")
  expect tab.texts(css(".leads .strength"))[3..7] == ["Strong", "Chance", "Chance", "Possible"]
  tab.click("Dockside Market")
  expect tab.texts(css(".advice .strength")) == ["Chance"]
  expect tab.has_text(css(".advice"), "luck alone could make a gap like this")
}

test "the rumor's giant is only chance, and a kiosk's leak sharpens under its filter" {
  tab = open_tab("/?case=4")
  tab.type("Find a merchant", "Colossal")
  expect tab.texts(css(".leads .strength")) == ["Chance"]

  tab.type("Case", "In plain sight")
  blurred = tab.texts(css(".leads .gap"))[0].to_float() else panic("a gap is a number")
  tab.click("Kiosk")
  sharp = tab.texts(css(".leads .gap"))[0].to_float() else panic("a gap is a number")
  expect merchants(tab)[0] == "Colossal Superstore" and sharp > blurred + 10.0
}

test "one Possible lead, even below a Chance one, keeps the list from being called luck" {
  quiet = "Nothing in this list stands out from luck."
  tab = open_tab("/?case=107")
  tab.click("Counter")
  accept(tab)
  tab.click("All types")
  expect tab.texts(css(".leads .strength"))[..3] == ["Chance", "Possible", "Chance"]
  expect not tab.is_visible(quiet)
  tab.click("Online")
  expect tab.is_visible(quiet)
}

test "the list sorts by date, by the affected share and by gap" {
  tab = open_tab("/")
  tab.click("Riverside")
  tab.click("Weeks")
  starts = tab.texts(css(".leads .weeks")).map(weeks => {
    mondays.find_where(monday => weeks.starts_with("{monday} –"))
      else panic("it starts on a Monday")
  })

  expect starts.size == 9 and starts == starts.sorted()

  for (column, figure) in [("Cards used there", ".affected .figure"), ("Gap", ".gap")] {
    tab.click(column)
    figures = tab.texts(css(".leads " + figure))
      .map(text => { text.replace("%", "").to_float() else panic("it's a number") })
    expect figures.size == 9 and figures.is_sorted_by(it => it)
  }
}
