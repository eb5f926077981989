// Accepting a suspect or reopening a finding, and what's compared afterward.
import test_tabs { css, wait }
import ./support/files { buy, file_of }
import ./support/reading {
  accept, dossier, download_rows, figures, findings_shown, gull_point, merchants,
  open_eighteen_cards, open_tab_with_file, open_with_suds_and_gull_point, rows,
}
import ./support/samples { one_rows, towns_rows }
import ./support/saved { save_unheard, saved_gull_point, saved_pumps }

with test_tabs

test "accepting a suspect drops its neighbor, and reveals the second source" {
  tab = open_eighteen_cards()
  tab.click("Accept and set aside 4 cards")
  expect findings_shown(tab) == gull_point
  expect tab.is_visible("2 are still unexplained.")
  expect rows(tab) == ["Boathouse Grill | Nov 16 – Nov 29 | 100.0% | 10.0% | +90.0"]
  expect tab.texts(css(".move")) == ["▲2"]

  wait(1s)
  accept(tab)
  expect tab.is_visible("Every misused card has been explained.")
  expect dossier(tab).is_empty()
}

test "what's accepted is the window and the terminal that were showing" {
  tab = open_eighteen_cards()
  tab.click("Fuel pump")
  tab.click(css(`input[aria-label="Oct 19 – Oct 25"]`))
  accept(tab)
  tab.click("All types")
  expect findings_shown(tab)
    == ["Gull Point Fuel", "Oct 19 – Oct 25 · Fuel pump only", "2 set aside", "1 more at risk"]
  expect rows(tab)[0] == "Gull Point Fuel | Oct 26 – Nov 1 | 50.0% | 9.1% | +40.9"
}

test "a window with no gap can't be accepted" {
  tab = open_eighteen_cards()
  tab.click(css(`input[aria-label="Oct 5 – Oct 11"]`))
  expect tab.is_disabled(css("#accept"))
}

test "a double click accepts or reopens just one suspect" {
  tab = open_eighteen_cards()
  tab.double_click(css("#accept"))
  expect findings_shown(tab) == gull_point
  wait(1s)
  accept(tab)
  tab.double_click(css(".finding:first-child button.small"))
  expect tab.count(css(".finding")) == 1
}

test "a slow double click is still one acceptance" {
  tab = open_eighteen_cards()
  tab.click(css("#accept"))
  wait(300ms)
  tab.click(css("#accept"))
  expect findings_shown(tab) == gull_point
}

test "cards that were set aside are gone from the dossier, its evidence and the plot" {
  tab = open_eighteen_cards()
  tab.click("Suds Car Wash")
  accept(tab)
  tab.click("Gull Point Fuel")
  expect dossier(tab)[1..4] == ["Fuel · Harbor · Oct 26 – Nov 1", "33.3%", "1 of 3 affected"]
  expect tab.texts(css(".audit strong")) == ["1 card"]
  expect tab.texts(css(".evidence tbody td:first-child")) == ["•• 1004"]
  expect tab.is_visible("Gull Point Fuel: 33.3% of affected, 9.1% of unaffected")
}

test "the page says why the unaffected total fell, and counts a card that two findings took once" {
  notes = css(".set-aside, .totals")
  tab = open_eighteen_cards()
  expect tab.count(notes) == 0
  accept(tab)
  expect figures(tab) == ["2 of 2 affected", "1 of 10 unaffected", "+90.0", "Chance"]
  said: List<Text> = [
    "2 cards at risk are set aside too, which leaves 10 of the 12 unaffected cards to compare.",
    "These totals leave out your findings’ cards, both misused and at risk.",
  ]
  expect tab.texts(notes) == said
  tab.click("Undo")
  expect tab.count(notes) == 0 and open_with_suds_and_gull_point().texts(notes) == said
}

test "one misused card and one card at risk are each spoken of in the singular" {
  tab = open_tab_with_file("one.csv", file_of(one_rows))
  expect tab.texts(css(".story h2")) == ["1 card was misused. Where did it leak?"]
  expect rows(tab) == ["Deli | Mar 3 – Mar 9 | 100.0% | 50.0% | +50.0"]
  expect tab.texts(css(".leads .strength")) == ["Chance"]

  accept(tab)
  expect tab.texts(css(".set-aside, .leads .empty")) == [
    "1 card at risk is set aside too, which leaves 1 of the 2 unaffected cards to compare.",
    "Every misused card has been explained.",
  ]
}

test "accepting one town's leak doesn't make the other town's shop a suspect" {
  tab = open_tab_with_file("towns.csv", file_of(towns_rows()))
  first_list = rows(tab)
  expect first_list == ["East Mart | Feb 3 – Feb 9 | 81.3% | 47.3% | +34.0"]
  expect figures(tab) == ["130 of 160 affected", "870 of 1,840 unaffected", "+34.0", "Strong"]

  accept(tab)
  expect findings_shown(tab) == ["East Mart", "Feb 3 – Feb 9", "130 set aside", "870 more at risk"]
  expect tab.is_visible("30 are still unexplained.")
  expect rows(tab) == []

  tab.click("Undo")
  expect rows(tab) == first_list
}

test "a real second source still rises, and a card stays out while any finding has it" {
  cafe = buy("W", 10, 79, "Cafe", "2025-02-18") + buy("E", 200, 239, "Cafe", "2025-02-18")
  tab = open_tab_with_file("towns.csv", file_of(towns_rows() + cafe))
  expect rows(tab)[1] == "Cafe | Feb 17 – Feb 23 | 12.5% | 4.9% | +7.6"
  tab.click(css(".merchant", text: "Cafe"))
  expect figures(tab) == ["20 of 160 affected", "90 of 1,840 unaffected", "+7.6", "Possible"]

  tab.click(css(".merchant", text: "East Mart"))
  accept(tab)
  expect rows(tab) == ["Cafe | Feb 17 – Feb 23 | 66.7% | 5.2% | +61.5"]
  expect figures(tab) == ["20 of 30 affected", "50 of 970 unaffected", "+61.5", "Strong"]

  accept(tab)
  expect findings_shown(tab)[4..] == ["Cafe", "Feb 17 – Feb 23", "20 set aside", "90 more at risk"]
  sheet = download_rows(tab)
  at_risk = sheet.filter(row => row[1] == "At risk")
  expect (sheet.count(row => row[1] == "Misused"), at_risk.size) == (160, 920)
  expect at_risk.count(row => row[6] == "Cafe, Feb 17 – Feb 23") == 40

  tab.click("Reopen East Mart, Feb 3 – Feb 9")
  expect merchants(tab) == ["East Mart"]
  expect figures(tab) == ["130 of 140 affected", "830 of 1,750 unaffected", "+45.4", "Strong"]
}

test "reopening an earlier finding hands its cards to a later one that explains them" {
  tab = open_eighteen_cards()
  tab.click("Suds Car Wash")
  accept(tab)
  tab.click("Gull Point Fuel")
  tab.click(css(`input[aria-label="Oct 19 – Nov 1"]`))
  accept(tab)
  expect findings_shown(tab)[6] == "1 set aside"
  tab.click("Reopen Suds Car Wash, Oct 19 – Oct 25")
  expect findings_shown(tab) == gull_point
}

test "Reopen keeps a finding that differs only in its terminal" {
  tab = open_eighteen_cards()
  save_unheard(tab, [saved_pumps, saved_gull_point])
  tab.reload()
  tab.click("Reopen Gull Point Fuel, Oct 19 – Nov 1 · Fuel pump only")
  expect findings_shown(tab) == gull_point
}
