// Follows README.md's two examples, so that its figures stay true.
import test_tabs { css, open_tab }
import ../setting { Terminal }
import ./support/files { file_of }
import ./support/reading {
  accept, download_rows, figures, findings_shown, merchants, open_tab_with_file, rows,
}

with test_tabs

test "the first case can be worked as README.md says" {
  set_time_limit(120s)
  tab = open_tab("/")
  expect rows(tab)[..4] == [
    "Gull Point Fuel | Oct 19 – Nov 8 | 71.8% | 8.6% | +63.2",
    "Early Tide Coffee | Oct 19 – Nov 8 | 49.1% | 10.9% | +38.2",
    "Suds Car Wash | Oct 19 – Nov 15 | 46.4% | 13.6% | +32.8",
    "Boathouse Grill | Nov 16 – Nov 29 | 21.8% | 6.1% | +15.7",
  ]
  expect tab.texts(css(".gap + .strength"))[..4].all(label => label == "Strong")
  expect figures(tab) == ["79 of 110 affected", "94 of 1,090 unaffected", "+63.2", "Strong"]

  expect tab.is_visible("Accept and set aside 79 cards")
  accept(tab)
  expect findings_shown(tab)[2..] == ["79 set aside", "94 more at risk"]
  expect rows(tab)[0] == "Boathouse Grill | Nov 16 – Nov 29 | 58.1% | 6.2% | +51.8"
  expect ["Early Tide Coffee", "Suds Car Wash"].all(shop => not merchants(tab)[..4].has(shop))

  accept(tab)
  expect findings_shown(tab)[6] == "18 set aside" and tab.is_visible("13 are still unexplained.")
  for label in ["All types"] + Terminal.all.map(terminal => terminal.label) {
    tab.click(label)
    expect tab.is_visible("Nothing in this list stands out from luck.")
  }

  statuses = download_rows(tab).map(row => row[1])
  expect (statuses.count(it => it == "Misused"), statuses.size) == (110, 266)
  tab.click("Reveal the answer")
  expect tab.texts(css(".answer h2")) == ["You found every leak."]
}

test "README.md's file opens as it says" {
  tab = open_tab_with_file("purchases.csv", file_of([
    "A7,2025-03-04 10:00,Kwik Gas,East,Fuel pump,40.00,No",
    "A7,2025-03-20,Gift Hub,Online,Web,300,Yes",
    "B2,2025-03-06,Kwik Gas,East,Counter,12.00,No",
    `007,2025-03-13 09:00,"Bean, Inc.",West,Counter,4.50,No`,
  ]))
  expect rows(tab) == ["Kwik Gas | Mar 3 – Mar 9 | 100.0% | 50.0% | +50.0"]
  expect figures(tab) == ["1 of 1 affected", "1 of 2 unaffected", "+50.0", "Chance"]
}
