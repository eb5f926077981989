import test_tabs { css }
import ../tests/support/reading { dossier, open_eighteen_cards }

with test_tabs

test "the top suspect is open until another is picked" {
  tab = open_eighteen_cards()
  expect dossier(tab) == [
    "Gull Point Fuel", "Fuel · Harbor · Oct 19 – Nov 1",
    "66.7%", "4 of 6 affected", "16.7%", "2 of 12 unaffected", "+50.0", "point gap",
  ]
  tab.click("Boathouse Grill")
  expect dossier(tab)[..3]
    == ["Boathouse Grill", "Restaurant · Riverside · Nov 16 – Nov 29", "33.3%"]
  expect tab.texts(css(".merchant[aria-current]")) == ["Boathouse Grill"]
}

test "a pick follows the terminal filter, and gives way if the filter hides it" {
  tab = open_eighteen_cards()
  tab.click("Gull Point Fuel")
  tab.click("Fuel pump")
  expect dossier(tab)[1] == "Fuel · Harbor · Oct 19 – Nov 1 · Fuel pump only"
  expect dossier(tab)[5] == "1 of 12 unaffected"
  tab.click("All types")
  tab.click("Riverside")
  expect dossier(tab)[0] == "Boathouse Grill"
}

test "the grid has every window's gap, and any of them can be tried" {
  tab = open_eighteen_cards()
  expect tab.texts(css(".windows label span")).join(" ")
    == [
      "0 0 25 42 0 0 0 0 −8 0 0 0 0",
      "0 25 50 42 0 0 0 −8 −8 0 0 0",
      "25 50 50 42 0 0 −8 −8 −8 0 0",
      "50 50 50 42 0 −8 −8 −8 −8 0",
    ].join(" ")
  expect tab.is_checked("Oct 19 – Nov 1")
  tab.click(css(`input[aria-label="Nov 30 – Dec 6"]`))
  expect dossier(tab)[2..7] == ["0.0%", "0 of 6 affected", "8.3%", "1 of 12 unaffected", "−8.3"]
  expect tab.is_visible(
    "The purchases that count give no reason to suspect this merchant in these weeks."
  )
}

test "a shop that affected cards used only too late isn't said to be one that they didn't favor" {
  // Two of the six affected cards went to the bakery that week, and one of the twelve others.
  tab = open_eighteen_cards()
  tab.click(css(`.dot[aria-label^="Crumb Bakery"]`))
  tab.click(css(`input[aria-label="Dec 14 – Dec 20"]`))
  expect tab.texts(css(".advice"))
    == ["The purchases that count give no reason to suspect this merchant in these weeks."]

  // The thieves used all six at Voltage Electronics.
  tab.click("Online")
  expect tab.texts(css(".leads .empty p"))
    == ["The purchases that count give no reason to suspect any merchant here."]
}

test "the bars are drawn to the chart's scale" {
  tab = open_eighteen_cards()
  expect tab.texts(css(".weekly .axis")) == ["50%"]
  expect tab.count(css(".bars.chosen")) == 2
  week = `.bars.chosen[aria-label="Oct 19 – Oct 25: 33.3% of affected, 8.3% of unaffected"]`
  expect tab.attribute(css("{week} .affected"), "style") == "height: 66.7%;"
  expect tab.attribute(css("{week} .unaffected"), "style") == "height: 16.7%;"
}

test "a window's choice is centered under its weeks' bars" {
  tab = open_eighteen_cards()
  later_bars = tab.bounding_box(css(".bars.chosen + .chosen"))
  choice = tab.bounding_box(css(".windows .best"))
  expect (choice.x + choice.width / 2.0).is_near(later_bars.x, 1.0)
}
