import test_tabs { css, open_tab }
import ../reading { accept, merchants, open_eighteen_cards }

with test_tabs

test "the answer marks what was found, missed and wrongly blamed" {
  tab = open_eighteen_cards()
  tab.click("Suds Car Wash")
  accept(tab)
  tab.click("Boathouse Grill")
  accept(tab)
  tab.click("Reveal the answer")
  expect tab.texts(css(".answer h2, .answer strong, .answer small, .answer .badge")) == [
    "A leak got away.",
    "Gull Point Fuel", "Oct 19 – Nov 1 · Fuel pump only", "Missed",
    "Boathouse Grill", "Nov 16 – Nov 29", "Found",
    "Suds Car Wash", "Oct 19 – Oct 25", "Wrongly blamed",
  ]
  tab.click("Back to the case")
  expect tab.count(css(".answer")) == 0
}

test "a leak that she caught in only some of its weeks is found, and says so" {
  tab = open_eighteen_cards()
  tab.click(css(`input[aria-label="Oct 19 – Oct 25"]`))
  accept(tab)
  tab.click("Reveal the answer")
  expect tab.texts(css(".answer .badge")) == ["Found, but your weeks differ", "Missed"]
}

test "a leak that she caught at only one of its terminals is found, and says so" {
  tab = open_tab("/?case=3")
  accept(tab)
  accept(tab)
  tab.click("Counter")
  tab.click(css(".merchant", text: "Starlite Cinema"))
  accept(tab)

  // Its kiosks leaked too, so it's still the top suspect.
  tab.click("All types")
  expect merchants(tab)[0] == "Starlite Cinema"
  tab.click("Reveal the answer")
  expect tab.texts(css(".answer .badge")) == ["Found", "Found", "Found, but at only one terminal"]
}

test "the answer doesn't stay open to give the next case away" {
  tab = open_eighteen_cards()
  tab.click("Reveal the answer")
  tab.click("Try a random case")
  expect tab.count(css(".answer")) == 0 and tab.value("Case") != "5"
}
