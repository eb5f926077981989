import test_tabs { BrowserTab, css, open_tab }
import ../tests/support/reading { accept, accept_for, merchants, open_eighteen_cards }

with test_tabs

test "the answer marks what was found, missed and wrongly blamed" {
  tab = open_eighteen_cards()
  tab.click("Suds Car Wash")
  accept(tab)
  tab.click("Boathouse Grill")
  accept(tab)
  tab.click("Reveal the answer")
  expect tab.texts(css(".answer h2, .answer strong, .answer small, .answer .badge")) == [
    "A leak got away.",
    "Gull Point Fuel", "Oct 19 – Nov 1 · Fuel pump only", "Missed",
    "Boathouse Grill", "Nov 16 – Nov 29", "Found",
    "Suds Car Wash", "Oct 19 – Oct 25", "Wrongly blamed",
  ]
  tab.click("Back to the case")
  expect tab.count(css(".answer")) == 0
}

test "a leak that she caught in only some of its weeks is found, and says so" {
  tab = open_eighteen_cards()
  tab.click(css(`input[aria-label="Oct 19 – Oct 25"]`))
  accept(tab)
  tab.click("Reveal the answer")
  expect tab.texts(css(".answer .badge")) == ["Found only in part", "Missed"]
}

test "a leak that she caught at only one of its terminals is found, and says so" {
  tab = open_tab("/?case=3")
  accept_for(tab, "Clock Tower ATM", "Oct 12 – Nov 1")
  accept_for(tab, "Pawprint Pet Supply", "Nov 2 – Nov 29")
  tab.click("Counter")
  accept_for(tab, "Starlite Cinema", "Nov 23 – Dec 6")

  // Its kiosks leaked too, so it's still the top suspect.
  tab.click("All types")
  expect merchants(tab)[0] == "Starlite Cinema"
  tab.click("Reveal the answer")
  expect tab.texts(css(".answer .badge")) == ["Found", "Found", "Found, but at only one terminal"]
  expect tab.texts(css(".answer h2")) == ["You found only part of a leak."]
}

// Returns the headline, and then each mark.
fn read_answer(tab: BrowserTab) -> List<Text> {
  tab.click("Reveal the answer")
  shown = tab.texts(css(".answer h2, .answer .badge"))
  tab.click("Back to the case")
  shown
}

// The other leak is at Boathouse Grill, for Nov 16 – Nov 29.
fn open_with_the_pumps_found() -> BrowserTab {
  tab = open_eighteen_cards()
  tab.click("Fuel pump")
  accept_for(tab, "Gull Point Fuel", "Oct 19 – Nov 1")
  tab.click("All types")
  tab
}

const weeks_differ: Text = "Found, but your weeks differ"
const in_part: Text = "Found only in part"

test "one week of a leak is only part of it, until another finding covers the rest" {
  tab = open_with_the_pumps_found()
  accept_for(tab, "Boathouse Grill", "Nov 23 – Nov 29")
  expect read_answer(tab) == ["You found only part of a leak.", "Found", in_part]
  accept_for(tab, "Boathouse Grill", "Nov 16 – Nov 22")
  expect read_answer(tab) == ["You found every leak.", "Found", weeks_differ]
}

test "wider weeks find the whole of a leak" {
  tab = open_with_the_pumps_found()
  accept_for(tab, "Boathouse Grill", "Nov 9 – Dec 6")
  expect read_answer(tab) == ["You found every leak.", "Found", weeks_differ]
}

test "of two leaks whose weeks differ, the marks say which is unfinished" {
  tab = open_eighteen_cards()
  accept_for(tab, "Gull Point Fuel", "Oct 12 – Nov 1")
  accept_for(tab, "Boathouse Grill", "Nov 23 – Nov 29")
  expect read_answer(tab) == ["You found only part of a leak.", weeks_differ, in_part]
}

test "wider weeks at just one of a leak's terminals find only part of it" {
  tab = open_tab("/?case=3")
  tab.click("Counter")
  accept_for(tab, "Starlite Cinema", "Nov 16 – Dec 6")
  expect read_answer(tab) == ["A leak got away.", "Missed", "Missed", in_part]
  tab.click("Reveal the answer")
  expect tab.texts(css(".answer strong"))
    == ["Clock Tower ATM", "Pawprint Pet Supply", "Starlite Cinema"]
}

test "a leak that got away comes before one that she found in part" {
  tab = open_eighteen_cards()
  accept_for(tab, "Boathouse Grill", "Nov 23 – Nov 29")
  expect read_answer(tab) == ["A leak got away.", "Missed", in_part]
}

test "the answer doesn't stay open to give the next case away" {
  tab = open_eighteen_cards()
  tab.click("Reveal the answer")
  tab.click("Try a random case")
  expect tab.count(css(".answer")) == 0 and tab.value("Case") != "5"
}
