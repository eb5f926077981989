import test_tabs { css }
import ../reading { open_eighteen_cards }

with test_tabs

test "the evidence accounts for every purchase" {
  tab = open_eighteen_cards()
  expect tab.texts(css(".audit")) == [
    "Affected cards made 6 purchases here in these weeks. Less 0 from the first fraud on, and 2 repeats, that leaves 4 cards.",
  ]
  expect tab.texts(css(".evidence tbody td:first-child"))
    == ["•• 1001", "•• 1002", "•• 1003", "•• 1004"]
  expect tab.texts(css(".evidence tbody td:last-child")) == ["Dec 8", "Dec 14", "Dec 11", "Dec 23"]
  expect ["counted", "repeat", "too_late"].map(role => tab.count(css(".timeline .{role}")))
    == [4, 2, 1]
}

test "under a terminal filter, the evidence leaves out the other terminal's purchases" {
  tab = open_eighteen_cards()
  tab.click("Gull Point Fuel")
  tab.click("Counter")
  tab.click(css(`input[aria-label="Oct 19 – Nov 1"]`))
  expect tab.texts(css(".audit")) == [
    "Affected cards made 0 purchases here in these weeks. Less 0 from the first fraud on, and 0 repeats, that leaves 0 cards.",
  ]
  expect tab.count(css(".evidence")) == 0
}

test "a card that came only after its fraud is shown, and isn't counted" {
  tab = open_eighteen_cards()
  tab.click(css(`input[aria-label="Dec 21 – Dec 27"]`))
  expect tab.texts(css(".audit")) == [
    "Affected cards made 1 purchase here in these weeks. Less 1 from the first fraud on, and 0 repeats, that leaves 0 cards.",
  ]
  expect tab.attribute(css(".timeline"), "aria-label") == "Too late to count"

  // The visit is 77.5 days into the quarter's 91, the fraud is 67.5, and the window begins at 77.
  expect tab.attribute(css(".timeline .too_late"), "style") == "left: 85.2%;"
  expect tab.attribute(css(".timeline .fraud"), "style") == "left: 74.2%;"
  expect tab.attribute(css(".band"), "style") == "left: 84.6%; width: 7.7%;"
}
