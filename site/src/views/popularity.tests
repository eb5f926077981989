import test_tabs { css, open_tab }
import ../tests/support/reading { dossier, merchants, open_eighteen_cards }

with test_tabs

test "a suspect stands above the line by its gap" {
  tab = open_eighteen_cards()
  expect tab.texts(css(".tick.left")) == ["0%", "35%", "70%"]
  expect tab.attribute("Gull Point Fuel: 66.7% of affected, 16.7% of unaffected", "style")
    == "left: 23.8%; bottom: 95.2%;"
  expect tab.attribute(css(".stem"), "style") == "left: 23.8%; bottom: 23.8%; height: 71.4%;"
}

test "the giant is on the line, and can be opened but not accepted" {
  tab = open_eighteen_cards()
  tab.click(css(`input[aria-label="Oct 12 – Oct 18"]`))
  giant = "Colossal Superstore: 83.3% of affected, 83.3% of unaffected"
  expect tab.attribute(giant, "style") == "left: 92.6%; bottom: 92.6%;"
  tab.click(giant)
  expect dossier(tab)[..2] == ["Colossal Superstore", "Groceries · Ring Road · Oct 12 – Oct 18"]
  expect dossier(tab)[6] == "0.0" and tab.is_disabled(css("#accept"))
  expect not merchants(tab).has("Colossal Superstore")
}

test "the dots follow the filters" {
  tab = open_eighteen_cards()
  expect tab.count(css(".dot")) == 44
  tab.click("Fuel pump")
  expect tab.count(css(".dot")) == 4
  expect tab.is_visible("Gull Point Fuel: 66.7% of affected, 8.3% of unaffected")
}

test "only a Strong dot stands out, and the shop that's busiest with unaffected cards is named" {
  tab = open_tab("/")
  tab.click("Harbor")
  expect tab.count(css(".dot.strong")) == 3
  expect tab.texts(css(".dot .name")) == ["Gull Point Fuel", "Dockside Market"]

  tab.click("Riverside")
  tab.click("Towpath Cycles")
  expect tab.texts(css(".advice .strength")) == ["Possible"] and tab.count(css(".dot.strong")) == 0
}
