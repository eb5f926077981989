import test_tabs { css, open_tab }
import ../cases
import ../model
import ../reading { accept, findings_shown, open_eighteen_cards }
import ../town { Shop }

with test_tabs

test "the download lists each finding's misused cards, and then those at risk" {
  tab = open_eighteen_cards()
  expect tab.is_disabled("Download cards")
  tab.click("Boathouse Grill")
  accept(tab)
  tab.click("Fuel pump")
  accept(tab)
  tab.click("Download cards")
  [file] = tab.downloads() else panic("there should be one download")
  expect file.name == "case-5-cards.csv"
  expect file.body.starts_with("\u{feff}")
  expect file.body.utf8_lossy().lines() == [
    "Card,Status,Merchant,From,To,Terminal",
    "1005,Misused,Boathouse Grill,2026-11-16,2026-11-29,Any",
    "1006,Misused,Boathouse Grill,2026-11-16,2026-11-29,Any",
    "2003,At risk,Boathouse Grill,2026-11-16,2026-11-29,Any",
    "1001,Misused,Gull Point Fuel,2026-10-19,2026-11-01,Fuel pump",
    "1002,Misused,Gull Point Fuel,2026-10-19,2026-11-01,Fuel pump",
    "1003,Misused,Gull Point Fuel,2026-10-19,2026-11-01,Fuel pump",
    "1004,Misused,Gull Point Fuel,2026-10-19,2026-11-01,Fuel pump",
    "2001,At risk,Gull Point Fuel,2026-10-19,2026-11-01,Fuel pump",
  ]
}

test "a card that two findings took is at risk under each, but misused under only the first" {
  tab = open_eighteen_cards()
  tab.click("Suds Car Wash")
  accept(tab)
  tab.click("Gull Point Fuel")
  tab.click(css(`input[aria-label="Oct 19 – Nov 1"]`))
  accept(tab)
  expect findings_shown(tab) == [
    "Suds Car Wash", "Oct 19 – Oct 25", "3 set aside", "1 more at risk",
    "Gull Point Fuel", "Oct 19 – Nov 1", "1 set aside", "2 more at risk",
  ]
  tab.click("Download cards")
  expect tab.downloads()[0].body.utf8_lossy().lines()[1..] == [
    "1001,Misused,Suds Car Wash,2026-10-19,2026-10-25,Any",
    "1002,Misused,Suds Car Wash,2026-10-19,2026-10-25,Any",
    "1003,Misused,Suds Car Wash,2026-10-19,2026-10-25,Any",
    "2001,At risk,Suds Car Wash,2026-10-19,2026-10-25,Any",
    "1004,Misused,Gull Point Fuel,2026-10-19,2026-11-01,Any",
    "2001,At risk,Gull Point Fuel,2026-10-19,2026-11-01,Any",
    "2002,At risk,Gull Point Fuel,2026-10-19,2026-11-01,Any",
  ]
}

test "a full-size download has every card that a plain model lists, in order of number" {
  set_time_limit(120s)
  tab = open_tab("/")
  accept(tab)
  accept(tab)
  tab.click("Download cards")

  var expected = List<Text>(), left = cases.open(1).cards.sorted_by(card => card.number)
  for (shop, first, last, place) in [
    (Shop.gull_fuel, 2, 4, "Gull Point Fuel,2026-10-19,2026-11-08,Any"),
    (Shop.boathouse, 6, 7, "Boathouse Grill,2026-11-16,2026-11-29,Any"),
  ] {
    taken = left.filter(card => model.visited(card, shop, first, last, none))
    misused = taken.filter(card => model.was_misused(card)).map(card => card.number)
    at_risk = taken.filter(card => not model.was_misused(card)).map(card => card.number)
    expected.append(misused.map(number => "{number},Misused,{place}"))
    expected.append(at_risk.map(number => "{number},At risk,{place}"))
    left.retain(card => not misused.has(card.number))
  }

  expect expected.size > 200
  expect tab.downloads()[0].body.utf8_lossy().lines()[1..].join("\n") == expected.join("\n")
}
