// What's compared once a finding has taken its cards.
import codec
import sha256
import test_tabs { css, wait }
import ./support/files { buy, file_of, misuse }
import ./support/reading {
  accept, dossier, download_rows, figures, findings_shown, merchants, open_eighteen_cards,
  open_tab_with_file, open_with_suds_and_gull_point, rows,
}
import ./support/samples { towns_rows }
import ./support/saved { notebook_of_file, saved_in_file }

with test_tabs

test "accepting one town's leak doesn't make the other town's shop a suspect" {
  tab = open_tab_with_file("towns.csv", file_of(towns_rows()))
  first_list = rows(tab)
  expect first_list == ["East Mart | Feb 3 – Feb 9 | 81.3% | 47.3% | +34.0"]
  expect figures(tab) == ["130 of 160 affected", "870 of 1,840 unaffected", "+34.0", "Strong"]

  accept(tab)
  expect findings_shown(tab) == ["East Mart", "Feb 3 – Feb 9", "130 set aside", "870 more at risk"]
  expect tab.is_visible("30 are still unexplained.")
  expect rows(tab) == []

  tab.click("Undo")
  expect rows(tab) == first_list
}

test "a real second source still rises, and a card stays out while any finding has it" {
  cafe = buy("W", 10, 79, "Cafe", "2025-02-18") + buy("E", 200, 239, "Cafe", "2025-02-18")
  tab = open_tab_with_file("towns.csv", file_of(towns_rows() + cafe))
  expect rows(tab)[1] == "Cafe | Feb 17 – Feb 23 | 12.5% | 4.9% | +7.6"
  tab.click(css(".merchant", text: "Cafe"))
  expect figures(tab) == ["20 of 160 affected", "90 of 1,840 unaffected", "+7.6", "Possible"]

  tab.click(css(".merchant", text: "East Mart"))
  accept(tab)
  expect rows(tab) == ["Cafe | Feb 17 – Feb 23 | 66.7% | 5.2% | +61.5"]
  expect figures(tab) == ["20 of 30 affected", "50 of 970 unaffected", "+61.5", "Strong"]

  accept(tab)
  expect findings_shown(tab)[4..] == ["Cafe", "Feb 17 – Feb 23", "20 set aside", "90 more at risk"]
  sheet = download_rows(tab)
  at_risk = sheet.filter(row => row[1] == "At risk")
  expect (sheet.count(row => row[1] == "Misused"), at_risk.size) == (160, 920)
  expect at_risk.count(row => row[6] == "Cafe, Feb 17 – Feb 23") == 40

  tab.click("Reopen East Mart, Feb 3 – Feb 9")
  expect merchants(tab) == ["East Mart"]
  expect figures(tab) == ["130 of 140 affected", "830 of 1,750 unaffected", "+45.4", "Strong"]
}

test "the page says why the unaffected total fell, and counts a card that two findings took once" {
  notes = css(".set-aside, .totals")
  tab = open_eighteen_cards()
  expect tab.count(notes) == 0
  accept(tab)
  expect figures(tab) == ["2 of 2 affected", "1 of 10 unaffected", "+90.0", "Chance"]
  said: List<Text> = [
    "2 cards at risk are set aside too, which leaves 10 of the 12 unaffected cards to compare.",
    "These totals leave out your findings’ cards, both misused and at risk.",
  ]
  expect tab.texts(notes) == said
  tab.click("Undo")
  expect tab.count(notes) == 0 and open_with_suds_and_gull_point().texts(notes) == said
}

// An earlier version of the page let her accept both towns' shops.
test "saved findings that leave no unaffected card are kept, and the empty list says why" {
  file = file_of(towns_rows() + misuse("X", 0, 4) + buy("X", 0, 4, "Cafe", "2025-02-18"))
  tab = open_tab_with_file("towns.csv", file)
  tab.click(css(".merchant", text: "Cafe"))
  both = [saved_in_file(1, 6, 6), saved_in_file(3, 6, 6)]
  digest = codec.hex(sha256.sha256(file))
  tab.store(:unsent, "findings", notebook_of_file(digest, both))
  wait(1s)
  expect findings_shown(tab) == [
    "East Mart", "Feb 3 – Feb 9", "130 set aside", "870 more at risk",
    "West Mart", "Feb 3 – Feb 9", "30 set aside", "970 more at risk",
  ]
  expect tab.is_visible("5 are still unexplained.") and download_rows(tab).size == 2005
  tab.click(each("All types", "Counter"))
  expect rows(tab).is_empty()
    and dossier(tab).is_empty()
    and not tab.is_visible("Clear the filters")
  expect tab.has_text(css(".leads .empty"), "so none is left to compare with.")

  tab.click("Reopen West Mart, Feb 3 – Feb 9")
  expect rows(tab) == ["Cafe | Feb 17 – Feb 23 | 14.3% | 0.0% | +14.3"]
}
