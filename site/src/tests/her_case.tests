// Working a case that came from her file, where that could differ from a made-up one.
import test_tabs { css, wait }
import ./support/files { file_of }
import ./support/reading {
  accept, download_rows, findings_shown, merchants, open_eighteen_cards, open_file, open_statement,
  open_tab_with_file, statement_rows,
}
import ./support/samples { bank, bank_with }
import ./support/saved { notebook_of_file, saved_in_file }

with test_tabs

// This is the SHA-256 of bank.csv, from another program.
const digest = "30e0da5566501f62f735764924b876f64ca6cad8b92f394a5304a08e52f35f9b"

test "nothing of her file is saved but its hash, and nothing is in the address" {
  tab = open_tab_with_file("bank.csv", bank())
  accept(tab)
  expect tab.address() == "/?case=file" and tab.title() == "Common Purchase Point Finder"
  expect tab.stored(:unsent, "findings") == notebook_of_file(digest, [saved_in_file(4, 10, 11)])
  areas: List<test_tabs.TabStorageArea> = [:local, :session, :device, :tab, :unsent]
  expect areas.flat_map(area => tab.stored_keys(area)) == ["findings"]
}

test "a saved finding at a merchant that her file lacks is left out, and she's told" {
  shop = each(4, 5)
  tab = open_tab_with_file("bank.csv", bank())
  tab.store(:unsent, "findings", notebook_of_file(digest, [saved_in_file(shop, 10, 11)]))
  wait(1s)
  expect tab.count(css(".finding")) == Int(shop == 4) and merchants(tab).size == 2 + Int(shop == 5)
  expect tab.has_text(css(".bar"), "can’t be read") == (shop == 5)
}

test "the page says that it's working until the file is open" {
  tab = open_eighteen_cards()
  tab.add_file("bank.csv", "text/csv", bank())
  tab.type(css("input[type=file]"), "bank.csv")
  expect tab.texts(css(".opening p")) == ["Opening bank.csv…"]
  wait(1s)
  expect tab.count(css(".opening p")) == 0 and merchants(tab)[0] == "Kwik Gas"
}

// A dictionary, a count and JavaScript's own order would each put some of these elsewhere.
const by_code_point: List<Text> = ["10", "9", "Z", "a", "é", "～", "😀"]

test "cards, regions and merchants that tie go by code point" {
  var rows: List<Text> = ["spared,2025-03-04 10:00,Gift Hub,Z,Web,1,No"]
  for card in by_code_point.reversed() {
    rows.push("{card},2025-03-20 10:00,Gift Hub,Z,Web,1,Yes")
    for name in by_code_point.reversed() {
      rows.push("{card},2025-03-04 10:00,{name},{name},Web,1,No")
    }
  }

  tab = open_tab_with_file("ties.csv", file_of(rows))
  expect merchants(tab) == by_code_point
  expect tab.texts(css(`[aria-label="Region"] button`))[1..] == by_code_point
  expect tab.texts(css(".evidence tbody td:first-child")) == by_code_point
  accept(tab)
  expect download_rows(tab).map(row => row[0]) == by_code_point
}

test "the dossier and a statement have her names and dates" {
  tab = open_tab_with_file("bank.csv", bank())
  expect tab.texts(css(".dossier h2, .scope")) == ["Kwik Gas", "East · Mar 3 – Mar 16"]
  expect tab.texts(css(".evidence tbody td:is(:first-child, :last-child)"))
    == ["007", "Mar 22", "A7", "Mar 20"]
  expect tab.texts(css(".day small")) == ["Mar 17"] and tab.count(css(".dot")) == 5
  open_statement(tab, "007")
  expect tab.texts(css(".statement h2, .standing"))
    == ["Card 007, with 3 purchases", "First misused on Mar 22, 08:15. Still unexplained."]
  expect statement_rows(tab) == [
    "Kwik Gas|Mar 11, 18:30|Fuel pump|$20.00|Counts",
    "Bean, Inc.|Mar 22, 08:15|Counter|$3.00|Too late to count",
    "Gift Hub|Mar 22, 08:15|Web|$250.00|Fraud",
  ]
}

test "a name in her file can't run as a formula in the download" {
  tab = open_tab_with_file("bank.csv", bank().replace("Kwik Gas", "=1+1").replace("A7", "@A7"))
  accept(tab)
  expect download_rows(tab)[1][..3] == ["'@A7", "Misused", "'=1+1"]
}

test "a pick, a filter, a statement and an Undo don't follow her to another case" {
  tab = open_eighteen_cards()
  tab.click("Riverside")
  accept(tab)
  tab.click("All regions")
  tab.click(css(`.dot[aria-label^="Giftwise"]`))
  tab.click("Online")
  open_file(tab, "bank.csv", bank())
  expect merchants(tab).size == 3 and tab.texts(css(".dossier h2")) == ["Kwik Gas"]
  expect not tab.is_visible("Undo")

  accept(tab)
  tab.click("West")
  tab.click("Deli 9")
  expect tab.is_visible("Undo")
  open_file(tab, "other.csv", bank_with([(2, "300", "301")]))
  expect merchants(tab).size == 3 and tab.texts(css(".dossier h2")) == ["Kwik Gas"]
  expect not tab.is_visible("Undo")

  open_statement(tab, "A7")
  tab.back()
  expect findings_shown(tab)[0] == "Boathouse Grill"
  tab.forward()
  expect tab.has_text(css(".story"), "other.csv") and tab.count(css(".statement")) == 0
}

test "after a reload, her file is off the menu, and a refused one leaves the page asking" {
  tab = open_tab_with_file("bank.csv", bank())
  tab.reload()
  open_file(tab, "empty.csv", "")
  expect tab.is_visible("Open your file again") and tab.has_text(css(".refusal"), "It’s empty.")
  tab.type("Case", "The rumor")
  expect tab.count(css(".masthead option")) == 5 and tab.count(css(".refusal")) == 0
}

test "tabs that have the same file share its findings, and keep every other case's" {
  (first, second) = (open_tab_with_file("bank.csv", bank()), open_tab_with_file("bank.csv", bank()))
  third = open_eighteen_cards()
  second.click("Deli 9")
  for tab in [first, second, third] { tab.click(css("#accept")) }
  wait(1s)
  shown = findings_shown(first)
  expect (shown[0], shown[4]) == ("Kwik Gas", "Deli 9") and findings_shown(second) == shown

  first.click("Reopen Kwik Gas, Mar 3 – Mar 16")
  wait(1s)
  expect findings_shown(second) == shown[4..]
  first.click("Undo")
  wait(1s)
  expect findings_shown(second) == shown and findings_shown(third)[0] == "Gull Point Fuel"
}

test "random clicking in her case breaks nothing" {
  set_time_limit(120s)
  open_tab_with_file("bank.csv", bank()).run_random_steps(30)
}
