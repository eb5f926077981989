// Working a case that came from her file, where that could differ from a made-up one.
import test_tabs { css, wait }
import ./support/files { file_of }
import ./support/reading {
  accept, download_rows, findings_shown, merchants, open_eighteen_cards, open_file, open_statement,
  open_tab_with_file, statement_rows,
}
import ./support/samples { bank, bank_with }

with test_tabs

test "the page says that it's working until the file is open" {
  tab = open_eighteen_cards()
  tab.add_file("bank.csv", "text/csv", bank())
  tab.type(css("input[type=file]"), "bank.csv")
  expect tab.texts(css(".opening p")) == ["Opening bank.csv…"]
  wait(1s)
  expect tab.count(css(".opening p")) == 0 and merchants(tab)[0] == "Kwik Gas"
}

// A dictionary, a count and JavaScript's own order would each put some of these elsewhere.
const by_code_point: List<Text> = ["10", "9", "Z", "a", "é", "～", "😀"]

test "cards, regions and merchants that tie go by code point" {
  var rows: List<Text> = ["spared,2025-03-04 10:00,Gift Hub,Z,Web,1,No"]
  for card in by_code_point.reversed() {
    rows.push("{card},2025-03-20 10:00,Gift Hub,Z,Web,1,Yes")
    for name in by_code_point.reversed() {
      rows.push("{card},2025-03-04 10:00,{name},{name},Web,1,No")
    }
  }

  tab = open_tab_with_file("ties.csv", file_of(rows))
  expect merchants(tab) == by_code_point
  expect tab.texts(css(`[aria-label="Region"] button`))[1..] == by_code_point
  expect tab.texts(css(".evidence tbody td:first-child")) == by_code_point
  accept(tab)
  expect download_rows(tab).map(row => row[0]) == by_code_point
}

test "the dossier and a statement have her names and dates" {
  tab = open_tab_with_file("bank.csv", bank())
  expect tab.texts(css(".dossier h2, .scope")) == ["Kwik Gas", "East · Mar 3 – Mar 16"]
  expect tab.texts(css(".evidence tbody td:is(:first-child, :last-child)"))
    == ["007", "Mar 22", "A7", "Mar 20"]
  expect tab.texts(css(".day small")) == ["Mar 17"] and tab.count(css(".dot")) == 5
  open_statement(tab, "007")
  expect tab.texts(css(".statement h2, .standing"))
    == ["Card 007, with 3 purchases", "First misused on Mar 22, 08:15. Still unexplained."]
  expect statement_rows(tab) == [
    "Kwik Gas|Mar 11, 18:30|Fuel pump|$20.00|Counts",
    "Bean, Inc.|Mar 22, 08:15|Counter|$3.00|Too late to count",
    "Gift Hub|Mar 22, 08:15|Web|$250.00|Fraud",
  ]
}

test "a name in her file can't run as a formula in the download" {
  tab = open_tab_with_file("bank.csv", bank().replace("Kwik Gas", "=1+1").replace("A7", "@A7"))
  accept(tab)
  expect download_rows(tab)[1][..3] == ["'@A7", "Misused", "'=1+1"]
}

test "a pick, a filter, a statement and an Undo don't follow her to another case" {
  tab = open_eighteen_cards()
  tab.click("Riverside")
  accept(tab)
  tab.click("All regions")
  tab.click(css(`.dot[aria-label^="Giftwise"]`))
  tab.click("Online")
  open_file(tab, "bank.csv", bank())
  expect merchants(tab).size == 3 and tab.texts(css(".dossier h2")) == ["Kwik Gas"]
  expect not tab.is_visible("Undo")

  accept(tab)
  tab.click("West")
  tab.click("Deli 9")
  expect tab.is_visible("Undo")
  open_file(tab, "other.csv", bank_with([(2, "300", "301")]))
  expect merchants(tab).size == 3 and tab.texts(css(".dossier h2")) == ["Kwik Gas"]
  expect not tab.is_visible("Undo")

  open_statement(tab, "A7")
  tab.back()
  expect findings_shown(tab)[0] == "Boathouse Grill"
  tab.forward()
  expect tab.has_text(css(".story"), "other.csv") and tab.count(css(".statement")) == 0
}

test "after a reload, her file is off the menu, and a refused one leaves the page asking" {
  tab = open_tab_with_file("bank.csv", bank())
  tab.reload()
  open_file(tab, "empty.csv", "")
  expect tab.is_visible("Open your file again") and tab.has_text(css(".refusal"), "It’s empty.")
  tab.type("Case", "The rumor")
  expect tab.count(css(".masthead option")) == 5 and tab.count(css(".refusal")) == 0
}

test "random clicking in her case breaks nothing" {
  set_time_limit(120s)
  open_tab_with_file("bank.csv", bank()).run_random_steps(30)
}
