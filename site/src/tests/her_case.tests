// Working a case that came from her file, where that could differ from a made-up one.
import test_tabs { css }
import ./support/files { file_of }
import ./support/reading {
  accept, download_rows, merchants, open_statement, open_tab_with_file, statement_rows,
}
import ./support/samples { bank }

with test_tabs

// A dictionary, a count and JavaScript's own order would each put some of these elsewhere.
const by_code_point: List<Text> = ["10", "9", "Z", "a", "é", "～", "😀"]

test "cards, regions and merchants that tie go by code point" {
  var rows: List<Text> = ["spared,2025-03-04 10:00,Gift Hub,Z,Web,1,No"]
  for card in by_code_point.reversed() {
    rows.push("{card},2025-03-20 10:00,Gift Hub,Z,Web,1,Yes")
    for name in by_code_point.reversed() {
      rows.push("{card},2025-03-04 10:00,{name},{name},Web,1,No")
    }
  }

  tab = open_tab_with_file("ties.csv", file_of(rows))
  expect merchants(tab) == by_code_point
  expect tab.texts(css(`[aria-label="Region"] button`))[1..] == by_code_point
  expect tab.texts(css(".evidence tbody td:first-child")) == by_code_point
  accept(tab)
  expect download_rows(tab).map(row => row[0]) == by_code_point
}

test "the dossier and a statement have her names and dates" {
  tab = open_tab_with_file("bank.csv", bank())
  expect tab.texts(css(".dossier h2, .scope")) == ["Kwik Gas", "East · Mar 3 – Mar 16"]
  expect tab.texts(css(".evidence tbody td:is(:first-child, :last-child)"))
    == ["007", "Mar 22", "A7", "Mar 20"]
  expect tab.texts(css(".day small")) == ["Mar 17"] and tab.count(css(".dot")) == 5
  open_statement(tab, "007")
  expect tab.texts(css(".statement h2, .standing"))
    == ["Card 007, with 3 purchases", "First misused on Mar 22, 08:15. Still unexplained."]
  expect statement_rows(tab) == [
    "Kwik Gas|Mar 11, 18:30|Fuel pump|$20.00|Counts",
    "Bean, Inc.|Mar 22, 08:15|Counter|$3.00|Too late to count",
    "Gift Hub|Mar 22, 08:15|Web|$250.00|Fraud",
  ]
}

test "a name in her file can't run as a formula in the download" {
  tab = open_tab_with_file("bank.csv", bank().replace("Kwik Gas", "=1+1").replace("A7", "@A7"))
  accept(tab)
  expect download_rows(tab)[1][..3] == ["'@A7", "Misused", "'=1+1"]
}
