import test_tabs { css, open_tab }
import ../cases
import ../tests/support/files { file_of }
import ../tests/support/helpers { suspect }
import ../tests/support/model
import ../tests/support/reading {
  accept, accept_for, download_cards, download_rows, findings_shown, open_eighteen_cards,
  open_tab_with_file, open_with_suds_and_gull_point,
}
import ../tests/support/samples { one_rows }

with test_tabs

test "the download lists each finding's misused cards, and then those at risk" {
  tab = open_eighteen_cards()
  expect tab.is_disabled("Download cards")
  tab.click("Boathouse Grill")
  accept(tab)
  tab.click("Fuel pump")
  accept(tab)
  tab.click("Download cards")
  [file] = tab.downloads() else panic("there should be one download")
  expect file.name == "case-5-cards.csv"
  expect file.body.starts_with("\u{feff}")
  expect file.body.utf8_lossy().lines() == [
    "Card,Status,Merchant,From,To,Terminal,Also at",
    "1005,Misused,Boathouse Grill,2026-11-16,2026-11-29,Any,",
    "1006,Misused,Boathouse Grill,2026-11-16,2026-11-29,Any,",
    "2003,At risk,Boathouse Grill,2026-11-16,2026-11-29,Any,",
    "1001,Misused,Gull Point Fuel,2026-10-19,2026-11-01,Fuel pump,",
    "1002,Misused,Gull Point Fuel,2026-10-19,2026-11-01,Fuel pump,",
    "1003,Misused,Gull Point Fuel,2026-10-19,2026-11-01,Fuel pump,",
    "1004,Misused,Gull Point Fuel,2026-10-19,2026-11-01,Fuel pump,",
    "2001,At risk,Gull Point Fuel,2026-10-19,2026-11-01,Fuel pump,",
  ]
}

test "a card that two findings took has one row, and so has a misused card that none explains" {
  tab = open_with_suds_and_gull_point()
  expect findings_shown(tab) == [
    "Suds Car Wash", "Oct 19 – Oct 25", "3 set aside", "1 more at risk",
    "Gull Point Fuel", "Oct 19 – Nov 1", "1 set aside", "2 more at risk",
  ]
  expect download_cards(tab).lines() == [
    "Card,Status,Merchant,From,To,Terminal,Also at",
    `1001,Misused,Suds Car Wash,2026-10-19,2026-10-25,Any,"Gull Point Fuel, Oct 19 – Nov 1"`,
    `1002,Misused,Suds Car Wash,2026-10-19,2026-10-25,Any,"Gull Point Fuel, Oct 19 – Nov 1"`,
    `1003,Misused,Suds Car Wash,2026-10-19,2026-10-25,Any,"Gull Point Fuel, Oct 19 – Nov 1"`,
    `2001,At risk,Suds Car Wash,2026-10-19,2026-10-25,Any,"Gull Point Fuel, Oct 19 – Nov 1"`,
    "1004,Misused,Gull Point Fuel,2026-10-19,2026-11-01,Any,",
    "2002,At risk,Gull Point Fuel,2026-10-19,2026-11-01,Any,",
    "1005,Misused,,,,,",
    "1006,Misused,,,,,",
  ]
}

test "three findings that share many cards list each once, and keep their own counts on the page" {
  set_time_limit(120s)
  tab = open_tab("/?case=9994")
  accept_for(tab, "Old Mill Market", "Nov 9 – Dec 6")
  accept_for(tab, "Bridge Street ATM", "Nov 9 – Dec 6")
  accept_for(tab, "Wren's Apothecary", "Oct 26 – Nov 22")
  expect tab.texts(css(".finding small[data-tip]"))
    == ["128 more at risk", "97 more at risk", "123 more at risk"]

  rows = download_rows(tab)
  expect rows.size == 423 and Set.of(rows.map(row => row[0])).size == 423
  expect rows.count(row => row[1] == "Misused") == 163
  expect rows.count(row => row[2] == "") == 12
  expect rows[411..].all(row => row[1..] == ["Misused", "", "", "", "", ""])

  at_risk = rows.filter(row => row[1] == "At risk")
  expect at_risk.size == 260
  expect ["Old Mill Market", "Bridge Street ATM", "Wren's Apothecary"].map(
    merchant => at_risk.count(row => row[2] == merchant)
  ) == [128, 28, 104]
  both = "Bridge Street ATM, Nov 9 – Dec 6; Wren's Apothecary, Oct 26 – Nov 22"
  expect at_risk.count(row => row[6] != "" and not row[6].has(';')) == 64
  expect at_risk.filter(row => row[6].has(';')).map(row => row[6]) == List<Text>.filled(12, both)
}

test "a full-size download has every card that a plain model lists, in order of number" {
  set_time_limit(120s)
  tab = open_tab("/")
  accept(tab)
  accept(tab)
  expected =
    model.download(cases.open(1).cards, [suspect(:gull_fuel, 2, 4), suspect(:boathouse, 6, 7)])
  expect expected.size > 200
  expect download_rows(tab) == expected
}

test "the download is named after her file, up to the last dot if there's one" {
  (name, download_name) =
    each(("q1.final.csv", "q1.final-cards.csv"), ("export", "export-cards.csv"))
  tab = open_tab_with_file(name, file_of(one_rows))
  accept(tab)
  _ = download_cards(tab)
  expect tab.downloads().map(file => file.name) == [download_name]
}
