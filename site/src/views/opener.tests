import csv
import test_tabs { css, open_tab, wait }
import ../tests/support/files { file_of }
import ../tests/support/reading {
  accept, download, download_cards, findings_shown, how_to_choose_cards, merchants,
  open_eighteen_cards, open_file, open_tab_with_file, rows,
}
import ../tests/support/samples { bank, bank_rows, bank_with, early_rows, one_rows }

with test_tabs

fn with_columns_moved() -> Text {
  var sheet = csv.Writer.for_programs(',')
  for cells in csv.rows(bank(), ',') { sheet.write_row(cells[4..] + ["Note"] + cells[..4]) }
  sheet.take_text()
}

const kwik_gas: List<Text> = ["Kwik Gas", "Mar 3 – Mar 16", "2 set aside", "1 more at risk"]

test "bank.csv reads the same in any order, and with rows that are too early" {
  (contents, left_out) = each(
    (bank(), 0),
    (file_of(bank_rows.reversed()), 0),
    (with_columns_moved(), 0),
    (file_of(bank_rows + early_rows), 3),
  )
  tab = open_tab_with_file("bank.csv", contents)
  expect tab.texts(css(".story h2, .story p")) == [
    "3 cards were misused. Where did they leak?",
    "bank.csv also has 4 unaffected cards. Its 13 weeks are Dec 23, 2024 to Mar 23, 2025, with 14 rows used and {left_out} left out.",
    how_to_choose_cards,
  ]
  expect tab.texts(css(`[aria-label="Region"] button`)) == ["All regions", "East", "Online", "West"]
  expect rows(tab) == [
    "Kwik Gas | Mar 3 – Mar 16 | 66.7% | 25.0% | +41.7",
    "Ace Parking | Mar 10 – Mar 16 | 33.3% | 0.0% | +33.3",
    "Deli 9 | Mar 10 – Mar 16 | 33.3% | 0.0% | +33.3",
  ]
  tab.click("Fuel pump")
  expect rows(tab) == ["Kwik Gas | Mar 3 – Mar 16 | 66.7% | 0.0% | +66.7"]
}

test "her finding reorders the list, and the download has her names and dates" {
  tab = open_tab_with_file("bank.csv", bank())
  accept(tab)
  expect tab.texts(css(".leads .merchant, .leads .gap"))
    == ["Ace Parking", "+100.0", "Deli 9", "+100.0"]
  expect download_cards(tab).lines() == [
    "Card,Status,Merchant,From,To,Terminal,Also at",
    `"'007","Misused","Kwik Gas","2025-03-03","2025-03-16","Any",""`,
    "A7,Misused,Kwik Gas,2025-03-03,2025-03-16,Any,",
    "7,At risk,Kwik Gas,2025-03-03,2025-03-16,Any,",
    "B2,Misused,,,,,",
  ]
  expect tab.downloads()[0].name == "bank-cards.csv"
}

test "her findings come back for the same contents, and her file lasts until a reload" {
  tab = open_tab_with_file("bank.csv", bank())
  accept(tab)
  tab.type("Case", "Eighteen cards")
  expect findings_shown(tab).is_empty()
  tab.type("Case", "bank.csv")
  expect findings_shown(tab) == kwik_gas

  tab.reload()
  expect tab.is_visible("Open your file again") and not tab.has_text(css("body"), "bank.csv")
  open_file(tab, "copy.csv", bank())
  expect findings_shown(tab) == kwik_gas
  open_file(tab, "bank.csv", bank_with([(2, "300", "301")]))
  expect findings_shown(tab).is_empty() and rows(tab).size == 3
  expect tab.texts(css(".masthead option"))[5..] == ["bank.csv"]
}

test "the page says that it's working until the file is open" {
  tab = open_eighteen_cards()
  tab.add_file("bank.csv", "text/csv", bank())
  tab.type(css("input[type=file]"), "bank.csv")
  expect tab.texts(css(".opening p")) == ["Opening bank.csv…"]
  wait(1s)
  expect tab.count(css(".opening p")) == 0 and merchants(tab)[0] == "Kwik Gas"
}

test "a file that's refused changes nothing, and she's told why" {
  tab = open_tab_with_file("bank.csv", bank())
  accept(tab)
  before = (tab.texts(css(".story, .leads")), tab.stored(:unsent, "findings"))
  (contents, reason) = each(
    (bank_with([(3, "03-04", "02-30"), (9, "Counter", "Phone")]), "It has 2 bad rows."),
    (Text(""), "It’s empty."),
    (bank().replace(",Fraud", ",Note"), "It has no Fraud column."),
    (bank_with([(12, "East", "West")]), "It puts Kwik Gas in two regions, East and West."),
    (file_of(bank_rows[..10]), "no unaffected card"),
  )
  open_file(tab, "bank.csv", contents)
  expect tab.has_text(css(".refusal"), "bank.csv wasn’t opened.")
  expect tab.has_text(css(".refusal"), reason)
  if reason == "It has 2 bad rows." {
    expect tab.texts(css(".refusal li")).map(line => line[..7]) == ["Line 3:", "Line 9:"]
  }

  expect (tab.texts(css(".story, .leads")), tab.stored(:unsent, "findings")) == before
  expect findings_shown(tab) == kwik_gas and tab.is_visible("Undo")
  tab.click(css(".refusal button"))
  expect tab.count(css(".refusal")) == 0
}

test "a refusal quotes forty characters of a long cell, and gives each of a row's faults in order" {
  bad: List<Text> = [
    "C,2025-03-04 10:00 Eastern Standard Time (US),Cafe,East,Counter,10,No",
    "C,10:00,,East,Counter,10,No",
  ]
  tab = open_tab_with_file("one.csv", file_of(one_rows + bad))
  forms = "isn’t a real date like 2025-03-04, or date and time like 2025-03-04 10:00."
  expect tab.texts(css(".refusal p, .refusal li")) == [
    "one.csv wasn’t opened. It has 2 bad rows.",
    "Line 6: Time “2025-03-04 10:00 Eastern Standard Time (…” {forms}",
    "Line 7: Time “10:00” {forms} Merchant is empty.",
  ]
}

// Each misused card buys at Kwik Gas, and each unaffected one at Gift Hub.
fn two_groups(size: Int) -> Text {
  file_of(List.filled_by(size, i => i + 1).flat_map(card => [
    "{card},2025-03-04 10:00,Kwik Gas,East,Fuel pump,40,No",
    "{card},2025-03-20 10:00,Gift Hub,Online,Web,300,Yes",
    "{size + card},2025-03-04 10:00,Gift Hub,Online,Web,25,No",
  ]))
}

test "the labels allow for her two merchants, and not for the town's 44" {
  (size, label) = each((9, "Strong"), (6, "Possible"), (5, "Chance"))
  tab = open_tab_with_file("two_groups.csv", two_groups(size))
  expect rows(tab) == ["Kwik Gas | Mar 3 – Mar 9 | 100.0% | 0.0% | +100.0"]
  expect tab.texts(css(".strength")) == [label, label]
  expect tab.count(css(".dot.strong")) == Int(label == "Strong")
}

test "the eighteen cards' purchases can be downloaded, and opened as a file" {
  tab = open_eighteen_cards()
  sample = download(tab, "Download purchases")
  expect tab.downloads()[0].name == "case-5-purchases.csv" and sample.lines().size == 1 + 47
  expect sample.lines()[..2] == [
    "Card,Time,Merchant,Region,Terminal,Amount,Fraud",
    "1001,2026-10-17 12:00,Colossal Superstore,Ring Road,Counter,42.00,No",
  ]
  expect tab.is_visible("Reveal the answer") and tab.has_text(css("body"), "made-up")

  open_file(tab, "sample.csv", sample)
  expect tab.has_text(css(".story"), "Sep 28, 2026 to Dec 27, 2026")
  expect rows(tab) == [
    "Gull Point Fuel | Oct 19 – Nov 1 | 66.7% | 16.7% | +50.0",
    "Suds Car Wash | Oct 19 – Oct 25 | 50.0% | 8.3% | +41.7",
    "Boathouse Grill | Nov 16 – Nov 29 | 33.3% | 8.3% | +25.0",
  ]
  tab.click("How it works")
  expect tab.texts(css(".actions button")) == ["Download cards"]
  expect not tab.has_text(css("body"), "made-up")
}

test "a finding in the first case's file is apart from that case's own" {
  set_time_limit(120s)
  tab = open_tab("/")
  tab.click("Boathouse Grill")
  accept(tab)
  own = findings_shown(tab)
  open_file(tab, "sample.csv", download(tab, "Download purchases"))
  expect tab.has_text(css(".story"), "37,624 rows used and 0 left out")
  expect tab.texts(css(".dossier h2, .dossier .scope, .sum small"))[..4] == [
    "Gull Point Fuel",
    "Harbor · Oct 19 – Nov 8",
    "79 of 110 affected",
    "94 of 1,090 unaffected",
  ]
  accept(tab)
  expect findings_shown(tab)
    == ["Gull Point Fuel", "Oct 19 – Nov 8", "79 set aside", "94 more at risk"]
  tab.type("Case", "The autumn wave")
  expect findings_shown(tab) == own and own[0] == "Boathouse Grill"
}
