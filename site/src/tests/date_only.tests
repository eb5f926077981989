// Working a file in which some rows have a date and no time of day.
import test_tabs { BrowserTab, css }
import ./support/files { file_of, rows_with }
import ./support/reading {
  accept_for, download_cards, how_to_choose_cards, open_statement, open_tab_with_file, rows,
  statement_rows,
}

with test_tabs

const days_rows: List<Text> = [
  "A7,2025-03-04,Kwik Gas,East,Fuel pump,40.00,No",
  "A7,2025-03-06,Kwik Gas,East,Fuel pump,35.50,No",
  "A7,2025-03-20,Gift Hub,Online,Web,300,Yes",
  "A7,2025-03-21,Deli 9,West,Counter,4.50,No",
  "B2,2025-03-09,Kwik Gas,East,Fuel pump,20,No",
  "B2,2025-03-23,Gift Hub,Online,Web,99.99,Yes",
  "C1,2025-03-10,Kwik Gas,East,Fuel pump,30,No",
  "C2,2025-03-13,Deli 9,West,Counter,12,No",
  "C3,2024-12-23,Gift Hub,Online,Web,25,No",
  "C4,2024-12-22,Old Shop,North,Counter,5,No",
]

fn open_days(lines: [Text]) -> BrowserTab { open_tab_with_file("days.csv", file_of(lines)) }

// Returns the statement's first sentences, and then a line for each row.
fn statement_of(tab: BrowserTab, card: Str) -> List<Text> {
  open_statement(tab, card)
  tab.texts(css(".standing")) + statement_rows(tab)
}

const kwik_gas_alone: List<Text> = ["Kwik Gas | Mar 3 – Mar 9 | 100.0% | 0.0% | +100.0"]

const misused_early: List<Text> = [
  "D1,2024-12-22,Gift Hub,Online,Web,80,Yes",
  "D1,2025-03-05 10:00,Deli 9,West,Counter,9,No",
]

test "days.csv opens, and leaves out a card whose fraud is dated before the weeks" {
  (lines, left_out) = each((days_rows, 1), (days_rows + misused_early, 3))
  tab = open_days(lines)
  expect tab.texts(css(".story h2, .story p")) == [
    "2 cards were misused. Where did they leak?",
    "days.csv also has 3 unaffected cards. Its 13 weeks are Dec 23, 2024 to Mar 23, 2025, with 9 rows used and {left_out} left out.",
    how_to_choose_cards,
  ]
  expect rows(tab) == kwik_gas_alone
  expect tab.texts(css(".sum small"))[..2] == ["2 of 2 affected", "0 of 3 unaffected"]
}

test "a statement shows just the dates" {
  expect statement_of(open_days(days_rows), "A7") == [
    "First misused on Mar 20. Still unexplained.",
    "Kwik Gas|Mar 4|Fuel pump|$40.00|Counts",
    "Kwik Gas|Mar 6|Fuel pump|$35.50|Repeat",
    "Gift Hub|Mar 20|Web|$300.00|Fraud",
    "Deli 9|Mar 21|Counter|$4.50|Too late to count",
  ]
}

test "a finding in days.csv is downloaded" {
  tab = open_days(days_rows)
  accept_for(tab, "Kwik Gas", "Mar 3 – Mar 16")
  expect download_cards(tab).lines() == [
    "Card,Status,Merchant,From,To,Terminal,Also at",
    "A7,Misused,Kwik Gas,2025-03-03,2025-03-16,Any,",
    "B2,Misused,Kwik Gas,2025-03-03,2025-03-16,Any,",
    "C1,At risk,Kwik Gas,2025-03-03,2025-03-16,Any,",
  ]
}

test "a date alone is listed above that day's midnight, whatever the file's order" {
  lines = rows_with(days_rows, [(3, "2025-03-06", "2025-03-04 00:00")])
  tab = open_days(each(lines, lines.reversed()))
  expect rows(tab) == kwik_gas_alone
  expect statement_of(tab, "A7")[1..3]
    == ["Kwik Gas|Mar 4|Fuel pump|$40.00|Counts", "Kwik Gas|Mar 4, 00:00|Fuel pump|$35.50|Repeat"]
}

test "a date alone on a Monday moves the weeks on" {
  tab = open_days(rows_with(days_rows, [(7, "2025-03-23", "2025-03-24")]))
  expect tab.has_text(
    css(".story"),
    "Dec 30, 2024 to Mar 30, 2025, with 8 rows used and 2 left out.",
  )
  expect rows(tab) == kwik_gas_alone
  expect tab.texts(css(".sum small"))[..2] == ["2 of 2 affected", "0 of 2 unaffected"]
}

test "any other Time is a bad row, and so is a refund" {
  tab = open_days(rows_with(days_rows, [
    (2, "2025-03-04", "2025-02-30"),
    (3, "2025-03-06", "2025-03"),
    (4, "2025-03-20", "03/20/2025"),
    (5, "2025-03-21", "2025-03-21 10"),
    (6, ",20,", ",-20,"),
  ]))
  forms = "isn’t a real date like 2025-03-04, or date and time like 2025-03-04 10:00."
  expect tab.texts(css(".refusal p, .refusal li")) == [
    "days.csv wasn’t opened. It has 5 bad rows.",
    "Line 2: Time “2025-02-30” {forms}",
    "Line 3: Time “2025-03” {forms}",
    "Line 4: Time “03/20/2025” {forms}",
    "Line 5: Time “2025-03-21 10” {forms}",
    "Line 6: Amount “-20” isn’t dollars like 45 or 45.00.",
  ]
}

test "a date alone on the day of a first fraud is listed above it, but doesn't count" {
  tab = open_days(rows_with(days_rows, [(4, "03-20", "03-21 23:59")]))
  expect rows(tab) == kwik_gas_alone
  statement = statement_of(tab, "A7")
  expect statement[0] == "First misused on Mar 21, 23:59. Still unexplained."
  expect statement[3..]
    == ["Deli 9|Mar 21|Counter|$4.50|Too late to count", "Gift Hub|Mar 21, 23:59|Web|$300.00|Fraud"]
}

test "a first fraud with only a date takes no time from another row of that day" {
  (is_fraud, note) = each(("No", "Too late to count"), ("Yes", "Fraud"))
  tab = open_days(days_rows + ["A7,2025-03-20 00:00,Ace Parking,West,Kiosk,2,{is_fraud}"])
  expect rows(tab) == kwik_gas_alone
  statement = statement_of(tab, "A7")
  expect statement[0] == "First misused on Mar 20. Still unexplained."
  expect statement[3..5]
    == ["Gift Hub|Mar 20|Web|$300.00|Fraud", "Ace Parking|Mar 20, 00:00|Kiosk|$2.00|{note}"]
}

test "a first fraud at midnight keeps its time, beside dates alone" {
  tab = open_days(days_rows + ["A7,2025-03-06 00:00,Gift Hub,Online,Web,2,Yes"])
  expect statement_of(tab, "A7")[0] == "First misused on Mar 6, 00:00. Still unexplained."
}

test "no text or label on the page has a time of day, if her file has none" {
  tab = open_days(days_rows)
  _ = statement_of(tab, "B2")
  expect tab.has_text(css(".statement"), "Mar 23") and not tab.has_text(css("body"), "00:00")
  expect tab.count(css(`[aria-label*="00:00"], [title*="00:00"]`)) == 0
}
