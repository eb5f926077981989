// The tickets' files, such as bank.csv, and ways to change them.

pub const heading = "Card,Time,Merchant,Region,Terminal,Amount,Fraud"

pub const bank_rows: List<Text> = [
  "A7,2025-03-20 09:00,Gift Hub,Online,Web,300,Yes",
  "A7,2025-03-04 10:00,Kwik Gas,East,Fuel pump,40.00,No",
  "A7,2025-03-06 10:00,Kwik Gas,East,Fuel pump,35.50,No",
  `A7,2025-03-21 12:00,"Bean, Inc.",West,Counter,4.50,No`,
  "007,2025-03-11 18:30,Kwik Gas,East,fuel pump,20,no",
  "007,2025-03-22 08:15:40,Gift Hub,Online,Web,250,YES",
  `007,2025-03-22 08:15:05,"Bean, Inc.",West,Counter,3.00,No`,
  "B2,2025-03-12 13:00,Deli 9,West,Counter,12.00,No",
  "B2,2025-03-12 13:20,Ace Parking,West,Kiosk,2.00,No",
  "B2,2025-03-23 23:59,Gift Hub,Online,Web,99.99,Yes",
  "7,2025-03-05 07:45,Kwik Gas,East,Counter,2.00,No",
  `C1,2025-03-13 09:00,"Bean, Inc.",West,Counter,4.50,No`,
  `C2,2025-03-14 09:00,"Bean, Inc.",West,Counter,4.50,No`,
  "C3,2024-12-23 00:00,Gift Hub,Online,Web,25,No",
]

pub fn file_of(rows: [Text]) -> Text { "{heading}\n{rows.join("\n")}\n" }

pub fn bank() -> Text { file_of(bank_rows) }

pub fn bank_with(changes: [(Int, Str, Str)]) -> Text { file_of(rows_with(bank_rows, changes)) }

// Makes each of these changes, which gives a line of the file, some text in it and its new text.
pub fn rows_with(original: [Text], changes: [(Int, Str, Str)]) -> List<Text> {
  var rows: List<Text> = original
  for (line, text, changed) in changes {
    expect rows[line - 2].contains(text)
    rows[line - 2] = rows[line - 2].replace(text, changed)
  }

  rows
}

// None of these is used. D1 was first misused before the 13 weeks.
pub const early_rows: List<Text> = [
  "C4,2024-12-22 23:59,Old Shop,North,Counter,5,No",
  "D1,2024-12-01 10:00,Gift Hub,Online,Web,80,Yes",
  "D1,2025-03-12 10:00,Deli 9,West,Counter,9,No",
]

pub const days_rows: List<Text> = [
  "A7,2025-03-04,Kwik Gas,East,Fuel pump,40.00,No",
  "A7,2025-03-06,Kwik Gas,East,Fuel pump,35.50,No",
  "A7,2025-03-20,Gift Hub,Online,Web,300,Yes",
  "A7,2025-03-21,Deli 9,West,Counter,4.50,No",
  "B2,2025-03-09,Kwik Gas,East,Fuel pump,20,No",
  "B2,2025-03-23,Gift Hub,Online,Web,99.99,Yes",
  "C1,2025-03-10,Kwik Gas,East,Fuel pump,30,No",
  "C2,2025-03-13,Deli 9,West,Counter,12,No",
  "C3,2024-12-23,Gift Hub,Online,Web,25,No",
  "C4,2024-12-22,Old Shop,North,Counter,5,No",
]

// Gives each card, such as E0 to E999, a row that ends in these cells.
fn rows_for(letter: Str, first: Int, last: Int, cells: Str) -> List<Text> {
  List.filled_by(last - first + 1, i => "{letter}{first + i},{cells}")
}

pub fn buy(letter: Str, first: Int, last: Int, merchant: Str, date: Str) -> List<Text> {
  region = if merchant == "West Mart" { "West" } else { "East" }
  rows_for(letter, first, last, "{date},{merchant},{region},Counter,10,No")
}

pub fn misuse(letter: Str, first: Int, last: Int) -> List<Text> {
  rows_for(letter, first, last, "2025-03-20,Gift Hub,Online,Web,10,Yes")
}

// Each town has 30 cards that were misused for no shop's fault, and East Mart leaked 100 more.
pub fn towns_rows() -> List<Text> {
  buy("E", 0, 999, "East Mart", "2025-02-04")
    + buy("W", 0, 999, "West Mart", "2025-02-04")
    + misuse("E", 0, 129)
    + misuse("W", 0, 29)
}

pub fn pay_bills(first: Int, last: Int) -> List<Text> {
  rows_for("U", first, last, "2025-03-20,Water Co,Online,Web,10,No")
}

// A few misused cards are alone at Mart in one week, and the next week is busy.
pub fn mart(early_cards: Int) -> Text {
  file_of(
    misuse("M", 0, 99)
      + pay_bills(0, 999)
      + buy("M", 0, early_cards - 1, "Mart", "2025-02-04")
      + buy("M", early_cards, 50, "Mart", "2025-02-11")
      + buy("U", 0, 399, "Mart", "2025-02-11")
  )
}
