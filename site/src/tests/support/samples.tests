// The files of purchases that several files of tests open.
import ./files { buy, file_of, misuse, rows_with }

// bank.csv is small, and has a little of everything that a bank's file may have.
pub const bank_rows: List<Text> = [
  "A7,2025-03-20 09:00,Gift Hub,Online,Web,300,Yes",
  "A7,2025-03-04 10:00,Kwik Gas,East,Fuel pump,40.00,No",
  "A7,2025-03-06 10:00,Kwik Gas,East,Fuel pump,35.50,No",
  `A7,2025-03-21 12:00,"Bean, Inc.",West,Counter,4.50,No`,
  "007,2025-03-11 18:30,Kwik Gas,East,fuel pump,20,no",
  "007,2025-03-22 08:15:40,Gift Hub,Online,Web,250,YES",
  `007,2025-03-22 08:15:05,"Bean, Inc.",West,Counter,3.00,No`,
  "B2,2025-03-12 13:00,Deli 9,West,Counter,12.00,No",
  "B2,2025-03-12 13:20,Ace Parking,West,Kiosk,2.00,No",
  "B2,2025-03-23 23:59,Gift Hub,Online,Web,99.99,Yes",
  "7,2025-03-05 07:45,Kwik Gas,East,Counter,2.00,No",
  `C1,2025-03-13 09:00,"Bean, Inc.",West,Counter,4.50,No`,
  `C2,2025-03-14 09:00,"Bean, Inc.",West,Counter,4.50,No`,
  "C3,2024-12-23 00:00,Gift Hub,Online,Web,25,No",
]

pub fn bank() -> Text { file_of(bank_rows) }

pub fn bank_with(changes: [(Int, Str, Str)]) -> Text { file_of(rows_with(bank_rows, changes)) }

// None of these is used. D1 was first misused before the 13 weeks.
pub const early_rows: List<Text> = [
  "C4,2024-12-22 23:59,Old Shop,North,Counter,5,No",
  "D1,2024-12-01 10:00,Gift Hub,Online,Web,80,Yes",
  "D1,2025-03-12 10:00,Deli 9,West,Counter,9,No",
]

// In towns.csv, each town has 30 cards that were misused for no shop's fault, and East Mart leaked
// 100 more.
pub fn towns_rows() -> List<Text> {
  buy("E", 0, 999, "East Mart", "2025-02-04")
    + buy("W", 0, 999, "West Mart", "2025-02-04", region: "West")
    + misuse("E", 0, 129)
    + misuse("W", 0, 29)
}

// In one.csv, A buys at Deli and is misused, B buys there too, and C buys at Cafe.
pub const one_rows: List<Text> = [
  "A,2025-03-04,Deli,East,Counter,10,No",
  "A,2025-03-20,Gift Hub,Online,Web,10,Yes",
  "B,2025-03-04,Deli,East,Counter,10,No",
  "C,2025-03-04,Cafe,East,Counter,10,No",
]
