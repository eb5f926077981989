import random
import ./tests/support/files { file_of }
import ./tests/support/samples { bank_rows, early_rows }

fn opened(lines: [Text]) -> Intake { take_in(purchase_file.read(file_of(lines))) }

fn refusal(lines: [Text]) -> Text {
  _ = opened(lines) catch refused { return refused.reason }
  ""
}

test "bank.csv has seven cards at five merchants, in order of their text" {
  intake = opened(bank_rows)
  expect intake.setting.calendar.span() == "Dec 23, 2024 to Mar 23, 2025"
  expect (intake.used, intake.left_out) == (14, 0)
  expect intake.cards.map(card => card.number) == ["007", "7", "A7", "B2", "C1", "C2", "C3"]
  expect intake.setting.regions == ["East", "Online", "West"]
  expect intake.setting.merchants == [
    Merchant { label: "Ace Parking", region: "West", terminals: [:kiosk] },
    Merchant { label: "Bean, Inc.", region: "West", terminals: [:counter] },
    Merchant { label: "Deli 9", region: "West", terminals: [:counter] },
    Merchant { label: "Gift Hub", region: "Online", terminals: [:web] },
    Merchant { label: "Kwik Gas", region: "East", terminals: [:counter, :pump] },
  ]

  // These are the first and last minutes of the 13 weeks.
  expect intake.cards[6].purchases == [Purchase { shop: 3, terminal: :web, at: 0, cents: 2500 }]
  expect intake.cards[3].first_fraud == 13 * 7 * 24 * 60 - 1
}

test "rows that are left out are counted, and add no card, merchant, region or terminal" {
  lines = bank_rows + early_rows + ["D1,2025-03-13 10:00,Deli 9,West,ATM,9,Yes"]
  expect opened(lines) == Intake { ..opened(bank_rows), left_out: 4 }
}

test "an early purchase is left out alone, and a fraud in the first minute isn't early" {
  intake = opened(
    bank_rows + [
      "C1,2024-12-22 23:59:59,Deli 9,West,Counter,9,No",
      "E1,2024-12-23 00:00,Deli 9,West,Counter,9,Yes",
    ]
  )
  expect (intake.used, intake.left_out, intake.cards.size) == (15, 1, 8)
}

test "the latest row sets the weeks, even if its card is left out" {
  intake = opened(bank_rows + [early_rows[1], "D1,2025-03-24 00:00,Deli 9,West,Counter,9,No"])
  expect intake.setting.calendar.span() == "Dec 30, 2024 to Mar 30, 2025"
  expect (intake.used, intake.left_out) == (13, 3)
}

test "a file that leaves either group empty is refused" {
  weeks = "Its last 13 weeks, Dec 23, 2024 to Mar 23, 2025, leave"
  expect refusal([]) == "It has no purchases under its heading."
  expect refusal(bank_rows[..10]) == "{weeks} no unaffected card to compare with."
  expect refusal(early_rows + [bank_rows[3]]) == "{weeks} no misused card to explain."
}

// bank.csv has five merchants in three regions.
test "the limits on merchants and regions count rows that are left out" {
  (room, things) = each((495, "500 merchants"), (27, "30 regions"))
  early = List.filled_by(room + 1, i => {
    "C1,2024-12-22,M{i},{if room == 27 { "R{i}" } else { "West" }},Web,1,No"
  })

  expect opened(bank_rows + early[1..]).left_out == room
  expect refusal(bank_rows + early).starts_with("It has more than {things}")
}

test "dates at either end of the calendar can be opened" {
  day = each("0000-01-01", "1969-12-31", "9999-12-31")
  expect opened(["1,{day} 00:00,M,R,Web,1,Yes", "2,{day} 23:59,M,R,Web,1,No"]).used == 2
  expect refusal(["1,{day} 00:00,M,R,Web,1,Yes"]).ends_with("to compare with.")
}

test "the order of the rows changes nothing" (seed: Int) {
  var lines = bank_rows + early_rows + [bank_rows[1], bank_rows[1].replace("40.00", "41")]
  expected = opened(lines)
  var rng = random.new(seed)
  rng.shuffle(edit lines)
  expect opened(lines) == expected
}
