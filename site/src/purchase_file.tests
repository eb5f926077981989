import ./tests/support/files { file_of, heading }
import ./tests/support/samples { bank, bank_with }

// Returns the reason, and then its details.
fn refusal(bytes: [u8]) -> List<Text> {
  _ = read(bytes) catch refused { return [refused.reason] + refused.details }
  []
}

// March 22, 2025 is 20,169 days into 1970.
const march_22 = 20_169 * 24 * 60

test "a row keeps its card's text, and drops its seconds" {
  rows = read(bank())
  expect rows.size == 14 and rows[10].card == "7" and rows[6].merchant == "Bean, Inc."
  expect rows[4].terminal == :pump and not rows[4].is_fraud
  expect rows[5] == Row {
    card: "007",
    at: march_22 + 8 * 60 + 15,
    has_time: true,
    merchant: "Gift Hub",
    region: "Online",
    terminal: :web,
    cents: 25_000,
    is_fraud: true,
  }
}

test "a date alone has no time, even with spaces around it, but midnight is one" {
  (cell, has_time) = each(
    ("2025-03-22", false),
    (`" 2025-03-22 "`, false),
    ("2025-03-22 00:00", true),
    ("2025-03-22 00:00:00", true),
  )
  row = read(file_of(["A7,{cell},Kwik Gas,East,Web,4,{each("Yes", "No")}"]))[0]
  expect (row.at, row.has_time) == (march_22, has_time)
}

test "other columns, blank lines, spaces, case and the kind of line break change nothing" {
  lines: List<Text> = [
    "",
    ` "FRAUD" ,Note,amount, Terminal,Region,Merchant ,time,Note,card,`,
    "   ",
    `yes,"a, b", 4.5 ,\tatm\t, West , "Bean, Inc." ," 2025-03-22 08:15 ",, 007 ,`.replace(
      `\t`,
      "\t",
    ),
    ",,,,,,,,,",
    "",
  ]
  expect read(each("", "\u{feff}") + lines.join(each("\n", "\r\n", "\r")))
    == read(file_of([`007,2025-03-22 08:15,"Bean, Inc.",West,ATM,4.50,Yes`]))
  expect read("\u{feff}\"Card\"" + bank()[4..]) == read(bank())
}

test parse_cents {
  "45"                   => 4500
  "45.00"                => 4500
  "35.5"                 => 3550
  "0.07"                 => 7
  "45."                  => none
  ".50"                  => none
  "45.001"               => none
  "-45"                  => none
  "$45"                  => none
  "1,234"                => none
  "1e3"                  => none
  "4.-5"                 => none
  "99999999999999999999" => none
}

test parse_time {
  "2025-03-22 00:00"       => When { at: 29_043_360, has_time: true }
  "2025-03-22 23:59:59"    => When { at: 29_044_799, has_time: true }
  "1969-12-31 23:59"       => When { at: -1, has_time: true }
  "2025-02-29 10:00"       => none
  "2025-03-22 24:00"       => none
  "2025-03-22 10:60"       => none
  "2025-03-22 10:00:61"    => none
  "2025-03-22 10:00:00.5"  => none
  "2025-03-22 10:00Z"      => none
  "2025-03-22 10:00+01:00" => none
  "2025-03-22"             => When { at: 29_043_360, has_time: false }
  "2025-02-29"             => none
  "2025-3-22"              => none
  "20250322"               => none
  "2025-03-22Z"            => none
  "2025-03-22T"            => none
  "2025-03-22T10:00"       => none
  "2025-03-22 10"          => none
  "2025-03-22 1000"        => none
  "10:00"                  => none
  "3/22/2025 10:00"        => none
}

test "bad rows are counted, and each one's line and faults are given" {
  expect refusal(bank_with([(3, "03-04", "02-30"), (9, "Counter", "Phone")])) == [
    "It has 2 bad rows.",
    "Line 3: Time “2025-02-30 10:00” isn’t a real date like 2025-03-04, or date and time like 2025-03-04 10:00.",
    "Line 9: Terminal “Phone” isn’t Counter, Kiosk, Fuel pump, ATM or Web.",
  ]
  expect refusal(file_of([" ,2025-03-04 10:00,,,Web,lots,Maybe"])) == [
    "It has 1 bad row.",
    "Line 2: Card is empty. Merchant is empty. Region is empty. Amount “lots” isn’t dollars like 45 or 45.00. Fraud “Maybe” isn’t Yes or No.",
  ]
}

test "only five bad rows are described, and lines count as an editor shows them" {
  (short, long) = ("A7,2025-03-04 10:00", "A7,2025-03-04 10:00,Bean, Inc.,West,Counter,4,No")
  two_lines = "A7,2025-03-04 10:00,\"Kwik\nGas\",East,Web,4,No"
  expect refusal(file_of(["", short, two_lines, long, "x", "x", "x", "x"])) == [
    "It has 6 bad rows. These are the first 5.",
    "Line 3: It has 2 cells, but the heading has 7.",
    "Line 6: It has 8 cells, but the heading has 7.",
    "Line 7: It has 1 cell, but the heading has 7.",
    "Line 8: It has 1 cell, but the heading has 7.",
    "Line 9: It has 1 cell, but the heading has 7.",
  ]
}

test "a file that isn't such a table is refused, with the reason" {
  expect refusal(each("", "\n \n", "\u{feff}")) == ["It’s empty."]
  expect refusal(concat([bank(), [u8(0xe9)]])) == ["It isn’t UTF-8 text. Save it as “CSV UTF-8”."]
  expect refusal(bank_with([(15, "Gift", `"Gift`)]))
    == ["It can’t be read as CSV. On line 15, a quote isn't closed."]
  expect refusal(bank().replace(",Fraud", ",Note"))[1..] == ["It has no Fraud column."]
  expect refusal("{heading}, card")[1..] == ["It has more than one Card column."]
  expect refusal(bank_with([(12, "East", "West")]))
    == ["It puts Kwik Gas in two regions, East and West."]
}

fn spread(rows: Int, merchants: Int, regions: Int) -> Text {
  file_of(List.filled_by(rows, i => {
    "{i},2025-03-04 10:00,M{i % merchants},R{i % merchants % regions},Web,1,No"
  }))
}

test "the largest file is read, and one with a row, a merchant or a region more is refused" {
  set_time_limit(120s)
  expect read(spread(200_000, 500, 30) + "\n\n").size == 200_000
  most = "which is the most that the page takes."
  expect refusal(spread(200_001, 500, 30)) == ["It has more than 200,000 rows, {most}"]
  expect refusal(spread(600, 501, 30)) == ["It has more than 500 merchants, {most}"]
  expect refusal(spread(600, 500, 31)) == ["It has more than 30 regions, {most}"]
}
