// The CSV file of purchases that an analyst gets from her bank.
import csv
import time
import unicode
import ./cards { Card }
import ./quarter { WallTime, wall_time }
import ./setting { Setting, Terminal }
import ./spreadsheet

// Chromium can't hold a text of 512 MiB.
const max_megabytes = 500
const max_bytes = max_megabytes * 1024 * 1024

const max_rows = 200_000
const max_merchants = 500
const max_regions = 30
const bad_rows_described = 5

// `wanted` is how a refusal describes the cells that a column takes.
table Column | heading: Str | wanted: Str {
  card       | "Card"       | "text"
  time       | "Time"       | "a real date like 2025-03-04, or date and time like 2025-03-04 10:00"
  merchant   | "Merchant"   | "text"
  region     | "Region"     | "text"
  terminal   | "Terminal"   | "Counter, Kiosk, Fuel pump, ATM or Web"
  amount     | "Amount"     | "dollars like 45 or 45.00"
  fraud      | "Fraud"      | "Yes or No"
}

// A row with only a date is `at` the start of its day.
pub data Row {
  card: Text,
  at: WallTime,
  has_time: Bool,
  merchant: Text,
  region: Text,
  terminal: Terminal,
  cents: Int,
  is_fraud: Bool,
}

// Why a file wasn't opened, in words for her.
pub data Refusal { reason: Text, details: List<Text> = [] }

// This comes before the file is read, since the reading is what a larger one would break.
pub fn check_size(byte_count: Int) {
  if byte_count > max_bytes {
    fail Refusal {
      reason: "It’s larger than {max_megabytes} MB ({max_bytes.with_commas()} bytes), which is the most that the page takes.",
    }
  }
}

// Returns every row of the file, or none of them.
pub fn read(bytes: [u8]) -> List<Row> {
  text = bytes.utf8() else fail Refusal { reason: "It isn’t UTF-8 text. Save it as “CSV UTF-8”." }
  rows = read_rows(csv.repair(text, ',', csv.Leniency { trim_around_quotes: true }))
  check_merchants(rows)
  rows
}

fn read_rows(text: Str) -> List<Row> {
  var reader = csv.reader(text, ',')
  if not next_row(edit reader) { fail Refusal { reason: "It’s empty." } }
  layout = read_heading(reader.row)

  var rows = List<Row>(), bad_count = 0, details = List<Text>()
  while next_row(edit reader) {
    check_limit(rows.size + bad_count + 1, max_rows, "rows")
    row = layout.read_row(reader.row) catch bad {
      bad_count += 1
      if bad_count <= bad_rows_described { details.push("Line {reader.line}: {bad.faults}") }
      continue
    }

    rows.push(row)
  }

  if bad_count == 0 { return rows }
  first = if bad_count > details.size { " These are the first {details.size}." } else { "" }
  count = "{bad_count.with_commas()} bad {if bad_count == 1 { "row" } else { "rows" }}"
  fail Refusal { reason: "It has {count}.{first}", details }
}

// Skips blank lines, including those that a spreadsheet writes as nothing but commas.
fn next_row(edit reader: csv.Reader) -> Bool {
  loop {
    is_row = reader.next() catch e {
      fail Refusal { reason: "It can’t be read as CSV. On line {e.line}, {e.kind.message()}." }
    }

    if not is_row or reader.row.any(cell => not unicode.trim(cell).is_empty()) { return is_row }
  }
}

// `positions` says where each Column is, among a row's `width` cells.
data Layout { positions: List<Int>, width: Int }

fn read_heading(cells: [Text]) -> Layout {
  var positions = List<Int>(), faults = List<Text>()
  for column in Column.all {
    match cells.find_where(cell => column.is_headed(cell)) {
      none => faults.push("It has no {column.heading} column.")
      some(at) if cells[at + 1..].any(cell => column.is_headed(cell)) =>
        faults.push("It has more than one {column.heading} column.")
      some(at) => positions.push(at)
    }
  }

  if faults.is_empty() { return Layout { positions, width: cells.size } }
  fail Refusal {
    reason: "Its heading row has to name each of the seven columns once, with commas between them.",
    details: faults,
  }
}

fn Column.is_headed(self, cell: Str) -> Bool { unicode.trim(cell).equals_no_case_ascii(@heading) }

data BadRow { faults: Text }

fn Layout.read_row(self, cells: [Text]) -> Row {
  // A stray or missing comma would move cells into the wrong columns.
  if cells.size != @width {
    count = cells.size.with_noun("cell", "cells")
    fail BadRow { faults: "It has {count}, but the heading has {@width}." }
  }

  var reader = CellReader { values: @positions.map(at => unicode.trim(cells[at])) }
  reader.read_all() else fail BadRow { faults: reader.faults.join(" ") }
}

// A row's `values` are in the order of Column.
data CellReader { values: List<Str>, faults: List<Text> = [] }

// Every cell is read, even after a bad one, so that she's told of all the row's faults.
fn CellReader.read_all(edit self) -> Row? {
  card = @read(:card, parse_name)
  when = @read(:time, parse_time)
  merchant = @read(:merchant, parse_name)
  region = @read(:region, parse_name)
  terminal = @read(:terminal, parse_terminal)
  cents = @read(:amount, parse_cents)
  is_fraud = @read(:fraud, parse_fraud)

  When { at, has_time } = try when
  Row {
    card: try card,
    at,
    has_time,
    merchant: try merchant,
    region: try region,
    terminal: try terminal,
    cents: try cents,
    is_fraud: try is_fraud,
  }
}

// Returns none if the cell is bad, and adds why to `faults`.
fn CellReader.read<T>(edit self, column: Column, parse: fn(Str) -> T?) -> T? {
  value = @values[Int(column)]
  if value.is_empty() {
    @faults.push("{column.heading} is empty.")
    return none
  }

  parsed = parse(value)
  if parsed is none {
    @faults.push("{column.heading} “{excerpt(value)}” isn’t {column.wanted}.")
  }

  parsed
}

fn excerpt(value: Str) -> Text {
  start = value.first_chars(40)
  if start == value { start } else { "{start}…" }
}

fn parse_name(text: Str) -> Text? { text }

data When { at: WallTime, has_time: Bool }

fn parse_time(text: Str) -> When? {
  (date_text, clock_text) = text.cut(' ')
  date = try time.Date.parse(date_text)
  clock = clock_text else return When { at: wall_time(date), has_time: false }
  if clock.has('.') { return none }
  of_day = try time.TimeOfDay.parse(clock)
  When { at: wall_time(date, minute_of_day: Int(of_day.hour) * 60 + of_day.minute), has_time: true }
}

fn parse_terminal(text: Str) -> Terminal? {
  Terminal.all.first_where(terminal => text.equals_no_case_ascii(terminal.label))
}

// A spreadsheet saves 35.50 as 35.5, so one decimal will do.
fn parse_cents(text: Str) -> Int? {
  (dollars, fraction) = text.cut('.')
  decimals = fraction else "00"
  if dollars.is_empty() or not 1 <= decimals.size <= 2 { return none }
  "{dollars}{decimals.pad_end(2, fill: '0')}".parse_digits(10)
}

fn parse_fraud(text: Str) -> Bool? {
  if text.equals_no_case_ascii("yes") { return true }
  if text.equals_no_case_ascii("no") { return false }
  none
}

fn check_merchants(rows: [Row]) {
  var regions = Map<Text, Text>()
  for row in rows {
    region = regions.get_or_insert(row.merchant, row.region)
    if region != row.region {
      fail Refusal { reason: "It puts {row.merchant} in two regions, {region} and {row.region}." }
    }
  }

  check_limit(regions.size, max_merchants, "merchants")
  check_limit(Set.of(regions.values()).size, max_regions, "regions")
}

fn check_limit(count: Int, limit: Int, things: Str) {
  if count > limit {
    fail Refusal {
      reason: "It has more than {limit.with_commas()} {things}, which is the most that the page takes.",
    }
  }
}

// Writes a made-up case's purchases, which all have times, as such a file, by card and then time.
pub fn write(cards: [Card], setting: Setting) -> Text {
  var sheet = csv.Writer.for_people(',')
  sheet.write_row(Column.all.map(column => Text(column.heading)))
  for card in cards.sorted_by(card => card.number[..]) {
    for purchase in card.purchases.sorted_by(purchase => purchase.at) {
      merchant = setting.merchants[purchase.shop]
      sheet.write_row([
        card.number,
        setting.calendar.format("%F %R", purchase.at),
        merchant.label,
        merchant.region,
        purchase.terminal.label,
        "{purchase.cents / 100}.{(purchase.cents % 100).zero_pad(2)}",
        if purchase.is_fraud { "Yes" } else { "No" },
      ])
    }
  }

  spreadsheet.finish(sheet)
}
