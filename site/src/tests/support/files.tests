// Short ways to write a file of purchases.

pub const heading = "Card,Time,Merchant,Region,Terminal,Amount,Fraud"

pub fn file_of(rows: [Text]) -> Text { "{heading}\n{rows.join("\n")}\n" }

// Makes each of these changes, which gives a line of the file, some text in it and its new text.
pub fn rows_with(original: [Text], changes: [(Int, Str, Str)]) -> List<Text> {
  var rows: List<Text> = original
  for (line, text, changed) in changes {
    expect rows[line - 2].contains(text)
    rows[line - 2] = rows[line - 2].replace(text, changed)
  }

  rows
}

// Gives each card, such as E0 to E999, a row that ends in these cells.
fn rows_for(letter: Str, first: Int, last: Int, cells: Str) -> List<Text> {
  List.filled_by(last - first + 1, i => "{letter}{first + i},{cells}")
}

pub fn buy(
  letter: Str,
  first: Int,
  last: Int,
  merchant: Str,
  date: Str,
  region: Str = "East",
) -> List<Text> {
  rows_for(letter, first, last, "{date},{merchant},{region},Counter,10,No")
}

pub fn misuse(letter: Str, first: Int, last: Int) -> List<Text> {
  rows_for(letter, first, last, "2025-03-20,Gift Hub,Online,Web,10,Yes")
}

pub fn pay_bills(first: Int, last: Int) -> List<Text> {
  rows_for("U", first, last, "2025-03-20,Water Co,Online,Web,10,No")
}
