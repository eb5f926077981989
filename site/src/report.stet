// The findings as a spreadsheet, with a row for each card that's listed under each of them.
import csv
import ./cards { Suspect }
import ./findings { Finding }
import ./quarter

pub fn as_csv(found: [Finding]) -> Text {
  var sheet = csv.Writer.for_people(',')
  sheet.write_row(["Card", "Status", "Merchant", "From", "To", "Terminal"])
  for finding in found {
    for number in finding.explained.sorted() {
      sheet.write_row(row(number, "Misused", finding.suspect))
    }

    for number in finding.exposed.sorted() {
      sheet.write_row(row(number, "At risk", finding.suspect))
    }
  }

  // Without this mark, Excel garbles a name such as Otter Café.
  "\u{feff}{sheet.take_text()}"
}

fn row(number: Int, status: Str, suspect: Suspect) -> List<Text> {
  [
    "{number}",
    status,
    suspect.shop.label,
    quarter.format("%F", suspect.window.start()),
    quarter.format("%F", suspect.window.end()),
    suspect.terminal?.label else "Any",
  ]
}
