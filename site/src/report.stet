// The cards that a bank should replace, as a spreadsheet with one row for each.
import csv
import ./cards { Card, Suspect }
import ./setting { Setting }
import ./spreadsheet
import ./words

// `under` is the position of the earliest finding that the card counts for, and `also_at` are the
// later ones.
data Row { number: Text, is_misused: Bool, under: Int?, also_at: List<Suspect> }

pub fn as_csv(cards: [Card], accepted: [Suspect], setting: Setting) -> Text {
  // A card such as 007 is marked, so that a spreadsheet keeps all its digits.
  var sheet = csv.Writer.for_people(',', [:words])
  sheet.write_row(["Card", "Status", "Merchant", "From", "To", "Terminal", "Also at"])
  for row in rows(cards, accepted) { sheet.write_row(row.cells(accepted, setting)) }
  spreadsheet.finish(sheet)
}

fn rows(cards: [Card], accepted: [Suspect]) -> List<Row> {
  // A bank that works down the rows replaces each card that's in danger once, and no other.
  claim every number: Text {
    result.count(row => row.number == number) == cards.count(
      card => card.number == number
        and (card.is_affected() or accepted.any(suspect => card.points_to(suspect)))
    )
  }

  claim every row in result { cards.any(card => row == row_for(card, accepted)) }
  claim every i in 1..result.size { is_in_order(result[i - 1], result[i]) }

  cards
    .map(card => row_for(card, accepted))
    .filter(row => row.is_misused or row.under is not none)
    .sorted_by(row => (row.under else accepted.size, not row.is_misused, row.number[..]))
}

// The rows go finding by finding, misused before at risk, by number. Those with no finding are
// last.
spec fn is_in_order(a: Row, b: Row) -> Bool {
  if a.under != b.under {
    a.under is some(first) and (b.under is none or b.under is some(second) and first < second)
  } else if a.is_misused != b.is_misused {
    a.is_misused
  } else {
    a.number <= b.number
  }
}

fn row_for(card: Card, accepted: [Suspect]) -> Row {
  claim result.number == card.number and result.is_misused == card.is_affected()
  claim match result.under {
    none => result.also_at.is_empty() and not accepted.any(suspect => card.points_to(suspect))
    some(at) => 0 <= at < accepted.size
      and (every i in 0..at { not card.points_to(accepted[i]) })
      and card.points_to(accepted[at])
      and result.also_at == accepted[at + 1..].filter(suspect => card.points_to(suspect))
  }

  under = accepted.find_where(suspect => card.points_to(suspect))
  later = if under is some(at) { accepted[at + 1..] } else { [] }
  Row {
    number: card.number,
    is_misused: card.is_affected(),
    under,
    also_at: later.filter(suspect => card.points_to(suspect)),
  }
}

fn Row.cells(self, accepted: [Suspect], setting: Setting) -> List<Text> {
  status = if @is_misused { "Misused" } else { "At risk" }
  at = @under else return [@number, status, "", "", "", "", ""]
  suspect = accepted[at]
  [
    @number,
    status,
    setting.merchants[suspect.shop].label,
    setting.calendar.format("%F", suspect.window.start()),
    setting.calendar.format("%F", suspect.window.end()),
    suspect.terminal?.label else "Any",
    @also_at.map(later => words.name(later, setting)).join("; "),
  ]
}
