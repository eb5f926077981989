// A slow, plain ranking and download, which are written from their rules, and call none of the code
// that they check.
import time
import ../../cards { Card, Suspect }
import ../../setting { Terminal }
import ../../town { Region, Shop }

pub data Row {
  shop: Shop,
  first: Int,
  last: Int,
  hit: Int,
  affected: Int,
  spared: Int,
  unaffected: Int,
}

pub fn Row.gap(self) -> Int { @hit * @unaffected - @spared * @affected }

pub fn was_misused(card: Card) -> Bool { card.purchases.any(purchase => purchase.is_fraud) }

// Counts the purchases there that came before any fraud.
pub fn visits(card: Card, shop: Shop, first: Int, last: Int, terminal: Terminal?) -> Int {
  var count = 0
  for purchase in card.purchases {
    if Shop.all[purchase.shop] != shop or not first <= purchase.at / 10_080 <= last { continue }
    if terminal is some(wanted) and purchase.terminal != wanted { continue }
    if not card.purchases.any(other => other.is_fraud and other.at <= purchase.at) { count += 1 }
  }

  count
}

pub fn visited(card: Card, shop: Shop, first: Int, last: Int, terminal: Terminal?) -> Bool {
  visits(card, shop, first, last, terminal) > 0
}

// A finding takes every card that counts for it, misused or not.
pub fn without(cards: [Card], row: Row, terminal: Terminal?) -> List<Card> {
  cards.filter(card => not visited(card, row.shop, row.first, row.last, terminal))
}

pub fn row_at(cards: [Card], shop: Shop, first: Int, last: Int, terminal: Terminal?) -> Row {
  var row = Row { shop, first, last, hit: 0, affected: 0, spared: 0, unaffected: 0 }
  for card in cards {
    visit = Int(visited(card, shop, first, last, terminal))
    if was_misused(card) {
      row.hit += visit
      row.affected += 1
    } else {
      row.spared += visit
      row.unaffected += 1
    }
  }

  row
}

pub fn best_row(cards: [Card], shop: Shop, terminal: Terminal?) -> Row {
  var best = row_at(cards, shop, 0, 0, terminal)
  for length in 1..=4 {
    for first in 0..=13 - length {
      row = row_at(cards, shop, first, first + length - 1, terminal)
      if row.gap() > best.gap() { best = row }
    }
  }

  best
}

pub fn rows(cards: [Card], region: Region?, terminal: Terminal?) -> List<Row> {
  Shop.all
    .filter(shop => region is none or region == shop.region)
    .map(shop => best_row(cards, shop, terminal))
    .filter(row => row.gap() > 0)
    .sorted_by(row => -row.gap())
}

fn counts_for(card: Card, finding: Suspect) -> Bool {
  visited(card, Shop.all[finding.shop], finding.window.first, finding.window.last, finding.terminal)
}

fn date(day: Int) -> Text {
  "{time.Date.of(2026, 10, 5)?.plus_days(day) else panic("it's within the quarter")}"
}

fn name(finding: Suspect) -> Text {
  only = if finding.terminal is some(it) { " · {it.label} only" } else { "" }
  "{Shop.all[finding.shop].label}, {town.calendar.label(finding.window)}{only}"
}

// Returns the cells under the heading. Each finding takes its cards off the pile.
pub fn download(cards: [Card], findings: [Suspect]) -> List<List<Text>> {
  var sheet = List<List<Text>>(), pile = cards.sorted_by(card => card.number)
  for at, finding in findings {
    for (status, is_misused) in [("Misused", true), ("At risk", false)] {
      for card in pile {
        if was_misused(card) != is_misused or not counts_for(card, finding) { continue }
        sheet.push([
          card.number,
          status,
          Shop.all[finding.shop].label,
          date(7 * finding.window.first),
          date(7 * finding.window.last + 6),
          finding.terminal?.label else "Any",
          findings[at + 1..].filter(later => counts_for(card, later)).map(name).join("; "),
        ])
      }
    }

    pile.retain(card => not counts_for(card, finding))
  }

  for card in pile {
    if was_misused(card) { sheet.push([card.number, "Misused", "", "", "", "", ""]) }
  }

  sheet
}
