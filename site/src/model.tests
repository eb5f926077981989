// A slow, plain ranking that's written from the brief, and calls none of the code that it checks.
import ./cards { Card }
import ./town { Region, Shop, Terminal }

pub data Row {
  shop: Shop,
  first: Int,
  last: Int,
  hit: Int,
  affected: Int,
  spared: Int,
  unaffected: Int,
}

pub fn Row.gap(self) -> Int { @hit * @unaffected - @spared * @affected }

fn was_misused(card: Card) -> Bool { card.purchases.any(purchase => purchase.is_fraud) }

fn visited(card: Card, shop: Shop, first: Int, last: Int, terminal: Terminal?) -> Bool {
  for purchase in card.purchases {
    if purchase.shop != shop or not first <= purchase.at / 10_080 <= last { continue }
    if terminal is some(wanted) and purchase.terminal != wanted { continue }
    if not card.purchases.any(other => other.is_fraud and other.at <= purchase.at) { return true }
  }

  false
}

pub fn without(cards: [Card], row: Row, terminal: Terminal?) -> List<Card> {
  cards.filter(
    card => not (was_misused(card) and visited(card, row.shop, row.first, row.last, terminal))
  )
}

pub fn rows(cards: [Card], region: Region?, terminal: Terminal?) -> List<Row> {
  affected = cards.filter(card => was_misused(card))
  unaffected = cards.filter(card => not was_misused(card))
  var found = List<Row>()
  for shop in Shop.all {
    if region is some(wanted) and shop.region != wanted { continue }
    var best: Row? = none
    for length in 1..=4 {
      for first in 0..=13 - length {
        last = first + length - 1
        row = Row {
          shop,
          first,
          last,
          hit: affected.count(card => visited(card, shop, first, last, terminal)),
          affected: affected.size,
          spared: unaffected.count(card => visited(card, shop, first, last, terminal)),
          unaffected: unaffected.size,
        }

        if row.gap() > (best.map(it => it.gap()) else 0) { best = row }
      }
    }

    if best is some(row) { found.push(row) }
  }

  found.sorted_by(row => -row.gap())
}
