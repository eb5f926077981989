// Makes a file's rows into cards and merchants, and leaves out those that are too early.
import ./cards { Card, Purchase }
import ./purchase_file { Refusal, Row }
import ./quarter { Calendar }
import ./setting { Merchant, Setting, ShopIndex, Terminal }

pub data Intake { setting: Setting, cards: List<Card>, used: Int, left_out: Int }

pub fn take_in(rows: [Row]) -> Intake {
  intake = arrange(rows) else fail Refusal { reason: "It has no purchases under its heading." }
  weeks = "Its last 13 weeks, {intake.setting.calendar.span()}, leave"
  if not intake.cards.any(card => card.is_affected()) {
    fail Refusal { reason: "{weeks} no misused card to explain." }
  }

  if intake.cards.all(card => card.is_affected()) {
    fail Refusal { reason: "{weeks} no unaffected card to compare with." }
  }

  intake
}

// The rows are sorted first, so that nothing can depend on their order in the file.
fn arrange(rows: [Row]) -> Intake? { arrange_sorted(rows.sorted_by(row => sort_key(row))) }

// This has every field, so only rows that are the same can tie.
fn sort_key(row: Row) -> (Str, Int, Bool, Str, Str, Int, Int) {
  (row.card, row.at, row.is_fraud, row.merchant, row.region, Int(row.terminal), row.cents)
}

fn arrange_sorted(rows: [Row]) -> Intake? {
  calendar = Calendar.ending_with(try rows.map(row => row.at).max())
  used = rows_to_use(rows, calendar)
  merchants = merchants_of(used)
  regions = in_order(merchants.map(merchant => merchant.region))
  Intake {
    setting: Setting { merchants, regions, calendar },
    cards: cards_of(used, merchants, calendar),
    used: used.size,
    left_out: rows.size - used.size,
  }
}

// Without its early fraud, a card would pass for unaffected, or its late purchases for evidence.
fn rows_to_use(rows: [Row], calendar: Calendar) -> List<Row> {
  early_frauds = rows.filter(row => row.is_fraud and row.at < calendar.start)
  misused_early = Set.of(early_frauds.map(row => row.card))
  rows.filter(row => row.at >= calendar.start and not misused_early.has(row.card))
}

// Returns each text once, by code point.
fn in_order(texts: [Text]) -> List<Text> { Set.of(texts).keys().sorted() }

fn merchants_of(rows: [Row]) -> List<Merchant> {
  by_merchant = rows.group_by(row => row.merchant)
  in_order(by_merchant.keys()).map(label => Merchant {
    label,
    region: by_merchant[label][0].region,
    terminals: Terminal.all.filter(
      terminal => by_merchant[label].any(row => row.terminal == terminal)
    ),
  })
}

fn cards_of(rows: [Row], merchants: [Merchant], calendar: Calendar) -> List<Card> {
  var shops = Map<Text, ShopIndex>()
  for shop, merchant in merchants { shops[merchant.label] = shop }

  by_card = rows.group_by(row => row.card)
  by_card.keys().sorted().map(number => Card(number, by_card[number].map(row => Purchase {
    shop: shops[row.merchant],
    terminal: row.terminal,
    at: row.at - calendar.start,
    cents: row.cents,
    is_fraud: row.is_fraud,
  })))
}
