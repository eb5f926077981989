// Makes a file's rows into cards and merchants, and leaves out those that are too early.
import ./cards { Card, Purchase }
import ./purchase_file { Refusal, Row }
import ./quarter { Calendar }
import ./setting { Merchant, Setting, ShopIndex, Terminal }

pub data Intake { setting: Setting, cards: List<Card>, used: Int, left_out: Int }

pub fn take_in(rows: [Row]) -> Intake {
  claim succeeds
    == (arrange(rows) is some(intake)
      and intake.cards.any(card => card.is_affected())
      and intake.cards.any(card => not card.is_affected()))
  claim if succeeds { arrange(rows) == result }

  intake = arrange(rows) else fail Refusal { reason: "It has no purchases under its heading." }
  weeks = "Its last 13 weeks, {intake.setting.calendar.span()}, leave"
  if not intake.cards.any(card => card.is_affected()) {
    fail Refusal { reason: "{weeks} no misused card to explain." }
  }

  if intake.cards.all(card => card.is_affected()) {
    fail Refusal { reason: "{weeks} no unaffected card to compare with." }
  }

  intake
}

// The rows are sorted first, so that nothing can depend on their order in the file.
fn arrange(rows: [Row]) -> Intake? {
  claim result == arrange_sorted(in_row_order(rows))
  claim if result is some(intake) { intake.used + intake.left_out == rows.size }
  claim if result is some(intake) { intake.cards.all(card => is_in_statement_order(card)) }

  arrange_sorted(in_row_order(rows))
}

pub proof fn the_order_of_rows_changes_nothing(rows: [Row], shuffled: [Row]) {
  require is_permutation(rows, shuffled)

  claim if arrange(rows) returns first {
    if arrange(shuffled) returns second { first == second }
  }

  permutation_sorted(
    in_row_order(rows),
    in_row_order(shuffled),
    (a, b) => sort_key(a) < sort_key(b),
  )
}

fn in_row_order(rows: [Row]) -> List<Row> {
  claim is_permutation(result, rows)
  claim is_in_time_order(result)

  rows.sorted_by(row => sort_key(row))
}

// This has every field, so only rows that are the same can tie. A row with only a date goes at the
// top of its day, above even one at 00:00.
fn sort_key(row: Row) -> (Str, Int, Bool, Bool, Str, Str, Int, Int) {
  (
    row.card,
    row.at,
    row.has_time,
    row.is_fraud,
    row.merchant,
    row.region,
    Int(row.terminal),
    row.cents,
  )
}

// The purchases go by time, and those with only a date are at the top of their day.
spec fn is_in_statement_order(card: Card) -> Bool {
  every i in 1..card.purchases.size {
    (above, below) = (card.purchases[i - 1], card.purchases[i])
    above.at <= below.at
      and if above.has_time and not below.has_time { above.at / 1440 < below.at / 1440 }
  }
}

spec fn is_in_time_order(rows: [Row]) -> Bool {
  every j, below in rows {
    every i in 0..j {
      if rows[i].card == below.card { (rows[i].at, rows[i].has_time) <= (below.at, below.has_time) }
    }
  }
}

spec fn is_misused_early(card: Str, rows: [Row], calendar: Calendar) -> Bool {
  rows.any(row => row.card == card and row.is_fraud and row.at < calendar.start)
}

spec fn is_used(row: Row, rows: [Row], calendar: Calendar) -> Bool {
  row.at >= calendar.start and not is_misused_early(row.card, rows, calendar)
}

// The card's purchases are just its rows, each at the merchant of that name.
spec fn has_its_rows(card: Card, rows: [Row], merchants: [Merchant], calendar: Calendar) -> Bool {
  own = rows.filter(row => row.card == card.number)
  not own.is_empty() and card.purchases.size == own.size and every i, purchase in card.purchases {
    merchants.get(purchase.shop)?.label == own[i].merchant
      and calendar.start + purchase.at == own[i].at
      and purchase.has_time == own[i].has_time
      and (purchase.terminal, purchase.cents, purchase.is_fraud)
        == (own[i].terminal, own[i].cents, own[i].is_fraud)
  }
}

spec fn keeps_its_first_fraud(card: Card, rows: [Row], calendar: Calendar) -> Bool {
  every row in rows {
    if row.card == card.number and row.is_fraud {
      card.first_fraud is some(first) and calendar.start + first <= row.at
    }
  }
}

proof fn no_fraud_is_lost(card: Card, rows: [Row], merchants: [Merchant], calendar: Calendar) {
  require has_its_rows(card, rows.filter(row => is_used(row, rows, calendar)), merchants, calendar)

  claim keeps_its_first_fraud(card, rows, calendar)

  own = rows.filter(row => is_used(row, rows, calendar)).filter(row => row.card == card.number)
  prove own[0].card == card.number and is_used(own[0], rows, calendar)
}

proof fn order_is_kept(card: Card, rows: [Row], merchants: [Merchant], calendar: Calendar) {
  require has_its_rows(card, rows, merchants, calendar)

  claim if is_in_time_order(rows) { is_in_statement_order(card) }

  prove if is_in_time_order(rows) {
    is_in_time_order(rows.filter(row => row.card == card.number))
  }
}

spec fn is_ascending(texts: [Text]) -> Bool {
  every i in 1..texts.size { texts[i - 1] < texts[i] }
}

fn arrange_sorted(rows: [Row]) -> Intake? {
  claim (result is none) == rows.is_empty()

  // The weeks end with the latest row's.
  claim if result is some(intake) {
    any latest in rows {
      rows.all(row => row.at <= latest.at)
        and intake.setting.calendar == Calendar.ending_with(latest.at)
    }
  }

  // Each row is one card's purchase, or is counted as left out and adds nothing to the case.
  claim if result is some(intake) {
    (merchants, calendar) = (intake.setting.merchants, intake.setting.calendar)
    used = rows.filter(row => is_used(row, rows, calendar))
    intake.used == used.size
      and intake.left_out == rows.size - used.size
      and merchants == merchants_of(used)
      and intake.setting.regions == in_order(merchants.map(merchant => merchant.region))
      and (every row in used { intake.cards.any(card => card.number == row.card) })
      and every card in intake.cards { has_its_rows(card, used, merchants, calendar) }
  }

  claim if result is some(intake) and is_in_time_order(rows) {
    intake.cards.all(card => is_in_statement_order(card))
  }

  // Leaving rows out never makes a misused card look unaffected, or puts its first fraud later.
  claim if result is some(intake) {
    every card in intake.cards { keeps_its_first_fraud(card, rows, intake.setting.calendar) }
  }

  claim if result is some(intake) {
    is_ascending(intake.cards.map(card => card.number))
      and is_ascending(intake.setting.merchants.map(merchant => merchant.label))
      and is_ascending(intake.setting.regions)
  }

  calendar = Calendar.ending_with(try rows.map(row => row.at).max())
  used = rows_to_use(rows, calendar)
  merchants = merchants_of(used)
  regions = in_order(merchants.map(merchant => merchant.region))
  found = cards_of(used, merchants, calendar)
  prove every card in found { keeps_its_first_fraud(card, rows, calendar) } by {
    no_fraud_is_lost(card, rows, merchants, calendar)
  }

  prove if is_in_time_order(rows) { is_in_time_order(used) }
  prove every card in found {
    if is_in_time_order(used) { is_in_statement_order(card) }
  } by {
    order_is_kept(card, used, merchants, calendar)
  }

  Intake {
    setting: Setting { merchants, regions, calendar },
    cards: found,
    used: used.size,
    left_out: rows.size - used.size,
  }
}

// Without its early fraud, a card would pass for unaffected, or its late purchases for evidence.
fn rows_to_use(rows: [Row], calendar: Calendar) -> List<Row> {
  claim result == rows.filter(row => is_used(row, rows, calendar))

  var misused_early = Set<Text>()
  for done, row in rows {
    invariant every card: Text {
      misused_early.has(card) == is_misused_early(card, rows[..done], calendar)
    }

    if row.is_fraud and row.at < calendar.start { _ = misused_early.add(row.card) }
  }

  rows.filter(row => row.at >= calendar.start and not misused_early.has(row.card))
}

// Returns each text once, by code point.
fn in_order(texts: [Text]) -> List<Text> {
  claim is_ascending(result)
  claim every text: Text { result.has(text) == texts.has(text) }

  Set.of(texts).keys().sorted()
}

fn merchants_of(rows: [Row]) -> List<Merchant> {
  claim is_ascending(result.map(merchant => merchant.label))

  // A merchant has just the terminals that its rows show, so no filter hides a purchase.
  claim every merchant in result {
    rows.any(row => row.merchant == merchant.label and row.region == merchant.region)
      and every terminal: Terminal {
        merchant.terminals.has(terminal)
          == rows.any(row => row.merchant == merchant.label and row.terminal == terminal)
      }
  }

  by_merchant = rows.group_by(row => row.merchant)
  in_order(by_merchant.keys()).map(label => Merchant {
    label,
    region: by_merchant[label][0].region,
    terminals: Terminal.all.filter(
      terminal => by_merchant[label].any(row => row.terminal == terminal)
    ),
  })
}

fn cards_of(rows: [Row], merchants: [Merchant], calendar: Calendar) -> List<Card> {
  claim is_ascending(result.map(card => card.number))
  claim every row in rows { result.any(card => card.number == row.card) }
  claim every card in result { has_its_rows(card, rows, merchants, calendar) }

  var shops = Map<Text, ShopIndex>()
  for shop, merchant in merchants {
    invariant every label, at in shops { at < merchants.size and merchants[at].label == label }

    shops[merchant.label] = shop
  }

  by_card = rows.group_by(row => row.card)
  in_order(by_card.keys()).map(number => Card(number, by_card[number].map(row => Purchase {
    shop: shops[row.merchant],
    terminal: row.terminal,
    at: row.at - calendar.start,
    has_time: row.has_time,
    cents: row.cents,
    is_fraud: row.is_fraud,
  })))
}
