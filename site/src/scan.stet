// The quick counter, and the proof that it counts just as tally.stet does. It reads each purchase
// once, and not once for each shop, since a bank's file may have 500 of them.
import ./cards { Card, Purchase, Suspect }
import ./quarter { Minute }
import ./setting { ShopIndex, Terminal }
import ./tally { Score, Share, Tally, scores, tally }

// Scores each of these shops in every window.
pub fn scan(cards: [Card], shops: [ShopIndex], terminal: Terminal?) -> List<List<Score>> {
  claim result.size == shops.size
  claim every at, shop in shops { result[at] == scores(cards, shop, terminal) }

  affected = count_group(cards, shops, terminal, is_affected: true)
  unaffected = count_group(cards, shops, terminal, is_affected: false)
  var found = List<List<Score>>()
  for shop in shops {
    var by_window = List<Score>()
    for i, window in quarter.windows {
      suspect = Suspect { shop, window, terminal }
      counted = Tally { affected: affected.share(shop, i), unaffected: unaffected.share(shop, i) }
      proof counts_its_group(affected, cards, suspect, i, true)
      proof counts_its_group(unaffected, cards, suspect, i, false)
      prove counted == tally(cards, suspect)
      by_window.push(Score { suspect, tally: counted })
    }

    prove by_window == scores(cards, shop, terminal)
    found.push(by_window)
  }

  found
}

// The cards that have been counted for one shop and window. A group's cards take turns, from 1, and
// `last_turn` is that of the last one counted here, which keeps a repeat from counting again.
data Visitors { count: Size = 0, last_turn: Size = 0 }

// How many cards a group has, and each shop's visitors among them in each window.
data Group { cards: Size, visitors: Map<ShopIndex, List<Visitors>> }

fn Group.share(self, shop: ShopIndex, window_at: Int) -> Share {
  Share { visitors: @visitors[shop][window_at].count, cards: @cards }
}

// The group has counted just these cards.
spec fn has_counted(group: Group, cards: [Card], terminal: Terminal?, is_affected: Bool) -> Bool {
  group.cards == cards.count(card => card.is_affected() == is_affected)
    and every shop, by_window in group.visitors {
      by_window.size == quarter.windows.size and every i, window in quarter.windows {
        by_window[i].last_turn <= group.cards
          and by_window[i].count == cards.count(
            card => card.is_affected() == is_affected
              and card.points_to(Suspect { shop, window, terminal })
          )
      }
    }
}

proof fn counts_its_group(
  group: Group,
  cards: [Card],
  suspect: Suspect,
  at: Int,
  is_affected: Bool,
) {
  require has_counted(group, cards, suspect.terminal, is_affected)
  require group.visitors.has(suspect.shop) and quarter.windows.get(at) == suspect.window

  spec counted = tally(cards, suspect)
  spec share = if is_affected { counted.affected } else { counted.unaffected }
  claim group.cards == share.cards and group.visitors[suspect.shop][at].count == share.visitors

  prove group.visitors[suspect.shop][at].count
    == cards.count(card => card.is_affected() == is_affected and card.points_to(suspect))
}

fn count_group(cards: [Card], shops: [ShopIndex], terminal: Terminal?, is_affected: Bool) -> Group {
  claim every shop in shops { result.visitors.has(shop) }
  claim has_counted(result, cards, terminal, is_affected)

  var group = Group { cards: 0, visitors: Map() }
  for shop in shops {
    group.visitors[shop] = List.filled(quarter.windows.size, Visitors {})
  }

  for done, card in cards {
    invariant has_counted(group, cards[..done], terminal, is_affected)

    if card.is_affected() != is_affected { continue }
    spec before = group
    group.add(card, terminal)
    proof one_more_card(before, group, cards[..done], card, terminal)
  }

  group
}

proof fn one_more_card(
  before: Group,
  after: Group,
  cards: [Card],
  card: Card,
  terminal: Terminal?,
) {
  require has_counted(before, cards, terminal, card.is_affected())
  require has_added(before, after, card, card.purchases, terminal)

  claim has_counted(after, cards + [card], terminal, card.is_affected())

  prove every shop, by_window in after.visitors {
    every i, window in quarter.windows {
      by_window[i].last_turn <= after.cards
        and by_window[i].count
          == before.visitors[shop][i].count
            + Int(card.points_to(Suspect { shop, window, terminal }))
    }
  }
}

// The card has been added to the visitors of each suspect that these purchases of its point to.
spec fn has_added(
  before: Group,
  group: Group,
  card: Card,
  purchases: [Purchase],
  terminal: Terminal?,
) -> Bool {
  group.cards == before.cards + 1 and every shop: ShopIndex {
    group.visitors.has(shop) == before.visitors.has(shop)
      and if before.visitors.has(shop) {
        group.visitors[shop].size == quarter.windows.size and every i, window in quarter.windows {
          (was, now) = (before.visitors[shop][i], group.visitors[shop][i])
          if purchases.any(
            purchase => Suspect { shop, window, terminal }.took(purchase)
              and card.is_evidence(purchase)
          ) {
            now.count == was.count + 1 and now.last_turn == group.cards
          } else {
            now == was
          }
        }
      }
  }
}

fn Group.add(edit self, card: Card, terminal: Terminal?) {
  proved require every _, by_window in @visitors {
    by_window.size == quarter.windows.size and by_window.all(it => it.last_turn <= @cards)
  }

  claim has_added(old self, self, card, card.purchases, terminal)

  @cards += 1
  for done, purchase in card.purchases {
    invariant has_added(old self, self, card, card.purchases[..done], terminal)

    if not purchase.is_at(purchase.shop, terminal) or not card.is_evidence(purchase) { continue }
    if edit @visitors.get(purchase.shop) is some(by_window) {
      add_visit(edit by_window, @cards, purchase.at)
    }
  }
}

// Counts the card whose turn it is in each window that has this minute, unless it's there already.
fn add_visit(edit by_window: List<Visitors>, turn: Size, at: Minute) {
  proved require by_window.size == quarter.windows.size
  claim by_window.size == quarter.windows.size
  claim every i, was in old by_window {
    if quarter.windows[i].has(at) and was.last_turn != turn {
      by_window[i].count == was.count + 1 and by_window[i].last_turn == turn
    } else {
      by_window[i] == was
    }
  }

  for i, window in quarter.windows {
    if window.has(at) and by_window[i].last_turn != turn {
      by_window[i] = Visitors { count: by_window[i].count + 1, last_turn: turn }
    }
  }
}
