// Counting the cards that point to a suspect, and comparing the two groups.
import ./cards { Card, Suspect }
import ./quarter { DateWindow, Minute }
import ./setting { ShopIndex, Terminal }

// Of a group's `cards`, how many point to a suspect.
pub data Share { visitors: Size, cards: Size } where visitors <= cards

pub data Tally { affected: Share, unaffected: Share }

pub data Score { suspect: Suspect, tally: Tally }

// An empty group has no visitors, so its share is 0.
pub fn Share.percent(self) -> F64 {
  if @cards == 0 { 0.0 } else { 100.0 * F64(@visitors) / F64(@cards) }
}

// The affected share less the unaffected share, multiplied by the sizes of both groups. That makes
// it a whole number, so rounding can't break a tie or turn equal shares into a lead.
pub fn Tally.gap(self) -> i128 {
  claim result == @affected.visitors * @unaffected.cards - @unaffected.visitors * @affected.cards

  i128(@affected.visitors) * @unaffected.cards - i128(@unaffected.visitors) * @affected.cards
}

// The gap in percentage points, for showing.
pub fn Tally.points(self) -> F64 {
  pairs = i128(@affected.cards) * @unaffected.cards
  if pairs == 0 { 0.0 } else { 100.0 * F64(@gap()) / F64(pairs) }
}

// A shop that draws the same extra part of each group is larger, and has just the same gap.
pub proof fn size_gains_nothing(small: Tally, large: Tally) {
  require large.affected.cards == small.affected.cards
  require large.unaffected.cards == small.unaffected.cards
  require (large.affected.visitors - small.affected.visitors) * small.unaffected.cards
    == (large.unaffected.visitors - small.unaffected.visitors) * small.affected.cards

  claim large.gap() == small.gap()
}

// This counts cards and not purchases, so each card counts once at most.
pub fn tally(cards: [Card], suspect: Suspect) -> Tally {
  spec affected = cards.filter(card => card.is_affected())
  spec unaffected = cards.filter(card => not card.is_affected())
  claim result.affected.cards == affected.size and result.unaffected.cards == unaffected.size
  claim result.affected.visitors == affected.count(card => card.points_to(suspect))
  claim result.unaffected.visitors == unaffected.count(card => card.points_to(suspect))

  Tally {
    affected: Share {
      visitors: cards.count(card => card.is_affected() and card.points_to(suspect)),
      cards: cards.count(card => card.is_affected()),
    },
    unaffected: Share {
      visitors: cards.count(card => not card.is_affected() and card.points_to(suspect)),
      cards: cards.count(card => not card.is_affected()),
    },
  }
}

// However many purchases a card has, it adds one to its own group, and at most one visitor.
pub proof fn a_card_counts_once(cards: [Card], card: Card, more: [Card], suspect: Suspect) {
  require more == cards + [card]

  spec before = tally(cards, suspect)
  spec after = tally(more, suspect)
  spec visit = Int(card.points_to(suspect))
  claim if card.is_affected() {
    after.affected.cards == before.affected.cards + 1
      and after.affected.visitors == before.affected.visitors + visit
      and after.unaffected == before.unaffected
  } else {
    after.unaffected.cards == before.unaffected.cards + 1
      and after.unaffected.visitors == before.unaffected.visitors + visit
      and after.affected == before.affected
  }
}

// Scores a shop in every window. It reads each card's purchases once, and not once for each window.
pub fn scan(cards: [Card], shop: ShopIndex, terminal: Terminal?) -> List<Score> {
  claim result.size == quarter.windows.size
  claim every i, score in result {
    score.suspect == Suspect { shop, window: quarter.windows[i], terminal }
      and score.tally == tally(cards, score.suspect)
  }

  affected = trails(cards, shop, terminal, is_affected: true)
  unaffected = trails(cards, shop, terminal, is_affected: false)

  // The two groups' trails give the same counts as the plain tally.
  prove every window: DateWindow {
    counted = tally(cards, Suspect { shop, window, terminal })
    affected.share(window) == counted.affected and unaffected.share(window) == counted.unaffected
  }

  quarter.windows.map(window => Score {
    suspect: Suspect { shop, window, terminal },
    tally: Tally { affected: affected.share(window), unaffected: unaffected.share(window) },
  })
}

// For each of a group's cards that has any evidence at a shop, the times of that evidence.
type Trails { times: List<List<Minute>>, cards: Size } where times.size <= cards

fn trails(cards: [Card], shop: ShopIndex, terminal: Terminal?, is_affected: Bool) -> Trails {
  claim result.cards == cards.count(card => card.is_affected() == is_affected)
  claim every window: DateWindow {
    result.share(window).visitors == cards.count(
      card => card.is_affected() == is_affected
        and card.points_to(Suspect { shop, window, terminal })
    )
  }

  var times = List<List<Minute>>(), count = 0
  for card in cards {
    if card.is_affected() != is_affected { continue }
    count += 1
    found = evidence_times(card, shop, terminal)
    if not found.is_empty() { times.push(found) }
  }

  Trails { times, cards: count }
}

fn evidence_times(card: Card, shop: ShopIndex, terminal: Terminal?) -> List<Minute> {
  card.purchases
    .filter(purchase => purchase.is_at(shop, terminal) and card.is_evidence(purchase))
    .map(purchase => purchase.at)
}

fn Trails.share(self, window: DateWindow) -> Share {
  Share { visitors: @times.count(times => times.any(at => window.has(at))), cards: @cards }
}
