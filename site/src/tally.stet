// What a count and a gap are: how many of each group's cards point to a suspect, and how the two
// shares differ. scan.stet gets the same counts more quickly, for many suspects at once.
import ./cards { Card, Suspect }
import ./quarter
import ./setting { ShopIndex, Terminal }

// Of a group's `cards`, how many point to a suspect.
pub data Share { visitors: Size, cards: Size } where visitors <= cards

pub data Tally { affected: Share, unaffected: Share }

pub data Score { suspect: Suspect, tally: Tally }

// An empty group has no visitors, so its share is 0.
pub fn Share.percent(self) -> F64 {
  if @cards == 0 { 0.0 } else { 100.0 * F64(@visitors) / F64(@cards) }
}

// The affected share less the unaffected share, multiplied by the sizes of both groups. That makes
// it a whole number, so rounding can't break a tie or turn equal shares into a lead.
pub fn Tally.gap(self) -> i128 {
  claim result == @affected.visitors * @unaffected.cards - @unaffected.visitors * @affected.cards

  i128(@affected.visitors) * @unaffected.cards - i128(@unaffected.visitors) * @affected.cards
}

// The gap in percentage points, for showing.
pub fn Tally.points(self) -> F64 {
  pairs = i128(@affected.cards) * @unaffected.cards
  if pairs == 0 { 0.0 } else { 100.0 * F64(@gap()) / F64(pairs) }
}

// A shop that draws the same extra part of each group is larger, and has just the same gap.
pub proof fn size_gains_nothing(small: Tally, large: Tally) {
  require large.affected.cards == small.affected.cards
  require large.unaffected.cards == small.unaffected.cards
  require (large.affected.visitors - small.affected.visitors) * small.unaffected.cards
    == (large.unaffected.visitors - small.unaffected.visitors) * small.affected.cards

  claim large.gap() == small.gap()
}

// This counts cards and not purchases, so each card counts once at most.
pub fn tally(cards: [Card], suspect: Suspect) -> Tally {
  spec affected = cards.filter(card => card.is_affected())
  spec unaffected = cards.filter(card => not card.is_affected())
  claim result.affected.cards == affected.size and result.unaffected.cards == unaffected.size
  claim result.affected.visitors == affected.count(card => card.points_to(suspect))
  claim result.unaffected.visitors == unaffected.count(card => card.points_to(suspect))

  Tally {
    affected: Share {
      visitors: cards.count(card => card.is_affected() and card.points_to(suspect)),
      cards: cards.count(card => card.is_affected()),
    },
    unaffected: Share {
      visitors: cards.count(card => not card.is_affected() and card.points_to(suspect)),
      cards: cards.count(card => not card.is_affected()),
    },
  }
}

// However many purchases a card has, it adds one to its own group, and at most one visitor.
pub proof fn a_card_counts_once(cards: [Card], card: Card, more: [Card], suspect: Suspect) {
  require more == cards + [card]

  spec before = tally(cards, suspect)
  spec after = tally(more, suspect)
  spec visit = Int(card.points_to(suspect))
  claim if card.is_affected() {
    after.affected.cards == before.affected.cards + 1
      and after.affected.visitors == before.affected.visitors + visit
      and after.unaffected == before.unaffected
  } else {
    after.unaffected.cards == before.unaffected.cards + 1
      and after.unaffected.visitors == before.unaffected.visitors + visit
      and after.affected == before.affected
  }
}

// A shop's plain tally in every window.
pub spec fn scores(cards: [Card], shop: ShopIndex, terminal: Terminal?) -> [Score] {
  quarter.windows.map(window => Score {
    suspect: Suspect { shop, window, terminal },
    tally: tally(cards, Suspect { shop, window, terminal }),
  })
}
