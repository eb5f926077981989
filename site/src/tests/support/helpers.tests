// Short ways to write cards and tallies by hand.
import ../../cards { Card, Purchase, Suspect }
import ../../quarter { DateWindow, Week }
import ../../tally { Share, Tally }
import ../../town { Shop }

// A purchase on the shop's usual terminal, at noon on the week's Monday.
pub fn bought(shop: Shop, week: Week) -> Purchase {
  at = week * quarter.minutes_a_week + 12 * 60
  Purchase { shop: shop.index(), terminal: shop.trade.usual, at, cents: 1000 }
}

pub fn fraud(week: Week) -> Purchase { Purchase { ..bought(:voltage, week), is_fraud: true } }

pub fn card(take purchases: List<Purchase>) -> Card { Card("0", purchases) }

pub fn suspect(shop: Shop, first: Week, last: Week) -> Suspect {
  Suspect { shop: shop.index(), window: DateWindow { first, last } }
}

pub fn counts(hit: Size, affected: Size, spared: Size, unaffected: Size) -> Tally {
  Tally {
    affected: Share { visitors: hit, cards: affected },
    unaffected: Share { visitors: spared, cards: unaffected },
  }
}
