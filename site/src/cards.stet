// Cards and their purchases, and which of those purchases are evidence against a shop.
import ./quarter { DateWindow, Minute, minutes_a_day, minutes_a_week }
import ./setting { ShopIndex, Terminal }

// One with only a date is `at` the start of its day, but may have been made at any minute of it.
pub data Purchase {
  shop: ShopIndex,
  terminal: Terminal,
  at: Minute,
  has_time: Bool = true,
  cents: Int,
  is_fraud: Bool = false,
} where has_time or at % minutes_a_day == 0

// The last minute at which it may have been made.
fn Purchase.latest(self) -> Minute {
  if @has_time { @at } else { @at + minutes_a_day - 1 }
}

// Unless both have a time, nothing shows which of two purchases on one day came first.
pub spec fn is_surely_before(purchase: Purchase, other: Purchase) -> Bool {
  if purchase.has_time and other.has_time {
    purchase.at < other.at
  } else {
    purchase.at / minutes_a_day < other.at / minutes_a_day
  }
}

// A shop during some weeks. With no `terminal`, every terminal that it has is under suspicion.
pub data Suspect { shop: ShopIndex, window: DateWindow, terminal: Terminal? = none }

// Its number is text, since a bank's may have letters, and "007" isn't "7".
pub type Card {
  pub readonly number: Text,
  pub readonly purchases: List<Purchase>,
  pub readonly first_fraud: Minute?,
}
  // The first fraud is the earliest fraudulent purchase, in whatever order they're listed.
  claim match @first_fraud {
    none => @purchases.all(purchase => not purchase.is_fraud)
    some(first) => @purchases.any(purchase => purchase.is_fraud and purchase.at == first)
      and @purchases.all(purchase => not purchase.is_fraud or first <= purchase.at)
  }

pub fn Card.new(number: Str, take purchases: List<Purchase>) -> Card {
  claim result.number == number and result.purchases == old purchases

  var first_fraud: Minute? = none
  for purchase in purchases {
    if purchase.is_fraud and is_before(purchase.at, first_fraud) { first_fraud = purchase.at }
  }

  Card { number, purchases, first_fraud }
}

fn is_before(minute: Minute, limit: Minute?) -> Bool {
  if limit is some(end) { minute < end } else { true }
}

pub fn Card.is_affected(self) -> Bool {
  claim result == @purchases.any(purchase => purchase.is_fraud)

  @first_fraud is not none
}

// A fraud with only a date may have been the first, even if another on that day has a time.
pub fn Card.has_first_fraud_time(self) -> Bool {
  claim result == any first in @purchases {
    first.is_fraud and first.has_time and @first_fraud == first.at and every other in @purchases {
      not other.is_fraud or other.has_time or is_surely_before(first, other)
    }
  }

  first = @first_fraud else return false
  @purchases.all(purchase => not purchase.is_fraud or purchase.has_time or purchase.at > first)
}

// A purchase in the very minute of the first fraud can't be shown to have come first, so it's out.
// So is one on the same day, if either has only a date.
pub fn Card.is_evidence(self, purchase: Purchase) -> Bool {
  claim result
    == every other in @purchases { not other.is_fraud or is_surely_before(purchase, other) }

  is_before(purchase.latest(), @first_fraud)
}

pub fn Purchase.is_at(self, shop: ShopIndex, terminal: Terminal?) -> Bool {
  claim result == (@shop == shop and (terminal is none or terminal == some(@terminal)))

  @shop == shop and (terminal else @terminal) == @terminal
}

pub fn Suspect.covers(self, terminal: Terminal) -> Bool {
  claim result == (@terminal is none or @terminal == some(terminal))

  (@terminal else terminal) == terminal
}

pub fn Suspect.took(self, purchase: Purchase) -> Bool {
  claim result
    == (purchase.shop == @shop
      and (@terminal is none or @terminal == some(purchase.terminal))
      and @window.first * minutes_a_week <= purchase.at < (@window.last + 1) * minutes_a_week)

  purchase.is_at(@shop, @terminal) and @window.has(purchase.at)
}

// Whether the card counts for the suspect. It's a yes or a no, so a card can't count twice.
pub fn Card.points_to(self, suspect: Suspect) -> Bool {
  claim result == any purchase in @purchases {
    purchase.is_at(suspect.shop, suspect.terminal)
      and suspect.window.has(purchase.at)
      and every other in @purchases { not other.is_fraud or is_surely_before(purchase, other) }
  }

  @purchases.any(purchase => suspect.took(purchase) and @is_evidence(purchase))
}

// Shopping again at the same shop in the same window changes nothing.
pub proof fn a_repeat_adds_nothing(card: Card, later: Card, repeat: Purchase, suspect: Suspect) {
  require later.purchases == card.purchases + [repeat]
  require not repeat.is_fraud and card.points_to(suspect)

  claim later.points_to(suspect) and later.is_affected() == card.is_affected()
}

// Nothing that's bought once a card has been misused, by the thief or by its owner, can put a shop
// under suspicion or clear one.
pub proof fn a_late_purchase_changes_nothing(
  card: Card,
  later: Card,
  late: Purchase,
  suspect: Suspect,
) {
  require later.purchases == card.purchases + [late]
  require card.purchases.any(purchase => purchase.is_fraud and purchase.at <= late.at)

  claim later.points_to(suspect) == card.points_to(suspect)
}

spec fn may_be_at(purchase: Purchase, minute: Minute) -> Bool {
  if purchase.has_time { minute == purchase.at } else { minute / 1440 == purchase.at / 1440 }
}

// Whatever times the bank left out, a shop is never blamed for a purchase that followed a fraud.
pub proof fn evidence_really_came_first(
  card: Card,
  purchase: Purchase,
  bought_at: Minute,
  misused_at: Minute,
) {
  require may_be_at(purchase, bought_at)
  require card.purchases.any(fraud => fraud.is_fraud and may_be_at(fraud, misused_at))

  claim if card.is_evidence(purchase) { bought_at < misused_at }
}
