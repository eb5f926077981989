// Cards and their purchases, and which of those purchases are evidence against a shop.
import ./quarter { DateWindow, Minute, minutes_a_week }
import ./setting { ShopIndex, Terminal }

pub data Purchase {
  shop: ShopIndex,
  terminal: Terminal,
  at: Minute,
  cents: Int,
  is_fraud: Bool = false,
}

// A shop during some weeks. With no `terminal`, every terminal that it has is under suspicion.
pub data Suspect { shop: ShopIndex, window: DateWindow, terminal: Terminal? = none }

// Its number is text, since a bank's may have letters, and "007" isn't "7".
pub type Card {
  pub readonly number: Text,
  pub readonly purchases: List<Purchase>,
  pub readonly first_fraud: Minute?,
}
  // The first fraud is the earliest fraudulent purchase, in whatever order they're listed.
  claim match @first_fraud {
    none => @purchases.all(purchase => not purchase.is_fraud)
    some(first) => @purchases.any(purchase => purchase.is_fraud and purchase.at == first)
      and @purchases.all(purchase => not purchase.is_fraud or first <= purchase.at)
  }

pub fn Card.new(number: Str, take purchases: List<Purchase>) -> Card {
  claim result.number == number and result.purchases == old purchases

  var first_fraud: Minute? = none
  for purchase in purchases {
    if purchase.is_fraud and is_before(purchase.at, first_fraud) { first_fraud = purchase.at }
  }

  Card { number, purchases, first_fraud }
}

fn is_before(minute: Minute, limit: Minute?) -> Bool {
  if limit is some(end) { minute < end } else { true }
}

pub fn Card.is_affected(self) -> Bool {
  claim result == @purchases.any(purchase => purchase.is_fraud)

  @first_fraud is not none
}

// A purchase in the very minute of the first fraud can't be shown to have come first, so it's out.
pub fn Card.is_evidence(self, purchase: Purchase) -> Bool {
  claim result == every other in @purchases { not other.is_fraud or purchase.at < other.at }

  is_before(purchase.at, @first_fraud)
}

pub fn Purchase.is_at(self, shop: ShopIndex, terminal: Terminal?) -> Bool {
  claim result == (@shop == shop and (terminal is none or terminal == some(@terminal)))

  @shop == shop and (terminal else @terminal) == @terminal
}

pub fn Suspect.covers(self, terminal: Terminal) -> Bool {
  claim result == (@terminal is none or @terminal == some(terminal))

  (@terminal else terminal) == terminal
}

pub fn Suspect.took(self, purchase: Purchase) -> Bool {
  claim result
    == (purchase.shop == @shop
      and (@terminal is none or @terminal == some(purchase.terminal))
      and @window.first * minutes_a_week <= purchase.at < (@window.last + 1) * minutes_a_week)

  purchase.is_at(@shop, @terminal) and @window.has(purchase.at)
}

// Whether the card counts for the suspect. It's a yes or a no, so a card can't count twice.
pub fn Card.points_to(self, suspect: Suspect) -> Bool {
  claim result == any purchase in @purchases {
    purchase.is_at(suspect.shop, suspect.terminal)
      and suspect.window.has(purchase.at)
      and every other in @purchases { not other.is_fraud or purchase.at < other.at }
  }

  @purchases.any(purchase => suspect.took(purchase) and @is_evidence(purchase))
}

// Shopping again at the same shop in the same window changes nothing.
pub proof fn a_repeat_adds_nothing(card: Card, later: Card, repeat: Purchase, suspect: Suspect) {
  require later.purchases == card.purchases + [repeat]
  require not repeat.is_fraud and card.points_to(suspect)

  claim later.points_to(suspect) and later.is_affected() == card.is_affected()
}

// Nothing that's bought once a card has been misused, by the thief or by its owner, can put a shop
// under suspicion or clear one.
pub proof fn a_late_purchase_changes_nothing(
  card: Card,
  later: Card,
  late: Purchase,
  suspect: Suspect,
) {
  require later.purchases == card.purchases + [late]
  require card.purchases.any(purchase => purchase.is_fraud and purchase.at <= late.at)

  claim later.points_to(suspect) == card.points_to(suspect)
}
