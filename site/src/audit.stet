// Accounts for every purchase, to show how a suspect's purchases come down to its count of cards.
import ./cards { Card, Purchase, Suspect }
import ./tally { tally }

pub type Role = counted | repeat | elsewhere | too_late

// A purchase that would make the card count for the suspect, even if it had no other.
spec fn is_visit(card: Card, purchase: Purchase, suspect: Suspect) -> Bool {
  suspect.took(purchase) and card.is_evidence(purchase)
}

// Returns the part that each of a card's purchases plays in the case against a suspect.
pub fn roles(card: Card, suspect: Suspect?) -> List<Role> {
  claim result.size == card.purchases.size
  claim result.count(role => role == :counted) == Int(suspect is some(it) and card.points_to(it))
  claim every i, role in result {
    (role == :too_late) == not card.is_evidence(card.purchases[i])
  }

  // Of the visits that could count, the first that's listed does, and the others are repeats.
  claim every i, role in result {
    (role is :counted | :repeat) == (suspect is some(it) and is_visit(card, card.purchases[i], it))
  }

  claim every i, role in result {
    if role == :counted {
      every earlier in 0..i { result[earlier] is :elsewhere | :too_late }
    }
  }

  var found = List<Role>(), has_counted = false
  for purchase in card.purchases {
    invariant found.count(role => role == :counted) == Int(has_counted)

    if not card.is_evidence(purchase) {
      found.push(:too_late)
    } else if suspect is some(it) and it.took(purchase) {
      found.push(if has_counted { :repeat } else { :counted })
      has_counted = true
    } else {
      found.push(:elsewhere)
    }
  }

  found
}

// What became of the purchases that affected cards made at a suspect.
pub data Audit { purchases: Int, too_late: Int, repeats: Int, counted: Int }

spec fn late_purchases(card: Card, suspect: Suspect) -> Int {
  card.purchases.count(purchase => suspect.took(purchase) and not card.is_evidence(purchase))
}

// A repeat is a card's second or later visit.
spec fn repeats(card: Card, suspect: Suspect) -> Int {
  max(card.purchases.count(purchase => is_visit(card, purchase, suspect)) - 1, 0)
}

pub fn audit(cards: [Card], suspect: Suspect) -> Audit {
  spec misused = cards.filter(card => card.is_affected())
  claim result.purchases == result.too_late + result.repeats + result.counted
  claim result.too_late == misused.sum(card => late_purchases(card, suspect))
  claim result.repeats == misused.sum(card => repeats(card, suspect))
  claim result.counted == tally(cards, suspect).affected.visitors

  affected = cards.filter(card => card.is_affected())
  purchases = affected.sum(card => card.purchases.count(purchase => suspect.took(purchase)))
  too_late = affected.sum(card => {
    card.purchases.count(purchase => suspect.took(purchase) and not card.is_evidence(purchase))
  })

  counted = tally(cards, suspect).affected.visitors
  prove counted == affected.count(card => card.points_to(suspect))
  prove too_late == affected.sum(card => late_purchases(card, suspect))
  proof purchases_add_up(affected, suspect)
  Audit { purchases, too_late, repeats: purchases - too_late - counted, counted }
}

proof fn purchases_add_up(cards: [Card], suspect: Suspect) {
  claim cards.sum(card => card.purchases.count(purchase => suspect.took(purchase)))
    == cards.sum(card => late_purchases(card, suspect))
      + cards.sum(card => repeats(card, suspect))
      + cards.count(card => card.points_to(suspect))

  if cards.last() is some(card) {
    prove card.purchases.count(purchase => suspect.took(purchase))
      == late_purchases(card, suspect) + repeats(card, suspect) + Int(card.points_to(suspect))
    purchases_add_up(cards[..cards.size - 1], suspect)
  }
}

// The affected cards that were used at a suspect at all, even if too late to count.
pub fn cards_used_at(cards: [Card], suspect: Suspect) -> List<Card> {
  claim result == cards.filter(
    card => card.is_affected() and any purchase in card.purchases { suspect.took(purchase) }
  )

  // Every card behind the count can be looked at.
  claim result.count(card => card.points_to(suspect)) == tally(cards, suspect).affected.visitors

  cards.filter(
    card => card.is_affected() and card.purchases.any(purchase => suspect.took(purchase))
  )
}
