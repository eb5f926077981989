// Accounts for every purchase, to show how a suspect's purchases come down to its count of cards.
import ./cards { Card, Suspect }
import ./tally { tally }

pub type Role = counted | repeat | elsewhere | too_late

// Returns the part that each of a card's purchases plays in the case against a suspect.
pub fn roles(card: Card, suspect: Suspect?) -> List<Role> {
  claim result.size == card.purchases.size
  claim result.count(role => role == :counted) == Int(suspect is some(it) and card.points_to(it))
  claim every i, role in result {
    (role == :too_late) == not card.is_evidence(card.purchases[i])
  }

  var found = List<Role>(), has_counted = false
  for purchase in card.purchases {
    invariant found.count(role => role == :counted) == Int(has_counted)

    if not card.is_evidence(purchase) {
      found.push(:too_late)
    } else if suspect is some(it) and it.took(purchase) {
      found.push(if has_counted { :repeat } else { :counted })
      has_counted = true
    } else {
      found.push(:elsewhere)
    }
  }

  found
}

// What became of the purchases that affected cards made at a suspect.
pub data Audit { purchases: Int, too_late: Int, repeats: Int, counted: Int }

pub fn audit(cards: [Card], suspect: Suspect) -> Audit {
  affected = cards.filter(card => card.is_affected())
  purchases = affected.sum(card => card.purchases.count(purchase => suspect.took(purchase)))
  too_late = affected.sum(card => {
    card.purchases.count(purchase => suspect.took(purchase) and not card.is_evidence(purchase))
  })

  counted = tally(cards, suspect).affected.visitors
  Audit { purchases, too_late, repeats: purchases - too_late - counted, counted }
}

// The affected cards that were used at a suspect at all, even if too late to count.
pub fn cards_used_at(cards: [Card], suspect: Suspect) -> List<Card> {
  cards.filter(
    card => card.is_affected() and card.purchases.any(purchase => suspect.took(purchase))
  )
}
