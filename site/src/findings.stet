// The suspects that have been accepted, and the cards that those set aside.
import ./cards { Card, Suspect, is_surely_before }
import ./tally { Score, tally }

// A suspect explains an affected card that points to it. There's nothing to explain about the rest.
pub fn explains(suspect: Suspect, card: Card) -> Bool {
  claim result
    == (card.purchases.any(purchase => purchase.is_fraud) and any purchase in card.purchases {
      purchase.is_at(suspect.shop, suspect.terminal)
        and suspect.window.has(purchase.at)
        and every other in card.purchases {
          not other.is_fraud or is_surely_before(purchase, other)
        }
    })

  card.is_affected() and card.points_to(suspect)
}

// An unaffected card that points to an accepted suspect is at risk.
spec fn is_at_risk(suspect: Suspect, card: Card) -> Bool {
  not card.is_affected() and card.points_to(suspect)
}

// Returns the position of the first accepted suspect that explains the card, so no card is credited
// to two. An unaffected card has none, even if it's set aside as at risk.
pub fn explained_by(accepted: [Suspect], card: Card) -> Int? {
  claim match result {
    none => not accepted.any(suspect => explains(suspect, card))
    some(at) => 0 <= at < accepted.size
      and explains(accepted[at], card)
      and every i in 0..at { not explains(accepted[i], card) }
  }

  if not card.is_affected() { return none }
  accepted.find_where(suspect => explains(suspect, card))
}

// Returns the cards that are still compared. A finding's at-risk cards leave with its misused ones,
// or every shop that they didn't use would seem to have too many of the misused cards.
pub fn remaining(cards: [Card], accepted: [Suspect]) -> List<Card> {
  // The misused cards that stay are the unexplained ones, and the others are those not at risk.
  claim result == cards.filter(card => if card.is_affected() {
    not accepted.any(suspect => explains(suspect, card))
  } else {
    not accepted.any(suspect => is_at_risk(suspect, card))
  })

  cards.filter(card => not accepted.any(suspect => card.points_to(suspect)))
}

// A card that counts for a finding has no part in any gap or label, whether or not it was misused.
// So a shop can't look guilty just because the leak's customers didn't go there.
pub proof fn a_findings_card_has_no_part(
  before: [Card],
  card: Card,
  after: [Card],
  cards: [Card],
  others: [Card],
  accepted: [Suspect],
) {
  require cards == before + [card] + after and others == before + after
  require accepted.any(suspect => card.points_to(suspect))

  claim every suspect: Suspect {
    tally(remaining(cards, accepted), suspect) == tally(remaining(others, accepted), suspect)
  }
}

// Once it's accepted, a suspect has no cards left, so it can't be ranked or accepted again.
pub proof fn an_accepted_suspect_is_spent(cards: [Card], accepted: [Suspect], suspect: Suspect) {
  require accepted.has(suspect)

  claim tally(remaining(cards, accepted), suspect).affected.visitors == 0
  claim tally(remaining(cards, accepted), suspect).unaffected.visitors == 0
}

// Adds the suspect, unless the remaining cards give no reason to.
pub fn accept(edit accepted: List<Suspect>, suspect: Suspect, cards: [Card]) -> Bool {
  claim result == (tally(remaining(cards, old accepted), suspect).gap() > 0)
  claim accepted == if result { old accepted + [suspect] } else { old accepted }

  if tally(remaining(cards, accepted), suspect).gap() <= 0 { return false }
  accepted.push(suspect)
  true
}

// Takes back one finding, which is known by its shop, its weeks and its terminal together.
pub fn reopen(edit accepted: List<Suspect>, suspect: Suspect) {
  claim accepted == (old accepted).filter(other => other != suspect)

  // She loses no other finding, even at the same shop.
  claim every other in old accepted { accepted.has(other) == (other != suspect) }

  accepted.retain(other => other != suspect)
}

// Undo brings back the findings as they were, and so the list too.
pub proof fn reopening_undoes_accepting(cards: [Card], accepted: List<Suspect>, suspect: Suspect) {
  claim after_undo(cards, accepted, suspect) == accepted

  // A suspect that can be accepted isn't a finding already, so no earlier copy of it goes too.
  if accepted.has(suspect) {
    an_accepted_suspect_is_spent(cards, accepted, suspect)
  } else {
    filter_all(accepted, other => other != suspect)
  }
}

spec fn after_undo(cards: [Card], before: List<Suspect>, suspect: Suspect) -> List<Suspect> {
  var accepted = before
  if accept(edit accepted, suspect, cards) { reopen(edit accepted, suspect) }
  accepted
}

// An accepted suspect, and the numbers of the cards that it sets aside. `explained` are the misused
// ones that no earlier finding explains. `at_risk` are all the unaffected ones that count for it,
// whose details may have leaked too.
pub data Finding { suspect: Suspect, explained: List<Text>, at_risk: List<Text> }

// A misused card is credited to the earliest finding that explains it.
spec fn is_credited(card: Card, accepted: [Suspect], at: Int) -> Bool {
  0 <= at < accepted.size and explains(accepted[at], card) and is_left(card, accepted, at)
}

// Whether a card is still misused and unexplained once the first `count` suspects are accepted.
spec fn is_left(card: Card, accepted: [Suspect], count: Int) -> Bool {
  card.is_affected()
    and every at, suspect in accepted { at >= count or not explains(suspect, card) }
}

pub fn findings(cards: [Card], accepted: [Suspect]) -> List<Finding> {
  claim result.map(finding => finding.suspect) == accepted

  claim every at, finding in result {
    finding.explained
      == cards.filter(card => is_credited(card, accepted, at)).map(card => card.number)
  }

  // An unaffected card is at risk under every finding that took it, whatever the others took.
  claim every at, finding in result {
    finding.at_risk == cards.filter(card => is_at_risk(accepted[at], card)).map(card => card.number)
  }

  var explained = List.filled(accepted.size, List<Text>())
  for card in cards {
    if explained_by(accepted, card) is some(at) { explained[at].push(card.number) }
  }

  List.filled_by(accepted.size, at => Finding {
    suspect: accepted[at],
    explained: explained[at],
    at_risk: numbers(cards, card => not card.is_affected() and card.points_to(accepted[at])),
  })
}

// Every misused card is still unexplained or under one finding. None is lost, or counted twice.
pub proof fn every_misused_card_is_accounted_for(cards: [Card], accepted: [Suspect]) {
  claim findings(cards, accepted).sum(finding => finding.explained.size)
      + remaining(cards, accepted).count(card => card.is_affected())
    == cards.count(card => card.is_affected())

  accounted_for_so_far(cards, accepted, accepted.size)
}

proof fn accounted_for_so_far(cards: [Card], accepted: [Suspect], count: Int) {
  require 0 <= count <= accepted.size

  claim findings(cards, accepted)[..count].sum(finding => finding.explained.size)
      + cards.count(card => is_left(card, accepted, count))
    == cards.count(card => card.is_affected())

  if count > 0 {
    accounted_for_so_far(cards, accepted, count - 1)
    prove cards.count(card => is_left(card, accepted, count - 1))
      == cards.count(card => is_left(card, accepted, count))
        + cards.count(card => is_credited(card, accepted, count - 1))
  }
}

// A finding explains as many misused cards as its Accept button offered to set aside.
pub proof fn a_finding_has_the_cards_that_were_offered(
  cards: [Card],
  accepted: [Suspect],
  at: Int,
) {
  require 0 <= at < accepted.size

  claim findings(cards, accepted)[at].explained.size
    == tally(remaining(cards, accepted[..at]), accepted[at]).affected.visitors

  // Both sides count the cards that are credited to this finding.
  prove findings(cards, accepted)[at].explained.size
    == cards.count(card => is_credited(card, accepted, at))
  prove every card in cards {
    is_credited(card, accepted, at)
      == (not accepted[..at].any(suspect => card.points_to(suspect))
        and card.is_affected()
        and card.points_to(accepted[at]))
  }

  prove remaining(cards, accepted[..at])
      .count(card => card.is_affected() and card.points_to(accepted[at]))
    == cards.count(card => is_credited(card, accepted, at))
}

fn numbers(cards: [Card], is_wanted: fn(Card) -> Bool) -> List<Text> {
  cards.filter_map(card => if is_wanted(card) { some(card.number) } else { none })
}
