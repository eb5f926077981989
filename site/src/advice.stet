// What the labels of all the windows say about going on. A row's own label judges only its widest
// gap, and a narrower one may be harder to put down to luck.
import ./cards { Card, Suspect }
import ./chance { Strength, strength }
import ./quarter { DateWindow }
import ./ranking { Filter, Lead, rank }
import ./setting { Merchant }
import ./tally { Score, scores, tally }

spec fn is_better(label: Strength, other: Strength) -> Bool {
  (label == :strong and other != :strong) or (label == :possible and other == :chance)
}

// Returns the window with the best label, if that's better than the row's own.
pub fn stronger_window(lead: Lead, merchant_count: Size) -> Score? {
  spec own = strength(lead.best.tally, merchant_count)
  claim (result is none)
    == every score in lead.scores { not is_better(strength(score.tally, merchant_count), own) }

  // The best label wins, then the widest gap, and then the window that's listed first.
  claim if result is some(named) {
    label = strength(named.tally, merchant_count)
    any at, found in lead.scores {
      found == named and every i, score in lead.scores {
        other = strength(score.tally, merchant_count)
        is_better(label, other)
          or (label == other and named.tally.gap() > score.tally.gap())
          or (label == other and named.tally.gap() == score.tally.gap() and at <= i)
      }
    }
  }

  best = try lead.scores.min_by(
    score => (Int(strength(score.tally, merchant_count)), -score.tally.gap())
  )
  is_stronger =
    Int(strength(best.tally, merchant_count)) < Int(strength(lead.best.tally, merchant_count))
  if is_stronger { best } else { none }
}

pub fn is_only_luck(leads: [Lead], merchant_count: Size) -> Bool {
  leads.all(lead => lead.scores.all(score => strength(score.tally, merchant_count) == :chance))
}

// She's never told to stop while a listed merchant has a Strong or Possible window.
pub proof fn nothing_is_passed_over(cards: [Card], merchants: [Merchant], filter: Filter) {
  spec leads = rank(cards, merchants, filter)
  claim is_only_luck(leads, merchants.size) == every lead in leads {
    every window: DateWindow {
      strength(tally(cards, Suspect { ..lead.best.suspect, window }), merchants.size) == :chance
    }
  }

  prove every lead in leads {
    lead.scores.all(score => strength(score.tally, merchants.size) == :chance)
      == every window: DateWindow {
        strength(tally(cards, Suspect { ..lead.best.suspect, window }), merchants.size) == :chance
      }
  } by {
    has_every_window(lead, cards)
  }
}

proof fn has_every_window(lead: Lead, cards: [Card]) {
  require lead.scores == scores(cards, lead.best.suspect.shop, lead.best.suspect.terminal)

  claim every window: DateWindow {
    lead.scores.any(score => score.tally == tally(cards, Suspect { ..lead.best.suspect, window }))
  }

  claim every score in lead.scores {
    score.tally == tally(cards, Suspect { ..lead.best.suspect, window: score.suspect.window })
  }

  quarter.every_window_is_listed_in_order()
}
