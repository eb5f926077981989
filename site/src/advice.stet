// What the labels of all the windows say about going on. A row's own label judges only its widest
// gap, and a narrower one may be harder to put down to luck.
import ./cards { Card, Suspect }
import ./chance { Strength, grade, strength }
import ./quarter { DateWindow }
import ./ranking { Filter, Lead, rank }
import ./setting { Merchant }
import ./tally { Score, scores, tally }

spec fn is_better(label: Strength, other: Strength) -> Bool {
  (label == :strong and other != :strong) or (label == :possible and other == :chance)
}

// Returns the window with the best label, if that's better than the row's own.
pub fn stronger_window(lead: Lead, merchant_count: Size) -> Score? {
  spec own = strength(lead.best.tally, merchant_count)
  claim (result is none)
    == every score in lead.scores { not is_better(strength(score.tally, merchant_count), own) }

  // The best label wins, then the widest gap, and then the window that's listed first.
  claim if result is some(named) {
    label = strength(named.tally, merchant_count)
    any at, found in lead.scores {
      found == named and every i, score in lead.scores {
        other = strength(score.tally, merchant_count)
        is_better(label, other)
          or (label == other and named.tally.gap() > score.tally.gap())
          or (label == other and named.tally.gap() == score.tally.gap() and at <= i)
      }
    }
  }

  best = try lead.scores.max_by(
    score => (grade(strength(score.tally, merchant_count)), score.tally.gap())
  )
  is_stronger =
    grade(strength(best.tally, merchant_count)) > grade(strength(lead.best.tally, merchant_count))
  if is_stronger { best } else { none }
}

pub type Advice = read_on | strong_outside_the_filter | only_luck

// Whether a merchant that's listed under the filter has this label in any window.
spec fn lists(label: Strength, cards: [Card], merchants: [Merchant], filter: Filter) -> Bool {
  any lead in rank(cards, merchants, filter) { earns(label, lead, cards, merchants.size) }
}

spec fn earns(label: Strength, lead: Lead, cards: [Card], merchant_count: Size) -> Bool {
  any window: DateWindow {
    strength(tally(cards, Suspect { ..lead.best.suspect, window }), merchant_count) == label
  }
}

pub data Listing { leads: List<Lead>, advice: Advice }

pub fn rank_and_advise(cards: [Card], merchants: [Merchant], filter: Filter) -> Listing {
  spec has_strong = lists(:strong, cards, merchants, filter)
  spec has_possible = lists(:possible, cards, merchants, filter)
  spec has_strong_unfiltered = lists(:strong, cards, merchants, Filter {})
  claim result.leads == rank(cards, merchants, filter)
  claim (result.advice == :strong_outside_the_filter) == (not has_strong and has_strong_unfiltered)

  // She's never told to stop while a listed merchant has a Strong or Possible window, or while the
  // filter hides a Strong one.
  claim (result.advice == :only_luck) == not (has_strong or has_possible or has_strong_unfiltered)

  proof finds_every_label(cards, merchants, filter, :strong)
  leads = rank(cards, merchants, filter)
  advice: Advice = if has_label(leads, :strong, merchants.size) {
    :read_on
  } else if filter != (Filter {})
      and has_label(rank(cards, merchants, Filter {}), :strong, merchants.size) {
    :strong_outside_the_filter
  } else if has_label(leads, :possible, merchants.size) {
    :read_on
  } else {
    :only_luck
  }

  Listing { leads, advice }
}

fn has_label(leads: [Lead], label: Strength, merchant_count: Size) -> Bool {
  leads.any(lead => lead.scores.any(score => strength(score.tally, merchant_count) == label))
}

proof fn finds_every_label(cards: [Card], merchants: [Merchant], filter: Filter, label: Strength) {
  spec leads = rank(cards, merchants, filter)
  claim has_label(leads, label, merchants.size) == lists(label, cards, merchants, filter)

  prove every lead in leads {
    lead.scores.any(score => strength(score.tally, merchants.size) == label)
      == earns(label, lead, cards, merchants.size)
  } by {
    has_every_window(lead, cards)
  }
}

proof fn has_every_window(lead: Lead, cards: [Card]) {
  require lead.scores == scores(cards, lead.best.suspect.shop, lead.best.suspect.terminal)

  claim every window: DateWindow {
    lead.scores.any(score => score.tally == tally(cards, Suspect { ..lead.best.suspect, window }))
  }

  claim every score in lead.scores {
    score.tally == tally(cards, Suspect { ..lead.best.suspect, window: score.suspect.window })
  }

  quarter.every_window_is_listed_in_order()
}
