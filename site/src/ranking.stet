// The ranked list: each shop in its most suspicious weeks, with the widest gap first.
import ./cards { Card, Suspect }
import ./quarter { DateWindow }
import ./scan { scan }
import ./setting { Merchant, ShopIndex, Terminal }
import ./tally { Score, scores, tally }

// A region narrows the shops, and a terminal narrows the purchases too. Neither takes a card out of
// its group.
pub data Filter { region: Text? = none, terminal: Terminal? = none }

pub fn Filter.allows(self, merchant: Merchant) -> Bool {
  claim result
    == ((@region is none or @region == some(merchant.region))
      and (if @terminal is some(terminal) { merchant.terminals.has(terminal) }))

  if @region is some(region) and region != merchant.region { return false }
  if @terminal is some(terminal) { merchant.terminals.has(terminal) } else { true }
}

fn allowed_shops(merchants: [Merchant], filter: Filter) -> List<ShopIndex> {
  claim every shop in result { shop < merchants.size and filter.allows(merchants[shop]) }
  claim every shop, merchant in merchants { not filter.allows(merchant) or result.has(shop) }
  claim every j in 0..result.size {
    every i in 0..j { result[i] < result[j] }
  }

  var shops = List<ShopIndex>()
  for shop, merchant in merchants {
    if filter.allows(merchant) { shops.push(shop) }
  }

  shops
}

// A shop's best window, and its scores in all of them.
pub data Lead { best: Score, scores: List<Score> }

// With no window, that's the best score.
pub fn Lead.score_in(self, window: DateWindow?) -> Score {
  @scores.first_where(score => window == some(score.suspect.window)) else @best
}

pub fn Lead.scores_of_length(self, weeks: Int) -> List<Score> {
  @scores.filter(score => score.suspect.window.length() == weeks)
}

pub fn lead_for(cards: [Card], shop: ShopIndex, terminal: Terminal?) -> Lead {
  claim result.scores == scores(cards, shop, terminal)
  claim result.best.suspect.shop == shop and result.best.suspect.terminal == terminal
  claim result.best.tally == tally(cards, result.best.suspect)
  claim every window: DateWindow {
    tally(cards, Suspect { shop, window, terminal }).gap() <= result.best.tally.gap()
  }

  claim every window: DateWindow {
    if tally(cards, Suspect { shop, window, terminal }).gap() == result.best.tally.gap() {
      quarter.is_preferred(result.best.suspect.window, window)
    }
  }

  // The dossier's figures, and so what Accept would take, are those of the window that she chose.
  claim result.score_in(none) == result.best
  claim every window: DateWindow {
    suspect = Suspect { shop, window, terminal }
    result.score_in(window) == Score { suspect, tally: tally(cards, suspect) }
  }

  leads_for(cards, [shop], terminal)[0]
}

spec fn is_lead_for(lead: Lead, cards: [Card], shop: ShopIndex, terminal: Terminal?) -> Bool {
  best = lead.best
  lead.scores == scores(cards, shop, terminal)
    and best.suspect.shop == shop
    and best.suspect.terminal == terminal
    and best.tally == tally(cards, best.suspect)
    and every window: DateWindow {
      gap = tally(cards, Suspect { shop, window, terminal }).gap()
      gap < best.tally.gap()
        or (gap == best.tally.gap() and quarter.is_preferred(best.suspect.window, window))
    }
}

// The earliest of the widest gaps wins, so a window is no longer than it has to be.
fn leads_for(cards: [Card], shops: [ShopIndex], terminal: Terminal?) -> List<Lead> {
  claim result.size == shops.size
  claim every at, lead in result { is_lead_for(lead, cards, shops[at], terminal) }

  proof quarter.every_window_is_listed_in_order()
  var leads = List<Lead>()
  for at, by_window in scan(cards, shops, terminal) {
    best = by_window.max_by(score => score.tally.gap()) else panic("there's always a window")
    lead = Lead { best, scores: by_window }
    prove is_lead_for(lead, cards, shops[at], terminal)
    leads.push(lead)
  }

  leads
}

pub fn rank(cards: [Card], merchants: [Merchant], filter: Filter) -> List<Lead> {
  // Each row fits the filter, has the right counts, and is in its shop's best window.
  claim every lead in result {
    lead.best.suspect.shop < merchants.size
      and filter.allows(merchants[lead.best.suspect.shop])
      and lead.best.suspect.terminal == filter.terminal
      and lead.best.tally == tally(cards, lead.best.suspect)
  }

  claim every lead in result {
    every window: DateWindow {
      tally(cards, Suspect { ..lead.best.suspect, window }).gap() <= lead.best.tally.gap()
    }
  }

  // Of a shop's windows that tie, the shortest is shown, and then the earliest.
  claim every lead in result {
    every window: DateWindow {
      if tally(cards, Suspect { ..lead.best.suspect, window }).gap() == lead.best.tally.gap() {
        quarter.is_preferred(lead.best.suspect.window, window)
      }
    }
  }

  claim every lead in result {
    lead.scores == scores(cards, lead.best.suspect.shop, filter.terminal)
  }

  // However large a shop is, it's listed only if a greater share of affected cards went there.
  claim every lead in result {
    (affected, unaffected) = (lead.best.tally.affected, lead.best.tally.unaffected)
    affected.visitors * unaffected.cards > unaffected.visitors * affected.cards
  }

  // No such shop is left out.
  claim every shop, merchant in merchants {
    every window: DateWindow {
      suspect = Suspect { shop, window, terminal: filter.terminal }
      if filter.allows(merchant) and tally(cards, suspect).gap() > 0 {
        result.any(lead => lead.best.suspect.shop == shop)
      }
    }
  }

  // Each shop has one row, and the widest gap comes first.
  claim every j in 0..result.size {
    every i in 0..j { result[i].best.suspect.shop != result[j].best.suspect.shop }
  }

  claim every i in 1..result.size { result[i - 1].best.tally.gap() >= result[i].best.tally.gap() }

  // Shops that tie keep the order of `merchants`.
  claim every i in 1..result.size {
    (above, below) = (result[i - 1].best, result[i].best)
    if above.tally.gap() == below.tally.gap() { above.suspect.shop < below.suspect.shop }
  }

  var leads = leads_for(cards, allowed_shops(merchants, filter), filter.terminal)
  prove is_in_shop_order(leads)
  leads.retain(lead => lead.best.tally.gap() > 0)
  prove is_in_shop_order(leads)
  leads.sort_by(lead => -lead.best.tally.gap())
  leads
}

spec fn is_in_shop_order(leads: [Lead]) -> Bool {
  every j in 0..leads.size {
    every i in 0..j { leads[i].best.suspect.shop < leads[j].best.suspect.shop }
  }
}

// Scores every shop that the filter allows in one window, whether or not it would be listed.
pub fn survey(
  cards: [Card],
  merchants: [Merchant],
  filter: Filter,
  window: DateWindow,
) -> List<Score> {
  claim result.map(score => score.suspect.shop) == allowed_shops(merchants, filter)
  claim every score in result {
    score.suspect.window == window
      and score.suspect.terminal == filter.terminal
      and score.tally == tally(cards, score.suspect)
  }

  at = quarter.windows.find(window) else panic("every window is listed")
  scan(cards, allowed_shops(merchants, filter), filter.terminal).map(by_window => by_window[at])
}
