// What's on the analyst's desk: the case, her filter, and all that follows from them.
import router
import ./cases { CaseNumber }
import ./quarter { DateWindow }
import ./ranking { Filter, Lead }
import ./tally { Score }
import ./town { Region, Shop, Terminal }

// A shop that she chose to look at. With no window, it's shown in its best one.
data Pick { shop: Shop, window: DateWindow? }

// The case's number is in the address, so that a link or a reload gives the same cards.
pub live number = cases.read_number(router.query("case") else "") else 1
pub live case = cases.open(@number)

pub var filter = Filter {}
var pick: Pick? = none

pub live affected_count = @case.cards.count(card => card.is_affected())
pub live unaffected_count = @case.cards.size - @affected_count
pub live leads = ranking.rank(@case.cards, @filter)

// The shop that's open is the one that she picked, if the filter allows it, or else the top one.
live allowed_pick = if @pick is some(pick) and @filter.allows(pick.shop) {
  some(pick)
} else {
  none
}

pub live open_lead: Lead? = if @allowed_pick is some(picked) {
  ranking.lead_for(@case.cards, picked.shop, @filter.terminal)
} else {
  @leads.first()
}

pub live open_score: Score? = @open_lead.map(lead => lead.score_in(@allowed_pick?.window))

task start_each_case_afresh {
  restart on @number

  clear_filter()
  @pick = none
}

pub fn open_case(number: CaseNumber) { router.push("?case={number}") }

pub fn open_random_case() {
  open_case(cases.first_random + Random.below(cases.random_count))
}

pub fn set_region(region: Region?) { @filter.region = region }

pub fn set_terminal(terminal: Terminal?) { @filter.terminal = terminal }

pub fn clear_filter() { @filter = Filter {} }

pub fn look_at(shop: Shop, window: DateWindow? = none) { @pick = Pick { shop, window } }
