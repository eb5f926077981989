// What's on the analyst's desk: the case, her filter, and all that follows from them.
import router
import ./cases { CaseNumber }
import ./ranking { Filter }
import ./town { Region, Terminal }

// The case's number is in the address, so that a link or a reload gives the same cards.
pub live number = cases.read_number(router.query("case") else "") else 1
pub live case = cases.open(@number)

pub var filter = Filter {}

pub live affected_count = @case.cards.count(card => card.is_affected())
pub live unaffected_count = @case.cards.size - @affected_count
pub live leads = ranking.rank(@case.cards, @filter)

task start_each_case_afresh {
  restart on @number

  clear_filter()
}

pub fn open_case(number: CaseNumber) { router.push("?case={number}") }

pub fn open_random_case() {
  open_case(cases.first_random + Random.below(cases.random_count))
}

pub fn set_region(region: Region?) { @filter.region = region }

pub fn set_terminal(terminal: Terminal?) { @filter.terminal = terminal }

pub fn clear_filter() { @filter = Filter {} }
