// What's on the analyst's desk: the case, her filter, and all that follows from them.
import ./cases
import ./ranking { Filter }
import ./town { Region, Terminal }

pub live case = cases.open(1)

pub var filter = Filter {}

pub live affected_count = @case.cards.count(card => card.is_affected())
pub live unaffected_count = @case.cards.size - @affected_count
pub live leads = ranking.rank(@case.cards, @filter)

pub fn set_region(region: Region?) { @filter.region = region }

pub fn set_terminal(terminal: Terminal?) { @filter.terminal = terminal }

pub fn clear_filter() { @filter = Filter {} }
