// What's on the analyst's desk: the case, her filter, and all that follows from them.
import router
import widgets/toasts
import ./advice
import ./cards { Suspect }
import ./cases { Case, CaseNumber }
import ./chance { Strength }
import ./findings
import ./notebook { Reopening }
import ./quarter { DateWindow }
import ./ranking { Filter, Lead }
import ./setting { ShopIndex, Terminal }
import ./tally { Score, Tally }

// After a decision, another suspect's button moves under the pointer. This pause keeps the second
// half of a double click from pressing it.
const pause = 600ms

// A shop that she chose to look at. With no window, it's shown in its best one.
data Pick { shop: ShopIndex, window: DateWindow? }

// What Undo would take back.
type Decision = accepted(Score) | reopened(ShopIndex, Reopening)

// The file that she opened last, which is kept nowhere but here.
pub var her_case: Case? = none

// A made-up case's number is in the address, so that a link or a reload gives the same cards. Her
// own case has only this word there, since an address is sent to the site.
pub const her_address = "file"

live address = router.query("case") else ""
live is_at_her_address = @address == her_address

// An address that names no case opens the first.
live addressed_number: CaseNumber = cases.read_number(@address) else 1

// The case that's open. There's none if the address names her file and she hasn't opened one.
pub live opened: Case? = if @is_at_her_address { @her_case } else { cases.open(@addressed_number) }

// Whatever belongs to one case starts afresh when this changes.
pub live key = @opened?.key()

// A live value is worked out only when it's read. So a view that's drawn with no case open has to
// read `opened`, and not this or anything that follows from it.
pub live case = @opened else panic("a case's views are drawn only while it's open")
pub live calendar = @case.setting.calendar
pub live merchants = @case.setting.merchants

pub var filter = Filter {}
var pick: Pick? = none

pub live affected_count = @case.cards.count(card => card.is_affected())
pub live unaffected_count = @case.cards.size - @affected_count

// Only an edit by hand could give her file a finding at a merchant that it doesn't have.
live saved = notebook.accepted_in(@case.key())
pub live accepted = @saved.filter(suspect => suspect.shop < @merchants.size)
pub live has_lost_findings = notebook.is_unreadable or @accepted.size < @saved.size

pub live found = findings.findings(@case.cards, @accepted)
pub live remaining = findings.remaining(@case.cards, @accepted)
pub live unexplained_count = @remaining.count(card => card.is_affected())

// A card that's at risk under several findings counts once here.
pub live at_risk_count = @unaffected_count - @not_at_risk_count
pub live not_at_risk_count = @remaining.size - @unexplained_count

live listing = advice.rank_and_advise(@remaining, @merchants, @filter)
pub live leads = @listing.leads
pub live advised = @listing.advice

// The list as it would be without the latest finding, to show what that has changed.
live earlier_leads = if @accepted.is_empty() {
  @leads
} else {
  ranking.rank(
    findings.remaining(@case.cards, @accepted[..@accepted.size - 1]),
    @merchants,
    @filter,
  )
}

// The shop that's open is the one that she picked, if the filter allows it, or else the top one.
// The findings may have taken all of a group, and then there's nothing to compare.
live allowed_pick = if @pick is some(pick)
    and @merchants.get(pick.shop) is some(merchant)
    and @filter.allows(merchant)
    and @unexplained_count > 0
    and @not_at_risk_count > 0 {
  some(pick)
} else {
  none
}

pub live open_lead: Lead? = if @allowed_pick is some(picked) {
  ranking.lead_for(@remaining, picked.shop, @filter.terminal)
} else {
  @leads.first()
}

pub live open_score: Score? = @open_lead.map(lead => lead.score_in(@allowed_pick?.window))

task start_each_case_afresh {
  restart on @key

  clear_filter()
  @pick = none
  offer_undo.stop()
}

pub fn open_case(number: CaseNumber) { router.push("?case={number}") }

pub fn return_to_her_case() { router.push("?case={her_address}") }

pub fn open_her_case(take hers: Case) {
  @her_case = hers
  if not @is_at_her_address { return_to_her_case() }
}

pub fn open_random_case() { open_case(cases.draw_number()) }

pub fn set_region(region: Text?) { @filter.region = region }

pub fn set_terminal(terminal: Terminal?) { @filter.terminal = terminal }

pub fn clear_filter() { @filter = Filter {} }

pub fn look_at(shop: ShopIndex, window: DateWindow? = none) { @pick = Pick { shop, window } }

pub fn label(shop: ShopIndex) -> Text { @merchants[shop].label }

pub fn strength(tally: Tally) -> Strength { chance.strength(tally, @merchants.size) }

pub fn stronger_window(lead: Lead) -> Score? { advice.stronger_window(lead, @merchants.size) }

pub fn earlier_rank(shop: ShopIndex) -> Int? {
  (try @earlier_leads.find_where(lead => lead.best.suspect.shop == shop)) + 1
}

pub action accept(score: Score) {
  skip if running

  if notebook.accept(@case, score.suspect) {
    @pick = none
    offer_undo(:accepted(score))
  }

  await sleep(pause)
}

pub action reopen(suspect: Suspect) {
  skip if running

  offer_undo.stop()
  if notebook.reopen(@case.key(), suspect) is some(reopening) {
    offer_undo(:reopened(suspect.shop, reopening))
  }

  await sleep(pause)
}

// Only her latest decision is on offer.
action offer_undo(decision: Decision) {
  restart if running

  if not await toasts.show_with_button(decision.notice(), "Undo") { return }
  match decision {
    :accepted(score) => _ = notebook.reopen(@case.key(), score.suspect)
    :reopened(_, reopening) => if not notebook.undo(reopening) {
      toasts.show(
        "Another tab has changed this case’s findings, so nothing was undone.",
        kind: :warning,
      )
    }
  }
}

fn Decision.notice(self) -> Text {
  match self {
    :accepted(score) => {
      cards = score.tally.affected.visitors.with_noun("card", "cards")
      "{label(score.suspect.shop)} explains {cards}."
    }
    :reopened(shop, _) => "{label(shop)} was reopened."
  }
}
