// The suspects that have been accepted in each case, which are saved in the browser.
import json { Json }
import storage
import ./cards { Suspect }
import ./cases { Case, CaseNumber }
import ./findings
import ./quarter { DateWindow }
import ./setting { Terminal }
import ./tally { tally }
import ./town { Shop }

// A made-up case's suspect is saved by its shop's name.
data TownSuspect { shop: Shop, window: DateWindow, terminal: Terminal? = none }

fn TownSuspect.new(suspect: Suspect) -> TownSuspect {
  TownSuspect { shop: Shop.all[suspect.shop], window: suspect.window, terminal: suspect.terminal }
}

fn TownSuspect.suspect(self) -> Suspect {
  Suspect { shop: @shop.index(), window: @window, terminal: @terminal }
}

data Saved { accepted: Map<CaseNumber, List<TownSuspect>> = Map() }
Saved is Json

fn Saved.accepted_in(self, number: CaseNumber) -> List<Suspect> {
  (@accepted.get(number) else []).map(it => it.suspect())
}

fn Saved.put(edit self, number: CaseNumber, accepted: List<Suspect>) {
  claim @accepted_in(number) == accepted
  claim every other: CaseNumber {
    if other != number { @accepted_in(other) == old @accepted_in(other) }
  }

  // A case with no findings leaves the menu.
  claim every _, kept in @accepted { not kept.is_empty() }

  @accepted[number] = accepted.map(suspect => TownSuspect(suspect))
  @accepted.retain((_, kept) => not kept.is_empty())
}

fn Saved.accept(edit self, case: Case, suspect: Suspect) -> Bool {
  spec before = old @accepted_in(case.number)
  claim result == (tally(findings.remaining(case.cards, before), suspect).gap() > 0)
  claim if result {
    @accepted_in(case.number) == before + [suspect]
  } else {
    identical(self, old self)
  }

  claim every other: CaseNumber {
    if other != case.number { @accepted_in(other) == old @accepted_in(other) }
  }

  var accepted = @accepted_in(case.number)
  if not findings.accept(edit accepted, suspect, case.cards) { return false }
  @put(case.number, accepted)
  true
}

// A case's findings on either side of a Reopen. Undo can't just accept the suspect again, since a
// later finding may have taken over its cards.
pub type Reopening { number: CaseNumber, before: List<Suspect>, after: List<Suspect> }

// Returns none if the suspect wasn't a finding.
fn Saved.reopen(edit self, number: CaseNumber, suspect: Suspect) -> Reopening? {
  claim result
    == if (old @accepted_in(number)).has(suspect) {
      some(Reopening { number, before: old @accepted_in(number), after: @accepted_in(number) })
    } else {
      none
    }

  claim @accepted_in(number) == (old @accepted_in(number)).filter(other => other != suspect)
  claim every other: CaseNumber {
    if other != number { @accepted_in(other) == old @accepted_in(other) }
  }

  // A case with no findings leaves the menu.
  claim every _, accepted in @accepted { not accepted.is_empty() }

  before = @accepted_in(number)
  var after = copy before
  findings.reopen(edit after, suspect)
  @put(number, after)
  if before.has(suspect) { Reopening { number, before, after } } else { none }
}

// It's refused unless the findings are as the Reopen left them, so no other tab's change is lost.
fn Saved.undo(edit self, reopening: Reopening) -> Bool {
  claim result == (old @accepted_in(reopening.number) == reopening.after)
  claim if result {
    @accepted_in(reopening.number) == reopening.before
  } else {
    identical(self, old self)
  }

  claim every other: CaseNumber {
    if other != reopening.number { @accepted_in(other) == old @accepted_in(other) }
  }

  if @accepted_in(reopening.number) != reopening.after { return false }
  @put(reopening.number, reopening.before)
  true
}

// A slip on Reopen costs her nothing, in this case or any other.
pub proof fn undo_takes_back_a_reopen(saved: Saved, number: CaseNumber, suspect: Suspect) {
  claim every any_case: CaseNumber {
    after_slip(saved, number, suspect).accepted_in(any_case) == saved.accepted_in(any_case)
  }
}

fn after_slip(before: Saved, number: CaseNumber, suspect: Suspect) -> Saved {
  var saved = before
  if saved.reopen(number, suspect) is some(reopening) { _ = saved.undo(reopening) }
  saved
}

// An earlier version of the page saved here. Its findings stand until the first new save.
live earlier_slot = storage.slot("findings", Saved {})

// This area outlasts a crash of the browser.
live slot = storage.slot("findings", @earlier_slot.value, area: :unsent)

pub live is_unreadable =
  @slot.is_unreadable or (@slot.found is none and @earlier_slot.is_unreadable)

pub live started_cases = @slot.value.accepted.keys()

pub fn accepted_in(number: CaseNumber) -> List<Suspect> { @slot.value.accepted_in(number) }

// The suspect is judged against the newest saved list, to which another tab may have added.
pub fn accept(case: Case, suspect: Suspect) -> Bool {
  @slot.change(saved => saved.accept(case, suspect))
}

pub fn reopen(number: CaseNumber, suspect: Suspect) -> Reopening? {
  @slot.change(saved => saved.reopen(number, suspect))
}

pub fn undo(reopening: Reopening) -> Bool { @slot.change(saved => saved.undo(reopening)) }
