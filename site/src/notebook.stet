// The suspects that have been accepted in each case, which are saved in the browser.
import json { Json }
import storage
import ./cards { Suspect }
import ./cases { Case, CaseKey, CaseNumber }
import ./findings
import ./quarter { DateWindow }
import ./setting { Terminal }
import ./tally { tally }
import ./town { Shop }

// A made-up case's suspect is saved by its shop's name.
data TownSuspect { shop: Shop, window: DateWindow, terminal: Terminal? = none }

fn TownSuspect.new(suspect: Suspect) -> TownSuspect {
  TownSuspect { shop: Shop.all[suspect.shop], window: suspect.window, terminal: suspect.terminal }
}

fn TownSuspect.suspect(self) -> Suspect {
  Suspect { shop: @shop.index(), window: @window, terminal: @terminal }
}

// This is all that's ever saved. Of a file, it has only the hash and the findings, which don't even
// name their merchants.
data Saved {
  accepted: Map<CaseNumber, List<TownSuspect>> = Map(),
  accepted_in_files: Map<Text, List<Suspect>> = Map(),
}

Saved is Json

fn Saved.accepted_in(self, key: CaseKey) -> List<Suspect> {
  claim match key {
    :made_up(number) => if @accepted.has(number) {
      result == @accepted[number].map(it => Suspect {
        shop: Int(it.shop),
        window: it.window,
        terminal: it.terminal,
      })
    } else {
      result.is_empty()
    }
    :file(digest) => if @accepted_in_files.has(digest) {
      @accepted_in_files.get(digest) == result
    } else {
      result.is_empty()
    }
  }

  match key {
    :made_up(number) => (@accepted.get(number) else []).map(it => it.suspect())
    :file(digest) => @accepted_in_files.get(digest) else []
  }
}

// Only the town's shops have a name to be saved under.
spec fn can_be_saved(key: CaseKey, accepted: [Suspect]) -> Bool {
  key is :file(_) or accepted.all(suspect => suspect.shop < Shop.all.size)
}

fn Saved.put(edit self, key: CaseKey, accepted: List<Suspect>) {
  claim @accepted_in(key) == accepted
  claim every other: CaseKey {
    if other != key { @accepted_in(other) == old @accepted_in(other) }
  }

  // A case with no findings leaves the menu.
  claim every _, kept in @accepted { not kept.is_empty() }

  match key {
    :made_up(number) => @accepted[number] = accepted.map(suspect => TownSuspect(suspect))
    :file(digest) => @accepted_in_files[digest] = accepted
  }

  @accepted.retain((_, kept) => not kept.is_empty())
  @accepted_in_files.retain((_, kept) => not kept.is_empty())
}

fn Saved.accept(edit self, case: Case, suspect: Suspect) -> Bool {
  spec before = old @accepted_in(case.key())
  claim result == (tally(findings.remaining(case.cards, before), suspect).gap() > 0)
  claim if result {
    @accepted_in(case.key()) == before + [suspect]
  } else {
    identical(self, old self)
  }

  claim every other: CaseKey {
    if other != case.key() { @accepted_in(other) == old @accepted_in(other) }
  }

  var accepted = @accepted_in(case.key())
  if not findings.accept(edit accepted, suspect, case.cards) { return false }
  @put(case.key(), accepted)
  true
}

// A case's findings on either side of a Reopen. Undo can't just accept the suspect again, since a
// later finding may have taken over its cards.
pub type Reopening { key: CaseKey, before: List<Suspect>, after: List<Suspect> }
  claim can_be_saved(@key, @before)

// Returns none if the suspect wasn't a finding.
fn Saved.reopen(edit self, key: CaseKey, suspect: Suspect) -> Reopening? {
  claim never panics
  claim terminates
  claim result
    == if (old @accepted_in(key)).has(suspect) {
      some(Reopening { key, before: old @accepted_in(key), after: @accepted_in(key) })
    } else {
      none
    }

  claim @accepted_in(key) == (old @accepted_in(key)).filter(other => other != suspect)
  claim every other: CaseKey {
    if other != key { @accepted_in(other) == old @accepted_in(other) }
  }

  // A case with no findings leaves the menu.
  claim every _, accepted in @accepted { not accepted.is_empty() }

  before = @accepted_in(key)
  var after = copy before
  findings.reopen(edit after, suspect)
  @put(key, after)
  if before.has(suspect) { Reopening { key, before, after } } else { none }
}

// It's refused unless the findings are as the Reopen left them, so no other tab's change is lost.
fn Saved.undo(edit self, reopening: Reopening) -> Bool {
  claim never panics
  claim terminates
  claim result == (old @accepted_in(reopening.key) == reopening.after)
  claim if result {
    @accepted_in(reopening.key) == reopening.before
  } else {
    identical(self, old self)
  }

  claim every other: CaseKey {
    if other != reopening.key { @accepted_in(other) == old @accepted_in(other) }
  }

  if @accepted_in(reopening.key) != reopening.after { return false }
  @put(reopening.key, reopening.before)
  true
}

// A slip on Reopen costs her nothing, in this case or any other.
pub proof fn undo_takes_back_a_reopen(saved: Saved, key: CaseKey, suspect: Suspect) {
  claim every any_case: CaseKey {
    after_slip(saved, key, suspect).accepted_in(any_case) == saved.accepted_in(any_case)
  }
}

fn after_slip(before: Saved, key: CaseKey, suspect: Suspect) -> Saved {
  var saved = before
  if saved.reopen(key, suspect) is some(reopening) { _ = saved.undo(reopening) }
  saved
}

// An earlier version of the page saved here. Its findings stand until the first new save.
live earlier_slot = storage.slot("findings", Saved {})

// This area outlasts a crash of the browser.
live slot = storage.slot("findings", @earlier_slot.value, area: :unsent)

pub live is_unreadable =
  @slot.is_unreadable or (@slot.found is none and @earlier_slot.is_unreadable)

pub live started_cases = @slot.value.accepted.keys()

pub fn accepted_in(key: CaseKey) -> List<Suspect> { @slot.value.accepted_in(key) }

// The suspect is judged against the newest saved list, to which another tab may have added.
pub fn accept(case: Case, suspect: Suspect) -> Bool {
  @slot.change(saved => saved.accept(case, suspect))
}

pub fn reopen(key: CaseKey, suspect: Suspect) -> Reopening? {
  @slot.change(saved => saved.reopen(key, suspect))
}

pub fn undo(reopening: Reopening) -> Bool { @slot.change(saved => saved.undo(reopening)) }
