// The suspects that have been accepted in each case, which are saved in the browser.
import json { Json }
import storage
import ./cards { Suspect }
import ./cases { Case, CaseNumber }
import ./findings

data Saved { accepted: Map<CaseNumber, List<Suspect>> = Map() }
Saved is Json

live slot = storage.slot("findings", Saved {})

pub live started_cases = @slot.value.accepted.keys()

pub fn accepted_in(number: CaseNumber) -> List<Suspect> { @slot.value.accepted.get(number) else [] }

// The suspect is judged against the newest saved list, to which another tab may have added.
pub fn accept(case: Case, suspect: Suspect) -> Bool {
  @slot.change(saved => {
    var accepted: List<Suspect> = copy saved.accepted.get(case.number) else []
    if not findings.accept(edit accepted, suspect, case.cards) { return false }
    saved.accepted[case.number] = accepted
    true
  })
}

pub fn reopen(number: CaseNumber, suspect: Suspect) {
  @slot.change(saved => {
    saved.accepted.get_or_insert(number, []).retain(other => other != suspect)
    saved.accepted.retain((_, accepted) => not accepted.is_empty())
  })
}
