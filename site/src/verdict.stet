// Marks the accepted suspects against where the details really leaked.
import ./cards { Suspect }

pub type Outcome = found | other_weeks | missed | innocent

// `suspect` is a true source, unless the outcome is `innocent`.
pub data Mark { suspect: Suspect, outcome: Outcome }

// Returns a mark for each source, and then one for each accepted suspect that matches none.
pub fn mark(sources: [Suspect], accepted: [Suspect]) -> List<Mark> {
  innocent = accepted.filter(suspect => not sources.any(source => overlaps(suspect, source)))
  sources.map(source => Mark { suspect: source, outcome: outcome_for(source, accepted) })
    + innocent.map(suspect => Mark { suspect, outcome: :innocent })
}

fn outcome_for(source: Suspect, accepted: [Suspect]) -> Outcome {
  matches = accepted.filter(suspect => overlaps(suspect, source))
  if matches.is_empty() { return :missed }
  if matches.all(suspect => suspect.window == source.window) { :found } else { :other_weeks }
}

// Whether one purchase could have been taken by both.
fn overlaps(a: Suspect, b: Suspect) -> Bool {
  a.shop == b.shop
    and a.window.first <= b.window.last
    and b.window.first <= a.window.last
    and (a.terminal is none or b.terminal is none or a.terminal == b.terminal)
}

pub fn headline(marks: [Mark]) -> Str {
  blamed_wrongly = marks.any(it => it.outcome == :innocent)
  if marks.is_empty() { return "There was no leak, and you blamed nobody." }
  if marks.all(it => it.outcome == :innocent) { return "There was no leak." }
  if marks.any(it => it.outcome == :missed) { return "A leak got away." }
  if blamed_wrongly {
    "You found every leak, but blamed too much."
  } else {
    "You found every leak."
  }
}
