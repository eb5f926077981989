// Marks the accepted suspects against where the details really leaked.
import ./cards { Purchase, Suspect }
import ./quarter { minutes_a_week }
import ./setting { ShopIndex, Terminal }
import ./town { Shop }

// A leak that some finding overlaps gets one of the first four, as `outcome_of_match` says.
pub type Outcome = found | one_terminal | other_weeks | in_part | missed | innocent

// `suspect` is a true source, unless the outcome is `innocent`.
pub data Mark { suspect: Suspect, outcome: Outcome }

// Only a made-up case has an answer, so its shops are the town's.
fn has_terminal(shop: ShopIndex, terminal: Terminal) -> Bool {
  shop < Shop.all.size and Shop.all[shop].has(terminal)
}

// Returns a mark for each source, and then one for each accepted suspect that matches none.
pub fn mark(sources: [Suspect], accepted: [Suspect]) -> List<Mark> {
  claim result.size >= sources.size
  claim every i, source in sources {
    result[i].suspect == source and match result[i].outcome {
      :missed => not accepted.any(suspect => overlaps(suspect, source))
      :found | :one_terminal => accepted.any(suspect => overlaps(suspect, source))
        and accepted.all(
          suspect => not overlaps(suspect, source) or suspect.window == source.window
        )
        and (result[i].outcome == :found) == every terminal: Terminal {
          if has_terminal(source.shop, terminal) and source.covers(terminal) {
            accepted.any(suspect => overlaps(suspect, source) and suspect.covers(terminal))
          }
        }
      :other_weeks | :in_part =>
        accepted.any(suspect => overlaps(suspect, source) and suspect.window != source.window)
      :innocent => false
    }
  }

  claim every i, source in sources {
    if result[i].outcome != :missed {
      (result[i].outcome is :found | :other_weeks) == is_wholly_found(source, accepted)
    }
  }

  claim result[sources.size..]
    == accepted
      .filter(suspect => not sources.any(source => overlaps(suspect, source)))
      .map(suspect => Mark { suspect, outcome: :innocent })

  innocent = accepted.filter(suspect => not sources.any(source => overlaps(suspect, source)))
  leaks = sources.map(source => Mark { suspect: source, outcome: outcome_for(source, accepted) })
  leaks + innocent.map(suspect => Mark { suspect, outcome: :innocent })
}

// A plain "Found" means that her findings take every purchase that leaked, so that no card which
// was exposed there is left off the download.
pub proof fn found_leaves_nothing_out(sources: [Suspect], accepted: [Suspect], leaked: Purchase) {
  require has_terminal(leaked.shop, leaked.terminal)

  claim every it in mark(sources, accepted) {
    if it.outcome == :found and it.suspect.took(leaked) {
      accepted.any(suspect => suspect.took(leaked))
    }
  }
}

fn outcome_for(source: Suspect, accepted: [Suspect]) -> Outcome {
  claim if result is :found | :one_terminal {
    (result == :found) == every terminal: Terminal {
      if has_terminal(source.shop, terminal) and source.covers(terminal) {
        accepted.any(suspect => overlaps(suspect, source) and suspect.covers(terminal))
      }
    }
  }

  matches = accepted.filter(suspect => overlaps(suspect, source))
  if matches.is_empty() { return :missed }
  has_same_weeks = matches.all(suspect => suspect.window == source.window)
  outcome_of_match(has_same_weeks, is_wholly_found(source, accepted))
}

// If her weeks are the leak's own, all that she can have left out is a terminal.
table outcome_of_match(has_same_weeks: Bool, is_whole: Bool) -> Outcome {
  true  | true  => :found
  true  | false => :one_terminal
  false | true  => :other_weeks
  false | false => :in_part
}

// Whether the findings together cover each of the leak's weeks, at each terminal that leaked.
fn is_wholly_found(source: Suspect, accepted: [Suspect]) -> Bool {
  claim result == every purchase: Purchase {
    if has_terminal(purchase.shop, purchase.terminal) and source.took(purchase) {
      accepted.any(suspect => suspect.took(purchase))
    }
  }

  leaking =
    Terminal.all.filter(terminal => has_terminal(source.shop, terminal) and source.covers(terminal))
  for week in source.window.first..=source.window.last {
    for terminal in leaking {
      // A finding takes all of a week's purchases on a terminal or none, so one will do.
      sample = Purchase { shop: source.shop, terminal, at: week * minutes_a_week, cents: 0 }
      if not accepted.any(suspect => suspect.took(sample)) { return false }
    }
  }

  true
}

// Whether one purchase could have been taken by both.
fn overlaps(a: Suspect, b: Suspect) -> Bool {
  claim result == any purchase: Purchase { a.took(purchase) and b.took(purchase) }

  // If there's such a purchase, this is one.
  spec both = Purchase {
    shop: a.shop,
    terminal: a.terminal else (b.terminal else :counter),
    at: max(a.window.start(), b.window.start()),
    cents: 0,
  }

  prove every purchase: Purchase {
    if a.took(purchase) and b.took(purchase) { a.took(both) and b.took(both) }
  }

  a.shop == b.shop
    and a.window.first <= b.window.last
    and b.window.first <= a.window.last
    and (a.terminal is none or b.terminal is none or a.terminal == b.terminal)
}

pub fn headline(marks: [Mark]) -> Str {
  // `praise_leaves_nothing_out` needs this. It's about how a headline begins, and the prover can't
  // get that from `full_marks_are_earned`, which is about whole headlines.
  claim if result.starts_with("You found every leak") {
    marks.all(it => it.outcome is :found | :other_weeks | :innocent)
  }

  blamed_wrongly = marks.any(it => it.outcome == :innocent)
  if marks.is_empty() { return "There was no leak, and you blamed nobody." }
  if marks.all(it => it.outcome == :innocent) { return "There was no leak." }
  if marks.any(it => it.outcome == :missed) { return "A leak got away." }
  if marks.any(it => it.outcome is :one_terminal | :in_part) {
    return "You found only part of a leak."
  }

  if blamed_wrongly {
    "You found every leak, but blamed too much."
  } else {
    "You found every leak."
  }
}

// She's told that she found every leak just when she found the whole of each. A part that's left
// out comes before an innocent merchant that's blamed.
pub proof fn full_marks_are_earned(sources: [Suspect], accepted: [Suspect]) {
  spec said = headline(mark(sources, accepted))
  spec missed_none = not sources.is_empty()
    and sources.all(source => accepted.any(suspect => overlaps(suspect, source)))
  spec is_whole = sources.all(source => is_wholly_found(source, accepted))
  spec is_fair = accepted.all(suspect => sources.any(source => overlaps(suspect, source)))

  claim (said == "You found only part of a leak.") == (missed_none and not is_whole)
  claim (said == "You found every leak, but blamed too much.")
    == (missed_none and is_whole and not is_fair)
  claim (said == "You found every leak.") == (missed_none and is_whole and is_fair)
}

// She's never told that she found every leak while a purchase that leaked is outside her findings.
pub proof fn praise_leaves_nothing_out(sources: [Suspect], accepted: [Suspect], leaked: Purchase) {
  require has_terminal(leaked.shop, leaked.terminal) and sources.any(source => source.took(leaked))

  claim if headline(mark(sources, accepted)).starts_with("You found every leak") {
    accepted.any(suspect => suspect.took(leaked))
  }
}
