// Whether luck alone could have made a gap. This advises the analyst, and has no part in the order.
import ./quarter
import ./tally { Tally }

pub table Strength | label: Str | meaning: Str {
  strong           | "Strong"   | "Luck alone would almost never make a gap like this."
  possible         | "Possible" | "Luck could make a gap like this now and then, so treat it with care."
  chance           | "Chance"   | "With so many shops and weeks to try, luck alone could make a gap like this."
}

// A better label has a higher grade.
pub table grade(strength: Strength) -> Int {
  :strong   => 2
  :possible => 1
  :chance   => 0
}

// Some shop always looks odd in some window, so a gap is judged against the whole search. That
// doesn't shrink with a filter, or trying filters would make luck look like evidence.
pub fn strength(tally: Tally, merchant_count: Size) -> Strength {
  // These are the figures that README.md gives.
  claim (result == :strong) == (probability(tally) * F64(46 * merchant_count) < 0.005)
  claim (result != :chance) == (probability(tally) * F64(46 * merchant_count) < 0.2)

  expected_by_luck = probability(tally) * F64(quarter.windows.size * merchant_count)
  if expected_by_luck < 0.005 {
    :strong
  } else if expected_by_luck < 0.2 {
    :possible
  } else {
    :chance
  }
}

// Fisher's exact test. If fraud had struck cards at random, this is how often at least this many of
// the shop's visitors would have been among them.
fn probability(tally: Tally) -> F64 {
  (affected, unaffected) = (tally.affected, tally.unaffected)
  visitors = affected.visitors + unaffected.visitors
  var log_term = log_choose(affected.cards, affected.visitors)
    + log_choose(unaffected.cards, unaffected.visitors)
    - log_choose(affected.cards + unaffected.cards, visitors)
  var total = log_term.exp()

  // A click may label 23,000 windows, so each term is worked out from the one before it.
  for hits in affected.visitors..min(visitors, affected.cards) {
    spared = visitors - hits
    more_ways = F64(affected.cards - hits) / F64(hits + 1)
    fewer_ways = F64(spared) / F64(unaffected.cards - spared + 1)
    log_term += (more_ways * fewer_ways).ln()
    total += log_term.exp()
  }

  total
}

fn log_choose(count: Int, chosen: Int) -> F64 {
  log_factorial(count) - log_factorial(chosen) - log_factorial(count - chosen)
}

fn log_factorial(number: Int) -> F64 { F64(number + 1).ln_gamma() }
