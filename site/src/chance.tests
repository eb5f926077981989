import ./cards
import ./cases
import ./findings
import ./helpers { counts }
import ./ranking { Filter, rank }

test "the probabilities are those of Fisher's lady tasting tea" {
  expect probability(counts(4, 4, 0, 4)).is_near(1.0 / 70.0, 1e-12)
  expect probability(counts(3, 4, 1, 4)).is_near(17.0 / 70.0, 1e-12)
  expect probability(counts(0, 4, 4, 4)).is_near(1.0, 1e-12)
}

test "the same gap is stronger with more cards behind it" {
  expect strength(counts(3, 10, 5, 100)) == :chance
  expect strength(counts(9, 30, 15, 300)) == :possible
  expect strength(counts(30, 100, 50, 1000)) == :strong
}

expect strength(counts(0, 0, 0, 0)) == :chance

// Works a case as the page advises, by accepting the top suspect for as long as it's strong.
fn solve(case: cases.Case) -> List<Shop> {
  var accepted = List<cards.Suspect>()
  while rank(findings.remaining(case.cards, accepted), Filter {}).first() is some(top) {
    if strength(top.best.tally) != :strong { break }
    accepted.push(top.best.suspect)
  }

  accepted.map(suspect => suspect.shop)
}

test "following the strong leads finds each written case's leaks, and nothing else" {
  expect solve(cases.open(1)) == [:gull_fuel, :boathouse]
  expect solve(cases.open(2)) == [:colossal]
  expect solve(cases.open(3)) == [:pawprint, :clock_atm, :starlite]
  expect solve(cases.open(4)).is_empty()
}

// This is a sample, and no promise. In about one random case in sixty, a leak is too faint to be
// called strong.
test "it finds the leaks of twenty random cases too" {
  case = cases.open(each(100..120))
  expect Set.of(solve(case)) == Set.of(case.sources.map(source => source.shop))
}
