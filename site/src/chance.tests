import ./cards
import ./cases
import ./findings
import ./tests/support/helpers { counts }
import ./ranking { Filter, rank }
import ./town { Shop }

fn in_town(tally: Tally) -> Strength { strength(tally, town.merchants.size) }

test "the probabilities are those of Fisher's lady tasting tea" {
  expect probability(counts(4, 4, 0, 4)).is_near(1.0 / 70.0, 1e-12)
  expect probability(counts(3, 4, 1, 4)).is_near(17.0 / 70.0, 1e-12)
  expect probability(counts(0, 4, 4, 4)).is_near(1.0, 1e-12)
}

test "the same gap is stronger with more cards behind it" {
  expect in_town(counts(3, 10, 5, 100)) == :chance
  expect in_town(counts(9, 30, 15, 300)) == :possible
  expect in_town(counts(30, 100, 50, 1000)) == :strong
}

expect in_town(counts(0, 0, 0, 0)) == :chance

// Each comment has Fisher's probability times 2,024, worked out separately in exact fractions.
test "at full size, the labels change at 0.005 and at 0.2" {
  expect in_town(counts(59, 150, 223, 1050)) == :strong   // 0.0049962
  expect in_town(counts(31, 150, 79, 1050)) == :possible  // 0.0050015
  expect in_town(counts(31, 75, 236, 1125)) == :possible  // 0.19973
  expect in_town(counts(65, 150, 291, 1050)) == :chance   // 0.20085
}

// The first of these terms are too small for a float, and the later ones still have to add up.
test "the probability is right for the largest groups" {
  expect probability(counts(0, 100_000, 50_000, 100_000)).is_near(1.0, 1e-6)

  // By symmetry, these two tails are the whole.
  both = probability(counts(50_000, 100_000, 50_000, 100_000))
    + probability(counts(50_001, 100_000, 49_999, 100_000))
  expect both.is_near(1.0, 1e-6)
}

// Pascal's triangle, in which `ways[n][k]` counts the ways to choose k cards from n.
fn triangle(rows: Int) -> List<List<Int>> {
  var ways = List<List<Int>>()
  for n in 0..rows {
    row = List.filled_by(n + 1, k => if 0 < k < n {
      ways[n - 1][k - 1] + ways[n - 1][k]
    } else {
      1
    })

    ways.push(row)
  }

  ways
}

test "with few cards, every label is as exact counting says, and no gap means Chance" {
  (affected, unaffected) = (each(0, 1, 6, 15), each(0, 1, 12, 30))
  ways = triangle(affected + unaffected + 1)
  for hit in 0..=affected {
    for spared in 0..=unaffected {
      var as_bad = 0
      for moved in 0..=min(affected - hit, spared) {
        as_bad += ways[affected][hit + moved] * ways[unaffected][spared - moved]
      }

      all_ways = ways[affected + unaffected][hit + spared]
      label = in_town(counts(hit, affected, spared, unaffected))
      expect (label == :strong) == (as_bad * 2024 * 200 < all_ways)
      expect (label != :chance) == (as_bad * 2024 * 5 < all_ways)
      if hit * unaffected <= spared * affected { expect label == :chance }
    }
  }
}

// Works a case as the page advises, by accepting the top suspect for as long as it's strong.
fn solve(case: cases.Case) -> List<Shop> {
  var accepted = List<cards.Suspect>()
  while rank(findings.remaining(case.cards, accepted), town.merchants, Filter {}).first()
      is some(top) {
    if in_town(top.best.tally) != :strong { break }
    accepted.push(top.best.suspect)
  }

  accepted.map(suspect => Shop.all[suspect.shop])
}

test "following the strong leads finds each written case's leaks, and nothing else" {
  expect solve(cases.open(1)) == [:gull_fuel, :boathouse]
  expect solve(cases.open(2)) == [:colossal]
  expect solve(cases.open(3)) == [:pawprint, :clock_atm, :starlite]
  expect solve(cases.open(4)).is_empty()
}

// This is a sample, and no promise. In a few random cases a leak is too faint to be called Strong,
// and README.md says how many.
test "it finds the leaks of twenty random cases too" {
  case = cases.open(each(100..120))
  :made_up(made_up) = case.origin else panic("it has a number")
  expect Set.of(solve(case)) == Set.of(made_up.true_sources().map(source => Shop.all[source.shop]))
}
