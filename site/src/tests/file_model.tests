// A slow, plain ranking of a file's lines, which is written from README.md's rules, and calls none
// of the code that it checks.
import random
import time
import ../cases
import ../ranking { Filter, rank }
import ../setting { Terminal }
import ./support/files { file_of }

// `day` counts from a Monday. A purchase is at midnight or a minute before it, so many tie, or else
// it has only a date.
data Line { card: Text, day: Int, minute: Int?, merchant: Text, is_web: Bool, is_fraud: Bool }

fn Line.may_follow(self, other: Line) -> Bool {
  if @day != other.day { return @day > other.day }
  (some(own), some(others)) = (@minute, other.minute) else return true
  own >= others
}

fn Line.text(self) -> Text {
  date = time.Date.of(2024, 1, 1)?.plus_days(@day) else panic("it's a real date")
  clock = match @minute {
    none => ""
    some(0) => " 00:00"
    some(_) => " 23:59:59"
  }

  terminal = if @is_web { "Web" } else { "ATM" }
  "{@card},{date}{clock},{@merchant},R,{terminal},1,{if @is_fraud { "Yes" } else { "No" }}"
}

fn draw_lines(seed: Int, share_untimed: F64) -> List<Line> {
  var rng = random.new(seed)
  List.filled_by(rng.between(1, 40), _ => Line {
    card: ["7", "007", "10", "9", "a", "B"][rng.below(6)],
    day: 7 * rng.below(16) + 6 * rng.below(2),
    minute: if rng.chance(share_untimed) { none } else { some(1439 * rng.below(2)) },
    merchant: ["b", "C", "a", "D"][rng.below(4)],
    is_web: rng.chance(0.5),
    is_fraud: rng.chance(0.15),
  })
}

data Standing { merchant: Text, first: Int, last: Int, hit: Int, spared: Int }

fn count_cards(lines: [Line]) -> Int { Set.of(lines.map(line => line.card)).size }

fn standings(used: [Line], first_week: Int, only_web: Bool) -> List<Standing> {
  frauds = used.filter(line => line.is_fraud)
  (affected, unaffected) = (count_cards(frauds), count_cards(used) - count_cards(frauds))
  evidence = used.filter(
    line => (line.is_web or not only_web)
      and not frauds.any(fraud => fraud.card == line.card and line.may_follow(fraud))
  )

  var listed = List<Standing>()
  for merchant in ["C", "D", "a", "b"] {
    var best: Standing? = none, widest = 0
    for length in 1..=4 {
      for first in 0..=13 - length {
        visits = evidence.filter(
          line => line.merchant == merchant and first <= line.day / 7 - first_week < first + length
        )
        hit = count_cards(visits.filter(line => frauds.any(fraud => fraud.card == line.card)))
        spared = count_cards(visits) - hit
        if hit * unaffected - spared * affected <= widest { continue }
        widest = hit * unaffected - spared * affected
        best = Standing { merchant, first, last: first + length - 1, hit, spared }
      }
    }

    if best is some(standing) { listed.push(standing) }
  }

  listed.sorted_by(it => it.spared * affected - it.hit * unaffected)
}

test "a file drawn at random opens and ranks as the plain model says" (seed: Int, only_web: Bool) {
  lines = draw_lines(seed, each(0.0, 0.5, 1.0))
  first_week = (lines.map(line => line.day / 7).max() else panic("there's a line")) - 12
  early = lines.filter(line => line.day / 7 < first_week)
  used = lines.filter(
    line => not early.has(line) and not early.any(it => it.is_fraud and it.card == line.card)
  )
  can_compare = 0 < count_cards(used.filter(line => line.is_fraud)) < count_cards(used)

  case = cases.open_file("drawn.csv", file_of(lines.map(line => line.text()))) catch _ {
    expect not can_compare
    return
  }

  expect can_compare
  :file(file) = case.origin else panic("it came from a file")
  expect (file.used, file.left_out) == (used.size, lines.size - used.size)
  merchants = case.setting.merchants
  terminal: Terminal? = if only_web { :web } else { none }
  ranked = rank(case.cards, merchants, Filter { terminal }).map(lead => Standing {
    merchant: merchants[lead.best.suspect.shop].label,
    first: lead.best.suspect.window.first,
    last: lead.best.suspect.window.last,
    hit: lead.best.tally.affected.visitors,
    spared: lead.best.tally.unaffected.visitors,
  })

  expect ranked == standings(used, first_week, only_web)
}

test "a card's rows of one day are listed and judged as the plain model says" (seed: Int) {
  lines = draw_lines(seed, 0.5).map(line => Line { ..line, card: "a", day: line.day % 2 })
  frauds = lines.filter(line => line.is_fraud)
  if frauds.is_empty() { return }

  spared = Line { ..lines[0], card: "b", is_fraud: false }
  card = cases.open_file("drawn.csv", file_of((lines + [spared]).map(line => line.text()))).cards[0]
  listed = lines.sorted_by(line => (line.day, line.minute else -1))
  expect card.purchases.map(it => (it.at - 12 * 7 * 1440, it.has_time, card.is_evidence(it)))
    == listed.map(
      line => (
        line.day * 1440 + (line.minute else 0),
        line.minute is not none,
        not frauds.any(fraud => line.may_follow(fraud)),
      )
    )
  expect card.has_first_fraud_time() == (listed.filter(line => line.is_fraud)[0].minute is not none)
}
