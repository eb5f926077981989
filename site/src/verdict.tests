import ./tests/support/helpers { suspect }

const pumps = Suspect { ..suspect(:gull_fuel, 2, 4), terminal: :pump }

fn outcomes(accepted: [Suspect]) -> List<Outcome> { mark([pumps], accepted).map(it => it.outcome) }

test "a source is found by its shop and weeks, with or without its terminal" {
  expect outcomes([pumps]) == [:found]
  expect outcomes([suspect(:gull_fuel, 2, 4)]) == [:found]
  expect outcomes([suspect(:gull_fuel, 4, 6)]) == [:in_part]
  expect outcomes([suspect(:gull_fuel, 0, 2)]) == [:in_part]
  expect outcomes([suspect(:gull_fuel, 1, 4)]) == [:other_weeks]
}

test "a leak in a whole shop takes each type of terminal that the shop has" {
  cinema = suspect(:starlite, 7, 8)
  (kiosks, counter) =
    (Suspect { ..cinema, terminal: :kiosk }, Suspect { ..cinema, terminal: :counter })
  expect mark([cinema], [kiosks])[0].outcome == :one_terminal
  expect mark([cinema], [kiosks, counter])[0].outcome == :found

  machine = suspect(:clock_atm, 1, 3)
  expect mark([machine], [Suspect { ..machine, terminal: :atm }])[0].outcome == :found
}

test "the wrong shop, weeks or terminal is innocent" {
  wrong =
    each(suspect(:suds, 2, 4), suspect(:gull_fuel, 5, 6), Suspect { ..pumps, terminal: :counter })
  expect outcomes([wrong]) == [:missed, :innocent]
}

test "the headline sums up the marks" {
  wrong = suspect(:suds, 2, 4)
  expect headline(mark([], [])) == "There was no leak, and you blamed nobody."
  expect headline(mark([], [wrong])) == "There was no leak."
  expect headline(mark([pumps], [wrong])) == "A leak got away."
  expect headline(mark([pumps], [pumps, wrong])) == "You found every leak, but blamed too much."
  expect headline(mark([pumps], [pumps])) == "You found every leak."
}

const only_part = "You found only part of a leak."

test "part of a leak is the headline, even if she blamed an innocent merchant too" {
  (early, late) = (suspect(:gull_fuel, 0, 2), suspect(:gull_fuel, 4, 7))
  expect headline(mark([pumps], [early, late])) == only_part
  expect headline(mark([pumps], [early, late, suspect(:suds, 3, 3)])) == only_part
  expect headline(mark([pumps], [early, late, suspect(:gull_fuel, 3, 3)]))
    == "You found every leak."
}

test "each week has to be covered at each terminal, and not just at one or the other" {
  cinema = suspect(:starlite, 7, 8)
  kiosks = Suspect { ..cinema, terminal: :kiosk }
  counter = Suspect { ..suspect(:starlite, 5, 7), terminal: :counter }
  expect headline(mark([cinema], [kiosks, counter])) == only_part
  expect headline(mark([cinema], [kiosks, counter, suspect(:starlite, 8, 8)]))
    == "You found every leak."
}
