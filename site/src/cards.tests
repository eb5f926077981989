import ./tests/support/helpers { bought, card, fraud, suspect }

test "a card points to the shop and the weeks in which it was used" {
  used = card([bought(:crumb, 3)])
  expect used.points_to(suspect(:crumb, 3, 3)) and used.points_to(suspect(:crumb, 0, 3))
  expect not used.points_to(suspect(:crumb, 4, 6)) and not used.points_to(suspect(:quill, 3, 3))
}

test "a suspect with a terminal takes only the purchases on it" {
  used = card([bought(:gull_fuel, 3)])
  expect used.points_to(Suspect { ..suspect(:gull_fuel, 3, 3), terminal: :pump })
  expect not used.points_to(Suspect { ..suspect(:gull_fuel, 3, 3), terminal: :counter })
}

test "evidence ends at the earliest fraud, even if that's listed last" {
  misused = card([fraud(9), bought(:crumb, 7), bought(:quill, 4), fraud(6)])
  expect misused.first_fraud == fraud(6).at
  expect misused.points_to(suspect(:quill, 4, 7))
  expect not misused.points_to(suspect(:crumb, 4, 7))
  expect not misused.points_to(suspect(:voltage, 6, 9))
}

test "a purchase counts a minute before the first fraud, but not in the same minute" {
  tied = bought(:crumb, 6)
  expect not card([tied, fraud(6)]).points_to(suspect(:crumb, 6, 6))
  expect card([Purchase { ..tied, at: tied.at - 1 }, fraud(6)]).points_to(suspect(:crumb, 6, 6))
}

// `day` counts from the first Monday. With no `minute`, the purchase has only a date.
fn on_day(day: Int, minute: Int?) -> Purchase {
  Purchase { ..bought(:crumb, 0), at: day * 1440 + (minute else 0), has_time: minute is not none }
}

test "if a purchase or the fraud has only a date, the purchase counts just on an earlier day" {
  any_time: Int? = each(none, some(0), some(1), some(1439))
  (bought_at, misused_at) = each<(Int?, Int?)>((any_time, none), (none, any_time))
  misuse = Purchase { ..on_day(3, misused_at), is_fraud: true }
  day = each(2, 3, 4)
  expect card([on_day(day, bought_at), misuse]).points_to(suspect(:crumb, 0, 0)) == (day == 2)
}

test "a fraud with only a date may have come before one with a time" {
  (timed, dated) = (on_day(3, 600), on_day(3, none))
  purchases = [on_day(3, 540), Purchase { ..timed, is_fraud: true }]
  expect card(purchases).points_to(suspect(:crumb, 0, 0))
  expect not card(purchases + [Purchase { ..dated, is_fraud: true }])
    .points_to(suspect(:crumb, 0, 0))
}

test "a purchase with only a date is in that day's week, up to the last Sunday" {
  expect card([on_day(6, none)]).points_to(suspect(:crumb, 0, 0))
  expect not card([on_day(6, none)]).points_to(suspect(:crumb, 1, 1))
  expect card([on_day(90, none)]).points_to(suspect(:crumb, 12, 12))
}

test "a card with no purchases is unaffected, and points nowhere" {
  expect not card([]).is_affected() and not card([]).points_to(suspect(:crumb, 0, 3))
}
