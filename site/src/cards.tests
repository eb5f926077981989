import ./helpers { bought, card, fraud, suspect }

test "a card points to the shop and the weeks in which it was used" {
  used = card([bought(:crumb, 3)])
  expect used.points_to(suspect(:crumb, 3, 3)) and used.points_to(suspect(:crumb, 0, 3))
  expect not used.points_to(suspect(:crumb, 4, 6)) and not used.points_to(suspect(:quill, 3, 3))
}

test "a suspect with a terminal takes only the purchases on it" {
  used = card([bought(:gull_fuel, 3)])
  expect used.points_to(Suspect { ..suspect(:gull_fuel, 3, 3), terminal: :pump })
  expect not used.points_to(Suspect { ..suspect(:gull_fuel, 3, 3), terminal: :counter })
}

test "evidence ends at the earliest fraud, even if that's listed last" {
  misused = card([fraud(9), bought(:crumb, 7), bought(:quill, 4), fraud(6)])
  expect misused.first_fraud == fraud(6).at
  expect misused.points_to(suspect(:quill, 4, 7))
  expect not misused.points_to(suspect(:crumb, 4, 7))
  expect not misused.points_to(suspect(:voltage, 6, 9))
}

test "a purchase counts a minute before the first fraud, but not in the same minute" {
  tied = bought(:crumb, 6)
  expect not card([tied, fraud(6)]).points_to(suspect(:crumb, 6, 6))
  expect card([Purchase { ..tied, at: tied.at - 1 }, fraud(6)]).points_to(suspect(:crumb, 6, 6))
}

test "a card with no purchases is unaffected, and points nowhere" {
  expect not card([]).is_affected() and not card([]).points_to(suspect(:crumb, 0, 3))
}
