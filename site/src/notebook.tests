import ./tests/support/samples { bank, bank_with }

const kwik_gas = Suspect { shop: 4, window: DateWindow { first: 10, last: 11 } }

test "a file's findings go with its contents, and not with its name" {
  var saved = Saved {}
  expect saved.accept(cases.open_file("bank.csv", bank()), kwik_gas)
  expect saved.accepted_in(cases.open_file("copy.csv", bank()).key()) == [kwik_gas]
  for other in [bank_with([(2, "300", "301")]), bank() + "\n", "\u{feff}" + bank()] {
    expect saved.accepted_in(cases.open_file("bank.csv", other).key()).is_empty()
  }
}

test "a file whose last finding is reopened leaves nothing behind" {
  var saved = Saved {}
  case = cases.open_file("bank.csv", bank())
  expect saved.accept(case, kwik_gas) and saved.reopen(case.key(), kwik_gas) is not none
  expect saved == Saved {}
}

// Either kind of finding may be missing from the saved text.
expect json.decode<Saved>(`{}`) == Saved {}
