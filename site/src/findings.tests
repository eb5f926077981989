import ./tests/support/helpers { bought, fraud, suspect }

const bakery = suspect(:crumb, 2, 3)
const bookshop = suspect(:quill, 5, 5)

fn six_cards() -> List<Card> {
  [
    Card("1", [bought(:crumb, 2), fraud(9)]),
    Card("2", [bought(:crumb, 3), bought(:quill, 5), fraud(9)]),
    Card("3", [bought(:quill, 5), fraud(9)]),
    Card("4", [fraud(1), bought(:crumb, 2)]),
    Card("5", [bought(:crumb, 2)]),
    Card("6", []),
  ]
}

test "only the cards that were there before any fraud on them are set aside" {
  expect remaining(six_cards(), [bakery]).map(card => card.number) == ["3", "4", "6"]
}

test "a card that two suspects explain goes to the earlier, and to the other if that's reopened" {
  expect findings(six_cards(), [bakery, bookshop]) == [
    Finding { suspect: bakery, explained: ["1", "2"], at_risk: ["5"] },
    Finding { suspect: bookshop, explained: ["3"], at_risk: [] },
  ]
  expect findings(six_cards(), [bookshop])[0].explained == ["2", "3"]
}

test "a suspect can't be accepted twice, or with equal shares" {
  var accepted = List<Suspect>()
  expect not accept(edit accepted, bakery, six_cards())
  expect accept(edit accepted, bookshop, six_cards())
  expect not accept(edit accepted, bookshop, six_cards())
  expect accepted == [bookshop]
}

test "reopening takes back one finding, and keeps those that differ in shop, weeks or terminal" {
  others = [suspect(:crumb, 2, 2), Suspect { ..bakery, terminal: :counter }, suspect(:quill, 2, 3)]
  var accepted: List<Suspect> = [others[0], bakery, others[1], others[2]]
  reopen(edit accepted, bakery)
  expect accepted == others
}

test "an unaffected card that two findings took is at risk under both" {
  cards = six_cards() + [Card("7", [bought(:crumb, 3), bought(:quill, 5)])]
  expect findings(cards, [bakery, bookshop]).map(finding => finding.at_risk) == [["5", "7"], ["7"]]
}
