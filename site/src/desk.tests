import test_tabs { css, open_tab, wait }
import ./cases
import ./tests/support/model
import ./tests/support/reading {
  accept, accept_for, as_shown, dossier, findings_shown, merchants, open_eighteen_cards,
  open_with_suds_and_gull_point, rows,
}
import ./tests/support/saved {
  notebook_of_cases, save_unheard, saved_boathouse, saved_gull_point, saved_in_town, saved_pumps,
}

with test_tabs

const gull_point: List<Text> = [
  "Gull Point Fuel", "Oct 19 – Nov 1", "4 set aside", "2 more at risk",
]

const boathouse: List<Text> = [
  "Boathouse Grill", "Nov 16 – Nov 29", "2 set aside", "1 more at risk",
]

test "accepting a suspect drops its neighbor, and reveals the second source" {
  tab = open_eighteen_cards()
  tab.click("Accept and set aside 4 cards")
  expect findings_shown(tab) == gull_point
  expect tab.is_visible("2 are still unexplained.")
  expect rows(tab) == ["Boathouse Grill | Nov 16 – Nov 29 | 100.0% | 10.0% | +90.0"]
  expect tab.texts(css(".move")) == ["▲2"]

  wait(1s)
  accept(tab)
  expect tab.is_visible("Every misused card has been explained.")
  expect dossier(tab).is_empty()
}

test "what's accepted is the window and the terminal that were showing" {
  tab = open_eighteen_cards()
  tab.click("Fuel pump")
  tab.click(css(`input[aria-label="Oct 19 – Oct 25"]`))
  accept(tab)
  tab.click("All types")
  expect findings_shown(tab)
    == ["Gull Point Fuel", "Oct 19 – Oct 25 · Fuel pump only", "2 set aside", "1 more at risk"]
  expect rows(tab)[0] == "Gull Point Fuel | Oct 26 – Nov 1 | 50.0% | 9.1% | +40.9"
}

test "a window with no gap can't be accepted" {
  tab = open_eighteen_cards()
  tab.click(css(`input[aria-label="Oct 5 – Oct 11"]`))
  expect tab.is_disabled(css("#accept"))
}

test "a double click accepts or reopens just one suspect" {
  tab = open_eighteen_cards()
  tab.double_click(css("#accept"))
  expect findings_shown(tab) == gull_point
  wait(1s)
  accept(tab)
  tab.double_click(css(".finding:first-child button.small"))
  expect tab.count(css(".finding")) == 1
}

test "Undo and Reopen each bring back the list as it was" {
  tab = open_eighteen_cards()
  before = rows(tab)
  accept(tab)
  expect tab.is_visible("Gull Point Fuel explains 4 cards.")
  tab.click("Undo")
  expect rows(tab) == before
  accept(tab)
  tab.click("Reopen Gull Point Fuel, Oct 19 – Nov 1")
  expect rows(tab) == before and not tab.is_visible("Gull Point Fuel explains 4 cards.")
}

test "reopening an earlier finding hands its cards to a later one that explains them" {
  tab = open_eighteen_cards()
  tab.click("Suds Car Wash")
  accept(tab)
  tab.click("Gull Point Fuel")
  tab.click(css(`input[aria-label="Oct 19 – Nov 1"]`))
  accept(tab)
  expect findings_shown(tab)[6] == "1 set aside"
  tab.click("Reopen Suds Car Wash, Oct 19 – Oct 25")
  expect findings_shown(tab) == gull_point
}

const reopen_suds = "Reopen Suds Car Wash, Oct 19 – Oct 25"
const suds_was_reopened = "Suds Car Wash was reopened."

const suds_and_gull_point: List<Text> = [
  "Suds Car Wash", "Oct 19 – Oct 25", "3 set aside", "1 more at risk",
  "Gull Point Fuel", "Oct 19 – Nov 1", "1 set aside", "2 more at risk",
]

test "Undo puts a reopened finding back in its place, saves that, and makes no further offer" {
  tab = open_with_suds_and_gull_point()
  tab.click(reopen_suds)
  expect findings_shown(tab) == gull_point and tab.is_visible(suds_was_reopened)
  tab.click("Undo")
  expect findings_shown(tab) == suds_and_gull_point and not tab.is_visible("Undo")
  tab.reload()
  expect findings_shown(tab) == suds_and_gull_point
}

test "an acceptance ends the offer to undo a Reopen" {
  tab = open_with_suds_and_gull_point()
  tab.click(reopen_suds)
  expect tab.is_visible(suds_was_reopened)
  accept_for(tab, "Boathouse Grill", "Nov 16 – Nov 29")
  expect tab.count("Undo") == 1 and not tab.is_visible(suds_was_reopened)
  tab.click("Undo")
  expect findings_shown(tab) == gull_point and not tab.is_visible("Undo")
}

test "a second Reopen takes the offer over, and Undo brings back even a case's last finding" {
  tab = open_with_suds_and_gull_point()
  tab.click(reopen_suds)
  wait(1s)
  tab.click("Reopen Gull Point Fuel, Oct 19 – Nov 1")
  expect tab.is_visible("Gull Point Fuel was reopened.") and not tab.is_visible(suds_was_reopened)
  tab.click("Undo")
  expect findings_shown(tab) == gull_point and not tab.is_visible("Undo")
}

test "a change of case ends the offer to undo a Reopen" {
  tab = open_with_suds_and_gull_point()
  tab.click(reopen_suds)
  expect tab.is_visible("Undo")
  tab.type("Case", "The rumor")
  expect not tab.is_visible("Undo")
  tab.back()
  expect findings_shown(tab) == gull_point and not tab.is_visible("Undo")
}

test "Reopen and Undo keep the same merchant's findings for other weeks or another terminal" {
  tab = open_eighteen_cards()
  tab.click(css(`input[aria-label="Oct 19 – Oct 25"]`))
  accept(tab)
  tab.click("Gull Point Fuel")
  tab.click("Fuel pump")
  accept(tab)
  expect findings_shown(tab) == [
    "Gull Point Fuel", "Oct 19 – Oct 25", "2 set aside", "1 more at risk",
    "Gull Point Fuel", "Oct 26 – Nov 1 · Fuel pump only", "2 set aside", "0 more at risk",
  ]

  tab.click("Undo")
  expect findings_shown(tab)
    == ["Gull Point Fuel", "Oct 19 – Oct 25", "2 set aside", "1 more at risk"]
  accept(tab)
  tab.click("Reopen Gull Point Fuel, Oct 19 – Oct 25")
  tab.reload()
  expect findings_shown(tab)
    == ["Gull Point Fuel", "Oct 26 – Nov 1 · Fuel pump only", "3 set aside", "0 more at risk"]
}

test "findings belong to their case, and outlast a reload" {
  tab = open_eighteen_cards()
  accept(tab)
  tab.type("Case", "The rumor")
  expect findings_shown(tab).is_empty() and not tab.is_visible("Undo")
  tab.type("Case", "Eighteen cards")
  tab.reload()
  expect findings_shown(tab) == gull_point
}

test "a random case with findings stays on the menu" {
  tab = open_tab("/?case=100")
  accept(tab)
  tab.type("Case", "Eighteen cards")
  tab.type("Case", "Random case 100")
  expect tab.count(css(".finding")) == 1

  // It leaves the menu with its last finding.
  tab.click(css(".finding button.small"))
  tab.type("Case", "Eighteen cards")
  expect tab.count(css(".masthead option")) == 5
}

test "two tabs that work on one case keep each other's findings" {
  (first, second) = (open_eighteen_cards(), open_eighteen_cards())
  second.click("Boathouse Grill")
  first.click(css("#accept"))
  second.click(css("#accept"))
  wait(1s)
  expect findings_shown(first) == findings_shown(second)
  expect first.is_visible("All are explained.")
}

test "Undo takes back her own finding, and not one that another tab has added since" {
  (first, second) = (open_eighteen_cards(), open_eighteen_cards())
  accept(first)
  accept(second)
  first.click("Undo")
  wait(1s)
  expect findings_shown(first) == boathouse and findings_shown(second) == boathouse
}

test "the dossier closes when another tab explains the last card" {
  (first, second) = (open_eighteen_cards(), open_eighteen_cards())
  first.click("Suds Car Wash")
  first.click(css(`input[aria-label="Oct 19 – Nov 1"]`))
  accept(second)
  accept(second)
  expect first.is_visible("Every misused card has been explained.")
  expect dossier(first).is_empty()
}

test "accepting and reopening keep a finding that this tab hasn't yet heard of" {
  tab = open_eighteen_cards()
  save_unheard(tab, [saved_boathouse])
  accept(tab)
  expect findings_shown(tab) == boathouse + gull_point

  save_unheard(tab, [saved_boathouse, saved_pumps, saved_gull_point])
  tab.click("Reopen Boathouse Grill, Nov 16 – Nov 29")
  expect tab.texts(css(".finding div:first-child small"))
    == ["Oct 19 – Nov 1 · Fuel pump only", "Oct 19 – Nov 1"]
}

test "a suspect that another tab has just accepted isn't added twice, or offered for Undo" {
  tab = open_eighteen_cards()
  save_unheard(tab, [saved_gull_point])
  accept(tab)
  expect not tab.is_visible("Undo")
  tab.reload()
  expect findings_shown(tab) == gull_point
}

const nothing_undone = "Another tab has changed this case’s findings, so nothing was undone."

test "Undo changes nothing, and says so, if another tab has changed the findings since the Reopen" {
  tab = open_with_suds_and_gull_point()
  tab.click(reopen_suds)
  changes: List<(List<Text>, List<Text>)> = [
    ([], []),
    ([saved_boathouse], boathouse),
    ([saved_gull_point, saved_boathouse], gull_point + boathouse),
  ]

  (theirs, shown) = changes[each(0..3)]
  save_unheard(tab, theirs)
  tab.click("Undo")
  expect tab.is_visible(nothing_undone) and not tab.is_visible("Undo")
  expect findings_shown(tab) == shown
  tab.reload()
  expect findings_shown(tab) == shown
}

test "Undo still works, and keeps what another tab has found in another case" {
  (first, second) = (open_with_suds_and_gull_point(), open_tab("/"))
  first.click(reopen_suds)
  accept(second)
  first.click("Undo")
  expect findings_shown(first) == suds_and_gull_point and not first.is_visible(nothing_undone)
  second.reload()
  expect second.count(css(".finding")) == 1
}

test "Undo keeps a finding that another tab saved just before the Reopen" {
  tab = open_eighteen_cards()
  accept(tab)
  save_unheard(tab, [saved_gull_point, saved_boathouse])
  tab.click("Reopen Gull Point Fuel, Oct 19 – Nov 1")
  tab.click("Undo")
  expect findings_shown(tab) == gull_point + boathouse
}

test "a finding that another tab has just reopened isn't offered for Undo" {
  tab = open_with_suds_and_gull_point()
  save_unheard(tab, [saved_gull_point])
  tab.click(reopen_suds)
  expect findings_shown(tab) == gull_point and not tab.is_visible("Undo")
}

test "Reopen keeps a finding that differs only in its terminal" {
  tab = open_eighteen_cards()
  save_unheard(tab, [saved_pumps, saved_gull_point])
  tab.reload()
  tab.click("Reopen Gull Point Fuel, Oct 19 – Nov 1 · Fuel pump only")
  expect findings_shown(tab) == gull_point
}

test "saved text that can't be read is ignored" {
  tab = open_eighteen_cards()
  tab.store(:unsent, "findings", `{"accepted":{"5":[` + saved_in_town("crumb", 9, 2) + "]}}")
  tab.reload()
  expect merchants(tab).size == 3
}

test "saved findings are read, unless one has weeks or a shop that can't be" {
  tab = open_eighteen_cards()
  save_unheard(tab, [saved_gull_point])
  tab.reload()
  expect findings_shown(tab) == gull_point

  impossible = each(
    saved_in_town("crumb", 9, 2),
    saved_in_town("crumb", 2, 6),
    saved_in_town("crumb", 12, 13),
    saved_in_town("nowhere", 2, 3),
  )
  save_unheard(tab, [saved_gull_point, impossible])
  tab.reload()
  expect findings_shown(tab).is_empty() and merchants(tab).size == 3
}

const unreadable = "Your saved findings can’t be read, so they’ve been left out."

test "she's told when one bad finding has cost her those of another case" {
  tab = open_eighteen_cards()
  bad = saved_in_town("nowhere", 2, 3)
  tab.store(:unsent, "findings", notebook_of_cases([(5, [saved_gull_point]), (1, [bad])]))
  tab.reload()
  expect findings_shown(tab).is_empty() and tab.is_visible(unreadable)
}

test "wherever saved text is cut or damaged, she has her finding or is told that she hasn't" {
  set_time_limit(120s)
  whole = notebook_of_cases([(5, [saved_gull_point])])
  at = each(1, 13, 20, 30, 55, whole.size)
  tab = open_eighteen_cards()
  tab.store(each(:unsent, :local), "findings", whole[..at] + each("", "9" + whole[at..]))
  tab.reload()
  is_kept = findings_shown(tab) == gull_point
  expect tab.is_visible(unreadable) == not is_kept

  // The notice goes once there's something to read again.
  accept(tab)
  expect not tab.is_visible(unreadable)
}

test "the first case runs out of strong leads after its two sources" {
  tab = open_tab("/")
  quiet = "Nothing in this list stands out from luck."
  expect merchants(tab).find("Boathouse Grill") == 3
  accept(tab)
  expect merchants(tab)[0] == "Boathouse Grill" and not tab.is_visible(quiet)
  accept(tab)
  expect tab.is_visible(quiet)
}

test "a full-size case reads as a plain model says, before and after an acceptance" {
  set_time_limit(120s)
  cards = cases.open(1).cards
  tab = open_tab("/")
  before = model.rows(cards, none, none)
  expect rows(tab) == before[..10].map(as_shown)

  accept(tab)
  tab.click("Riverside")
  tab.click("Counter")
  expect rows(tab)
    == model.rows(model.without(cards, before[0], none), :riverside, :counter).map(as_shown)
}

test "random clicking breaks nothing" {
  set_time_limit(120s)
  open_eighteen_cards().run_random_steps(50)
}

// A test can't kill its browser, so this checks for the area that Stet restores after a crash.
test "a finding is saved where it outlasts a crash" {
  tab = open_eighteen_cards()
  accept(tab)
  expect tab.stored_keys(:unsent) == ["findings"]
}

test "findings that an earlier version saved are kept, and stay reopened once she reopens them" {
  tab = open_eighteen_cards()
  tab.store(:local, "findings", notebook_of_cases([(5, [saved_gull_point])]))
  tab.type("Case", "The autumn wave")
  tab.reload()
  accept(tab)
  tab.visit("/?case=5")
  expect findings_shown(tab) == gull_point

  for case in ["Eighteen cards", "The autumn wave"] {
    tab.type("Case", case)
    tab.click(css(".finding button.small"))
    wait(1s)
  }

  tab.visit("/?case=5")
  expect findings_shown(tab).is_empty()
}

test "a finding still works when it can't be saved" {
  tab = open_eighteen_cards()
  tab.set_storage_full(true)
  accept(tab)
  expect findings_shown(tab) == gull_point
}

test "a Reopen can be undone when neither can be saved" {
  tab = open_with_suds_and_gull_point()
  tab.set_storage_full(true)
  tab.click(reopen_suds)
  expect findings_shown(tab) == gull_point
  tab.click("Undo")
  expect findings_shown(tab) == suds_and_gull_point and not tab.is_visible(nothing_undone)
}

test "a slow double click is still one acceptance" {
  tab = open_eighteen_cards()
  tab.click(css("#accept"))
  wait(300ms)
  tab.click(css("#accept"))
  expect findings_shown(tab) == gull_point
}

test "cards that were set aside are gone from the dossier, its evidence and the plot" {
  tab = open_eighteen_cards()
  tab.click("Suds Car Wash")
  accept(tab)
  tab.click("Gull Point Fuel")
  expect dossier(tab)[1..4] == ["Fuel · Harbor · Oct 26 – Nov 1", "33.3%", "1 of 3 affected"]
  expect tab.texts(css(".audit strong")) == ["1 card"]
  expect tab.texts(css(".evidence tbody td:first-child")) == ["•• 1004"]
  expect tab.is_visible("Gull Point Fuel: 33.3% of affected, 9.1% of unaffected")
}
