// Accept, Reopen and Undo, while another tab is changing the findings too.
import test_tabs { css, open_tab, wait }
import ./support/reading {
  accept, boathouse, dossier, findings_shown, gull_point, nothing_undone, open_eighteen_cards,
  open_tab_with_file, open_with_suds_and_gull_point, reopen_suds, suds_and_gull_point,
}
import ./support/samples { bank }
import ./support/saved { save_unheard, saved_boathouse, saved_gull_point, saved_pumps }

with test_tabs

test "two tabs that work on one case keep each other's findings" {
  (first, second) = (open_eighteen_cards(), open_eighteen_cards())
  second.click("Boathouse Grill")
  first.click(css("#accept"))
  second.click(css("#accept"))
  wait(1s)
  expect findings_shown(first) == findings_shown(second)
  expect first.is_visible("All are explained.")
}

test "Undo takes back her own finding, and not one that another tab has added since" {
  (first, second) = (open_eighteen_cards(), open_eighteen_cards())
  accept(first)
  accept(second)
  first.click("Undo")
  wait(1s)
  expect findings_shown(first) == boathouse and findings_shown(second) == boathouse
}

test "the dossier closes when another tab explains the last card" {
  (first, second) = (open_eighteen_cards(), open_eighteen_cards())
  first.click("Suds Car Wash")
  first.click(css(`input[aria-label="Oct 19 – Nov 1"]`))
  accept(second)
  accept(second)
  expect first.is_visible("Every misused card has been explained.")
  expect dossier(first).is_empty()
}

test "accepting and reopening keep a finding that this tab hasn't yet heard of" {
  tab = open_eighteen_cards()
  save_unheard(tab, [saved_boathouse])
  accept(tab)
  expect findings_shown(tab) == boathouse + gull_point

  save_unheard(tab, [saved_boathouse, saved_pumps, saved_gull_point])
  tab.click("Reopen Boathouse Grill, Nov 16 – Nov 29")
  expect tab.texts(css(".finding div:first-child small"))
    == ["Oct 19 – Nov 1 · Fuel pump only", "Oct 19 – Nov 1"]
}

test "a suspect that another tab has just accepted isn't added twice, or offered for Undo" {
  tab = open_eighteen_cards()
  save_unheard(tab, [saved_gull_point])
  accept(tab)
  expect not tab.is_visible("Undo")
  tab.reload()
  expect findings_shown(tab) == gull_point
}

test "Undo changes nothing, and says so, if another tab has changed the findings since the Reopen" {
  tab = open_with_suds_and_gull_point()
  tab.click(reopen_suds)
  changes: List<(List<Text>, List<Text>)> = [
    ([], []),
    ([saved_boathouse], boathouse),
    ([saved_gull_point, saved_boathouse], gull_point + boathouse),
  ]

  (theirs, shown) = changes[each(0..3)]
  save_unheard(tab, theirs)
  tab.click("Undo")
  expect tab.is_visible(nothing_undone) and not tab.is_visible("Undo")
  expect findings_shown(tab) == shown
  tab.reload()
  expect findings_shown(tab) == shown
}

test "Undo still works, and keeps what another tab has found in another case" {
  (first, second) = (open_with_suds_and_gull_point(), open_tab("/"))
  first.click(reopen_suds)
  accept(second)
  first.click("Undo")
  expect findings_shown(first) == suds_and_gull_point and not first.is_visible(nothing_undone)
  second.reload()
  expect second.count(css(".finding")) == 1
}

test "Undo keeps a finding that another tab saved just before the Reopen" {
  tab = open_eighteen_cards()
  accept(tab)
  save_unheard(tab, [saved_gull_point, saved_boathouse])
  tab.click("Reopen Gull Point Fuel, Oct 19 – Nov 1")
  tab.click("Undo")
  expect findings_shown(tab) == gull_point + boathouse
}

test "a finding that another tab has just reopened isn't offered for Undo" {
  tab = open_with_suds_and_gull_point()
  save_unheard(tab, [saved_gull_point])
  tab.click(reopen_suds)
  expect findings_shown(tab) == gull_point and not tab.is_visible("Undo")
}

test "tabs that have the same file share its findings, and keep every other case's" {
  (first, second) = (open_tab_with_file("bank.csv", bank()), open_tab_with_file("bank.csv", bank()))
  third = open_eighteen_cards()
  second.click("Deli 9")
  for tab in [first, second, third] { tab.click(css("#accept")) }
  wait(1s)
  shown = findings_shown(first)
  expect (shown[0], shown[4]) == ("Kwik Gas", "Deli 9") and findings_shown(second) == shown

  first.click("Reopen Kwik Gas, Mar 3 – Mar 16")
  wait(1s)
  expect findings_shown(second) == shown[4..]
  first.click("Undo")
  wait(1s)
  expect findings_shown(second) == shown and findings_shown(third)[0] == "Gull Point Fuel"
}
