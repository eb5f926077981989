// Taking back an acceptance or a Reopen, and how long that's on offer.
import test_tabs { css, wait }
import ./support/reading {
  accept, accept_for, findings_shown, gull_point, open_eighteen_cards,
  open_with_suds_and_gull_point, reopen_suds, rows, suds_and_gull_point,
}

with test_tabs

const suds_was_reopened = "Suds Car Wash was reopened."

test "Undo and Reopen each bring back the list as it was" {
  tab = open_eighteen_cards()
  before = rows(tab)
  accept(tab)
  expect tab.is_visible("Gull Point Fuel explains 4 cards.")
  tab.click("Undo")
  expect rows(tab) == before
  accept(tab)
  tab.click("Reopen Gull Point Fuel, Oct 19 – Nov 1")
  expect rows(tab) == before and not tab.is_visible("Gull Point Fuel explains 4 cards.")
}

test "Undo puts a reopened finding back in its place, saves that, and makes no further offer" {
  tab = open_with_suds_and_gull_point()
  tab.click(reopen_suds)
  expect findings_shown(tab) == gull_point and tab.is_visible(suds_was_reopened)
  tab.click("Undo")
  expect findings_shown(tab) == suds_and_gull_point and not tab.is_visible("Undo")
  tab.reload()
  expect findings_shown(tab) == suds_and_gull_point
}

test "an acceptance ends the offer to undo a Reopen" {
  tab = open_with_suds_and_gull_point()
  tab.click(reopen_suds)
  expect tab.is_visible(suds_was_reopened)
  accept_for(tab, "Boathouse Grill", "Nov 16 – Nov 29")
  expect tab.count("Undo") == 1 and not tab.is_visible(suds_was_reopened)
  tab.click("Undo")
  expect findings_shown(tab) == gull_point and not tab.is_visible("Undo")
}

test "a second Reopen takes the offer over, and Undo brings back even a case's last finding" {
  tab = open_with_suds_and_gull_point()
  tab.click(reopen_suds)
  wait(1s)
  tab.click("Reopen Gull Point Fuel, Oct 19 – Nov 1")
  expect tab.is_visible("Gull Point Fuel was reopened.") and not tab.is_visible(suds_was_reopened)
  tab.click("Undo")
  expect findings_shown(tab) == gull_point and not tab.is_visible("Undo")
}

test "a change of case ends the offer to undo a Reopen" {
  tab = open_with_suds_and_gull_point()
  tab.click(reopen_suds)
  expect tab.is_visible("Undo")
  tab.type("Case", "The rumor")
  expect not tab.is_visible("Undo")
  tab.back()
  expect findings_shown(tab) == gull_point and not tab.is_visible("Undo")
}

test "Reopen and Undo keep the same merchant's findings for other weeks or another terminal" {
  tab = open_eighteen_cards()
  tab.click(css(`input[aria-label="Oct 19 – Oct 25"]`))
  accept(tab)
  tab.click("Gull Point Fuel")
  tab.click("Fuel pump")
  accept(tab)
  expect findings_shown(tab) == [
    "Gull Point Fuel", "Oct 19 – Oct 25", "2 set aside", "1 more at risk",
    "Gull Point Fuel", "Oct 26 – Nov 1 · Fuel pump only", "2 set aside", "0 more at risk",
  ]

  tab.click("Undo")
  expect findings_shown(tab)
    == ["Gull Point Fuel", "Oct 19 – Oct 25", "2 set aside", "1 more at risk"]
  accept(tab)
  tab.click("Reopen Gull Point Fuel, Oct 19 – Oct 25")
  tab.reload()
  expect findings_shown(tab)
    == ["Gull Point Fuel", "Oct 26 – Nov 1 · Fuel pump only", "3 set aside", "0 more at risk"]
}
