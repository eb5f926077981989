import test_tabs { css, wait }
import ../tests/support/reading { how_to_choose_cards, open_eighteen_cards, who_is_at_risk }

with test_tabs

test "the help opens and closes" {
  tab = open_eighteen_cards()
  tab.click("How it works")
  expect tab.is_visible("Working a case") and tab.is_visible("Opening your own purchases")
  tab.click("Close")
  expect not tab.is_visible("Working a case")
}

test "the help opens at its top, though it's taller than the window" {
  tab = open_eighteen_cards()
  tab.resize(390, 700)
  tab.click("How it works")
  wait(1s)
  expect tab.bounding_box(css(".help h2")).y > 0.0
}

test "the help says what the list's arrows and a finding's cards at risk are" {
  tab = open_eighteen_cards()
  tab.press_in("How it works", "enter")
  expect tab.has_text(css(".help"), "how far the latest finding moved")
  expect tab.has_text(css(".help"), who_is_at_risk)
}

test "the help says to stop only when every window is Chance, and to try the filters first" {
  tab = open_eighteen_cards()
  tab.click("How it works")
  expect tab.has_text(
    css(".help"),
    "Stop only when every window of every listed merchant is Chance.",
  )
  expect tab.has_text(
    css(".help"),
    "Before you stop, clear the filters, and then try each terminal type",
  )
}

test "the help gives both forms of a Time and the limit on size, and says to leave refunds out" {
  tab = open_eighteen_cards()
  tab.click("How it works")
  help = css(".help")
  expect tab.has_text(help, "a date like 2025-03-04, or a date and time like 2025-03-04 10:00")
  expect tab.has_text(help, "Leave refunds out") and tab.has_text(help, "up to 500 MB")
}

test "the help says how to choose unaffected cards" {
  tab = open_eighteen_cards()
  tab.click("How it works")
  expect tab.has_text(css(".help"), how_to_choose_cards)
}
