import test_tabs { css }
import ../tests/support/files { buy, file_of, misuse, pay_bills }
import ../tests/support/reading {
  figures, how_to_choose_cards, merchants, open_eighteen_cards, open_tab_with_file,
}

with test_tabs

// Any unaffected cards past the first thousand only pay a bill.
fn idle(unaffected: Int) -> Text {
  shopping =
    buy("M", 0, 79, "Superstore", "2025-02-04") + buy("U", 0, 799, "Superstore", "2025-02-04")
  file_of(misuse("M", 0, 99) + pay_bills(0, unaffected - 1) + shopping)
}

test "idle cards make a big shop Strong, so her case says how to choose unaffected cards" {
  tab = open_tab_with_file("idle.csv", idle(2000))
  expect merchants(tab) == ["Superstore"]
  expect figures(tab) == ["80 of 100 affected", "800 of 2,000 unaffected", "+40.0", "Strong"]
  expect merchants(open_tab_with_file("idle.csv", idle(1000))).is_empty()
  expect tab.has_text(css(".story"), how_to_choose_cards)
}

test "a made-up case, whose cards she can't choose, doesn't say so" {
  expect not open_eighteen_cards().has_text(css(".story"), how_to_choose_cards)
}
