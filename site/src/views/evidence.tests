import test_tabs { css, open_tab }
import ../cards { Card }
import ../cases
import ../tests/support/files { file_of }
import ../tests/support/model
import ../tests/support/reading {
  open_eighteen_cards, open_statement, open_tab_with_file, statement_rows,
}

with test_tabs

test "the evidence accounts for every purchase" {
  tab = open_eighteen_cards()
  expect tab.texts(css(".audit")) == [
    "Affected cards made 6 purchases here in these weeks. Less 0 from the first fraud on, and 2 repeats, that leaves 4 cards.",
  ]
  expect tab.texts(css(".evidence tbody td:first-child"))
    == ["•• 1001", "•• 1002", "•• 1003", "•• 1004"]
  expect tab.texts(css(".evidence tbody td:last-child")) == ["Dec 8", "Dec 14", "Dec 11", "Dec 23"]
  expect ["counted", "repeat", "too_late"].map(role => tab.count(css(".timeline .{role}")))
    == [4, 2, 1]
}

test "under a terminal filter, the evidence leaves out the other terminal's purchases" {
  tab = open_eighteen_cards()
  tab.click("Gull Point Fuel")
  tab.click("Counter")
  tab.click(css(`input[aria-label="Oct 19 – Nov 1"]`))
  expect tab.texts(css(".audit")) == [
    "Affected cards made 0 purchases here in these weeks. Less 0 from the first fraud on, and 0 repeats, that leaves 0 cards.",
  ]
  expect tab.count(css(".evidence")) == 0
}

test "a card that came only after its fraud is shown, and isn't counted" {
  tab = open_eighteen_cards()
  tab.click(css(`input[aria-label="Dec 21 – Dec 27"]`))
  expect tab.texts(css(".audit")) == [
    "Affected cards made 1 purchase here in these weeks. Less 1 from the first fraud on, and 0 repeats, that leaves 0 cards.",
  ]
  expect tab.attribute(css(".timeline"), "aria-label") == "Too late to count"

  // The visit is 77.5 days into the quarter's 91, the fraud is 67.5, and the window begins at 77.
  expect tab.attribute(css(".timeline .too_late"), "style") == "left: 85.2%;"
  expect tab.attribute(css(".timeline .fraud"), "style") == "left: 74.2%;"
  expect tab.attribute(css(".band"), "style") == "left: 84.6%; width: 7.7%;"
}

// The second case's leak is in the superstore's kiosks, and many of its cards used the counter too.
fn kiosk_visits(card: Card) -> Int { model.visits(card, :colossal, 4, 5, :kiosk) }

fn used_the_counter(card: Card) -> Bool { model.visited(card, :colossal, 4, 5, :counter) }

fn kiosk_victims() -> List<Card> {
  cases.open(2).cards
    .filter(card => model.was_misused(card) and kiosk_visits(card) > 0)
    .sorted_by(card => card.number)
}

test "at full size, the sentence and every page of cards follow the terminal filter" {
  set_time_limit(120s)
  victims = kiosk_victims()
  purchases = victims.sum(kiosk_visits)
  expect victims.any(used_the_counter)

  tab = open_tab("/?case=2")
  tab.click("Kiosk")
  expect tab.texts(css(".audit")) == [
    "Affected cards made {purchases} purchases here in these weeks. Less 0 from the first fraud on, and {purchases - victims.size} repeats, that leaves {victims.size} cards.",
  ]
  for i, page in victims.chunks(10) {
    if i > 0 {
      tab.click(css(`[aria-label="Pages of cards"] [aria-label="Next page"]`))
    }

    expect tab.texts(css(".evidence tbody td:first-child")) == page.map(card => "•• {card.number}")
    expect tab.count(css(".timeline .counted")) == page.size
    expect tab.count(css(".timeline .repeat")) == page.sum(kiosk_visits) - page.size
  }

  // Another suspect's cards start from their first page.
  tab.click("All types")
  expect tab.texts(css(`[aria-label="Pages of cards"] [aria-current]`)) == ["1"]
}

test "under a terminal filter, a statement marks only the visits to that terminal" {
  victim = kiosk_victims().first_where(used_the_counter) else panic("some victim used both")
  tab = open_tab("/?case=2")
  tab.click("Kiosk")
  open_statement(tab, victim.number)
  marked = statement_rows(tab).filter(row => row.ends_with("|Counts") or row.ends_with("|Repeat"))
  expect marked.size == kiosk_visits(victim) and marked.all(row => row.contains("|Kiosk|"))
}

test "a card's visits within an hour share a mark, and are all in the sentence" {
  visits = List.filled_by(120, i => "A,2025-03-04 1{i / 60}:{(i % 60).zero_pad(2)},M,R,Web,1,No")
  others: List<Text> = ["A,2025-03-05 10:00,M,R,Web,1,Yes", "B,2025-03-05 10:00,N,R,Web,1,No"]
  tab = open_tab_with_file("busy.csv", file_of(visits + others))
  expect tab.has_text(css(".audit"), "Less 1 from the first fraud on, and 119 repeats")
  expect ["counted", "repeat", "too_late"].map(role => tab.count(css(".timeline .{role}")))
    == [1, 2, 1]
}
