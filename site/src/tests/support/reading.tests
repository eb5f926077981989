// Ways for the page tests to read the page back.
import csv
import test_tabs { BrowserTab, becomes_true, css, open_tab, wait }
import ../../quarter { DateWindow }
import ../../town
import ./model

// The cards of this case are written out in practice.stet.
pub fn open_eighteen_cards() -> BrowserTab { open_tab("/?case=5") }

pub fn open_file(tab: BrowserTab, name: Str, contents: [u8]) {
  tab.add_file(name, "text/csv", contents)
  tab.type(css("input[type=file]"), name)
  wait(1s)
}

pub fn open_tab_with_file(name: Str, contents: [u8]) -> BrowserTab {
  tab = open_eighteen_cards()
  open_file(tab, name, contents)
  tab
}

pub fn merchants(tab: BrowserTab) -> List<Text> { tab.texts(css(".leads .merchant")) }

// Returns a line for each row of the list, with its merchant, its weeks, both shares and its gap.
pub fn rows(tab: BrowserTab) -> List<Text> {
  weeks = tab.texts(css(".leads .weeks"))
  affected = tab.texts(css(".leads .affected .figure"))
  unaffected = tab.texts(css(".leads .unaffected .figure"))
  gaps = tab.texts(css(".leads .gap"))
  var lines = List<Text>()
  for i, merchant in merchants(tab) {
    lines.push("{merchant} | {weeks[i]} | {affected[i]} | {unaffected[i]} | {gaps[i]}")
  }

  lines
}

// Returns the line that `rows` should give for a row of the model.
pub fn as_shown(row: model.Row) -> Text {
  weeks = town.calendar.label(DateWindow { first: row.first, last: row.last })
  hit = 100.0 * F64(row.hit) / F64(row.affected)
  spared = 100.0 * F64(row.spared) / F64(row.unaffected)
  "{row.shop.label} | {weeks} | {hit.to_fixed(1)}% | {spared.to_fixed(1)}% | +{(hit - spared).to_fixed(1)}"
}

// Returns the open suspect's name and weeks, and then its sum.
pub fn dossier(tab: BrowserTab) -> List<Text> {
  tab.texts(css(".dossier h2, .dossier .scope, .sum strong, .sum small"))
}

// Accepts the open suspect, and waits out the pause that guards against a double click.
pub fn accept(tab: BrowserTab) {
  tab.click(css("#accept"))
  wait(1s)
}

// Accepts a merchant on the list's first page, for weeks such as "Oct 19 – Nov 1".
pub fn accept_for(tab: BrowserTab, merchant: Str, weeks: Str) {
  tab.click(css(".merchant", text: merchant))
  tab.click(css(`input[aria-label="` + weeks + `"]`))
  accept(tab)
}

// Both findings take cards 1001 to 1003, which were misused, and card 2001, which wasn't.
pub fn open_with_suds_and_gull_point() -> BrowserTab {
  tab = open_eighteen_cards()
  accept_for(tab, "Suds Car Wash", "Oct 19 – Oct 25")
  accept_for(tab, "Gull Point Fuel", "Oct 19 – Nov 1")
  tab
}

// Returns each finding's name, weeks and counts, one after another.
pub fn findings_shown(tab: BrowserTab) -> List<Text> {
  tab.texts(css(".finding strong, .finding small"))
}

pub fn open_statement(tab: BrowserTab, card: Str) {
  tab.click(css(`.tile[aria-label="Card ` + card + `"]`))
}

// Returns a line for each row of the open statement, with its merchant, time, terminal, amount and
// note.
pub fn statement_rows(tab: BrowserTab) -> List<Text> {
  tab.texts(css(".purchases tbody td")).chunks(5).map(cells => cells.join("|"))
}

// A browser starts only ten downloads in a second or so, and the rest wait their turn.
pub fn download(tab: BrowserTab, button: Str) -> Text {
  earlier = tab.downloads().size
  tab.click(button)
  expect becomes_true(2s, () => tab.downloads().size > earlier)
  tab.downloads()[earlier].body.utf8_lossy()
}

pub fn download_cards(tab: BrowserTab) -> Text { download(tab, "Download cards") }

// Returns the download's cells, without its heading.
pub fn download_rows(tab: BrowserTab) -> List<List<Text>> {
  csv.rows(download_cards(tab), ',')[1..]
}

// Returns the open suspect's counts, its gap and any label.
pub fn figures(tab: BrowserTab) -> List<Text> {
  tab.texts(
    css(".sum :is(.affected, .unaffected) small, .sum p:last-child strong, .advice .strength")
  )
}

// What `findings_shown` gives for the usual findings among the eighteen cards.
pub const gull_point: List<Text> = [
  "Gull Point Fuel", "Oct 19 – Nov 1", "4 set aside", "2 more at risk",
]

pub const boathouse: List<Text> = [
  "Boathouse Grill", "Nov 16 – Nov 29", "2 set aside", "1 more at risk",
]

pub const suds_and_gull_point: List<Text> = [
  "Suds Car Wash", "Oct 19 – Oct 25", "3 set aside", "1 more at risk",
  "Gull Point Fuel", "Oct 19 – Nov 1", "1 set aside", "2 more at risk",
]

pub const reopen_suds = "Reopen Suds Car Wash, Oct 19 – Oct 25"
pub const nothing_undone = "Another tab has changed this case’s findings, so nothing was undone."

// The help says each of these too.
pub const who_is_at_risk = "Unaffected cards that were used there in the same weeks"
pub const how_to_choose_cards = "Choose unaffected cards that are used about as much as the misused ones, or busy shops will look guilty."
