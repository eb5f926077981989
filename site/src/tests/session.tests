// Works the eighteen-card case at random, on the page and on paper, and compares them at each step.
import random { Rng }
import test_tabs { BrowserTab, css, wait }
import ../cards { Card, Suspect }
import ../practice
import ../quarter { DateWindow }
import ../setting { Terminal }
import ../town { Region, Shop }
import ./support/model { Row }
import ./support/reading {
  accept, as_shown, download_rows, findings_shown, open_eighteen_cards, rows,
}

with test_tabs

// Each choice is among the few that matter in this case, so that steps often meet.
const regions: List<Region?> = [none, none, :harbor, :riverside]
const terminals: List<Terminal?> = [none, none, :pump, :counter]
const windows = [weeks(2, 2), weeks(3, 3), weeks(2, 3), weeks(6, 6), weeks(7, 7), weeks(1, 4)]

fn weeks(first: Int, last: Int) -> DateWindow { DateWindow { first, last } }

type Step = region | terminal | pick | window | reopen | accept | undo | reload | other_tab

data Noted { row: Row, terminal: Terminal? }

fn Noted.suspect(self) -> Suspect {
  Suspect { shop: @row.shop.index(), window: weeks(@row.first, @row.last), terminal: @terminal }
}

// What Undo would take back. A Reopen is `spoiled` once another tab has changed the findings.
type Offer = accepted(Noted) | reopened(before: List<Noted>) | spoiled

type Paper {
  region: Region? = none,
  terminal: Terminal? = none,
  shop: Shop? = none,
  window: DateWindow? = none,
  noted: List<Noted> = [],
  offer: Offer? = none,
}

// The cards that are left after the first `count` findings.
fn Paper.cards(self, count: Int) -> List<Card> {
  var left = practice.make_cards()
  for it in @noted[..count] { left = model.without(left, it.row, it.terminal) }
  left
}

fn Paper.rows(self) -> List<Row> { model.rows(@cards(@noted.size), @region, @terminal) }

fn Paper.open_row(self) -> Row? {
  if not @cards(@noted.size).any(card => model.was_misused(card)) { return none }
  shop = @shop else return @rows().first()
  is_elsewhere = @region is some(region) and region != shop.region
  lacks_terminal = @terminal is some(terminal) and not shop.has(terminal)
  if is_elsewhere or lacks_terminal { return @rows().first() }
  window = @window else return model.best_row(@cards(@noted.size), shop, @terminal)
  model.row_at(@cards(@noted.size), shop, window.first, window.last, @terminal)
}

fn scope(row: Row, terminal: Terminal?) -> Text {
  dates = town.calendar.label(weeks(row.first, row.last))
  if terminal is some(it) { "{dates} · {it.label} only" } else { dates }
}

// Takes a step in both, unless the page doesn't offer it just now.
fn Paper.follow(edit self, step: Step, tab: BrowserTab, edit rng: Rng) {
  match step {
    :region => {
      @region = regions[rng.below(regions.size)]
      tab.click(@region?.label else "All regions")
    }
    :terminal => {
      @terminal = terminals[rng.below(terminals.size)]
      tab.click(@terminal?.label else "All types")
    }
    :pick => {
      listed = @rows()
      if listed.is_empty() { return }
      shop = listed[rng.below(listed.size)].shop
      tab.click(css(".merchant", text: shop.label))
      @shop = shop
      @window = none
    }
    :window => {
      row = @open_row() else return
      window = windows[rng.below(windows.size)]
      if window == weeks(row.first, row.last) { return }
      tab.click(css(`input[aria-label="` + town.calendar.label(window) + `"]`))
      @shop = row.shop
      @window = window
    }
    :accept => {
      row = @open_row() else return
      if row.gap() <= 0 { return }
      accept(tab)
      it = Noted { row, terminal: @terminal }
      @noted.push(it)
      @offer = :accepted(it)
      @shop = none
    }
    :undo => if tab.is_visible("Undo") {
      tab.click("Undo")
      match @offer.take() else panic("there's nothing to undo") {
        :accepted(it) => @noted.retain(other => other != it)
        :reopened(before) => @noted = before
        :spoiled => expect tab.has_text(css("body"), "nothing was undone")
      }
    }
    :reopen => if not @noted.is_empty() {
      @offer = :reopened(before: @noted)
      it = @noted.remove(rng.below(@noted.size))
      tab.click("Reopen {it.row.shop.label}, {scope(it.row, it.terminal)}")
      expect tab.is_visible("{it.row.shop.label} was reopened.") and tab.is_visible("Undo")
      wait(1s)
    }
    :reload => {
      tab.reload()
      self = Paper { noted: @noted }
    }
    :other_tab => {
      row = Paper { noted: @noted }.open_row() else return
      other = open_eighteen_cards()
      accept(other)
      other.close()
      @noted.push(Noted { row, terminal: none })
      if @offer is some(:reopened(_)) { @offer = :spoiled }
    }
  }
}

fn Paper.compare_download(self, sheet: [List<Text>]) {
  // A bank that works down the rows replaces each card that's in danger once, and no other.
  in_danger = @cards(0).filter(
    card => model.was_misused(card)
      or @noted.any(it => model.visited(card, it.row.shop, it.row.first, it.row.last, it.terminal))
  )

  expect sheet.map(row => row[0]).sorted() == in_danger.map(card => card.number).sorted()
  expect sheet == model.download(@cards(0), @noted.map(it => it.suspect()))
}

fn Paper.compare(self, tab: BrowserTab) {
  expect rows(tab) == @rows().map(as_shown)

  // An offer goes by itself after a while, so there may be none on the page.
  expect tab.count("Undo") <= Int(@offer is not none)

  // Each row says how far the latest finding moved it, under the filter that's on now.
  earlier = model.rows(@cards(max(@noted.size - 1, 0)), @region, @terminal).map(row => row.shop)
  var moves = List<Text>()
  for now, row in @rows() {
    match earlier.find(row.shop) {
      none => moves.push("new")
      some(was) if was > now => moves.push("▲{was - now}")
      some(was) if was < now => moves.push("▼{now - was}")
      else => {}
    }
  }

  expect tab.texts(css(".move")) == moves

  var findings = List<Text>()
  for at, it in @noted {
    now = model.row_at(@cards(at), it.row.shop, it.row.first, it.row.last, it.terminal)
    findings.push(now.shop.label)
    findings.push(scope(now, it.terminal))
    findings.push("{now.hit} set aside")
    alone = model.row_at(@cards(0), it.row.shop, it.row.first, it.row.last, it.terminal)
    findings.push("{alone.spared} more at risk")
  }

  expect findings_shown(tab) == findings
  expect tab.is_disabled("Download cards") == @noted.is_empty()
  if not @noted.is_empty() { @compare_download(download_rows(tab)) }

  unexplained = @cards(@noted.size).count(card => model.was_misused(card))
  expect tab.count(css(".tile.affected, .tile.unexplained")) == unexplained

  row = @open_row() else {
    expect tab.count(css(".dossier")) == 0
    return
  }

  expect tab.texts(css(".dossier h2, .sum .affected small, .sum .unaffected small")) == [
    "{row.shop.label}",
    "{row.hit} of {row.affected} affected",
    "{row.spared} of {row.unaffected} unaffected",
  ]
  expect tab.texts(css(".dossier .scope"))[0].ends_with(scope(row, @terminal))
  expect tab.texts(css(".audit strong")) == [row.hit.with_noun("card", "cards")]
  expect tab.count(css(".timeline .counted")) == row.hit
  expect tab.count(css(".tile.affected")) == row.hit
  expect tab.is_disabled(css("#accept")) == (row.gap() <= 0)

  // The plot is drawn from the same cards.
  left = @cards(@noted.size)
  for shop in [row.shop, Shop.colossal] {
    dot = model.row_at(left, shop, row.first, row.last, @terminal)
    hit = (100.0 * F64(dot.hit) / F64(dot.affected)).to_fixed(1)
    spared = (100.0 * F64(dot.spared) / F64(dot.unaffected)).to_fixed(1)
    if shop == row.shop or (@region is none and @terminal is none) {
      expect tab.is_visible("{shop.label}: {hit}% of affected, {spared}% of unaffected")
    }
  }

  // Its sum adds up, but for rounding.
  figures = tab.texts(css(".sum strong")).map(text => {
    text.replace("%", "").replace("−", "-").to_float() else panic("it's a number")
  })

  expect (figures[0] - figures[1]).is_near(figures[2], 0.11)
}

// Acceptances outnumber the steps that take one back, so that findings pile up.
const mix: List<Step> = [
  :region, :terminal, :terminal, :pick, :pick, :window, :window, :window, :accept, :accept, :accept,
  :accept, :reopen, :reopen, :undo, :reload,
]

test "the page agrees with the paper, whatever she does" {
  set_time_limit(5m)
  var rng = random.new(each(0..10)), paper = Paper {}, most_findings = 0
  tab = open_eighteen_cards()
  for _ in 0..40 {
    paper.follow(mix[rng.below(mix.size)], tab, edit rng)
    paper.compare(tab)
    most_findings = max(most_findings, paper.noted.size)
  }

  // A session that accepted next to nothing would show little.
  expect most_findings >= 2
}

const shared_mix: List<Step> = [
  :region, :terminal, :pick, :pick, :window, :accept, :reopen, :reopen, :undo, :undo, :other_tab,
  :other_tab,
]

test "it agrees while another tab is accepting suspects too" {
  set_time_limit(5m)
  var rng = random.new(each(0..4)), paper = Paper {}
  tab = open_eighteen_cards()
  for _ in 0..20 {
    paper.follow(shared_mix[rng.below(shared_mix.size)], tab, edit rng)
    paper.compare(tab)
  }
}

// Random steps seldom put Undo just after a Reopen that had several findings to choose from.
test "it agrees when she reopens one of several findings, and then presses Undo" {
  set_time_limit(5m)
  var rng = random.new(each(0..4)), paper = Paper {}
  meanwhile: Step = each(:terminal, :other_tab)
  tab = open_eighteen_cards()
  while paper.noted.size < 3 {
    for step in [Step.pick, :window, :accept] { paper.follow(step, tab, edit rng) }
    if paper.rows().is_empty() { break }
  }

  expect paper.noted.size >= 2
  for step in [Step.reopen, meanwhile, :undo, :reload] {
    if step == :undo { expect tab.is_visible("Undo") }
    paper.follow(step, tab, edit rng)
    paper.compare(tab)
  }
}
