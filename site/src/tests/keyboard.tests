// Whatever a mouse can do or find out, the keyboard can too.
import test_tabs { BrowserTab, css, open_tab, wait }
import ./support/reading { accept, open_eighteen_cards, who_is_at_risk }

with test_tabs

test "a card that's been set aside can be opened by keyboard" {
  tab = open_eighteen_cards()
  accept(tab)
  tab.focus("How it works")
  tab.press("tab")
  tab.press("right")
  tab.press("right")
  expect tab.name_of(css(":focus")) == "Card 1003"
  tab.press("enter")
  expect tab.has_text(css(".standing"), "Explained by Gull Point Fuel")
  tab.press("escape")
  expect tab.name_of(css(":focus")) == "Card 1003"

  // The tiles are one stop, and Tab comes back to the same card.
  tab.press("tab")
  expect tab.is_focused("Reopen Gull Point Fuel, Oct 19 – Nov 1")
  tab.press("shift+tab")
  expect tab.name_of(css(":focus")) == "Card 1003"
}

// Goes once through the page with Tab, and with the right arrow wherever that leaves a button.
fn count_buttons_reached(tab: BrowserTab) -> Int {
  var count = 0
  tab.focus("Case")
  loop {
    tab.press("tab")
    if tab.count(css(":focus")) == 0 or tab.is_focused("Case") { return count }
    while tab.count(css("button:focus")) == 1 {
      count += 1
      name = tab.name_of(css(":focus"))
      tab.press("right")
      if tab.name_of(css(":focus")) == name { break }
    }
  }
}

test "the keyboard reaches every button, at each stage of a case" {
  set_time_limit(120s)
  (number, finding_count) = each((5, 0), (5, 1), (5, 2), (1, 1))
  tab = open_tab("/?case={number}")
  for _ in 0..finding_count { accept(tab) }
  wait(20s)
  expect count_buttons_reached(tab) == tab.count(css("button:enabled"))
}

// A button shows its tooltip when it has the focus. The figures of a week's bars and of a window's
// label are in the dossier once that window is chosen, and the help says who's at risk.
test "no tooltip is for the mouse alone" {
  tab = open_eighteen_cards()
  tab.click(each("Gull Point Fuel", "Suds Car Wash", "Boathouse Grill"))
  accept(tab)
  expect tab.count(css(".move")) > 0 and tab.count(css("button[data-tip]")) > 0
  reachable = `button, .bars, .windows label, [data-tip="` + who_is_at_risk + `"]`
  expect tab.texts(css("[data-tip]:not({reachable})")).is_empty()
}
