// Whatever a mouse can do or find out, the keyboard can too.
import test_tabs { css }
import ./reading { accept, open_eighteen_cards }

with test_tabs

test "a card that's been set aside can be opened by keyboard" {
  tab = open_eighteen_cards()
  accept(tab)
  tab.focus("How it works")
  tab.press("tab")
  tab.press("right")
  tab.press("right")
  expect tab.name_of(css(":focus")) == "Card 1003"
  tab.press("enter")
  expect tab.has_text(css(".standing"), "Explained by Gull Point Fuel")
  tab.press("escape")
  expect tab.name_of(css(":focus")) == "Card 1003"
}
