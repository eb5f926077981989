// When the page tells her to stop, and what it shows her first.
import test_tabs { css }
import ./bank { mart }
import ./reading { dossier, figures, open_bank, rows }

with test_tabs

const only_luck = "Nothing in this list stands out from luck."

test "a row that's listed as Chance names its better window, which one click opens" {
  (early_cards, label) = each((10, "Strong"), (3, "Possible"))
  tab = open_bank(contents: mart(early_cards))
  expect rows(tab) == ["Mart | Feb 3 – Feb 16 | 51.0% | 40.0% | +11.0"]
  expect tab.texts(css(".leads .strength")) == ["Chance"]
  expect not tab.is_visible(only_luck)

  expect tab.texts(css(".stronger")) == ["Feb 3 – Feb 9 is {label}"]
  tab.click(css(".stronger"))
  expect dossier(tab)[..2] == ["Mart", "East · Feb 3 – Feb 9"]
  expect figures(tab)
    == ["{early_cards} of 100 affected", "0 of 1,000 unaffected", "+{early_cards}.0", label]
}
