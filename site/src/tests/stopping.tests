// When the page tells her to stop, and what it shows her first.
import test_tabs { css, open_tab, wait }
import ./support/files { buy, file_of, misuse, pay_bills }
import ./support/reading {
  accept, accept_for, dossier, figures, findings_shown, merchants, open_tab_with_file, rows,
}

with test_tabs

const only_luck = "Nothing in this list stands out from luck."
const strong_outside = "Nothing here is Strong, but something is Strong outside the filter."

// A few misused cards are alone at Mart in one week, and the next week is busy.
fn mart(early_cards: Int) -> Text {
  file_of(
    misuse("M", 0, 99)
      + pay_bills(0, 999)
      + buy("M", 0, early_cards - 1, "Mart", "2025-02-04")
      + buy("M", early_cards, 50, "Mart", "2025-02-11")
      + buy("U", 0, 399, "Mart", "2025-02-11")
  )
}

test "a row that's listed as Chance names its better window, which one click opens" {
  (early_cards, label) = each((10, "Strong"), (3, "Possible"))
  tab = open_tab_with_file("mart.csv", mart(early_cards))
  expect rows(tab) == ["Mart | Feb 3 – Feb 16 | 51.0% | 40.0% | +11.0"]
  expect tab.texts(css(".gap + .strength")) == ["Chance"]
  expect not tab.is_visible(only_luck)

  expect tab.texts(css(".stronger")) == ["Feb 3 – Feb 9 is {label}"]
  tab.click(css(".stronger"))
  expect dossier(tab)[..2] == ["Mart", "East · Feb 3 – Feb 9"]
  expect figures(tab)
    == ["{early_cards} of 100 affected", "0 of 1,000 unaffected", "+{early_cards}.0", label]
}

test "the better window can be accepted, and what's left is then only luck" {
  tab = open_tab_with_file("mart.csv", mart(10))
  tab.click(css(".stronger", text: "Feb 3 – Feb 9 is Strong"))
  accept(tab)
  expect findings_shown(tab) == ["Mart", "Feb 3 – Feb 9", "10 set aside", "0 more at risk"]
  expect not tab.has_text(css(".leads"), "at risk")
  expect rows(tab) == ["Mart | Feb 10 – Feb 16 | 45.6% | 40.0% | +5.6"]
  expect figures(tab) == ["41 of 90 affected", "400 of 1,000 unaffected", "+5.6", "Chance"]
  expect tab.is_visible(only_luck)
}

test "the best label is named before the widest gap, and then the shortest and earliest window" {
  // These are Strong, Strong in two weeks that tie, Possible and Chance.
  narrow = buy("M", 0, 5, "Mart", "2024-12-24")
  wide = buy("M", 0, 9, "Mart", "2025-01-07") + buy("M", 0, 9, "Mart", "2025-01-14")
  wider = buy("M", 30, 54, "Mart", "2025-02-11") + buy("U", 0, 99, "Mart", "2025-02-11")
  widest = buy("M", 0, 65, "Mart", "2025-03-11") + buy("U", 0, 499, "Mart", "2025-03-11")
  tab = open_tab_with_file(
    "mart.csv",
    file_of(misuse("M", 0, 99) + pay_bills(0, 999) + narrow + wide + wider + widest),
  )
  expect rows(tab) == ["Mart | Mar 10 – Mar 16 | 66.0% | 50.0% | +16.0"]
  expect tab.texts(css(".gap + .strength, .stronger")) == ["Jan 6 – Jan 12 is Strong", "Chance"]
}

// This runs in Chromium, where the merchant's link would take the click if it lay on top.
test "the better window can be clicked, and fits, from a phone to a wide screen" {
  tab = open_tab_with_file("mart.csv", mart(3))
  tab.resize(each(360, 1100), 800)
  expect not tab.overflows_horizontally(css("html"))
  expect tab.bounding_box(css(".leads table")).width
    <= tab.bounding_box(css(".leads > header")).width + 20.0
  tab.click(css(".stronger"))
  wait(1s)
  expect dossier(tab)[1] == "East · Feb 3 – Feb 9"
  expect 0.0 < tab.bounding_box(css(".sum")).y < 800.0
}

test "the first case runs out of strong leads after its two sources" {
  tab = open_tab("/")
  expect merchants(tab).find("Boathouse Grill") == 3
  accept(tab)
  expect merchants(tab)[0] == "Boathouse Grill" and not tab.is_visible(only_luck)
  accept(tab)
  expect tab.is_visible(only_luck)
}

test "one Possible lead, even below a Chance one, keeps the list from being called luck" {
  tab = open_tab("/?case=107")
  tab.click("Counter")
  accept(tab)
  tab.click("All types")
  expect tab.texts(css(".leads .strength"))[..3] == ["Chance", "Possible", "Chance"]
  expect not tab.is_visible(only_luck)
  tab.click("Online")
  expect tab.is_visible(only_luck)
}

test "when a filter hides the second source, she's told so, and can clear it" {
  tab = open_tab("/")
  tab.click("Fuel pump")
  expect dossier(tab)[..2] == ["Gull Point Fuel", "Fuel · Harbor · Oct 19 – Nov 8 · Fuel pump only"]
  expect not tab.is_visible(strong_outside)
  accept(tab)
  expect tab.texts(css(`.filters [aria-pressed="true"]`)) == ["All regions", "Fuel pump"]
  expect tab.is_visible(strong_outside) and not tab.is_visible(only_luck)

  tab.click("Clear the filters")
  expect rows(tab)[0] == "Boathouse Grill | Nov 16 – Nov 29 | 55.9% | 6.1% | +49.8"
  expect figures(tab) == ["19 of 34 affected", "64 of 1,048 unaffected", "+49.8", "Strong"]
  accept(tab)
  tab.click("Fuel pump")
  expect not tab.is_visible(strong_outside) and not tab.is_visible("Clear the filters")
}

test "when a filter hides both a Strong lead and the name that she typed, one button clears it" {
  tab = open_tab("/")
  tab.click("Fuel pump")
  accept_for(tab, "Gull Point Fuel", "Oct 19 – Nov 8")
  tab.type("Find a merchant", "boat")
  expect tab.is_visible(strong_outside)
    and tab.is_visible("No merchant on this list has that name.")
  expect tab.count("Clear the filters") == 1

  tab.click("Clear the filters")
  expect tab.value("Find a merchant") == "boat"
  expect rows(tab) == ["Boathouse Grill | Nov 16 – Nov 29 | 55.9% | 6.1% | +49.8"]
  expect tab.texts(css(".leads .strength")) == ["Strong"]
}
