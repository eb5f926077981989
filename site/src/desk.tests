// Which case is open, and what she leaves behind when she goes to another.
import test_tabs { css, open_tab, wait }
import ./tests/support/reading {
  accept, findings_shown, gull_point, merchants, open_eighteen_cards, open_file, open_statement,
  open_tab_with_file, rows,
}
import ./tests/support/samples { bank, bank_with }

with test_tabs

test "an address with no such case opens the first" {
  tab = open_tab("/?case={each("0", "10000", "two", "")}")
  expect tab.value("Case") == "1"
}

test "a random case is still there after a reload" {
  tab = open_eighteen_cards()
  tab.click("Random case")
  dealt = rows(tab)
  expect dealt.size == 10 and tab.count(css(".masthead option")) == 6
  tab.reload()
  expect rows(tab) == dealt
}

test "a random case with findings stays on the menu" {
  tab = open_tab("/?case=100")
  accept(tab)
  tab.type("Case", "Eighteen cards")
  tab.type("Case", "Random case 100")
  expect tab.count(css(".finding")) == 1

  // It leaves the menu with its last finding.
  tab.click(css(".finding button.small"))
  tab.type("Case", "Eighteen cards")
  expect tab.count(css(".masthead option")) == 5
}

test "another case opens with no filter, and Back returns" {
  tab = open_eighteen_cards()
  tab.click("Harbor")
  tab.type("Case", "In plain sight")
  expect merchants(tab)[0] == "Colossal Superstore"
  tab.back()
  expect merchants(tab).size == 3
}

test "another case opens on its top suspect, and not on the one that was picked" {
  tab = open_eighteen_cards()
  tab.click("Suds Car Wash")
  tab.type("Case", "In plain sight")
  expect tab.texts(css(".dossier h2")) == ["Colossal Superstore"]
}

test "a pick, a filter, a statement and an Undo don't follow her to another case" {
  tab = open_eighteen_cards()
  tab.click("Riverside")
  accept(tab)
  tab.click("All regions")
  tab.click(css(`.dot[aria-label^="Giftwise"]`))
  tab.click("Online")
  open_file(tab, "bank.csv", bank())
  expect merchants(tab).size == 3 and tab.texts(css(".dossier h2")) == ["Kwik Gas"]
  expect not tab.is_visible("Undo")

  accept(tab)
  tab.click("West")
  tab.click("Deli 9")
  expect tab.is_visible("Undo")
  open_file(tab, "other.csv", bank_with([(2, "300", "301")]))
  expect merchants(tab).size == 3 and tab.texts(css(".dossier h2")) == ["Kwik Gas"]
  expect not tab.is_visible("Undo")

  open_statement(tab, "A7")
  tab.back()
  expect findings_shown(tab)[0] == "Boathouse Grill"
  tab.forward()
  expect tab.has_text(css(".story"), "other.csv") and tab.count(css(".statement")) == 0
}

test "with no file open, her case's address asks for one, and the menu says so until she leaves" {
  written: List<Text> = [
    "The autumn wave", "In plain sight", "A bad quarter", "The rumor", "Eighteen cards",
  ]
  tab = open_tab("/?case=file")
  expect tab.is_visible("Open your file again") and tab.count(css(".leads")) == 0
  expect tab.texts(css(".masthead option")) == written + ["No file open"]
  expect tab.value("Case") == "file"

  tab.type("Case", "Eighteen cards")
  expect merchants(tab).size == 3 and not tab.is_visible("Open your file again")
  expect tab.texts(css(".masthead option")) == written
}

test "she can go back to no file from the middle of a case, and return to its findings" {
  tab = open_tab("/?case=file")
  tab.type("Case", "Eighteen cards")
  tab.click("Harbor")
  accept(tab)
  tab.click(each(css(`.tile[aria-label="Card 1001"]`), css("button", text: "Reveal the answer")))
  expect tab.count(css("dialog")) == 1

  tab.back()
  wait(20s)
  expect tab.is_visible("Open your file again") and tab.count(css("dialog, .toast")) == 0
  tab.forward()
  expect findings_shown(tab) == gull_point and tab.count(css("dialog")) == 0
}

test "after a reload, her file is off the menu, and a refused one leaves the page asking" {
  tab = open_tab_with_file("bank.csv", bank())
  tab.reload()
  open_file(tab, "empty.csv", "")
  expect tab.is_visible("Open your file again") and tab.has_text(css(".refusal"), "It’s empty.")
  tab.type("Case", "The rumor")
  expect tab.count(css(".masthead option")) == 5 and tab.count(css(".refusal")) == 0
}
