// What's saved in the browser, and what happens when that's old, damaged or full.
import codec
import sha256
import test_tabs { css, wait }
import ./support/files { buy, file_of, misuse }
import ./support/reading {
  accept, dossier, download_rows, findings_shown, gull_point, merchants, nothing_undone,
  open_eighteen_cards, open_tab_with_file, open_with_suds_and_gull_point, reopen_suds, rows,
  suds_and_gull_point,
}
import ./support/samples { bank, towns_rows }
import ./support/saved {
  notebook_of_cases, notebook_of_file, save_unheard, saved_gull_point, saved_in_file, saved_in_town,
}

with test_tabs

test "findings belong to their case, and outlast a reload" {
  tab = open_eighteen_cards()
  accept(tab)
  tab.type("Case", "The rumor")
  expect findings_shown(tab).is_empty() and not tab.is_visible("Undo")
  tab.type("Case", "Eighteen cards")
  tab.reload()
  expect findings_shown(tab) == gull_point
}

// A test can't kill its browser, so this checks for the area that Stet restores after a crash.
test "a finding is saved where it outlasts a crash" {
  tab = open_eighteen_cards()
  accept(tab)
  expect tab.stored_keys(:unsent) == ["findings"]
}

// This is the SHA-256 of bank.csv, from another program.
const bank_digest = "30e0da5566501f62f735764924b876f64ca6cad8b92f394a5304a08e52f35f9b"

test "nothing of her file is saved but its hash, and nothing is in the address" {
  tab = open_tab_with_file("bank.csv", bank())
  accept(tab)
  expect tab.address() == "/?case=file" and tab.title() == "Common Purchase Point Finder"
  expect tab.stored(:unsent, "findings")
    == notebook_of_file(bank_digest, [saved_in_file(4, 10, 11)])
  areas: List<test_tabs.TabStorageArea> = [:local, :session, :device, :tab, :unsent]
  expect areas.flat_map(area => tab.stored_keys(area)) == ["findings"]
}

test "findings that an earlier version saved are kept, and stay reopened once she reopens them" {
  tab = open_eighteen_cards()
  tab.store(:local, "findings", notebook_of_cases([(5, [saved_gull_point])]))
  tab.type("Case", "The autumn wave")
  tab.reload()
  accept(tab)
  tab.visit("/?case=5")
  expect findings_shown(tab) == gull_point

  for case in ["Eighteen cards", "The autumn wave"] {
    tab.type("Case", case)
    tab.click(css(".finding button.small"))
    wait(1s)
  }

  tab.visit("/?case=5")
  expect findings_shown(tab).is_empty()
}

// An earlier version of the page let her accept both towns' shops.
test "saved findings that leave no unaffected card are kept, and the empty list says why" {
  file = file_of(towns_rows() + misuse("X", 0, 4) + buy("X", 0, 4, "Cafe", "2025-02-18"))
  tab = open_tab_with_file("towns.csv", file)
  tab.click(css(".merchant", text: "Cafe"))
  both = [saved_in_file(1, 6, 6), saved_in_file(3, 6, 6)]
  digest = codec.hex(sha256.sha256(file))
  tab.store(:unsent, "findings", notebook_of_file(digest, both))
  wait(1s)
  expect findings_shown(tab) == [
    "East Mart", "Feb 3 – Feb 9", "130 set aside", "870 more at risk",
    "West Mart", "Feb 3 – Feb 9", "30 set aside", "970 more at risk",
  ]
  expect tab.is_visible("5 are still unexplained.") and download_rows(tab).size == 2005
  tab.click(each("All types", "Counter"))
  expect rows(tab).is_empty()
    and dossier(tab).is_empty()
    and not tab.is_visible("Clear the filters")
  expect tab.has_text(css(".leads .empty"), "so none is left to compare with.")

  tab.click("Reopen West Mart, Feb 3 – Feb 9")
  expect rows(tab) == ["Cafe | Feb 17 – Feb 23 | 14.3% | 0.0% | +14.3"]
}

test "saved text that can't be read is ignored" {
  tab = open_eighteen_cards()
  tab.store(:unsent, "findings", `{"accepted":{"5":[` + saved_in_town("crumb", 9, 2) + "]}}")
  tab.reload()
  expect merchants(tab).size == 3
}

test "saved findings are read, unless one has weeks or a shop that can't be" {
  tab = open_eighteen_cards()
  save_unheard(tab, [saved_gull_point])
  tab.reload()
  expect findings_shown(tab) == gull_point

  impossible = each(
    saved_in_town("crumb", 9, 2),
    saved_in_town("crumb", 2, 6),
    saved_in_town("crumb", 12, 13),
    saved_in_town("nowhere", 2, 3),
  )
  save_unheard(tab, [saved_gull_point, impossible])
  tab.reload()
  expect findings_shown(tab).is_empty() and merchants(tab).size == 3
}

const unreadable = "Your saved findings can’t be read, so they’ve been left out."

test "she's told when one bad finding has cost her those of another case" {
  tab = open_eighteen_cards()
  bad = saved_in_town("nowhere", 2, 3)
  tab.store(:unsent, "findings", notebook_of_cases([(5, [saved_gull_point]), (1, [bad])]))
  tab.reload()
  expect findings_shown(tab).is_empty() and tab.is_visible(unreadable)
}

test "wherever saved text is cut or damaged, she has her finding or is told that she hasn't" {
  set_time_limit(120s)
  whole = notebook_of_cases([(5, [saved_gull_point])])
  at = each(1, 13, 20, 30, 55, whole.size)
  tab = open_eighteen_cards()
  tab.store(each(:unsent, :local), "findings", whole[..at] + each("", "9" + whole[at..]))
  tab.reload()
  is_kept = findings_shown(tab) == gull_point
  expect tab.is_visible(unreadable) == not is_kept

  // The notice goes once there's something to read again.
  accept(tab)
  expect not tab.is_visible(unreadable)
}

test "a saved finding at a merchant that her file lacks is left out, and she's told" {
  shop = each(4, 5)
  tab = open_tab_with_file("bank.csv", bank())
  tab.store(:unsent, "findings", notebook_of_file(bank_digest, [saved_in_file(shop, 10, 11)]))
  wait(1s)
  expect tab.count(css(".finding")) == Int(shop == 4) and merchants(tab).size == 2 + Int(shop == 5)
  expect tab.has_text(css(".bar"), "can’t be read") == (shop == 5)
}

test "a finding still works when it can't be saved" {
  tab = open_eighteen_cards()
  tab.set_storage_full(true)
  accept(tab)
  expect findings_shown(tab) == gull_point
}

test "a Reopen can be undone when neither can be saved" {
  tab = open_with_suds_and_gull_point()
  tab.set_storage_full(true)
  tab.click(reopen_suds)
  expect findings_shown(tab) == gull_point
  tab.click("Undo")
  expect findings_shown(tab) == suds_and_gull_point and not tab.is_visible(nothing_undone)
}
