// That the page fits, from a phone to a wide screen, however crowded it is.
import test_tabs { css, open_tab, wait }
import time
import ./support/files { file_of }
import ./support/reading { accept, merchants, open_tab_with_file }

with test_tabs

test "nothing scrolls sideways, from a phone to a wide screen" {
  tab = open_tab("/?case=3")
  tab.click(css("#accept"))
  for width in [360, 720, 1060, 1500] {
    tab.resize(width, 800)
    expect not tab.overflows_horizontally(css("html"))
    expect tab.bounding_box(css(".leads table")).width
      <= tab.bounding_box(css(".leads > header")).width + 20.0
  }
}

test "on a phone, picking a suspect scrolls to its figures" {
  tab = open_tab("/")
  tab.resize(390, 800)
  tab.click("Suds Car Wash")
  wait(1s)
  expect 0.0 < tab.bounding_box(css(".sum")).y < 500.0
}

// Her file may have far more regions and misused cards than a made-up case, and far longer names.
const long = "A_NAME_THAT_GOES_ON_AND_ON_WITH_NO_SPACE_AT_WHICH_TO_WRAP_IT"

// Half of the 300 misused cards are first misused on one day, and the rest over all 13 weeks.
fn crowded(region_count: Int) -> Text {
  var rows: List<Text> = ["spared,2025-04-06 10:00,Gift Hub,{long}0,Web,1,No"]
  for card in 0..300 {
    day = time.Date.of(2025, 1, 6)?.plus_days(if card < 150 { 90 } else { card % 91 })
    rows.push(
      "{long}{card},2025-01-06 10:00,{long}{card % 30},{long}{card % 30 % region_count},Web,1,No"
    )
    rows.push("{long}{card},{day else panic("it's a date")} 11:00,Gift Hub,{long}0,Web,1,Yes")
  }

  file_of(rows)
}

test "thirty regions are in a menu, which filters the list" {
  tab = open_tab_with_file("{long}.csv", crowded(30))
  expect tab.texts(css(".filters option"))[..4] == ["All regions", "{long}0", "{long}1", "{long}10"]
  tab.type("Choose a region", "{long}17")
  expect merchants(tab) == ["{long}17"]
  tab.type("Choose a region", "All regions")
  expect merchants(tab).size == 10
}

test "nothing is cut off or piled up, from a phone to a wide screen" {
  set_time_limit(120s)
  tab = open_tab_with_file("{long}.csv", crowded(each(3, 30)))
  accept(tab)
  for width in [360, 720, 1100, 1500] {
    tab.resize(width, 800)
    expect not tab.overflows_horizontally(css("html"))
    for (table, panel) in [(".leads table", ".leads > header"), (".evidence table", ".sum")] {
      expect tab.bounding_box(css(table)).width <= tab.bounding_box(css(panel)).width + 20.0
    }

    expect not tab.overflows_horizontally(css(".evidence tbody tr:first-child td:first-child"))
    chart = tab.bounding_box(css(".days"))
    tiles = tab.bounding_boxes(css(".tile"))
    expect tiles.size == 300 and tiles.all(tile => tile.height >= 2.0 and tile.y >= chart.y - 1.0)
    dates = tab.bounding_boxes(css(".day small"))
    expect dates.size == 6
    for i in 1..dates.size { expect not dates[i - 1].overlaps(dates[i]) }
  }
}
