import ./town { calendar }

test "every run of one to four weeks is listed once" {
  expect windows.size == 13 + 12 + 11 + 10
  expect Set.of(windows).size == windows.size
}

test "a window runs from the start of a Monday to the end of a Sunday" {
  window = DateWindow { first: 1, last: 2 }
  expect calendar.label(window) == "Oct 12 – Oct 25"
  expect calendar.time_label(10_080) == "Oct 12, 00:00"
    and calendar.time_label(30_239) == "Oct 25, 23:59"
  expect window.has(10_080) and window.has(30_239)
  expect not window.has(10_079) and not window.has(30_240)
}

expect calendar.label(DateWindow { first: 12, last: 12 }) == "Dec 28 – Jan 3"
