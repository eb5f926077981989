// The thirteen weeks that a case covers, and the runs of weeks in which a leak is looked for.
import time
import zone

pub const week_count = 13
pub const longest_window = 4

pub const minutes_a_day = 24 * 60
pub const minutes_a_week = 7 * minutes_a_day
pub const minute_count = week_count * minutes_a_week

// Weeks and minutes both count from 0, at the start of Monday, October 5, 2026.
pub type Week = Int where 0 <= it < week_count
pub type Minute = Int where 0 <= it < minute_count

// A run of whole weeks, which includes both `first` and `last`.
pub data DateWindow { first: Week, last: Week } where first <= last < first + longest_window

// Shorter windows come first, and then earlier ones.
pub const windows: List<DateWindow> = list_windows()

fn list_windows() -> List<DateWindow> {
  var found = List<DateWindow>()
  for length in 1..=longest_window {
    for first in 0..=week_count - length {
      found.push(DateWindow { first, last: first + length - 1 })
    }
  }

  found
}

// Whether `a` is the one to show when both windows have the same gap.
pub spec fn is_preferred(a: DateWindow, b: DateWindow) -> Bool {
  a.last - a.first < b.last - b.first
    or (a.last - a.first == b.last - b.first and a.first <= b.first)
}

pub proof fn every_window_is_listed_in_order() {
  claim every window: DateWindow { windows.has(window) }
  claim every j in 0..windows.size {
    every i in 0..=j { is_preferred(windows[i], windows[j]) }
  }
}

pub fn DateWindow.length(self) -> Int { @last - @first + 1 }

pub fn DateWindow.has_week(self, week: Week) -> Bool { @first <= week <= @last }

pub fn DateWindow.has(self, minute: Minute) -> Bool {
  claim result == (@first * minutes_a_week <= minute < (@last + 1) * minutes_a_week)

  @has_week(minute / minutes_a_week)
}

pub fn DateWindow.start(self) -> Minute { @first * minutes_a_week }

// The window's last minute, which is in it.
pub fn DateWindow.end(self) -> Minute { (@last + 1) * minutes_a_week - 1 }

pub fn DateWindow.label(self) -> Text { "{day_label(@start())} – {day_label(@end())}" }

// A week is known by its Monday.
pub fn week_label(week: Week) -> Text { day_label(week * minutes_a_week) }

pub fn day_label(minute: Minute) -> Text { format("%b %-d", minute) }

pub fn time_label(minute: Minute) -> Text { format("%b %-d, %H:%M", minute) }

// The town is made up, so its times are the same in every reader's time zone.
pub fn format(pattern: Str, minute: Minute) -> Text {
  first_day = time.Date.of(2026, 10, 5) else panic("this is a real date")
  zone.format(pattern, first_day.start_of_day() + 1m * minute)
}
