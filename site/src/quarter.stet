// The thirteen weeks that a case covers, and the runs of weeks in which a leak is looked for.
import time
import zone

pub const week_count = 13
pub const longest_window = 4

pub const minutes_a_day = 24 * 60
pub const minutes_a_week = 7 * minutes_a_day
pub const minute_count = week_count * minutes_a_week

// Weeks and minutes both count from 0, at the start of the first Monday.
pub type Week = Int where 0 <= it < week_count
pub type Minute = Int where 0 <= it < minute_count

// A run of whole weeks, which includes both `first` and `last`.
pub data DateWindow { first: Week, last: Week } where first <= last < first + longest_window

// Shorter windows come first, and then earlier ones.
pub const windows: List<DateWindow> = list_windows()

fn list_windows() -> List<DateWindow> {
  var found = List<DateWindow>()
  for length in 1..=longest_window {
    for first in 0..=week_count - length {
      found.push(DateWindow { first, last: first + length - 1 })
    }
  }

  found
}

// Whether `a` is the one to show when both windows have the same gap.
pub spec fn is_preferred(a: DateWindow, b: DateWindow) -> Bool {
  a.last - a.first < b.last - b.first
    or (a.last - a.first == b.last - b.first and a.first <= b.first)
}

pub proof fn every_window_is_listed_in_order() {
  claim every window: DateWindow { windows.has(window) }
  claim every j in 0..windows.size {
    every i in 0..=j { is_preferred(windows[i], windows[j]) }
  }
}

pub fn DateWindow.length(self) -> Int { @last - @first + 1 }

pub fn DateWindow.has_week(self, week: Week) -> Bool { @first <= week <= @last }

pub fn DateWindow.has(self, minute: Minute) -> Bool {
  claim result == (@first * minutes_a_week <= minute < (@last + 1) * minutes_a_week)

  @has_week(minute / minutes_a_week)
}

pub fn DateWindow.start(self) -> Minute { @first * minutes_a_week }

// The window's last minute, which is in it.
pub fn DateWindow.end(self) -> Minute { (@last + 1) * minutes_a_week - 1 }

// A time on the wall, with no zone, in minutes from the start of 1970.
pub type WallTime = Int

// This is January 5, 1970.
const a_monday = 4 * minutes_a_day

pub fn wall_time(date: time.Date, minute_of_day: Int = 0) -> WallTime {
  date.day_number() * minutes_a_day + minute_of_day
}

// The dates that a case's weeks and minutes stand for.
pub data Calendar { start: WallTime }

// Returns the thirteen weeks, from Monday to Sunday, whose last has this time in it.
pub fn Calendar.ending_with(latest: WallTime) -> Calendar {
  claim result.start + 12 * 7 * 24 * 60 <= latest < result.start + 13 * 7 * 24 * 60
  claim (result.start - a_monday) % (7 * 24 * 60) == 0

  last_monday = latest - (latest - a_monday).floor_mod(minutes_a_week)
  Calendar { start: last_monday - (week_count - 1) * minutes_a_week }
}

pub fn Calendar.span(self) -> Text {
  "{@format("%b %-d, %Y", 0)} to {@format("%b %-d, %Y", minute_count - 1)}"
}

pub fn Calendar.label(self, window: DateWindow) -> Text {
  "{@day_label(window.start())} – {@day_label(window.end())}"
}

// A week is known by its Monday.
pub fn Calendar.week_label(self, week: Week) -> Text { @day_label(week * minutes_a_week) }

pub fn Calendar.day_label(self, minute: Minute) -> Text { @format("%b %-d", minute) }

pub fn Calendar.time_label(self, minute: Minute) -> Text { @format("%b %-d, %H:%M", minute) }

// A time reads the same in every reader's time zone.
pub fn Calendar.format(self, pattern: Str, minute: Minute) -> Text {
  moment = Moment.checked_from_ms((@start + minute) * 60_000) else panic("it's near a real date")
  zone.format(pattern, moment)
}
