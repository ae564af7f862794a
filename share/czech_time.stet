// The clocks all show Czech time, so the app does too, wherever its reader or its server is.
import time
import tzdata
import zone { LocalTime }

const prague = tzdata.load("Europe/Prague") else panic("Prague is a known zone")

// In the hour that autumn repeats, this takes the first. It's none in the hour that spring skips.
pub fn moment(local: LocalTime) -> Moment? {
  match prague.to_moment(local) {
    :unique(at) | :ambiguous(at, _) => at
    :skipped(_, _) => none
  }
}

pub fn is_summer(at: Moment) -> Bool { prague.offset_at(at).dst }

// The time from one change to the next. `ends` tells one year's winter or summer from another's.
pub data Season { is_summer: Bool, ends: Moment? }

// It's none for a time that autumn repeats, since one that's typed can't say which of the two hours
// it means, and may be out of order with any other.
pub fn season(at: Moment) -> Season? {
  if prague.to_moment(prague.to_local(at)) is :ambiguous(_, _) { return none }
  Season { is_summer: is_summer(at), ends: prague.next_change(at) }
}

pub fn date(at: Moment) -> time.Date { prague.to_local(at).date }

// The minute that `date_and_time` shows, which is the same in both of autumn's repeated hours.
pub fn minute(at: Moment) -> LocalTime { prague.to_local(at.round_down(1m)) }

pub fn day_and_month(at: Moment) -> Text { prague.format("%-d %b", at) }
pub fn month_and_year(at: Moment) -> Text { prague.format("%b %Y", at) }
pub fn full_date(at: Moment) -> Text { prague.format("%-d %b %Y", at) }
pub fn date_and_time(at: Moment) -> Text { prague.format("%-d %b %Y, %H:%M", at) }

test "a time in the hour that autumn repeats means the first" {
  twice = LocalTime.read("2026-10-25T02:30") else panic("that's a time")
  expect moment(twice) == time.parse("2026-10-25T00:30:00Z")
}
