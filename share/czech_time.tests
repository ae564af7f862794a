// The proofs about corrections, summer time and winding take these functions on trust, so this
// compares them with the law, and not with the zone's own data.

// Summer time begins and ends at 01:00 UTC, on the last Sundays of March and October.
pub fn change_in(year: Int, month: Int) -> Moment {
  last_day = time.Date.of(year, month, 31) else panic("both months have 31 days")
  days_since_sunday = (last_day.day_number() + 4) % 7  // 1 January 1970 was a Thursday.
  last_day.start_of_day() - 24h * days_since_sunday + 1h
}

fn expect_lawful(at: Moment) {
  year = time.date(at).year
  expect is_summer(at) == (change_in(year, 3) <= at < change_in(year, 10))
  shown = at + if is_summer(at) { 2h } else { 1h }
  expect date(at) == time.date(shown)
  expect minute(at) == LocalTime.read("{shown}".first_bytes("2027-01-01T00:00".size))

  is_shown_twice = change_in(year, 10) - 1h <= at < change_in(year, 10) + 1h
  expect (season(at) is none) == is_shown_twice
  ends =
    [change_in(year, 3), change_in(year, 10), change_in(year + 1, 3)].first_where(it => it > at)
  expect is_shown_twice or season(at) == Season { is_summer: is_summer(at), ends }

  is_repeated = change_in(year, 10) <= at < change_in(year, 10) + 1h
  expect moment(minute(at)) == at.round_down(1m) - if is_repeated { 1h } else { 0s }
}

test "Czech time is right on each side of every hour, in the days around each change" {
  for year in 2025..2045 {
    for month in [3, 10] {
      for hours in -30..=30 {
        expect_lawful(change_in(year, month) + 1h * hours - 1ms)
        expect_lawful(change_in(year, month) + 1h * hours)
      }
    }
  }
}

// Summer time has followed this law since 1996. These are the years from 2001 to 2096.
type UnixMs = Int where 1_000_000_000_000 <= it <= 4_000_000_000_000

test "Czech time is right at any moment" (ms: UnixMs) { expect_lawful(Moment.from_ms(ms)) }
