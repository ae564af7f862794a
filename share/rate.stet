// How fast a clock drifts.
import ./clock_details { Tolerance }

// Seconds gained in a day, or lost if it's negative.
pub type Rate = Decimal(1)

pub fn per_day(gain: Int, length: Duration) -> Rate {
  require length >= 1s
  claim is_rate_of(result, gain, length.seconds())

  Rate.from_ratio(gain * 86_400, length.seconds(), :half_up) else panic("no dial drifts that far")
}

expect per_day(10, 72h) == 3.3
expect per_day(-3, 12h) == -6.0
expect per_day(1, 96h) == 0.3 and per_day(-1, 96h) == -0.3

pub fn is_within(rate: Rate, tolerance: Tolerance) -> Bool { rate.units.abs() <= tolerance * 10 }

// Whether a rate rests on enough time, or enough drift, to turn the nut by.
pub fn is_firm(gain: Int, length: Duration) -> Bool { length >= 120h or gain.abs() > 60 }

// Whether that's the gain over the time, to the nearest tenth. A tie goes away from zero.
pub spec fn is_rate_of(rate: Rate, gain: Int, seconds: Int) -> Bool {
  twice_the_error = 2 * (rate.units * seconds - gain * 10 * 24 * 60 * 60)
  if gain >= 0 {
    -seconds < twice_the_error <= seconds
  } else {
    -seconds <= twice_the_error < seconds
  }
}

pub proof fn only_one_rate(one: Rate, two: Rate, gain: Int, seconds: Int) {
  require is_rate_of(one, gain, seconds) and is_rate_of(two, gain, seconds)
  claim one == two
}
