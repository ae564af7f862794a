// How fast a clock drifts.
import ./clock_details { Tolerance }

// Seconds gained in a day, or lost if it's negative.
pub type Rate = Decimal(1)

pub fn per_day(gain: Int, length: Duration) -> Rate {
  require length >= 1s

  Rate.from_ratio(gain * 86_400, length.seconds(), :half_up) else panic("no dial drifts that far")
}

expect per_day(10, 72h) == 3.3
expect per_day(-3, 12h) == -6.0
expect per_day(1, 96h) == 0.3 and per_day(-1, 96h) == -0.3

pub fn is_within(rate: Rate, tolerance: Tolerance) -> Bool { rate.units.abs() <= tolerance * 10 }
