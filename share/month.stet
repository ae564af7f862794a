// One line of a clock's "Month by month", as the server works it out and the page shows it.
import time { YearMonth }
import ./rate { Rate }

// A month with no stretch has no figures, and one with stretches from several runs has no rate.
pub data MonthLine {
  month: YearMonth,
  measured_over: time.Seconds? = none,
  gain: Int? = none,
  rate: Rate? = none,
  is_rough: Bool = false,  // whether there's a rate that isn't firm
}
