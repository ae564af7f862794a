// Lemmas for months.stet, which show that the months' drifts add up to the whole log's.
part of months

proof fn drift_adds_up(log: [Visit], shown: [MonthLine]) {
  require are_months_of(log, shown)
  require every it in shown { has_figures_of(log, ending_in(log, it.month), it) }
  claim shown.size == 24 or shown.sum(it => it.gain else 0) == measured(log).sum(it => it.gain)

  if 0 < shown.size < 24 {
    top = count_of(shown[0].month)
    lines_add_up(log, shown, top)
    sum_same(measured(log), it => gain_within(log, it, top - shown.size, top), it => it.gain)
  }
}

// A stretch's gain if it ends in a month after `bottom` and no later than `top`, or else zero.
spec fn gain_within(log: [Visit], stretch: Stretch, bottom: Int, top: Int) -> Int {
  is_within = month_of(log, stretch) is some(month) and bottom < count_of(month) <= top
  if is_within { stretch.gain } else { 0 }
}

proof fn lines_add_up(log: [Visit], shown: [MonthLine], top: Int) {
  require every i in 0..shown.size {
    count_of(shown[i].month) == top - i
      and (shown[i].gain else 0) == ending_in(log, shown[i].month).sum(it => it.gain)
  }

  claim shown.sum(it => it.gain else 0)
    == measured(log).sum(it => gain_within(log, it, top - shown.size, top))

  if shown.size > 0 {
    lines_add_up(log, shown[..shown.size - 1], top)
    adds_a_month(log, measured(log), shown[shown.size - 1].month, top)
  }
}

proof fn adds_a_month(log: [Visit], all: [Stretch], month: YearMonth, top: Int) {
  require count_of(month) <= top
  claim all.sum(it => gain_within(log, it, count_of(month) - 1, top))
    == all.sum(it => gain_within(log, it, count_of(month), top))
      + all.filter(it => month_of(log, it) == month).sum(it => it.gain)

  if all.size > 0 { adds_a_month(log, all[..all.size - 1], month, top) }
}
