// What one turn of a clock's rating nut is worth.
import ../share/clock_details { Details }
import ../share/rate { Rate }
import ../share/regulation { Adjustment, Worth }

// Older adjustments than these say less about how the nut is now.
const most_lessons = 3

// `adjustments` has the oldest first.
pub fn of(adjustments: [Adjustment], details: Details) -> Worth? {
  claim is_worth_of(adjustments, details, result)

  lessons = adjustments.filter(it => it.outcome is :as_expected)
  if lessons.is_empty() { return estimated(details) }
  learned(lessons[max(lessons.size - most_lessons, 0)..])
}

fn learned(lessons: [Adjustment]) -> Worth {
  require lessons.size > 0
  claim is_learned_from(lessons, result)

  (tenths, eighths) = (lessons.sum(tenths_changed), lessons.sum(eighths_turned))
  Worth {
    per_turn: Rate.units(tenths).mul_div(8, eighths, :half_up) else panic("the nut was turned"),
    basis: :learned(adjustments: lessons.size, eighths: eighths),
  }
}

fn tenths_changed(lesson: Adjustment) -> Int {
  (some(before), some(after)) = (lesson.before, lesson.after) else panic("it was measured")
  (after.units - before.units).abs()
}

fn eighths_turned(lesson: Adjustment) -> Int { lesson.move?.eighths else panic("it was measured") }

// A pendulum's period goes as the square root of its length, so shortening it by some fraction
// gains half that fraction of a day.
fn estimated(details: Details) -> Worth? {
  claim is_estimate_for(details, result)

  (hundredths, length) = ((try details.pitch_mm).units, try details.pendulum_mm)
  per_turn = Rate.from_ratio(43_200 * hundredths, 100 * length, :half_up)
    else panic("a pendulum has some length")
  Worth { per_turn, basis: :estimated }
}

// ## What's proved

pub spec fn is_worth_of(adjustments: [Adjustment], details: Details, shown: Worth?) -> Bool {
  good = adjustments.filter(it => it.outcome == :as_expected)
  if good.size == 0 { return is_estimate_for(details, shown) }
  shown is some(it)
    and is_learned_from(if good.size > 3 { good[good.size - 3..] } else { good }, it)
}

spec fn is_learned_from(lessons: [Adjustment], shown: Worth) -> Bool {
  tenths = lessons.sum(it => ((it.after?.units else 0) - (it.before?.units else 0)).abs())
  eighths = lessons.sum(it => Int(it.move?.eighths else 0))
  shown.basis is :learned(count, total)
    and count == lessons.size
    and total == eighths
    and is_nearest(shown.per_turn.units, 8 * tenths, eighths)
}

spec fn is_estimate_for(details: Details, shown: Worth?) -> Bool {
  (some(pitch), some(length)) = (details.pitch_mm, details.pendulum_mm) else return shown is none
  shown is some(it)
    and it.basis is :estimated
    and is_nearest(it.per_turn.units, 10 * 43_200 * pitch.units, 100 * length)
}

// Whether that's the nearest whole number to the fraction. A tie goes up.
spec fn is_nearest(rounded: Int, numerator: Int, denominator: Int) -> Bool {
  -denominator < 2 * (rounded * denominator - numerator) <= denominator
}
