// A dial that drifts past six hours out has to be entered as six hours the other way. That isn't
// drift.
import test_tabs
import server/scenarios
import ../share/report { Offset }
import ./charts { unreset_line }
import ./main { play }
import ./regulating { cast_in_2026, enter_in_2026, judged, month_lines, rate_period, seen }

test "the week in which a dial passes six hours out isn't measured" with scenarios, test_tabs {
  play(() => {
    people = cast_in_2026([("11-02", seen(-21_560)), ("11-09", seen(21_570))])
    expect judged(people) == ["No rate yet", "—", ""] and month_lines(people).is_empty()

    enter_in_2026(people, [("10-26", seen(-21_490)), ("11-16", seen(21_500))])
    expect judged(people) == ["Losing", "−10.0 s/day", "Raise the bob by ¼ of a turn."]
    expect rate_period(people) == "Over 14 days measured since 26 Oct 2026"
    expect month_lines(people) == ["November 2026 14 days −140 s −10.0 s/day"]
    expect unreset_line(people) == [(-21_490, -21_560), (-21_560, -21_630)]
  })
}

test "six hours from how the hands were left is measured, and a second more isn't"
    with scenarios, test_tabs {
  play(() => {
    (left, found, rate) = each<(Offset, Offset, Str)>(
      (0, 21_600, "+3085.7 s/day"),
      (-1, 21_600, "—"),
      (0, -21_600, "−3085.7 s/day"),
      (1, -21_600, "—"),
    )
    shown = judged(cast_in_2026([("11-02", seen(left)), ("11-09", seen(found))]))
    expect shown[1] == rate and (shown[0] == "No rate yet") == (rate == "—")
  })
}
