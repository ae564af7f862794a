import ../share/report { Offset }
import ./visits { adjusted, checked, day, reset, restarted, stopped, wound }

fn rates(log: [Visit]) -> List<Text> { all(log).map(run => run.rate()?.text() else "none") }

test "there's no rate until two checks can be compared" {
  expect rates([]) == ["none"]
  expect rates([checked(0, 30), wound(1)]) == ["none"]
}

test "a rate weighs each stretch by its length" {
  expect rates([checked(0, 0), checked(1, 10), checked(10, 19)]) == ["1.9"]
}

test "time that couldn't be measured doesn't water the rate down" {
  struck_reset = Visit { ..wound(5), hands: :set_to_unknown }
  expect rates([checked(0, 0), checked(1, 8), struck_reset, checked(9, 30), checked(10, 38)])
    == ["8.0"]
}

test "an adjustment or a stoppage starts the rate afresh" {
  expect rates([checked(0, 0), adjusted(2, 40), checked(4, 38)]) == ["20.0", "-1.0"]
  expect rates([checked(0, 0), checked(1, 9), restarted(3), checked(5, 4)]) == ["9.0", "2.0"]
  expect rates([checked(0, 0), checked(1, 9), stopped(3), checked(5, -900)]) == ["9.0", "none"]
}

// ## A simulated clock, whose true rate is known

type Small = Int where -30 <= it <= 30
type Days = Int where 1 <= it <= 7
type Work = nothing | push_hands(Small) | adjust(Small) | restart(Small)
data Call { after: Days, is_checked: Bool, work: Work }

test "each run's rate is the clock's true one, whatever its keeper does" (
  first_rate: Small,
  calls: List<Call>,
) {
  var true_rates: List<Int> = [first_rate], log: List<Visit> = [checked(0, 0)]
  var today = 0, dial = 0
  for call in calls {
    today += call.after
    dial += true_rates[true_rates.size - 1] * call.after
    var visit = wound(today)
    if call.is_checked and Offset.of(dial) is some(seen) { visit.finding = :running(seen) }

    match call.work {
      :nothing => {}
      :push_hands(to) => (dial, visit.hands) = (to, :set_to(to))
      :adjust(new_rate) => {
        visit.is_adjusted = true
        true_rates.push(new_rate)
      }
      :restart(new_rate) => {
        (dial, visit) = (0, restarted(today))
        true_rates.push(new_rate)
      }
    }

    log.push(visit)
  }

  found = all(log)
  expect found.size == true_rates.size
  for i, run in found {
    if run.rate() is some(measured) { expect measured.units == true_rates[i] * 10 }
  }
}
