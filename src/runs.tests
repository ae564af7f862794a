import ../share/report { Offset }
import ./visits { adjusted, checked, day, reset, restarted, stopped, wound }

fn rates(log: [Visit]) -> List<Text> { all(log).map(run => run.rate()?.text() else "none") }

test "there's no rate until two checks can be compared" {
  expect rates([]) == ["none"]
  expect rates([checked(0, 30), wound(1)]) == ["none"]
}

test "a rate weighs each stretch by its length" {
  expect rates([checked(0, 0), checked(1, 10), checked(10, 19)]) == ["1.9"]
}

test "time that couldn't be measured doesn't water the rate down" {
  struck_reset = Visit { ..wound(5), hands: :set_to_unknown }
  expect rates([checked(0, 0), checked(1, 8), struck_reset, checked(9, 30), checked(10, 38)])
    == ["8.0"]
}

test "an adjustment or a stoppage starts the rate afresh" {
  expect rates([checked(0, 0), adjusted(2, 40), checked(4, 38)]) == ["20.0", "-1.0"]
  expect rates([checked(0, 0), checked(1, 9), restarted(3), checked(5, 4)]) == ["9.0", "2.0"]
  expect rates([checked(0, 0), checked(1, 9), stopped(3), checked(5, -900)]) == ["9.0", "none"]
}

// ## A simulated clock, whose true rate is known

type Small = Int where -30 <= it <= 30
type Days = Int where 1 <= it <= 7
type Work = nothing | push_hands(Small) | adjust(Small) | restart(Small)
data Call { after: Days, is_checked: Bool, work: Work }

// `days` is how long the run was watched for, from a dial that was known to the next check.
data TrueRun { rate: Small, days: Int = 0 }

test "each run's rate is the clock's true one, whatever its keeper does" (
  first_rate: Small,
  calls: List<Call>,
) {
  var ended = List<TrueRun>(), going = TrueRun { rate: first_rate }
  var log: List<Visit> = [checked(0, 0)]
  var today = 0, dial = 0, known_on: Int? = 0
  for call in calls {
    today += call.after
    dial += going.rate * call.after
    var visit = wound(today)
    if call.is_checked and call.work is not :restart(_) and Offset.of(dial) is some(seen) {
      visit.finding = :running(seen)
      going.days += today - (known_on else today)
      known_on = today
    }

    match call.work {
      :nothing => {}
      :push_hands(to) => (dial, visit.hands, known_on) = (to, :set_to(to), today)
      :adjust(new_rate) => {
        visit.is_adjusted = true
        if known_on != today { known_on = none }
        ended.push(replace(edit going, TrueRun { rate: new_rate }))
      }
      :restart(new_rate) => {
        (dial, visit, known_on) = (0, restarted(today), today)
        ended.push(replace(edit going, TrueRun { rate: new_rate }))
      }
    }

    log.push(visit)
  }

  ended.push(going)
  found = all(log)
  expect found.size == ended.size
  for i, truth in ended {
    expect found[i].length() == 24h * truth.days and found[i].gain() == truth.rate * truth.days
    expect found[i].rate()?.units == if truth.days > 0 { some(truth.rate * 10) } else { none }
  }
}
