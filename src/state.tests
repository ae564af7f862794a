// These tests break each rule in `State.rules` on purpose. The mutations never do, so nothing else
// would notice if a rule were weakened or removed.

const now = Moment.from_seconds(1_800_000_000)

fn clock(id: Str, is_retired: Bool = false) -> Private<TowerClock> {
  details = Details { town: "Telč", building: "Town hall" }
  Private(id, TowerClock { details, added_at: now, is_retired })
}

fn reading(clock_id: Str, author_id: Str, made_at: Moment = now) -> Private<Reading> {
  report = Report { finding: :running(12) }
  Private(clock_id, Reading { report, made_at, entered_at: now, author_id })
}

fn strike(
  reason: StrikeReason,
  scope: StrikeScope = :figures,
  clock_id: Str = "telc",
) -> Private<Strike> {
  Private(clock_id, Strike { scope, reason, restorer_id: "restorer", at: now })
}

// Josef keeps Telč and a retired clock. Telč has two readings, and the second's figures are struck.
// Dačice has one reading that was struck out whole at once, and one whose strike was widened.
fn starting_state() -> State {
  var db = State {}
  db.names.insert("marie", "Marie")
  db.inviters.insert("marie", "eva")
  db.clocks.insert("telc", clock("telc"))
  db.keepers.insert("telc", "josef")
  db.readings.insert(("telc", 1), reading("telc", "josef"))
  db.readings.insert(("telc", 2), reading("telc", "josef"))
  db.strikes.insert(("telc", 2), strike("Entered twice"))
  db.clocks.insert("dacice", clock("dacice"))
  db.readings.insert(("dacice", 1), reading("dacice", "restorer"))
  db.strikes.insert(("dacice", 1), strike("Wrong tower", scope: :everything, clock_id: "dacice"))
  db.readings.insert(("dacice", 2), reading("dacice", "restorer"))
  db.strikes.insert(("dacice", 2), strike("Misread", clock_id: "dacice"))
  db.widenings.insert(("dacice", 2), strike("Wrong tower", scope: :everything, clock_id: "dacice"))
  db.clocks.insert("old", clock("old", is_retired: true))
  db.keepers.insert("old", "josef")
  db
}

// Returns whether the rules let `user_id` make this edit. All but "restorer" are keepers.
fn is_allowed(user_id: Str, make_edit: fn(edit State)) -> Bool {
  role = if user_id == "restorer" { Role.restorer } else { Role.keeper }
  before = starting_state()
  var after = copy before, tx = saved_state.fake_tx(user_id, now, role.rank())
  make_edit(edit after)
  saved_state.run_rules(before, after, edit tx)
  tx.broken_rule is none
}

test "only the restorer can set someone else's name" {
  expect is_allowed(each("josef", "restorer"), db => db.names.put("josef", "Josef"))
  expect not is_allowed("marie", db => db.names.put("josef", "Josef"))
}

test "only the restorer can change a name" {
  user_id = each("marie", "restorer")
  expect is_allowed(user_id, db => db.names.put("marie", "Josef")) == (user_id == "restorer")
  expect is_allowed(user_id, db => db.names.remove("marie")) == (user_id == "restorer")
}

test "an invitation says which restorer sent it" {
  user_id = each("josef", "restorer")
  may = user_id == "restorer"
  expect is_allowed(user_id, db => db.inviters.put("marie", user_id)) == may
  expect is_allowed(user_id, db => db.inviters.remove("marie")) == may
  expect not is_allowed(user_id, db => db.inviters.put("jan", "eva"))
}

test "only the restorer changes a clock or its keeper" {
  user_id = each("josef", "marie", "restorer")
  may = user_id == "restorer"
  expect is_allowed(user_id, db => db.clocks.put("new", clock("new"))) == may
  expect is_allowed(user_id, db => db.clocks.put("telc", clock("telc", is_retired: true))) == may
  expect is_allowed(user_id, db => db.keepers.put("telc", "marie")) == may
  expect is_allowed(user_id, db => db.keepers.remove("telc")) == may
}

test "a clock is never deleted" {
  expect not is_allowed("restorer", db => db.clocks.remove("telc"))
}

test "keepers report only on their own clocks" {
  user_id = each("josef", "marie", "restorer")
  expect is_allowed(user_id, db => db.readings.put(("telc", 3), reading("telc", user_id)))
    == (user_id != "marie")
}

test "nobody reports in another's name, or ahead of time" {
  expect not is_allowed("restorer", db => db.readings.put(("telc", 3), reading("telc", "josef")))
  too_soon = reading("telc", "josef", made_at: now + 1s)
  expect not is_allowed("josef", db => db.readings.put(("telc", 3), too_soon))
}

test "a reading is numbered and dated as it's entered" {
  number = each(0, 3, 4)
  expect is_allowed("josef", db => db.readings.put(("telc", number), reading("telc", "josef")))
    == (number == 3)

  report = Report { finding: :stopped }
  backdated = Reading { report, made_at: now - 1h, entered_at: now - 1h, author_id: "josef" }
  expect not is_allowed("josef", db => db.readings.put(("telc", 3), Private("telc", backdated)))
}

test "only a clock that's in service takes readings" {
  id = each("old", "unknown")
  expect not is_allowed("restorer", db => db.readings.put((id, 1), reading(id, "restorer")))
}

test "a reading is never changed or removed" {
  user_id = each("josef", "restorer")
  changed = reading("telc", user_id, made_at: now - 1h)
  expect not is_allowed(user_id, db => db.readings.put(("telc", 1), changed))
  expect not is_allowed(user_id, db => db.readings.remove(("telc", 1)))
}

test "only the restorer can strike out a reading" {
  expect is_allowed("restorer", db => db.strikes.put(("telc", 1), strike("Misread")))
  expect not is_allowed("josef", db => db.strikes.put(("telc", 1), strike("Misread")))
  expect not is_allowed("restorer", db => db.strikes.put(("telc", 3), strike("Not yet made")))
}

test "a strike says who made it, and when" {
  signed = Strike { scope: :figures, reason: "Misread", restorer_id: "restorer", at: now }
  forged = each(
    Private("telc", Strike { ..signed, restorer_id: "josef" }),
    Private("telc", Strike { ..signed, at: now - 1s }),
    Private("old", signed),
  )
  expect not is_allowed("restorer", db => db.strikes.put(("telc", 1), forged))
}

test "a strike is never changed or taken back" {
  expect not is_allowed("restorer", db => db.strikes.put(("telc", 2), strike("Misread")))
  expect not is_allowed("restorer", db => db.strikes.remove(("telc", 2)))
}

test "only the restorer can widen a strike" {
  user_id = each("josef", "restorer")
  own = Strike { scope: :everything, reason: "Wrong tower", restorer_id: user_id, at: now }
  expect is_allowed(user_id, db => db.widenings.put(("telc", 2), Private("telc", own)))
    == (user_id == "restorer")
}

test "a widening says who made it, and when" {
  signed = Strike { scope: :everything, reason: "Wrong tower", restorer_id: "restorer", at: now }
  forged = each(
    Private("telc", Strike { ..signed, restorer_id: "josef" }),
    Private("telc", Strike { ..signed, at: now - 1s }),
    Private("old", signed),
  )
  expect not is_allowed("restorer", db => db.widenings.put(("telc", 2), forged))
}

test "a widening is never changed or taken back" {
  reworded = strike("Reworded", scope: :everything, clock_id: "dacice")
  expect not is_allowed("restorer", db => db.widenings.put(("dacice", 2), reworded))
  expect not is_allowed("restorer", db => db.widenings.remove(("dacice", 2)))
}

test "a second strike only widens one of the figures" {
  (id, number) = each(("telc", 1), ("telc", 2), ("dacice", 1))
  scope = each(StrikeScope.figures, :everything)
  second = strike("Again", scope: scope, clock_id: id)
  expect is_allowed("restorer", db => db.widenings.put((id, number), second))
    == (id == "telc" and number == 2 and scope is :everything)
}
