// These tests break each rule in `State.rules` on purpose. The mutations never do, so nothing else
// would notice if a rule were weakened or removed.

const now = Moment.from_seconds(1_800_000_000)

fn clock(id: Str, is_retired: Bool = false) -> Private<TowerClock> {
  details = Details { town: "Telč", building: "Town hall" }
  Private(id, TowerClock { details, added_at: now, is_retired })
}

fn starting_state() -> State {
  var db = State {}
  db.clocks.insert("telc", clock("telc"))
  db.keepers.insert("telc", "josef")
  db
}

// Returns whether the rules let `user_id` make this edit. All but "restorer" are keepers.
fn is_allowed(user_id: Str, make_edit: fn(edit State)) -> Bool {
  role = if user_id == "restorer" { Role.restorer } else { Role.keeper }
  before = starting_state()
  var after = copy before, tx = saved_state.fake_tx(user_id, now, role.rank())
  make_edit(edit after)
  saved_state.run_rules(before, after, edit tx)
  tx.broken_rule is none
}

test "only the restorer can set someone else's name" {
  expect is_allowed(each("josef", "restorer"), db => db.names.put("josef", "Josef"))
  expect not is_allowed("marie", db => db.names.put("josef", "Josef"))
}

test "only the restorer changes a clock or its keeper" {
  user_id = each("josef", "marie", "restorer")
  may = user_id == "restorer"
  expect is_allowed(user_id, db => db.clocks.put("new", clock("new"))) == may
  expect is_allowed(user_id, db => db.clocks.put("telc", clock("telc", is_retired: true))) == may
  expect is_allowed(user_id, db => db.keepers.put("telc", "marie")) == may
  expect is_allowed(user_id, db => db.keepers.remove("telc")) == may
}

test "a clock is never deleted" {
  expect not is_allowed("restorer", db => db.clocks.remove("telc"))
}
