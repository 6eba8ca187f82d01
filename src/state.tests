// These tests break each rule in `State.rules` on purpose. The routes never do, so nothing else
// would notice if a rule were weakened or removed.

// Returns whether the rules let `user_id` make this edit, starting from `sample_state`.
fn is_allowed(user_id: Str, make_edit: fn(edit State)) -> Bool {
  before = sample_state()
  var after = copy before, tx = saved_state.fake_tx(user_id, Moment.epoch())
  make_edit(edit after)
  saved_state.run_rules(before, after, edit tx)
  tx.broken_rule is none
}

const ridge = Station { name: "Ridge", season_start_month: 9 }

fn add_station(edit state: State, guide: Str, id: Str) {
  state.stations.put((guide, id), Private(guide, ridge))
}

// Ann and Bo each have a station "s".
fn sample_state() -> State {
  var state = State {}
  for guide in ["ann", "bo"] { add_station(edit state, guide, "s") }
  state
}

test "only its guide changes a station" {
  expect is_allowed("ann", state => add_station(edit state, "ann", "t"))
  expect not is_allowed("bo", state => add_station(edit state, "ann", "t"))
  expect not is_allowed("bo", state => state.stations.insert(("bo", "t"), Private("ann", ridge)))
}

test "a guide has at most 100 stations" {
  expect is_allowed("ann", state => for i in 1..100 { add_station(edit state, "ann", "{i}") })
  expect not is_allowed("ann", state => for i in 1..101 { add_station(edit state, "ann", "{i}") })
}

test "a removed guide's data is deleted, and nobody else's is" {
  var state = sample_state(), tx = saved_state.fake_tx("ann", Moment.epoch())
  state.remove_member(edit tx, "ann")
  expect state.stations.all().keys() == [("bo", "s")]
}
