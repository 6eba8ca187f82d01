// These tests break each rule in `State.rules` on purpose. The routes never do, so nothing else
// would notice if a rule were weakened or removed.
import ./snow/reading { Reading }

// Returns whether the rules let `user_id` make this edit, starting from `sample_state`.
fn is_allowed(user_id: Str, make_edit: fn(edit State)) -> Bool {
  before = sample_state()
  var after = copy before, tx = saved_state.fake_tx(user_id, Moment.epoch())
  make_edit(edit after)
  saved_state.run_rules(before, after, edit tx)
  tx.broken_rule is none
}

const ridge = Station { name: "Ridge", season_start_month: 9 }

fn add_station(edit state: State, guide: Str, id: Str) {
  state.stations.put((guide, id), Private(guide, ridge))
}

fn date(number: Int) -> time.Date { time.date(Moment.epoch() + 24h * number) }

// Replaces a day of the guide's station "s" with one that has these depths, a minute apart.
fn put_day(edit state: State, guide: Str, number: Int, depths: [u8]) {
  var day = Day()
  for minute, depth in depths {
    at = date(number).start_of_day() + 1m * minute
    _ = day.add(Reading { at, depth_mm: Int(depth), temperature_c: none, wind: none })
  }

  state.days.put((guide, "s", date(number)), Private(guide, day))
}

fn put_entry(edit state: State, guide: Str, id: Str, depth_mm: HandDepth) {
  entry = HandEntry { depth_mm, recorded_at: Moment.epoch() }
  state.hand_entries.put((guide, "s", Moment.epoch(), id), Private(guide, entry))
}

fn put_board(edit state: State, guide: Str, id: Str, snow_mm: BoardSnow) {
  entry = BoardEntry { cleared_at: Moment.epoch() - 1h, snow_mm, recorded_at: Moment.epoch() }
  state.board_entries.put((guide, "s", Moment.epoch(), id), Private(guide, entry))
}

// Ann and Bo each have a station "s", with two readings, a hand measurement "m" and a board "b".
// Ann has a key of each role, and one for a station "t".
fn sample_state() -> State {
  var state = State {}
  for guide in ["ann", "bo"] {
    add_station(edit state, guide, "s")
    put_day(edit state, guide, 0, [10, 20])
    put_entry(edit state, guide, "m", 15)
    put_board(edit state, guide, "b", 15)
  }

  roles: List<(Text, Role)> = [
    ("client", :client),
    ("guide", :guide),
    ("s", :station("s")),
    ("t", :station("t")),
  ]
  for (key, role) in roles { state.grants.put("key:{key}", Grant { guide: "ann", role }) }

  state
}

test "only its guide changes a station" {
  expect is_allowed("ann", state => add_station(edit state, "ann", "t"))
  expect not is_allowed(
    each("bo", "key:guide", "key:client"),
    state => add_station(edit state, "ann", "t"),
  )
  expect not is_allowed("bo", state => state.stations.insert(("bo", "t"), Private("ann", ridge)))
}

test "a guide has at most 100 stations" {
  expect is_allowed("ann", state => for i in 1..100 { add_station(edit state, "ann", "{i}") })
  expect not is_allowed("ann", state => for i in 1..101 { add_station(edit state, "ann", "{i}") })
}

test "a removed guide's data is deleted, and nobody else's is" {
  var state = sample_state(), tx = saved_state.fake_tx("ann", Moment.epoch())
  state.remove_member(edit tx, "ann")
  expect state.grants.size() == 0
  expect state.stations.all().keys() == [("bo", "s")]
  expect state.days.all().keys() == [("bo", "s", date(0))]
  expect state.hand_entries.all().keys() == [("bo", "s", Moment.epoch(), "m")]
  expect state.board_entries.all().keys() == [("bo", "s", Moment.epoch(), "b")]
}

test "only a station and its owner change its readings" {
  expect is_allowed(each("ann", "key:s"), state => put_day(edit state, "ann", 1, [10]))
  expect not is_allowed(
    each("bo", "key:t", "key:guide", "key:client"),
    state => put_day(edit state, "ann", 1, [10]),
  )
}

test "a reading stays as it was for as long as its station does" {
  expect is_allowed("ann", state => put_day(edit state, "ann", 0, [10, 20, 30]))
  expect not is_allowed("ann", state => put_day(edit state, "ann", 0, [10, 21]))
  expect not is_allowed("ann", state => put_day(edit state, "ann", 0, [10]))
  expect not is_allowed("ann", state => state.days.remove(("ann", "s", date(0))))
}

test "deleting a station deletes its data, and nobody else's" {
  var state = sample_state(), tx = saved_state.fake_tx("bo", Moment.epoch())
  state.remove_station(edit tx, "bo", "s")
  expect state.days.all().keys() == [("ann", "s", date(0))]
  expect state.hand_entries.all().keys() == [("ann", "s", Moment.epoch(), "m")]
  expect state.board_entries.all().keys() == [("ann", "s", Moment.epoch(), "b")]
  expect state.grants.size() == 4
  expect is_allowed("bo", edited => edited.remove_station(edit tx, "bo", "s"))
}

test "a guide has at most 50,000 days of readings" {
  expect is_allowed("ann", state => for i in 1..50_000 { put_day(edit state, "ann", i, []) })
  expect not is_allowed("ann", state => for i in 1..50_001 { put_day(edit state, "ann", i, []) })
}

test "only its guides add to a station's measurements" {
  expect is_allowed(each("ann", "key:guide"), state => put_entry(edit state, "ann", "n", 20))
  expect not is_allowed(
    each("bo", "key:s", "key:client"),
    state => put_entry(edit state, "ann", "n", 20),
  )
}

test "a measurement stays as it was for as long as its station does" {
  expect not is_allowed("ann", state => put_entry(edit state, "ann", "m", 20))
  expect not is_allowed(
    "ann",
    state => state.hand_entries.remove(("ann", "s", Moment.epoch(), "m")),
  )
}

test "only its guides add to a station's boards" {
  expect is_allowed(each("ann", "key:guide"), state => put_board(edit state, "ann", "c", 20))
  expect not is_allowed(
    each("bo", "key:s", "key:client"),
    state => put_board(edit state, "ann", "c", 20),
  )
}

test "a board stays as it was for as long as its station does" {
  expect not is_allowed("ann", state => put_board(edit state, "ann", "b", 20))
  expect not is_allowed(
    "ann",
    state => state.board_entries.remove(("ann", "s", Moment.epoch(), "b")),
  )
}

// Ann starts with one of each.
test "a guide has at most 50,000 hand measurements and boards" {
  (measurements, boards, fits) =
    each((49_999, 1, true), (50_000, 1, false), (1, 49_999, true), (1, 50_000, false))
  expect fits == is_allowed("ann", state => {
    for i in 1..measurements { put_entry(edit state, "ann", "{i}", 0) }
    for i in 1..boards { put_board(edit state, "ann", "{i}", 0) }
  })
}

test "only a guide changes their own keys" {
  other = each("bo", "key:client")
  expect is_allowed("ann", state => state.grants.remove("key:client"))
  expect not is_allowed(other, state => state.grants.remove("key:client"))
  expect not is_allowed(other, state => state.grants.put("key:client", Grant {
    guide: "ann",
    role: :guide,
  }))

  expect not is_allowed(other, state => state.grants.put("key:new", Grant {
    guide: "ann",
    role: :guide,
  }))
}
