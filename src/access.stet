// Who may do what. Handlers look inside rows only through these functions, and don't test the
// caller themselves.
import error
import time
import server/http
import server/private_rows { Private, Reader }
import server/saved_state { Tx }
import ./day { Day }
import ./snow/reading { Measurement, Reading }
import ./state { Role, State, Station }

// Who is asking. The fields are private, so that handlers can't test a role or read a row.
pub check Viewer { reader: Reader }

// `post_readings` holds the station's id.
pub type Action = read | post_readings(Str) | measure | manage

fn may(role: Role, action: Action) -> Bool {
  match role {
    :owner => true
    :guide => action is :read | :measure
    :client => action is :read
    :station(own) => action is :post_readings(id) and id == own
  }
}

// The `Options` for a route that accepts keys as well as sessions.
pub const with_keys = http.Options { caller_kinds: ["_", "team_key"] }

// Fails with 403 unless the caller may do this.
pub fn viewer_for(state: State, caller: http.SignedIn<Text>, action: Action) -> Viewer {
  claim if succeeds { result.reader.owner == state.grant_for(caller.id).guide }

  Viewer { reader: private_rows.read_as(permitted_guide(state, caller.id, action)) }
}

// The same for whoever a change is for, which a handler can't set.
pub fn writer_for(state: State, tx: Tx, action: Action) -> Viewer {
  claim if succeeds { result.reader.owner == state.grant_for(tx.user_id).guide }

  Viewer { reader: private_rows.read_as(permitted_guide(state, tx.user_id, action)) }
}

fn permitted_guide(state: State, caller_id: Str, action: Action) -> Text {
  grant = state.grant_for(caller_id)
  if not may(grant.role, action) { fail error.forbidden(code: "not_allowed") }
  grant.guide
}

// The id of the guide whose stations the viewer works with.
pub fn Viewer.guide(self) -> Str { @reader.owner }

// A row is only ever looked up under the viewer's guide, and the rules keep its owner the same.
pub fn Viewer.open<T: Copy>(self, stored: Private<T>) -> T {
  stored.read(@reader) else panic("a row belongs to the guide in its key")
}

// Another guide's station gets 404, as if it didn't exist.
pub fn Viewer.station(self, state: State, id: Str) -> Station {
  @open(error.found(state.stations.get((@guide(), id))))
}

pub fn Viewer.day(self, state: State, station: Str, date: time.Date) -> Day {
  @open(state.days.get((@guide(), station, date)) else return Day())
}

// Returns a station's readings in order, from `start`, which is a midnight, through `end`.
pub fn Viewer.readings(
  self,
  state: State,
  station: Str,
  start: Moment,
  end: Moment,
) -> List<Reading> {
  var found = List<Reading>()
  first = (@guide(), station, time.date(start))
  last = (@guide(), station, time.date(end))
  for row in state.days.all().from(first).through(last) {
    found.extend(@open(row.value()).readings)
  }

  found.retain(reading => reading.at <= end)
  found
}

// Returns a station's hand measurements in order, without those that were replaced or withdrawn.
pub fn Viewer.measurements(
  self,
  state: State,
  station: Str,
  start: Moment,
  end: Moment,
) -> List<Measurement> {
  var found = List<Measurement>()
  for row in state.hand_entries.all()
      .from((@guide(), station, start))
      .through((@guide(), station, end)) {
    (_, _, at, _) = row.key()
    if found.last()?.at == at { _ = found.pop() }
    if @open(row.value()).depth_mm is some(depth_mm) { found.push(Measurement { at, depth_mm }) }
  }

  found
}
