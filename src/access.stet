// Who may do what. Handlers look inside rows only through these functions, and don't test the
// caller themselves.
import error
import time
import server/auth
import server/http
import server/members
import server/private_rows { Private, Reader }
import server/saved_state { Tx }
import ./day { Day }
import ./snow/reading { Reading }
import ./state { database, Role, State, Station }

// A guide's keys are deleted a little after their account is, and mustn't work in between.
pub fn sign_in(request: http.SignInRequest) -> auth.SignIn<Text> {
  guides = database.members()
  found = members.identify_caller(request, guides)
  if found is :known(caller)
      and guides.get(database.state().grant_for(caller.caller_id).guide) is none {
    return :bad
  }

  found
}

// Who is asking. The fields are private, so that handlers can't test a role or read a row.
pub check Viewer { reader: Reader }

// `post_readings` holds the station's id.
pub type Action = read | post_readings(Str) | measure | manage

fn may(role: Role, action: Action) -> Bool {
  match role {
    :owner => true
    :guide => action is :read | :measure
    :client => action is :read
    :station(own) => action is :post_readings(id) and id == own
  }
}

// Who must be refused, whatever `may` says: a client changes nothing, a station's key only posts
// its own readings, and only an owner manages stations and keys.
pub spec fn is_barred(role: Role, action: Action) -> Bool {
  (role is :client and action is not :read)
    or (role is :station(own) and not (action is :post_readings(id) and id == own))
    or (role is :guide and action is :post_readings(_))
    or (role is not :owner and action is :manage)
}

// The `Options` for a route that accepts keys as well as sessions.
pub const with_keys = http.Options { caller_kinds: ["_", "team_key"] }

// Fails with 403 unless the caller may do this.
pub fn viewer_for(state: State, caller: http.SignedIn<Text>, action: Action) -> Viewer {
  claim if succeeds { result.reader.owner == state.grant_for(caller.id).guide }
  claim fails == is_barred(state.grant_for(caller.id).role, action)

  Viewer { reader: private_rows.read_as(permitted_guide(state, caller.id, action)) }
}

// The same for whoever a change is for, which a handler can't set.
pub fn writer_for(state: State, tx: Tx, action: Action) -> Viewer {
  proved require action is not :read
  claim if succeeds { result.reader.owner == state.grant_for(tx.user_id).guide }
  claim fails == is_barred(state.grant_for(tx.user_id).role, action)

  Viewer { reader: private_rows.read_as(permitted_guide(state, tx.user_id, action)) }
}

fn permitted_guide(state: State, caller_id: Str, action: Action) -> Text {
  grant = state.grant_for(caller_id)
  if not may(grant.role, action) { fail error.forbidden(code: "not_allowed") }
  grant.guide
}

// The id of the guide whose stations the viewer works with.
pub fn Viewer.guide(self) -> Str { @reader.owner }

// A row is only ever looked up under the viewer's guide, and the rules keep its owner the same.
pub fn Viewer.open<T: Copy>(self, stored: Private<T>) -> T {
  stored.read(@reader) else panic("a row belongs to the guide in its key")
}

// Another guide's station gets 404, as if it didn't exist.
pub fn Viewer.station(self, state: State, id: Str) -> Station {
  @open(error.found(state.stations.get((@guide(), id))))
}

type Lookup = found(Station) | refused(error.Error)

fn Viewer.look_up(self, state: State, id: Str) -> Lookup {
  :found(@station(state, id) catch refusal { return :refused(refusal) })
}

// Adding, changing or removing another guide's station makes no difference to what a viewer gets
// for any id, or to how they're refused. Nothing calls this, since it's only here to be proved.
pub fn Viewer.is_blind_to(
  self,
  edit state: State,
  asked_id: Str,
  key: (Text, Text),
  row: Private<Station>?,
) -> ProofOnly<Bool> fails nothing {
  claim result

  if key.0 == @guide() { return proof_only(true) }
  before = @look_up(state, asked_id)
  if row is some(station) { state.stations.put(key, station) } else { state.stations.remove(key) }
  after = @look_up(state, asked_id)
  proof_only(identical(before, after))
}

pub fn Viewer.day(self, state: State, station: Str, date: time.Date) -> Day {
  @open(state.days.get((@guide(), station, date)) else return Day())
}

// Returns a station's readings in order, from `start`, which is a midnight, through `end`.
pub fn Viewer.readings(
  self,
  state: State,
  station: Str,
  start: Moment,
  end: Moment,
) -> List<Reading> {
  var found = List<Reading>()
  first = (@guide(), station, time.date(start))
  last = (@guide(), station, time.date(end))
  for row in state.days.all().from(first).through(last) {
    found.extend(@open(row.value()).readings)
  }

  found.retain(reading => reading.at <= end)
  found
}
