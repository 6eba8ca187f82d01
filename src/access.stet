// Who may do what. Handlers look inside rows only through these functions, and don't test the
// caller themselves.
import error
import time
import server/http
import server/private_rows { Private, Reader }
import server/saved_state { Tx }
import ./day { Day }
import ./snow/reading { Measurement, Reading }
import ./state { State, Station }

// Who is asking. The fields are private, so that handlers can't test a role or read a row.
pub check Viewer { reader: Reader }

pub fn viewer_for(caller: http.SignedIn<Text>) -> Viewer {
  claim result.reader.owner == caller.id

  Viewer { reader: private_rows.read_as(caller.id) }
}

// Who a change is for, which a handler can't set.
pub fn writer_for(tx: Tx) -> Viewer {
  claim result.reader.owner == tx.user_id

  Viewer { reader: private_rows.read_as(tx.user_id) }
}

// The id of the guide whose stations the viewer works with.
pub fn Viewer.guide(self) -> Str { @reader.owner }

// A row is only ever looked up under the viewer's guide, and the rules keep its owner the same.
pub fn Viewer.open<T: Copy>(self, stored: Private<T>) -> T {
  stored.read(@reader) else panic("a row belongs to the guide in its key")
}

// Another guide's station gets 404, as if it didn't exist.
pub fn Viewer.station(self, state: State, id: Str) -> Station {
  @open(error.found(state.stations.get((@guide(), id))))
}

pub fn Viewer.day(self, state: State, station: Str, date: time.Date) -> Day {
  @open(state.days.get((@guide(), station, date)) else return Day())
}

// Returns a station's readings in order, from `start`, which is a midnight, through `end`.
pub fn Viewer.readings(
  self,
  state: State,
  station: Str,
  start: Moment,
  end: Moment,
) -> List<Reading> {
  var found = List<Reading>()
  first = (@guide(), station, time.date(start))
  last = (@guide(), station, time.date(end))
  for row in state.days.all().from(first).through(last) {
    found.extend(@open(row.value()).readings)
  }

  found.retain(reading => reading.at <= end)
  found
}

// Returns a station's hand measurements in order, without those that were replaced or withdrawn.
pub fn Viewer.measurements(
  self,
  state: State,
  station: Str,
  start: Moment,
  end: Moment,
) -> List<Measurement> {
  var found = List<Measurement>()
  for row in state.hand_entries.all()
      .from((@guide(), station, start))
      .through((@guide(), station, end)) {
    (_, _, at, _) = row.key()
    if found.last()?.at == at { _ = found.pop() }
    if @open(row.value()).depth_mm is some(depth_mm) { found.push(Measurement { at, depth_mm }) }
  }

  found
}
