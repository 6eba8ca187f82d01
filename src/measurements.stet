// Guides' hand measurements: their routes, and which of their entries count.
import error
import json { Json }
import server/http { Created, Reply, Request, Response, SignedIn }
import server/private_rows { Private }
import server/verbs { Verbs }
import ./access { Viewer }
import ./entries { Wanted }
import ./snow/reading { HandDepth, Measurement }
import ./state { database, HandEntry, State }
import ./times

pub fn add_routes(edit router: http.Router<Text>) {
  router.write("POST /stations/:id/measurements", append)
  router.read("GET /stations/:id/measurements", list)
}

// The depth has to be sent. Null withdraws the measurement for that minute.
data NewEntry is Json { at: Moment, depth_mm: HandDepth?? }

data EntryView { id: Text, at: Moment, depth_mm: HandDepth?, recorded_at: Moment }
EntryView is Json { writes_null = true }

fn view(id: Str, at: Moment, entry: HandEntry) -> EntryView {
  EntryView { id, at, depth_mm: entry.depth_mm, recorded_at: entry.recorded_at }
}

fn append(caller: SignedIn<Text>, request: Request, id: Str, new: NewEntry) -> Response {
  depth_mm = error.check_field("depth_mm", new.depth_mm, "is needed")
  database.write(request, caller, (state, tx) => {
    viewer = access.writer_for(state, tx, :measure)
    _ = viewer.station(state, id)
    at = times.checked_minute(new.at, tx.now, "at")
    entry_id = tx.new_id()
    entry = HandEntry { depth_mm, recorded_at: tx.now }
    state.hand_entries.insert((viewer.guide(), id, at, entry_id), Private(viewer.guide(), entry))
    Created(view(entry_id, at, entry)).respond()
  })
}

data EntryPage { measurements: List<EntryView>, next: Text? }
EntryPage is Json { writes_null = true }

// The latest comes first.
fn list(caller: SignedIn<Text>, request: Request, id: Str, wanted: Wanted) -> EntryPage {
  database.read(request, state => {
    viewer = access.viewer_for(state, caller, :read)
    _ = viewer.station(state, id)
    page = entries.page(viewer, state.hand_entries, id, wanted, view)
    EntryPage { measurements: page.items, next: page.next }
  })
}

// Returns a station's hand measurements in order, without those that were replaced or withdrawn.
pub fn in_force(
  viewer: Viewer,
  state: State,
  station: Str,
  start: Moment,
  end: Moment,
) -> List<Measurement> {
  standing = entries.standing(viewer, state.hand_entries, station, start, end, (at, _) => at)
  standing.filter_map(((at, entry)) => Measurement { at, depth_mm: try entry.depth_mm })
}
