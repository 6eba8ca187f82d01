// Guides' snow boards: their routes, and which of their entries count.
import error
import json { Json }
import server/http { Created, Reply, Request, Response, SignedIn }
import server/private_rows { Private }
import server/verbs { Verbs }
import ./access { Viewer }
import ./entries { Wanted }
import ./snow/reading { Board, BoardSnow }
import ./state { BoardEntry, database, State }
import ./times

const max_span = 24h * 14

pub fn add_routes(edit router: http.Router<Text>) {
  router.write("POST /stations/:id/boards", append)
  router.read("GET /stations/:id/boards", list)
}

// The snow has to be sent. Null withdraws the board for those two minutes.
data NewEntry is Json { cleared_at: Moment, at: Moment, snow_mm: BoardSnow?? }

data EntryView {
  id: Text,
  cleared_at: Moment,
  at: Moment,
  snow_mm: BoardSnow?,
  recorded_at: Moment,
}

EntryView is Json { writes_null = true }

fn view(id: Str, at: Moment, entry: BoardEntry) -> EntryView {
  BoardEntry { cleared_at, snow_mm, recorded_at } = entry
  EntryView { id, cleared_at, at, snow_mm, recorded_at }
}

fn append(caller: SignedIn<Text>, request: Request, id: Str, new: NewEntry) -> Response {
  snow_mm = error.check_field("snow_mm", new.snow_mm, "is needed")
  database.write(request, caller, (state, tx) => {
    viewer = access.writer_for(state, tx, :measure)
    station = viewer.station(state, id)
    at = times.checked_minute(new.at, tx.now, "at")
    cleared_at = times.checked_minute(new.cleared_at, tx.now, "cleared_at")
    check_span(cleared_at, at, times.season_start(at, station.season_start_month))
    entry_id = tx.new_id()
    entry = BoardEntry { cleared_at, snow_mm, recorded_at: tx.now }
    state.board_entries.insert((viewer.guide(), id, at, entry_id), Private(viewer.guide(), entry))
    Created(view(entry_id, at, entry)).respond()
  })
}

fn check_span(cleared_at: Moment, at: Moment, season_start: Moment) {
  if not (1m <= at - cleared_at <= max_span) {
    refusal = error.bad_request("must be from a minute to 14 days before the board was read")
    fail error.with_field(refusal, "cleared_at")
  }

  if cleared_at < season_start {
    fail error.with_field(error.bad_request("is in an earlier season"), "cleared_at")
  }
}

data EntryPage { boards: List<EntryView>, next: Text? }
EntryPage is Json { writes_null = true }

// The one that was read latest comes first.
fn list(caller: SignedIn<Text>, request: Request, id: Str, wanted: Wanted) -> EntryPage {
  database.read(request, state => {
    viewer = access.viewer_for(state, caller, :read)
    _ = viewer.station(state, id)
    page = entries.page(viewer, state.board_entries, id, wanted, view)
    EntryPage { boards: page.items, next: page.next }
  })
}

// Returns the boards that were read from `start` through `end`, in the order that they take effect,
// without those that were replaced or withdrawn.
pub fn in_force(
  viewer: Viewer,
  state: State,
  station: Str,
  start: Moment,
  end: Moment,
) -> List<Board> {
  // Of boards that were read together, the one that lay for the shortest time goes first.
  standing = entries.standing(viewer, state.board_entries, station, start, end, (at, entry) => {
    (at, at - entry.cleared_at)
  })

  standing.filter_map(((at, entry)) => {
    Board { cleared_at: entry.cleared_at, at, snow_mm: try entry.snow_mm }
  })
}
