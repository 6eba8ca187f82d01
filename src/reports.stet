// The route for a station's report.
import server/http { Request, SignedIn }
import server/verbs { Verbs }
import ./access
import ./boards
import ./measurements
import ./snow/reading { Kmh }
import ./snow/report { Report, report_at, RoundingStep }
import ./state { database }
import ./times

pub fn add_routes(edit router: http.Router<Text>) {
  // A report replays up to a year of readings, which may be a minute apart.
  router.with(http.Options { cpu: 5s }, group => group.read("GET /stations/:id/report", show))
}

data Wanted is http.Query { at: Moment?, strong_kmh: Kmh = 30.0, round_mm: RoundingStep = 1 }

fn show(caller: SignedIn<Text>, request: Request, id: Str, wanted: Wanted) -> Report {
  now = Clock.now()
  end = times.checked_minute(wanted.at else now, now, "at")
  database.read(request, state => {
    viewer = access.viewer_for(state, caller, :read)
    start = times.season_start(end, viewer.station(state, id).season_start_month)
    readings = viewer.readings(state, id, start, end)
    hands = measurements.in_force(viewer, state, id, start, end)
    read_boards = boards.in_force(viewer, state, id, start, end)
    report_at(end, readings, hands, read_boards, wanted.strong_kmh, start).rounded(wanted.round_mm)
  })
}
