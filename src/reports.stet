// The route for a station's report.
import server/http { Request, SignedIn }
import server/verbs { Verbs }
import ./access
import ./snow/reading { Kmh }
import ./snow/report { Report, report_at, Step }
import ./state { database }
import ./times

pub fn add_routes(edit router: http.Router<Text>) {
  // A report replays up to a year of readings, which may be a minute apart.
  router.with(http.Options { cpu: 5s }, group => group.read("GET /stations/:id/report", show))
}

data Wanted is http.Query { at: Moment?, strong_kmh: Kmh = 30.0, round_mm: Step = 1 }

fn show(caller: SignedIn<Text>, request: Request, id: Str, wanted: Wanted) -> Report {
  now = Clock.now()
  end = times.checked_minute(wanted.at else now, now, "at")
  database.read(request, state => {
    viewer = access.viewer_for(state, caller, :read)
    start = times.season_start(end, viewer.station(state, id).season_start_month)
    readings = viewer.readings(state, id, start, end)
    measurements = viewer.measurements(state, id, start, end)
    boards = viewer.boards(state, id, start, end)
    report_at(end, readings, measurements, boards, wanted.strong_kmh, start)
      .rounded(wanted.round_mm)
  })
}
