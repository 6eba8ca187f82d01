// The routes for a guide's stations.
import json { Json }
import time
import server/http { Created, Reply, Request, Response, SignedIn }
import server/private_rows { Private }
import server/verbs { Verbs }
import ./access
import ./state { database, Station, StationName }

pub fn add_routes(edit router: http.Router<Text>) {
  router.write("POST /stations", create)
  router.with(access.with_keys, group => group.read("GET /stations", list))
  router.write("DELETE /stations/:id", delete)
}

data NewStation is Json { name: StationName, season_start_month: time.Month = 9 }
data StationView is Json { id: Text, name: Text, season_start_month: Int }

fn view(id: Str, station: Station) -> StationView {
  StationView { id, name: station.name, season_start_month: station.season_start_month }
}

fn create(caller: SignedIn<Text>, request: Request, new: NewStation) -> Response {
  database.write(request, caller, (state, tx) => {
    viewer = access.writer_for(state, tx, :manage)
    id = tx.new_id()
    station = Station { name: new.name, season_start_month: new.season_start_month }
    state.stations.insert((viewer.guide(), id), Private(viewer.guide(), station))
    Created(view(id, station)).respond()
  })
}

data StationList is Json { stations: List<StationView> }

fn list(caller: SignedIn<Text>, request: Request) -> StationList {
  database.read(request, state => {
    viewer = access.viewer_for(state, caller, :read)
    rows = state.stations.all().under(viewer.guide()).to_list()
    StationList { stations: rows.map((((_, id), stored)) => view(id, viewer.open(stored))) }
  })
}

fn delete(caller: SignedIn<Text>, request: Request, id: Str) -> Response {
  database.write(request, caller, (state, tx) => {
    viewer = access.writer_for(state, tx, :manage)
    _ = viewer.station(state, id)
    state.remove_station(edit tx, viewer.guide(), id)
    http.empty(204)
  })
}
