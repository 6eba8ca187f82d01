// The routes for a guide's stations.
import json { Json }
import time
import server/http { Created, Reply, Request, Response, SignedIn }
import server/private_rows { Private }
import server/verbs { Verbs }
import ./access
import ./state { database, Station, StationName }

pub fn add_routes(edit router: http.Router<Text>) { router.write("POST /stations", create) }

data NewStation is Json { name: StationName, season_start_month: time.Month = 9 }
data StationView is Json { id: Text, name: Text, season_start_month: Int }

fn view(id: Str, station: Station) -> StationView {
  StationView { id, name: station.name, season_start_month: station.season_start_month }
}

fn create(caller: SignedIn<Text>, request: Request, new: NewStation) -> Response {
  database.write(request, caller, (state, tx) => {
    viewer = access.writer_for(tx)
    id = tx.new_id()
    station = Station { name: new.name, season_start_month: new.season_start_month }
    state.stations.insert((viewer.guide(), id), Private(viewer.guide(), station))
    Created(view(id, station)).respond()
  })
}
