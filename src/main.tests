// These tests run the real server on a simulated network, disk and clock, which starts just after
// 09:00 UTC on 2027-03-01.
import tasks
import server/access_test { Customer }
import server/request_search
import server/scenarios { TestClient, anonymous, as_user, day, wait }
import server/two_worlds

fn with_server(scenario: fn()) { scenarios.run(main, scenario) }

fn sign_up(name: Str) -> TestClient {
  as_user(name).with_login(anonymous().post("/join", "name={name}&password={name}+password", :form))
}

fn log_in(name: Str) -> TestClient {
  as_user(name)
    .with_login(anonymous().post("/login", "name={name}&password={name}+password", :form))
}

// Returns the new station's path.
fn add_station(guide: TestClient) -> Text {
  "/stations/{guide.post("/stations", `{"name":"Ridge"}`).text_at("id")}"
}

fn set_up_customer(name: Str) -> Customer {
  (guide, spare) = (sign_up(name), log_in(name))
  _ = add_station(guide)
  Customer { people: [guide], leavers: [(spare, spare.new_request("POST", "/logout", ""))] }
}

test "each route keeps guides apart" with scenarios {
  set_time_limit(5m)
  access_test.run(with_server, set_up_customer)
}

test "no sequence of requests breaks a rule" (seed: request_search.Seed) with scenarios {
  request_search.run(with_server, seed, set_up_customer)
}

test "an old session needs the password to delete the account" with scenarios {
  with_server(() => {
    ann = sign_up("ann")
    wait(day)
    expect ann.delete("/me").status() == 403
    expect ann.call("DELETE", "/me", `{"password":"ann password"}`).status() == 204
  })
}

test "a guide adds a station, whose season starts in September by default" with scenarios {
  with_server(() => {
    ann = sign_up("ann")
    expect ann.post("/stations", `{"name":"Ridge"}`).int_at("season_start_month") == 9
    expect ann.post("/stations", `{"name":"Ridge","season_start_month":13}`).status() == 400
    expect anonymous().post("/stations", `{"name":"Ridge"}`).status() == 401
  })
}

test "when two requests delete the same station, only one succeeds" with scenarios {
  with_server(() => {
    ann = sign_up("ann")
    station = add_station(ann)
    expect ann.get("/stations").text_at("stations.0.name") == "Ridge"
    statuses = simulate(only: [], () => tasks.map_index(2, _ => ann.delete(station).status()))
    expect statuses.sorted() == [204, 404]
    expect ann.get("/stations").int_at("stations.size") == 0
  })
}

test "nobody else can tell that Ann has a station" with scenarios {
  two_worlds.run(with_server, worlds => {
    (ann, bo) = (set_up_customer("ann").people[0], set_up_customer("bo").people[0])
    _ = worlds.secretly(
      owner: ann,
      outsiders: [bo, anonymous()],
      () => ann.post("/stations", `{"name":"Secret bowl"}`),
    )
  })
}
