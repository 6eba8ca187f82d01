// These tests run the real server on a simulated network, disk and clock, which starts just after
// 09:00 UTC on 2027-03-01.
import json
import random
import tasks
import time
import server/access_test { Customer }
import server/request_search
import server/scenarios {
  Reply, TestClient, anonymous, as_user, checkpoint, count_writes_containing, day, kill, start,
  wait,
}
import server/two_worlds
import ./snow/reading { Board, Measurement, Reading }
import ./snow/report { report_at }

fn with_server(scenario: fn()) { scenarios.run(main, scenario) }

fn sign_up(name: Str) -> TestClient {
  as_user(name).with_login(anonymous().post("/join", "name={name}&password={name}+password", :form))
}

fn log_in(name: Str) -> TestClient {
  as_user(name)
    .with_login(anonymous().post("/login", "name={name}&password={name}+password", :form))
}

// Returns the new station's path.
fn add_station(guide: TestClient) -> Text {
  "/stations/{guide.post("/stations", `{"name":"Ridge"}`).text_at("id")}"
}

// Returns a client who has a new key, and the key's path. `station` is a station's path.
fn add_key(guide: TestClient, role: Str, station: Str? = none) -> (TestClient, Text) {
  var body = json.object().put("label", "{guide.name}'s {role}").put("role", role)
  body = body.put("password", "{guide.name} password")
  if station is some(path) { body = body.put("station", path.trim_prefix("/stations/")) }
  made = guide.post("/keys", body.finish())
  holder =
    as_user("{guide.name}-{role}").with_header("authorization", "Bearer {made.text_at("key")}")
  (holder, "/keys/{made.text_at("id")}")
}

// Posts a depth for each hour of 2027-02-28, starting at `first_hour`.
fn post_depths(client: TestClient, station: Str, first_hour: Int, depths: [Int]) -> Reply {
  readings = List.filled_by(depths.size, i => {
    at = "2027-02-28T{(first_hour + i).zero_pad(2)}:00:00Z"
    json.object().put("at", at).put("depth_mm", depths[i]).finish()
  })

  client.post("{station}/readings", `{"readings":[` + readings.join(",") + "]}")
}

// `depth_mm` is JSON.
fn measure(client: TestClient, station: Str, depth_mm: Str) -> Reply {
  client.post("{station}/measurements", `{"at":"2027-02-28T21:00:00Z","depth_mm":` + depth_mm + "}")
}

// `snow_mm` is JSON.
fn post_board(
  client: TestClient,
  station: Str,
  snow_mm: Str,
  cleared_at: Str = "2027-02-28T00:00:00Z",
  at: Str = "2027-02-28T21:00:00Z",
) -> Reply {
  span = json.object().put("cleared_at", cleared_at).put("at", at).finish()
  client.post("{station}/boards", span.trim_suffix("}") + `,"snow_mm":` + snow_mm + "}")
}

fn stored_readings(client: TestClient, station: Str) -> Reply {
  client.get("{station}/readings?date=2027-02-28")
}

const windy_hour = """
  \{"readings": [
    \{"at": "2027-03-01T07:00:00Z", "temperature_c": -4.5, "wind": \{"speed_kmh": 9, "from_degrees": 0}},
    \{"at": "2027-03-01T08:00:30Z", "wind": \{"speed_kmh": 35.5, "from_degrees": 270}}
  ]}
  """

fn set_up_customer(name: Str) -> Customer {
  (guide, spare) = (sign_up(name), log_in(name))
  station = add_station(guide)
  _ = post_depths(guide, station, 0, [500, 500, 500, 525, 550])
  _ = guide.post("{station}/readings", windy_hour)
  _ = measure(guide, station, "560")
  _ = post_board(guide, station, "80")
  _ = stored_readings(guide, station)
  _ = guide.get("{station}/report?at=2027-02-28T12:00:00Z")
  (client, colleague) = (add_key(guide, "client").0, add_key(guide, "guide").0)
  (former, former_key) = add_key(guide, "guide")
  Customer {
    people: [guide, colleague, client, add_key(guide, "station", station).0],
    refused: [(client, "POST DELETE /stations/*"), (client, "GET POST DELETE /keys/*")],
    leavers: [
      (spare, spare.new_request("POST", "/logout", "")),
      (former, guide.new_request("DELETE", former_key, "")),
    ],
  }
}

test "each route keeps guides apart" with scenarios {
  set_time_limit(5m)
  access_test.run(with_server, set_up_customer)
}

test "no sequence of requests breaks a rule" (seed: request_search.Seed) with scenarios {
  set_time_limit(5m)
  request_search.run(with_server, seed, set_up_customer)
}

test "an old session needs the password to delete the account" with scenarios {
  with_server(() => {
    ann = sign_up("ann")
    wait(day)
    expect ann.delete("/me").status() == 403
    expect ann.call("DELETE", "/me", `{"password":"ann password"}`).status() == 204
  })
}

test "a guide adds a station, whose season starts in September by default" with scenarios {
  with_server(() => {
    ann = sign_up("ann")
    expect ann.post("/stations", `{"name":"Ridge"}`).int_at("season_start_month") == 9
    expect ann.post("/stations", `{"name":"Ridge","season_start_month":13}`).status() == 400
    expect anonymous().post("/stations", `{"name":"Ridge"}`).status() == 401
  })
}

test "when two requests delete the same station, only one succeeds" with scenarios {
  with_server(() => {
    ann = sign_up("ann")
    station = add_station(ann)
    expect ann.get("/stations").text_at("stations.0.name") == "Ridge"
    statuses = simulate(only: [], () => tasks.map_index(2, _ => ann.delete(station).status()))
    expect statuses.sorted() == [204, 404]
    expect ann.get("/stations").int_at("stations.size") == 0
  })
}

test "nobody else can tell that Ann has a station" with scenarios {
  set_time_limit(120s)
  two_worlds.run(with_server, worlds => {
    (ann, bo) = (set_up_customer("ann").people[0], set_up_customer("bo").people[0])
    _ = worlds.secretly(
      owner: ann,
      outsiders: [bo, anonymous()],
      () => ann.post("/stations", `{"name":"Secret bowl"}`),
    )
  })
}

// The access test can't check a report, which has no names in it, but this compares every byte.
test "nobody else can tell what Ann's station or her guides measured" with scenarios {
  set_time_limit(5m)
  secret = each("readings", "measurement", "board")
  two_worlds.run(with_server, worlds => {
    (ann, bo) = (sign_up("ann"), sign_up("bo"))
    (station, own) = (add_station(ann), add_station(bo))
    _ = post_board(bo, own, "50")  // This shows the test a pair of times that's accepted.
    _ = worlds.secretly(
      owner: ann,
      outsiders: [bo, add_key(bo, "client").0, add_key(bo, "guide").0, anonymous()],
      () => match secret {
        "measurement" => measure(ann, station, "560")
        "board" => post_board(ann, station, "80")
        else => post_depths(ann, station, 0, stormy_day())
      },
    )

    worlds.also_get(["{station}/{late_evening}", "{station}/readings?date=2027-02-28"])
  })
}

test "readings may come late or twice, and a batch with a conflict saves nothing" with scenarios {
  with_server(() => {
    ann = sign_up("ann")
    station = add_station(ann)
    expect post_depths(ann, station, 2, [520, 530]).body == `{"added":2,"repeated":0}`
    expect post_depths(ann, station, 1, [510, 520]).body == `{"added":1,"repeated":1}`

    refused = post_depths(ann, station, 0, [500, 999])
    expect refused.status() == 409 and refused.text_at("field") == "readings[1].at"
    stored = stored_readings(ann, station)
    expect stored.int_at("readings.size") == 3 and stored.int_at("readings.0.depth_mm") == 510
  })
}

test "a reading that's out of range or from the future is refused" with scenarios {
  with_server(() => {
    ann = sign_up("ann")
    station = add_station(ann)
    for reading in [
      `{"at":"2027-03-01T09:10:00Z","depth_mm":1}`,
      `{"at":"1999-12-31T23:59:00Z","depth_mm":1}`,
      `{"at":"2027-03-01T08:00:00Z","depth_mm":-6999}`,
      `{"at":"2027-03-01T08:00:00Z","depth_mm":1.5}`,
      `{"at":"2027-03-01T08:00:00Z","temperature_c":99}`,
      `{"at":"2027-03-01T08:00:00Z","wind":{"speed_kmh":9,"from_degrees":361}}`,
      `{"at":"2027-03-01T08:00:00Z","wind":{"speed_kmh":9}}`,
    ] {
      expect ann.post("{station}/readings", `{"readings":[` + reading + "]}").status() == 400
    }
  })
}

test "when two different readings race for one minute, only one is kept" with scenarios {
  with_server(() => {
    ann = sign_up("ann")
    station = add_station(ann)
    statuses = simulate(only: [], () => {
      tasks.map_index(2, i => post_depths(ann, station, 0, [500 + i]).status())
    })

    expect statuses.sorted() == [200, 409]
    expect statuses[stored_readings(ann, station).int_at("readings.0.depth_mm") - 500] == 200
  })
}

// `simulate` tries a crash, a power loss, a full disk and a failed sync at each write in turn.
test "whatever fails, an acknowledged reading is kept and a retry doesn't double it"
    with scenarios {
  with_server(() => {
    ann = sign_up("ann")
    station = add_station(ann)
    replies = simulate(() => tasks.map_index(3, hour => post_depths(ann, station, hour, [500])))
    for hour, reply in replies {
      retry = post_depths(ann, station, hour, [500])
      expect retry.status() == 200
      if reply.end is :status(200) { expect retry.int_at("repeated") == 1 }
    }

    expect stored_readings(ann, station).int_at("readings.size") == 3
  })
}

// Thirteen calm hours, and then a storm of 100 mm with a spike in it, which settles by 20.
fn stormy_day() -> List<Int> {
  List.filled(14, 500) + [525, 550, 2_400, 600, 600, 600, 590, 580]
}

const late_evening = "report?at=2027-02-28T21:00:00Z"

test "a report has the new snow without the spike, and is the same after a crash" with scenarios {
  with_server(() => {
    ann = sign_up("ann")
    station = add_station(ann)
    _ = post_depths(ann, station, 0, stormy_day())
    report = ann.get("{station}/{late_evening}")
    expect report.json_at("since_clear_spell.snowfall") == `{"mm":100,"board_mm":0,"complete":true}`
    expect report.int_at("depth_mm") == 580 and report.int_at("spikes_removed") == 1
    expect report.json_at("layers")
      == `[{"storm":1,"thickness_mm":80},{"storm":null,"thickness_mm":500}]`
    expect report.int_at("surfaces.0.depth_mm") == 80
    expect ann.get("{station}/report?at=2027-02-28T15:00:00Z").int_at("storms.0.snowfall.mm") == 50

    // The station has been silent since then.
    expect ann.get("{station}/report").json_at("storms.0.snowfall")
      == `{"mm":100,"board_mm":0,"complete":false}`

    kill()
    start([])
    expect ann.get("{station}/{late_evening}").body == report.body
  })
}

test "readings that arrive late fill an outage" with scenarios {
  with_server(() => {
    ann = sign_up("ann")
    (in_order, late) = (add_station(ann), add_station(ann))
    _ = post_depths(ann, in_order, 0, stormy_day())
    _ = post_depths(ann, late, 18, stormy_day()[18..])
    _ = post_depths(ann, late, 0, stormy_day()[..14])
    expect ann.get("{late}/{late_evening}").json_at("storms.0.snowfall")
      == `{"mm":100,"board_mm":0,"complete":false}`

    _ = post_depths(ann, late, 14, stormy_day()[14..18])
    expect ann.get("{late}/{late_evening}").body == ann.get("{in_order}/{late_evening}").body
  })
}

test "the reader chooses what counts as strong wind" with scenarios {
  with_server(() => {
    ann = sign_up("ann")
    station = add_station(ann)
    _ = ann.post("{station}/readings", windy_hour)
    west = "last_24h.strong_wind.hours.w"
    expect ann.get("{station}/report").json_at(west) == "1.00"
    expect ann.get("{station}/report?strong_kmh=40").json_at(west) == "0.00"
  })
}

test "a new season starts afresh, and the future can't be asked about" with scenarios {
  with_server(() => {
    ann = sign_up("ann")
    id = ann.post("/stations", `{"name":"Andes","season_start_month":3}`).text_at("id")
    _ = post_depths(ann, "/stations/{id}", 0, stormy_day())
    expect ann.get("/stations/{id}/{late_evening}").int_at("storms.size") == 1
    expect ann.get("/stations/{id}/report").int_at("storms.size") == 0
    expect ann.get("/stations/{id}/report?at=2027-03-02T00:00:00Z").status() == 400
  })
}

test "a hand measurement corrects the depth, and can be replaced or withdrawn" with scenarios {
  with_server(() => {
    ann = sign_up("ann")
    station = add_station(ann)
    _ = post_depths(ann, station, 0, stormy_day())
    for (sent, depth_mm) in [("6200", 6_200), ("620", 620), ("null", 580)] {
      expect measure(ann, station, sent).status() == 201
      report = ann.get("{station}/{late_evening}")
      expect report.int_at("depth_mm") == depth_mm and report.int_at("storms.0.snowfall.mm") == 100
      expect report.int_at("hand_correction_mm") == depth_mm - 580
    }

    expect ann.post("{station}/measurements", `{"at":"2027-02-28T21:00:00Z"}`).status() == 400
    page = ann.get("{station}/measurements?limit=2")
    expect page.int_at("measurements.1.depth_mm") == 620
    rest = ann.get("{station}/measurements?from={page.text_at("next")}")
    expect rest.int_at("measurements.size") == 1 and rest.int_at("measurements.0.depth_mm") == 6_200
  })
}

test "a storm doesn't shrink when a jump that a guide measured after is believed" with scenarios {
  with_server(() => {
    ann = sign_up("ann")
    station = add_station(ann)
    _ = post_depths(ann, station, 0, List.filled(11, 1_000))
    _ = post_depths(ann, station, 20, [1_200, 1_200, 1_200])
    _ = measure(ann, station, "1300")
    waiting = ann.get("{station}/{late_evening}")
    expect waiting.int_at("storms.size") == 0 and waiting.int_at("unconfirmed_change_mm") == 200
    decided = ann.get("{station}/report?at=2027-02-28T22:00:00Z")
    expect decided.int_at("storms.0.snowfall.mm") == 200
    expect waiting.int_at("depth_mm") == 1_300 and decided.int_at("depth_mm") == 1_300
  })
}

// The proofs start from three lists, so this checks how those are found. The data comes in any
// order, from either side of a midnight that starts one station's season and not the other's.
test "a report is of just its station's data, from the season's start to its time" (seed: u32)
    with scenarios {
  set_time_limit(120s)
  with_server(() => {
    var rng = random.new(Int(seed))
    ann = sign_up("ann")
    midnight = time.Date { year: 2027, month: 3, day: 1 }.start_of_day()
    for (month, season_start) in [(3, midnight), (2, midnight - 24h * 28)] {
      made = ann.post(
        "/stations",
        json.object().put("name", "a").put("season_start_month", month).finish(),
      )
      station = "/stations/{made.text_at("id")}"
      var depths = Map<Moment, Int>(), hands = Map<Moment, Int?>()
      for _ in 0..24 {
        at = midnight + 1h * (rng.below(9) - 4)
        mm = 500 + 20 * rng.below(4)
        sent = json.object().put("at", "{at + 1s * rng.below(60)}")
        if rng.below(3) > 0 {
          body = `{"readings":[` + sent.put("depth_mm", mm).finish() + "]}"
          is_first = depths.get_or_insert(at, mm) == mm
          expect ann.post("{station}/readings", body).status() == if is_first { 200 } else { 409 }
        } else {
          depth_mm = if rng.below(3) == 0 { none } else { some(mm) }
          body = sent.put("depth_mm", depth_mm).finish()
          expect ann.post("{station}/measurements", body).status() == 201
          hands[at] = depth_mm
        }
      }

      var snows = Map<(Moment, Moment), Int?>()
      for _ in 0..12 {
        at = midnight + 1h * (rng.below(6) - 1)
        cleared_at = at - 1h * (1 + rng.below(3))
        snow_mm = if rng.below(4) == 0 { none } else { some(30 * rng.below(4)) }
        reply = post_board(ann, station, json.encode(snow_mm), "{cleared_at}", "{at}")
        is_in_one_season = (cleared_at < season_start) == (at < season_start)
        expect reply.status() == if is_in_one_season { 201 } else { 400 }
        if is_in_one_season { snows[(cleared_at, at)] = snow_mm }
      }

      end = midnight + 1h * rng.below(5)
      moments = List
        .filled_by(9, hour => midnight + 1h * (hour - 4))
        .filter(at => season_start <= at <= end)
      readings = moments.filter_map(at => Reading {
        at,
        depth_mm: try depths.get(at),
        temperature_c: none,
        wind: none,
      })

      measurements = moments.filter_map(at => Measurement { at, depth_mm: try (try hands.get(at)) })
      boards = moments.flat_map(at => moments.reversed().filter_map(cleared_at => {
        snow_mm = try (try snows.get((cleared_at, at)))
        Board { cleared_at, at, snow_mm }
      }))

      expect ann.get("{station}/report?at={end}").body
        == json.encode(report_at(end, readings, measurements, boards, 30.0, season_start))
    }
  })
}

test "each key can do its own job, and no other" with scenarios {
  with_server(() => {
    ann = sign_up("ann")
    (station, other) = (add_station(ann), add_station(ann))
    for (holder, expected) in [
      (add_key(ann, "station", station).0, [200, 403, 403, 403, 403, 401, 401]),
      (add_key(ann, "guide").0, [403, 403, 201, 200, 200, 401, 401]),
      (add_key(ann, "client").0, [403, 403, 403, 200, 200, 401, 401]),
    ] {
      replies = [
        post_depths(holder, station, 0, [500]),
        post_depths(holder, other, 0, [500]),
        measure(holder, station, "500"),
        holder.get("{station}/report"),
        holder.get("/stations"),
        holder.delete(station),
        holder.post("/keys", `{"label":"mine","role":"guide"}`),
      ]

      expect replies.map(reply => Int(reply.status())) == expected[..]
    }

    expect ann.post("/keys", `{"label":"a","role":"station"}`).status() == 400
    expect ann.post("/keys", `{"label":"a","role":"station","station":"none"}`).status() == 404
    expect ann.get("/keys").int_at("keys.size") == 3
  })
}

test "a key ends when it's revoked, or its station or its guide is deleted" with scenarios {
  with_server(() => {
    ann = sign_up("ann")
    station = add_station(ann)
    (sensor, client) = (add_key(ann, "station", station).0, add_key(ann, "client").0)
    (former, former_key) = add_key(ann, "client")
    expect sign_up("bo").delete(former_key).status() == 404
    expect ann.delete(former_key).status() == 204 and former.get("/stations").status() == 401
    expect ann.delete(station).status() == 204
    expect post_depths(sensor, station, 0, [500]).status() == 401
    expect client.get("/stations").status() == 200
    expect ann.delete("/me").status() == 204
    expect client.get("/stations").status() == 401
  })
}

test "however a key ends, its very next request to any route is refused" with scenarios {
  (role, is_revoked, route) = (each("station", "guide", "client"), each(true, false), each(0..8))
  with_server(() => {
    ann = sign_up("ann")
    station = add_station(ann)
    (holder, key) = if role == "station" { add_key(ann, role, station) } else { add_key(ann, role) }
    expect ann.delete(if is_revoked { key } else { "/me" }).status() == 204
    reply = match route {
      0 => holder.get("/stations")
      1 => holder.get("{station}/report")
      2 => holder.get("{station}/measurements")
      3 => stored_readings(holder, station)
      4 => measure(holder, station, "500")
      5 => holder.get("{station}/boards")
      6 => post_board(holder, station, "80")
      else => post_depths(holder, station, 0, [500])
    }

    expect reply.status() == 401
  })
}

test "an old session needs the password to make a key" with scenarios {
  with_server(() => {
    ann = sign_up("ann")
    wait(day)
    expect ann.post("/keys", `{"label":"a","role":"client"}`).status() == 403
    expect ann.post("/keys", `{"label":"a","role":"client","password":"ann password"}`).status()
      == 201
  })
}

// The access test looks for a guide's name in replies, and a report has no names.
test "another guide and their client can't read a report" with scenarios {
  with_server(() => {
    (station, bo) = (add_station(sign_up("ann")), sign_up("bo"))
    for outsider in [bo, add_key(bo, "client").0] {
      expect outsider.get("{station}/report").status() == 404
    }

    expect anonymous().get("{station}/report").status() == 401
  })
}

fn with_join_code(scenario: fn()) {
  scenarios.run(main, settings: ["JOIN_CODE=north-ridge"], scenario)
}

// `code` is JSON.
fn join(name: Str, code: Str?, password: Str = "a long password") -> Reply {
  body = json.object().put("name", name).put("password", password).finish()
  field = if code is some(text) { `,"code":` + text } else { "" }
  anonymous().post("/join", body.trim_suffix("}") + field + "}")
}

fn can_log_in(name: Str) -> Bool {
  anonymous().post("/login", "name={name}&password=a+long+password", :form).status() == 200
}

test "a join code closes sign-up, and not logging in or existing keys" with scenarios {
  with_server(() => {
    expect join("ann", none).status() == 200
    client = add_key(sign_up("cy"), "client").0
    start(["JOIN_CODE=north-ridge"])
    expect can_log_in("ann") and client.get("/stations").status() == 200
    for name in ["bob", "ann"] {
      expect join(name, none).status() == 403 and join(name, `"North-ridge"`).status() == 403
    }

    expect not can_log_in("bob")
    expect join("bob", `"north-ridge"`).status() == 200 and can_log_in("bob")
    expect join("ann", `"north-ridge"`).status() == 409
    form = "name=di&password=a+long+password&code=north-ridge"
    expect anonymous().post("/join", form, :form).status() == 200
  })
}

test "anything but the exact join code gets the same refusal, whatever else is sent"
    with scenarios {
  with_join_code(() => {
    _ = join("ann", `"north-ridge"`)
    refusal = join("bob", none)
    for code in [
      `""`,
      `"north-ridg"`,
      `"north-ridge2"`,
      `" north-ridge"`,
      `"north-ridge\n"`,
      `"north-ridge\u0000"`,
      `["north-ridge"]`,
      "null",
      "true",
      "0",
    ] {
      for reply in [join("bob", code), join("ann", code), join("", code, password: "")] {
        expect reply.status() == 403 and reply.body == refusal.body
      }
    }

    expect not can_log_in("bob") and not can_log_in("newcomer")
  })
}

test "with no join code, or an empty one, anyone may join and a code is ignored" with scenarios {
  with_server(() => {
    if each(true, false) { start(["JOIN_CODE="]) }
    for index, code in [none, some(`"anything"`), some("7")] {
      expect join("guide{index}", code).status() == 200
    }
  })
}

test "the join code is in no reply, log or file" with scenarios {
  with_server(() => {
    since = checkpoint()
    start(["JOIN_CODE=north-ridge"])
    code = `"north-ridge"`
    for reply in [
      join("ann", code),
      join("ann", code),
      join("bob", code, password: ""),
      join("bob", `"north-ridge!"`),
      join("bob", "[{code}]"),
      join("bob", none),
    ] {
      expect not reply.contains("north-ridge")
    }

    wait(2m)  // The log is written a little later.
    expect since.was_logged("/join") and since.places_reached("north-ridge").is_empty()
    expect count_writes_containing("north-ridge") == 0
  })
}

// How long it takes to be refused 400 times, one after another.
fn time_to_refuse(status: Int, try_to_join: fn() -> Reply) -> Int {
  began = checkpoint().at
  for _ in 0..400 { expect try_to_join().status() == status }
  checkpoint().at - began
}

test "guessing the join code is limited as signing up with a taken name is" with scenarios {
  set_time_limit(120s)
  with_server(() => {
    _ = join("ann", none)
    taken_ms = time_to_refuse(409, () => join("ann", none))
    start(["JOIN_CODE=north-ridge"])
    guessed_ms = time_to_refuse(403, () => join("bob", `"south-ridge"`, password: ""))
    expect taken_ms > 20_000 and (guessed_ms - taken_ms).abs() < 1_000
  })
}

// Were it answered at once, a guesser could send many together and wait for none of the wrong ones.
test "among many guesses at the join code, the right one waits its turn too" with scenarios {
  set_time_limit(120s)
  with_join_code(() => {
    _ = time_to_refuse(403, () => join("bob", `"south-ridge"`))
    (guesses, waited_ms) = tasks.all(
      () => tasks.map_index(20, index => join("bob", "\"guess {index}\"").status()),
      () => {
        wait(10ms)
        began = checkpoint().at
        expect join("bob", `"north-ridge"`, password: "").status() == 400
        checkpoint().at - began
      },
    )

    expect guesses.all(status => status == 403) and waited_ms > 2_000
    expect not can_log_in("bob")
  })
}

test "guides enter boards, and clients only list them" with scenarios {
  with_server(() => {
    ann = sign_up("ann")
    station = add_station(ann)
    for (caller, posting, listing) in [
      (add_key(ann, "guide").0, 201, 200),
      (add_key(ann, "client").0, 403, 200),
      (add_key(ann, "station", station).0, 403, 403),
      (sign_up("bo"), 404, 404),
    ] {
      expect post_board(caller, station, "80").status() == posting
      listed = caller.get("{station}/boards")
      expect listed.status() == listing
      if listing == 200 { expect listed.int_at("boards.size") == 1 }
    }
  })
}

test "a board has 0 to 5,000 mm, from a minute to 14 days of one season" with scenarios {
  with_server(() => {
    ann = sign_up("ann")
    station = add_station(ann)
    no_snow = `{"cleared_at":"2027-02-28T00:00:00Z","at":"2027-02-28T21:00:00Z"}`
    expect ann.post("{station}/boards", no_snow).status() == 400
    for (snow_mm, status) in [("-1", 400), ("0", 201), ("5000", 201), ("5001", 400)] {
      expect post_board(ann, station, snow_mm).status() == status
    }

    for (cleared_at, at, status) in [
      ("2027-02-01T00:00:00Z", "2027-02-01T00:00:59Z", 400),
      ("2027-02-01T00:00:59Z", "2027-02-01T00:01:00Z", 201),
      ("2027-02-02T00:00:00Z", "2027-02-01T00:00:00Z", 400),
      ("2027-02-01T00:00:00Z", "2027-02-15T00:00:00Z", 201),
      ("2027-02-01T00:00:00Z", "2027-02-15T00:00:59Z", 201),
      ("2027-02-01T00:00:00Z", "2027-02-15T00:01:00Z", 400),
      ("2026-08-31T23:59:00Z", "2026-09-01T00:00:00Z", 400),
      ("2026-09-01T00:00:00Z", "2026-09-02T00:00:00Z", 201),
      ("1999-12-31T23:59:00Z", "2000-01-01T12:00:00Z", 400),
      ("2027-03-01T00:00:00Z", "2027-03-01T09:10:00Z", 400),
    ] {
      expect post_board(ann, station, "80", cleared_at, at).status() == status
    }
  })
}

test "every entry for a board stays on record, through a crash, until its station goes"
    with scenarios {
  with_server(() => {
    ann = sign_up("ann")
    station = add_station(ann)
    first = post_board(ann, station, "260", "2027-02-28T00:00:30Z", "2027-02-28T21:00:30Z")
    expect time.parse(first.text_at("cleared_at")) == time.parse("2027-02-28T00:00:00Z")
    expect time.parse(first.text_at("at")) == time.parse("2027-02-28T21:00:00Z")
    withdrawal = post_board(ann, station, "null")
    expect first.int_at("snow_mm") == 260 and withdrawal.json_at("snow_mm") == "null"
    earlier = post_board(ann, station, "40", at: "2027-02-28T06:00:00Z")

    kill()
    start([])
    page = ann.get("{station}/boards?limit=2")
    expect page.json_at("boards") == "[{withdrawal.body},{first.body}]"
    rest = ann.get("{station}/boards?from={page.text_at("next")}")
    expect rest.json_at("boards") == "[{earlier.body}]" and rest.json_at("next") == "null"
    expect ann.delete(station).status() == 204 and ann.get("{station}/boards").status() == 404
  })
}

test "measurements and boards are listed 50 to a page, or up to 200 if asked" with scenarios {
  list = each("measurements", "boards")
  with_server(() => {
    ann = sign_up("ann")
    station = add_station(ann)
    midnight = time.Date { year: 2027, month: 2, day: 26 }.start_of_day()
    for hour in 1..=51 {
      at = "{midnight + 1h * hour}"
      _ = ann.post(
        "{station}/measurements",
        json.object().put("at", at).put("depth_mm", 9).finish(),
      )
      _ = post_board(ann, station, "9", "{midnight}", at)
    }

    page = ann.get("{station}/{list}")
    expect page.int_at("{list}.size") == 50
    for index in 0..50 {
      expect time.parse(page.text_at("{list}.{index}.at")) == midnight + 1h * (51 - index)
    }

    rest = ann.get("{station}/{list}?from={page.text_at("next")}")
    expect rest.int_at("{list}.size") == 1 and rest.json_at("next") == "null"
    expect time.parse(rest.text_at("{list}.0.at")) == midnight + 1h
    expect ann.get("{station}/{list}?limit=200").int_at("{list}.size") == 51
    for limit in [0, 201] {
      expect ann.get("{station}/{list}?limit={limit}").status() == 400
    }
  })
}

test "a board adds to its storm, and can be replaced or withdrawn" with scenarios {
  with_server(() => {
    ann = sign_up("ann")
    station = add_station(ann)
    _ = post_depths(ann, station, 0, stormy_day())
    for (sent, board_mm) in [("160", 60), ("50", 0), ("101", 1), ("null", 0), ("160", 60)] {
      expect post_board(ann, station, sent).status() == 201
      report = ann.get("{station}/{late_evening}")
      expect report.int_at("storms.0.snowfall.mm") == 100 + board_mm
      expect report.int_at("storms.0.snowfall.board_mm") == board_mm
      expect report.int_at("surfaces.0.depth_mm") == 80 + board_mm
      expect report.int_at("depth_mm") == 580 and report.int_at("boards_waiting") == 0
    }

    // The station has been silent since then.
    for (sent, waiting) in [("10", 1), ("20", 1), ("null", 0)] {
      _ = post_board(ann, station, sent, at: "2027-02-28T21:01:00Z")
      expect ann.get("{station}/report").int_at("boards_waiting") == waiting
      expect ann.get("{station}/{late_evening}").int_at("boards_waiting") == 0
    }
  })
}

test "boards that several guides send at once give the same storm in any order" with scenarios {
  with_server(() => {
    ann = sign_up("ann")
    station = add_station(ann)
    _ = post_depths(ann, station, 0, List.filled_by(24, hour => 1_000 + 20 * min(hour, 10)))
    _ = ann.post(
      "{station}/readings",
      `{"readings":[{"at":"2027-03-01T00:00:00Z","depth_mm":1200}]}`,
    )
    midnight = time.Date { year: 2027, month: 2, day: 28 }.start_of_day()
    boards = [(0, 5, "130"), (5, 24, "120"), (0, 24, "240")]
    statuses = simulate(only: [], () => tasks.map_index(3, index => {
      (from, to, snow_mm) = boards[index]
      post_board(ann, station, snow_mm, "{midnight + 1h * from}", "{midnight + 1h * to}").status()
    }))

    expect statuses == [201, 201, 201]
    report = ann.get("{station}/report")
    expect report.int_at("storms.0.snowfall.mm") == 250
    expect report.int_at("storms.0.snowfall.board_mm") == 50
  })
}

test "the reader chooses a report's step, and what's stored stays exact" with scenarios {
  with_server(() => {
    ann = sign_up("ann")
    station = add_station(ann)
    _ = post_depths(ann, station, 0, List.filled_by(22, hour => 1_002 + 20 * min(hour, 10)))
    _ = ann.post("{station}/readings", windy_hour)
    _ = post_board(ann, station, "263")
    _ = measure(ann, station, "1177")
    exact = ann.get("{station}/{late_evening}")
    expect exact.int_at("round_mm") == 1 and exact.int_at("storms.0.snowfall.mm") == 263

    report = ann.get("{station}/{late_evening}&round_mm=10")
    expect report.int_at("round_mm") == 10 and report.text_at("at") == exact.text_at("at")
    expect report.int_at("storms.0.snowfall.mm") == 260
    expect report.int_at("storms.0.snowfall.board_mm") == 60
    expect report.int_at("depth_mm") == 1_180 and report.int_at("hand_correction_mm") == -30
    expect report.json_at("layers")
      == `[{"storm":1,"thickness_mm":260},{"storm":null,"thickness_mm":920}]`
    expect report.int_at("surfaces.0.depth_mm") == 260

    west = "last_24h.strong_wind.hours.w"
    expect ann.get("{station}/report?round_mm=100").json_at(west) == "1.00"
    expect ann.get("{station}/report?round_mm=100&strong_kmh=40").json_at(west) == "0.00"

    expect ann.get("{station}/{late_evening}&round_mm=1").body == exact.body
    expect stored_readings(ann, station).int_at("readings.0.depth_mm") == 1_002
    expect ann.get("{station}/measurements").int_at("measurements.0.depth_mm") == 1_177
    expect ann.get("{station}/boards").int_at("boards.0.snow_mm") == 263
  })
}

test "a step is a whole number from 1 to 100" with scenarios {
  with_server(() => {
    ann = sign_up("ann")
    station = add_station(ann)
    for step in ["0", "-10", "101", "2.5", "ten", "", "99999999999999999999", "10&round_mm=20"] {
      expect ann.get("{station}/report?round_mm={step}").status() == 400
    }

    for step in [1, 100] {
      expect ann.get("{station}/report?round_mm={step}").int_at("round_mm") == step
    }
  })
}

test "whoever may read a report may have it rounded" with scenarios {
  with_server(() => {
    ann = sign_up("ann")
    station = add_station(ann)
    _ = post_depths(ann, station, 0, stormy_day())
    path = "{station}/{late_evening}&round_mm=25"
    report = ann.get(path)
    expect report.int_at("depth_mm") == 575
    for role in ["client", "guide"] { expect add_key(ann, role).0.get(path).body == report.body }
    expect add_key(ann, "station", station).0.get(path).status() == 403
    expect sign_up("bo").get(path).status() == 404
  })
}
