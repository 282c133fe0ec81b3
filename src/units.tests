import keys { KeyChecks }
import random
import tasks
import server/scenarios { TestClient, wait }
import ./scenes {
  add_person, add_station, add_terminal, ago, busy_statuses, is_conflict, report_body, unit_body,
  with_server,
}

with scenarios
with Keys, KeyChecks = scenes.database_keys()

test "officers add, change and remove units" {
  with_server(() => {
    (olga, dana) = (add_person("olga", :officer), add_person("dana", :dispatcher))
    (north, south) = (add_station(olga, "North"), add_station(olga, "South"))
    (engine, quint) =
      (unit_body("E1", north, ["engine"]), unit_body("Q1", south, ["engine", "ladder"]))
    expect dana.post("/units", engine).status() == 403
    path = "/units/{olga.post("/units", engine).int_at("id")}"
    expect dana.put(path, quint).status() == 403 and dana.delete(path).status() == 403

    expect olga.put(path, quint).status() == 200
    listed = dana.get("/units")
    expect listed.text_at("items.0.call_sign") == "Q1"
      and listed.int_at("items.0.station_id") == south
    expect listed.json_at("items.0.capabilities") == `["engine","ladder"]`

    expect olga.delete(path).status() == 204
    expect olga.delete(path).status() == 404 and olga.put(path, quint).status() == 404
  })
}

test "a unit needs a station, a call sign of its own and well-spelled capabilities" {
  with_server(() => {
    olga = add_person("olga", :officer)
    north = add_station(olga, "North")
    expect olga.post("/units", unit_body("E1", north, ["engine"])).status() == 201
    expect olga.post("/units", unit_body("E1", north, ["ladder"])).status() == 409
    expect olga.post("/units", unit_body("E2", 99, ["engine"])).text_at("field") == "station_id"
    expect olga.post("/units", unit_body("E2", north, [])).status() == 400
    expect olga.post("/units", unit_body("E2", north, ["Engine"])).status() == 400
  })
}

test "of two units that race for the fleet's last place, one gets it" {
  fill: Sql = """
    insert into station (name) values ('North');
    insert into unit (call_sign, station_id, capabilities)
    select 'U' || n, 1, array['engine'] from generate_series(1, 1999) n
    """
  with_server(inserts: [fill], () => {
    admin = scenes.log_in("admin")
    statuses = simulate(only: [], () => {
      tasks.map_index(2, i => admin.post("/units", unit_body("E{i}", 1, ["engine"])).status())
    })

    expect statuses.sorted() == [201, 409]
  })
}

test "the fleet has a limit on its kinds" {
  with_server(() => {
    admin = scenes.log_in("admin")
    north = add_station(admin, "North")
    for n in 0..5 {
      kinds = List.filled_by(20, i => "kind_{n}_{i}")
      expect admin.post("/units", unit_body("U{n}", north, kinds)).status() == 201
    }

    expect admin.post("/units", unit_body("E1", north, ["engine"])).text_at("code") == "over_quota"
    expect admin.get("/units").int_at("items.size") == 5
  })
}

test "a terminal sees and reports its own station's units, and no others" {
  with_server(() => {
    admin = scenes.log_in("admin")
    (north, south) = (add_station(admin, "North"), add_station(admin, "South"))
    added = admin.post("/units", unit_body("E1", north, ["engine"]))
    expect added.text_at("status") == "out_of_service"
    (path, ready) =
      ("/terminal/units/{added.int_at("id")}", report_body("available", 39.5, ago(0s)))

    (ours, theirs) = (add_terminal(north), add_terminal(south))
    expect theirs.put(path, ready).status() == 404 and admin.put(path, ready).status() == 401
    expect theirs.get("/terminal/units").int_at("items.size") == 0
    expect ours.put(path, ready).status() == 200
    expect ours.get("/terminal/units").text_at("items.0.status") == "available"
    expect admin.get("/units").json_at("items.0.latitude") == "39.5"

    expect admin.put("/units/1", unit_body("E1", south, ["engine"])).status() == 200
    expect ours.put(path, ready).status() == 404 and theirs.put(path, ready).status() == 200
  })
}

// Adds a station with one unit, whose id is 1, and returns its terminal.
fn lone_unit(admin: TestClient) -> TestClient {
  north = add_station(admin, "North")
  expect admin.post("/units", unit_body("E1", north, ["engine"])).int_at("id") == 1
  add_terminal(north)
}

test "a key outlasts the officer who made it, and ends when it's revoked" {
  with_server(() => {
    (admin, olga) = (scenes.log_in("admin"), add_person("olga", :officer))
    _ = lone_unit(admin)
    made = olga.post("/stations/1/keys", scenes.key_body("olga"))
    terminal = scenes.with_key(made.text_at("key"))
    expect admin.delete("/accounts/{made.text_at("creator")}").status() == 204
    expect terminal.put("/terminal/units/1", report_body("available", 39.0, ago(0s))).status()
      == 200
    expect admin.delete("/stations/1/keys/{made.text_at("id")}").status() == 204
    expect terminal.put("/terminal/units/1", report_body("available", 39.0, ago(0s))).status()
      == 401
  })
}

test "a report needs a known status and a place on the Earth" {
  with_server(() => {
    terminal = lone_unit(scenes.log_in("admin"))
    for body in [
      report_body("asleep", 39.0),
      report_body("available", 90.01, ago(0s)),
      `{"status":"available","latitude":39,"longitude":-180.5,"as_of":"2027-03-01T09:00:00Z"}`,
      `{"status":"available","latitude":"NaN","longitude":0,"as_of":"2027-03-01T09:00:00Z"}`,
      `{"status":"available"}`,
      `{"status":"available","as_of":"2027-03-01T09:00:00Z"}`,
      report_body("available", 39.0, "0000-01-01T00:00:00+23:59"),
    ] {
      expect terminal.put("/terminal/units/1", body).status() == 400
    }
  })
}

test "a crew can say that it's busy whatever its terminal lacks, and no position is made up" {
  (status, has_reported) = (each(Status.all), each(false, true))
  with_server(() => {
    county = scenes.county_with_one_rule()
    for given in 0..8 {
      (has_latitude, has_longitude, has_time) = (given % 2 == 1, given / 2 % 2 == 1, given >= 4)
      engine = if has_reported { county.add_e1() } else { county.add_engine("E1") }
      var body = json.object().put("status", status)
      if has_latitude { body = body.put("latitude", 39.02) }
      if has_longitude { body = body.put("longitude", -77.02) }
      if has_time { body = body.put("as_of", Clock.now()) }

      is_taken =
        has_latitude == has_longitude and (status != :available or (has_latitude and has_time))
      expect county.send(engine, body.finish()).status() == if is_taken { 200 } else { 400 }

      unit = json.parse(county.dispatcher.get("/units").body).at("items").item(0)
      position = (unit.at("latitude").opt_float(), unit.at("longitude").opt_float())
      if is_taken and has_latitude {
        expect position == (39.02, -77.02)
      } else if has_reported {
        expect position == (39.01, -77.0)
      } else {
        expect position == (none, none)
      }

      is_available = if is_taken { status == :available } else { has_reported }
      expect county.fire().int_at("assignments.size") == if is_available { 1 } else { 0 }
      expect county.officer.delete("/units/{engine}").status() == 204
    }
  })
}

// The clock starts just after 09:00 on this day.
test "a delayed report doesn't undo a newer one, and one from the future blocks nothing" {
  with_server(() => {
    (terminal, path) = (lone_unit(scenes.log_in("admin")), "/terminal/units/1")
    expect terminal.put(path, report_body("responding", 39.0, "2027-03-01T08:59:00Z")).status()
      == 200
    late = terminal.put(path, report_body("available", 39.0, "2027-03-01T08:58:59Z"))
    expect is_conflict(late, "stale_report")
    expect terminal.get("/terminal/units").text_at("items.0.status") == "responding"
    expect terminal.put(path, report_body("on_scene", 39.0, "2027-03-01T08:59:00Z")).status() == 200

    expect terminal.put(path, report_body("available", 39.0, "2099-01-01T00:00:00Z")).status()
      == 200
    wait(1s)
    expect terminal.put(path, report_body("out_of_service", 39.0)).status() == 200
  })
}

// One of five reports, which were made a minute apart, arrives after a pause.
type ReportNumber = Int where 0 <= it <= 4
type Pause = Int where 0 <= it <= 200
data Arrival { report: ReportNumber, pause_seconds: Pause }
type Arrivals = List<Arrival> where it.size <= 12

test "a unit shows the newest report to have arrived, however fast or slow its terminal's clock is" (
  arrivals: Arrivals,
) {
  set_time_limit(5m)
  with_server(() => {
    admin = scenes.log_in("admin")
    north = add_station(admin, "North")
    terminal = add_terminal(north)
    for at, minutes_fast in [-1_440, 0, 2, 4, 10, 60, 1_000_000] {
      id = admin.post("/units", unit_body("E{at}", north, ["engine"])).int_at("id")
      first_made = Clock.now() - 4m + 1m * minutes_fast
      var newest = 0
      for Arrival { report, pause_seconds } in arrivals {
        wait(1s * pause_seconds)
        body = report_body(status_in(report), 39.0 + F64(report), "{first_made + 1m * report}")
        reply = terminal.put("/terminal/units/{id}", body)
        newest = max(newest, report)

        listed = terminal.get("/terminal/units")
        expect listed.text_at("items.{at}.status") == status_in(newest)
        expect listed.int_at("items.{at}.latitude") == 39 + newest
        expect reply.status() == if report == newest { 200 } else { 409 }
      }
    }
  })
}

fn status_in(report: Int) -> Str {
  ["available", "responding", "on_scene", "available", "out_of_service"][report]
}

// The terminal's clock ticks in minutes, so its reports often share a time.
test "no retry makes a busy unit available, whatever times its terminal gives" (seed: u64) {
  set_time_limit(5m)
  with_server(() => {
    county = scenes.county_with_one_rule()
    var rng = random.new(seed)
    for minutes_fast in [-60, 0, 2, 60] {
      engine = county.add_engine("E{minutes_fast}")
      var sent = List<Text>(), status = "out_of_service"
      for _ in 0..8 {
        wait(1s * rng.below(30))
        time = "{Clock.now().round_down(1m) + 1m * minutes_fast}"
        said = if rng.below(2) == 0 { "available" } else { busy_statuses[rng.below(3)] }
        sent.push(report_body(said, 39.0, if rng.below(3) == 0 { none } else { time }))
        if county.send(engine, sent[sent.size - 1]).status() == 200 { status = said }

        retry = county.send(engine, sent[rng.below(sent.size)])
        if retry.status() != 200 { continue }
        expect retry.text_at("status") != "available" or status == "available"
        status = retry.text_at("status")
      }
    }
  })
}

test "a fast clock that's put right is refused for at most five minutes" {
  (seconds_fast, status) = each((60, 409), (300, 409), (301, 200), (86_400, 200))
  with_server(() => {
    (terminal, path) = (lone_unit(scenes.log_in("admin")), "/terminal/units/1")
    put_right = Clock.now() + 1s
    fast = report_body("available", 39.0, "{put_right + 1s * seconds_fast}")
    expect terminal.put(path, fast).status() == 200
    wait(2s)
    expect terminal.put(path, report_body("responding", 39.0, "{put_right}")).status() == status

    wait(5m)
    expect terminal.put(path, report_body("on_scene", 39.0, "{put_right + 5m}")).status() == 200
  })
}

test "a report with no time is taken after a fast one, and doesn't let an older one in" {
  (older, newer) = each(
    ("2027-03-01T09:01:00Z", "2027-03-01T09:01:05Z"),
    ("9999-12-31T23:59:00-23:59", "9999-12-31T23:59:59-23:59"),
  )
  with_server(() => {
    (terminal, path) = (lone_unit(scenes.log_in("admin")), "/terminal/units/1")
    expect terminal.put(path, report_body("responding", 39.0, newer)).status() == 200
    expect terminal.put(path, report_body("on_scene", 39.0)).status() == 200
    expect terminal.put(path, report_body("available", 39.0, older)).status() == 409
  })
}
