import json
import keys { KeyChecks }
import random
import tasks
import server/scenarios { checkpoint, wait }
import server/test_db
import ./scenes {
  Form, ago, alarm, busy_statuses, collision, county_with_one_rule, hold_in, is_bad_field,
  is_conflict, north, plan, report_body, rule_body, set_up_county, unit_body, with_server,
}

with scenarios
with Keys, KeyChecks = scenes.database_keys()

test "a tall building's fire gets two engines, a ladder and a chief, in the least time" {
  with_server(() => {
    county = set_up_county()
    _ = county.add_unit("L9", ["ladder"], 39.3)
    _ = county.add_unit("E3", ["engine"], 39.03)
    _ = county.add_unit("Q1", ["engine", "ladder"], 39.01)
    _ = county.add_unit("E2", ["engine"], 39.02)
    _ = county.add_unit("B1", ["battalion_chief"], 39.1)
    _ = county.add_unit("R1", ["rescue"], 39.0)
    county.report(county.add_unit("E0", ["engine"], 39.0), "on_scene", age: none)
    _ = county.officer.post("/units", unit_body("Silent", county.station_id, ["engine"]))

    fire = county.enter(Form { floors: 3 })
    expect fire.status() == 201
    expect plan(fire)
      == ["+Q1:ladder:131", "+E2:engine:222", "+E3:engine:314", "+B1:battalion_chief:955"]
    expect fire.int_at("total_travel_seconds") == 131 + 222 + 314 + 955
    expect fire.json_at("needs_mutual_aid") == "false"
  })
}

test "entrapment adds a rescue and no second engine, and what's missing is shown" {
  with_server(() => {
    county = set_up_county()
    for n in 1..=2 { _ = county.add_unit("E{n}", ["engine"], north(n)) }
    crash = county.enter(Form { ..collision, entrapment: true })
    expect plan(crash) == ["+E1:engine:131"] and crash.int_at("rules.size") == 2
    expect crash.json_at("needs_mutual_aid") == "true"
    expect crash.json_at("requirements")
      == `[{"kind":"engine","required":1,"unmet":0},{"kind":"rescue","required":1,"unmet":1}]`
  })
}

test "rules that require different counts of a kind give the largest, wherever it comes" {
  counts = each([3, 1, 2], [1, 3, 2], [2, 1, 3])
  with_server(() => {
    county = set_up_county()
    for n in 1..=6 { _ = county.add_unit("E{n}", ["engine"], north(n)) }
    for count in counts {
      body = rule_body("Brush {count}", `call_type = "brush_fire"`, [("engine", count)])
      expect county.officer.post("/rules", body).status() == 201
    }

    unmatched = rule_body("Spill", "hazmat", [("engine", 5)])
    expect county.officer.post("/rules", unmatched).status() == 201

    fire = county.enter(Form { call_type: "brush_fire" })
    expect fire.json_at("requirements") == `[{"kind":"engine","required":3,"unmet":0}]`
    expect plan(fire) == ["+E1:engine:131", "+E2:engine:222", "+E3:engine:314"]
  })
}

// The clock starts just after 09:00 on this day.
test "a unit with a quiet terminal still goes, and each shows when it last reported" {
  with_server(() => {
    county = set_up_county()
    for (call_sign, latitude, times) in [
      ("Far", 39.02, ["2027-03-01T07:00:00Z", "2027-03-01T08:59:00Z"]),
      ("Quiet", 39.01, ["2027-02-01T06:00:00Z", "2027-02-14T06:30:15Z"]),
    ] {
      engine = county.add_engine(call_sign)
      for as_of in times {
        expect county.send(engine, report_body("available", latitude, as_of)).status() == 200
      }
    }

    fire = county.enter(Form { floors: 3 })
    expect plan(fire) == ["+Quiet:engine:131", "+Far:engine:222"]
    expect fire.text_at("assignments.0.reported_at") == "2027-02-14T06:30:15.000Z"
    expect fire.text_at("assignments.1.reported_at") == "2027-03-01T08:59:00.000Z"
  })
}

// Postgres moves a row that's updated, so the table's own order ends up the wrong way round.
test "of equally near units the first added goes, whichever has been updated since" {
  with_server(() => {
    county = set_up_county()
    ids = List.filled_by(3, n => county.add_unit("E{3 - n}", ["engine"], 39.01))
    county.report(ids[1], "available", 38.99)
    renamed = unit_body("E9", county.station_id, ["engine"])
    expect county.officer.put("/units/{ids[0]}", renamed).status() == 200
    expect test_db.rows("select call_sign from unit order by ctid") == [["E1"], ["E2"], ["E9"]]

    for expected in ["+E9:engine:131", "+E2:engine:131", "+E1:engine:131"] {
      expect plan(county.enter(collision)) == [expected]
    }
  })
}

test "an incident that matches no rule is still recorded" {
  with_server(() => {
    county = set_up_county()
    _ = county.add_unit("E1", ["engine"], 39.01)
    odd = county.enter(Form { call_type: "cat_in_tree" })
    expect odd.status() == 201 and odd.int_at("rules.size") == 0 and plan(odd).is_empty()
    expect county.dispatcher.post("/incidents", collision.body_with("entrapmnet", true)).status()
      == 400
    expect county.show(2).status() == 404
  })
}

test "a unit is held until its crew reports something other than available" {
  with_server(() => {
    county = set_up_county()
    engine = county.add_unit("E1", ["engine"], 39.01)
    expect plan(county.enter(collision)) == ["+E1:engine:131"]
    county.report(engine, "available")
    expect county.terminal.get("/terminal/units").int_at("items.0.held_for") == 1
    expect plan(county.enter(collision)).is_empty()
    county.report(engine, "responding", age: none)
    expect plan(county.enter(collision)).is_empty()
    county.report(engine, "available")
    expect plan(county.enter(collision)) == ["+E1:engine:131"]
  })
}

test "reports from before an incident don't free its unit for another" {
  with_server(() => {
    county = county_with_one_rule()
    engine = county.add_e1()
    first = county.fire()
    expect plan(first) == ["+E1:engine:131"]

    broken = county.send(engine, report_body("out_of_service", 39.01, ago(4m)))
    mended = county.send(engine, report_body("available", 39.01, ago(3m)))
    second = county.fire()
    expect plan(second).is_empty() and second.int_at("requirements.0.unmet") == 1
    expect second.json_at("needs_mutual_aid") == "true"
    expect broken.text_at("status") == "out_of_service"
    expect hold_in(broken) == first.int_at("id") and hold_in(mended) == first.int_at("id")

    left = report_body("responding", 39.01, first.text_at("received_at"))
    expect hold_in(county.send(engine, left)) is none
  })
}

test "a held unit that's busy can be released, and isn't recommended until it's available" {
  with_server(() => {
    county = county_with_one_rule()
    engine = county.add_e1()
    first = county.fire().int_at("id")
    expect hold_in(county.send(engine, report_body("on_scene", 39.01, ago(1m)))) == first
    expect county.dispatcher.delete("/incidents/{first}/holds/{engine}").status() == 204
    expect plan(county.fire()).is_empty()

    county.report(engine, "available")
    expect plan(county.fire()) == ["+E1:engine:131"]
    expect hold_in(county.send(engine, report_body("responding", 39.01))) is none
  })
}

test "a hold lasts until it's released, or its crew is busy as of the incident or later" (
  seed: u64,
) {
  set_time_limit(5m)
  with_server(() => {
    county = county_with_one_rule()
    engine = county.add_e1()
    var rng = random.new(seed), status = "available"
    var last_fire = Clock.now(), held_for: Int? = none, held_since = last_fire
    for _ in 0..80 {
      match rng.below(8) {
        0 | 1 => {
          fire = county.fire()
          last_fire = json.decode<Moment>(fire.json_at("received_at"))
          is_free = status == "available" and held_for is none
          expect plan(fire).size == if is_free { 1 } else { 0 }
          if is_free { (held_for, held_since) = (fire.int_at("id"), last_fire) }
        }
        2 => if held_for.take() is some(id) {
          expect county.dispatcher.delete("/incidents/{id}/holds/{engine}").status() == 204
        }
        else => {
          said = if rng.below(2) == 0 { "available" } else { busy_statuses[rng.below(3)] }
          as_of: Moment? = match rng.below(8) {
            0 => none
            1 => Clock.now() + 24h
            2 | 3 => Clock.now()
            else => last_fire + 1us * (rng.below(4) - 2)
          }

          written: Text? = as_of.map(time => "{time}")
          reply = county.send(engine, report_body(said, 39.01, written))
          if reply.status() == 200 {
            status = said
            if said != "available" and (as_of else Clock.now()) >= held_since { held_for = none }
          } else if said == "available" and as_of is none {
            expect reply.text_at("field") == "as_of"
          } else {
            expect reply.text_at("code") == "stale_report"
          }
        }
      }

      listed = json.parse(county.dispatcher.get("/units").body).at("items").item(0)
      expect listed.at("status").text() == status and listed.at("held_for").opt_int() == held_for
    }
  })
}

test "a dispatcher releases a unit, but only from the incident that holds it" {
  with_server(() => {
    county = set_up_county()
    engine = county.add_unit("E1", ["engine"], 39.01)
    path = "/incidents/{county.enter(collision).int_at("id")}/holds/{engine}"
    expect county.terminal.delete(path).status() == 401
    expect county.dispatcher.delete(path).status() == 204
    expect plan(county.enter(collision)) == ["+E1:engine:131"]
    expect county.dispatcher.delete(path).status() == 404
    expect plan(county.enter(collision)).is_empty()
  })
}

test "a unit is committed while it's held, and then until it stops responding or being on scene" {
  last = each("available", "out_of_service")
  with_server(() => {
    county = county_with_one_rule()
    engine = county.add_e1()
    fire = county.fire().int_at("id")
    for status in ["out_of_service", "available"] {
      early = if status == "available" { ago(3m) } else { ago(4m) }
      expect county.send(engine, report_body(status, 39.01, early)).int_at("committed_to") == fire
      expect county.ties_of(engine) == (fire, fire)
    }

    for status in ["responding", "on_scene", "responding"] {
      county.report(engine, status, age: none)
      expect county.ties_of(engine) == (none, fire)
    }

    for status in [last, "responding"] {
      county.report(engine, status, age: if status == "available" { 0s } else { none })
      expect county.ties_of(engine) == (none, none)
    }
  })
}

test "a unit that's on its way can be released, but only from its own incident" {
  with_server(() => {
    county = county_with_one_rule()
    engine = county.add_e1()
    for _ in 1..=2 { _ = county.fire() }
    county.report(engine, "responding", age: none)
    expect county.dispatcher.delete("/incidents/2/holds/{engine}").status() == 404
    expect county.dispatcher.delete("/incidents/1/holds/{engine}").status() == 204
    expect county.ties_of(engine) == (none, none)
    expect county.dispatcher.get("/units").text_at("items.0.status") == "responding"
    expect county.dispatcher.delete("/incidents/1/holds/{engine}").status() == 404
  })
}

test "a past incident stays as it was when its rules and units change" {
  with_server(() => {
    county = set_up_county()
    engine = county.add_unit("E1", ["engine"], 39.01)
    crash = county.enter(Form {
      ..collision,
      entrapment: true,
      patients: 2,
      floors: 4,
      occupancy: "garage",
    })

    expect crash.int_at("patients") == 2 and crash.int_at("floors") == 4
    expect crash.text_at("occupancy") == "garage" and crash.json_at("hazmat") == "false"
    first = county.dispatcher.get("/incidents/1/versions/1")

    county.report(engine, "responding", 39.07, age: none)
    expect county.officer.put("/rules/2", rule_body("Other", "true", [("boat", 9)])).status() == 200
    expect county.officer.delete("/rules/3").status() == 204
    expect county.officer.delete("/units/{engine}").status() == 204
    expect county.dispatcher.get("/incidents/1/versions/1").body == first.body
    expect scenes.version_in(county.show(1).body) == first.body
    expect scenes.version_in(crash.body) == first.body
  })
}

test "a new incident is at version 1, which was made as it was received" {
  with_server(() => {
    county = county_with_one_rule()
    _ = county.add_e1()
    fire = county.fire()
    expect fire.int_at("version") == 1 and fire.text_at("made_at") == fire.text_at("received_at")
    expect fire.json_at("assignments.0.added") == "true" and fire.json_at("without") == "[]"

    first = county.dispatcher.get("/incidents/1/versions/1")
    for field in ["version", "made_at", "address", "without", "requirements", "assignments"] {
      expect first.json_at(field) == fire.json_at(field)
    }

    for path in ["1/versions/0", "1/versions/2", "1/versions/last", "2/versions/1"] {
      expect county.dispatcher.get("/incidents/{path}").status() == 404
    }
  })
}

test "incidents that are entered at once get different units" {
  with_server(() => {
    county = set_up_county()
    for n in 1..=2 { _ = county.add_unit("E{n}", ["engine"], north(n)) }
    replies = simulate(only: [], () => tasks.map_index(3, _ => county.enter(collision)))
    expect replies.flat_map(plan).sorted() == ["+E1:engine:131", "+E2:engine:222"]
    expect replies.count(reply => reply.int_at("requirements.0.unmet") == 1) == 1
  })
}

test "a unit that breaks down during an incident's entry is chosen before that, or not at all" {
  with_server(() => {
    county = set_up_county()
    engine = county.add_unit("E1", ["engine"], 39.01)
    (crash, _) = simulate(
      only: [],
      () => tasks.all(
        () => county.enter(collision),
        () => county.report(engine, "out_of_service", 39.1, age: none),
      ),
    )

    // The first report puts it 131 seconds away.
    expect crash.status() == 201
    expect plan(crash).is_empty() or crash.int_at("total_travel_seconds") == 131
    expect test_db.rows(
      "select 1 from unit where status = 'out_of_service' and held_for is null"
    ).size == 1
  })
}

test "a retry takes no more units, whatever failed the first time" {
  set_time_limit(5m)
  with_server(() => {
    county = set_up_county()
    for n in 1..=2 { _ = county.add_unit("E{n}", ["engine"], north(n)) }
    dispatcher = county.dispatcher.with_header("idempotency-key", "call 17")
    _ = simulate(() => dispatcher.post("/incidents", collision.body()))

    expect plan(dispatcher.post("/incidents", collision.body())) == ["+E1:engine:131"]
    expect dispatcher.post("/incidents", alarm.body()).status() == 409
    expect test_db.rows("select 1 from incident").size == 1
    expect test_db.rows("select 1 from unit where held_for is not null").size == 1
  })
}

test "a recommendation and its unmet requirements are logged once, without the address" {
  with_server(() => {
    county = set_up_county()
    _ = county.add_unit("E1", ["engine"], 39.01)
    since = checkpoint()
    dispatcher = county.dispatcher.with_header("idempotency-key", "call 17")
    for _ in 0..2 {
      _ = dispatcher.post("/incidents", Form { ..collision, entrapment: true }.body())
    }

    _ = county.enter(Form { call_type: "cat_in_tree" })

    lines = since.log_lines().filter(line => line.contains(`"incident":`))
    expect lines.map(line => Text(line.cut_text(`Z",`).1 else line)) == [
      `"level":"info","msg":"recommendation","call_type":"collision","incident":1,"version":1,"rules":2,"units":1}`,
      `"level":"info","msg":"unit recommended","unit":"E1","kind":"engine","incident":1,"version":1,"travel_seconds":131}`,
      `"level":"warn","msg":"requirement unmet","kind":"rescue","incident":1,"version":1,"required":1,"unmet":1}`,
      `"level":"info","msg":"recommendation","call_type":"cat_in_tree","incident":2,"version":1,"rules":0,"units":0}`,
      `"level":"warn","msg":"no rule matched","incident":2,"version":1}`,
    ]

    expect since.places_reached("9 Elm St") == [:peer("sql")]
  })
}

test "a blank idempotency key isn't shared by every incident" {
  with_server(() => {
    dispatcher = scenes.log_in("admin").with_header("idempotency-key", "")
    for id in 1..=2 {
      expect dispatcher.post("/incidents", alarm.body()).int_at("id") == id
    }
  })
}

// The clock starts just after 09:00 on this day, so the terminal's is about a minute fast.
test "a unit that has left isn't recommended because its fast terminal's older report came late" {
  delay = each(0s, 2m)
  with_server(() => {
    county = set_up_county()
    path = "/terminal/units/{county.add_unit("E1", ["engine"], 39.01)}"
    left = report_body("responding", 39.01, "2027-03-01T09:01:05Z")
    expect county.terminal.put(path, left).status() == 200

    wait(delay)
    late = county.terminal.put(path, report_body("available", 39.01, "2027-03-01T09:01:00Z"))
    expect plan(county.enter(collision)).is_empty()
    expect is_conflict(late, "stale_report")
  })
}

test "a unit that has left isn't recommended because its terminal retried an earlier report" {
  is_timed = each(false, true)
  with_server(() => {
    county = county_with_one_rule()
    engine = county.add_e1()
    as_of: Text? = if is_timed { ago(1m) } else { none }
    for status in ["available", "responding", "available"] {
      _ = county.send(engine, report_body(status, 39.01, as_of))
    }

    expect plan(county.fire()).is_empty()
  })
}

test "a unit becomes available only by a report with a time of its own" {
  with_server(() => {
    county = county_with_one_rule()
    engine = county.add_e1()
    untimed = county.send(engine, report_body("available", 39.01))
    expect is_bad_field(untimed, "as_of")

    time = Clock.now() - 1m
    for status in ["available", "available", "responding"] {
      expect county.send(engine, report_body(status, 39.01, "{time}")).status() == 200
    }

    retried = county.send(engine, report_body("available", 39.01, "{time}"))
    expect is_conflict(retried, "stale_report")
    expect plan(county.fire()).is_empty()

    expect county.send(engine, report_body("available", 39.01, "{time + 1s}")).status() == 200
    expect plan(county.fire()) == ["+E1:engine:131"]
  })
}

test "a unit with no GPS fix can be taken out of service, and keeps its last position" {
  with_server(() => {
    county = county_with_one_rule()
    (engine, unplaced) = (county.add_e1(), county.add_engine("E2"))
    broken = `{"status":"out_of_service"}`
    first = county.send(unplaced, broken)
    expect first.status() == 200 and not first.contains("itude")

    fire = county.fire()
    expect plan(fire) == ["+E1:engine:131"]
    shown = county.send(engine, broken)
    expect hold_in(shown) is none
    expect shown.json_at("latitude") == "39.01" and shown.json_at("longitude") == "-77"
    expect plan(county.fire()).is_empty()

    expect county.send(engine, `{"status":"responding","latitude":39.01}`).status() == 400
    nowhere = json.object().put("status", "available").put("as_of", ago(0s)).finish()
    expect county.send(engine, nowhere).status() == 400
  })
}

test "a unit that's over two hours away isn't recommended or held, and its place is unmet" {
  with_server(() => {
    county = county_with_one_rule(engines: 3)
    for (call_sign, latitude, longitude) in [
      ("E1", 39.7816, -77.0),
      ("E2", 39.7817, -77.0),
      ("E3", 0.0, 0.0),
    ] {
      report = json.object()
        .put("status", "available")
        .put("latitude", latitude)
        .put("longitude", longitude)
        .put("as_of", ago(5m))
      expect county.send(county.add_engine(call_sign), report.finish()).status() == 200
    }

    fire = county.fire()
    expect plan(fire) == ["+E1:engine:7200"]
    expect fire.int_at("requirements.0.unmet") == 2 and fire.json_at("needs_mutual_aid") == "true"
    expect test_db.rows("select call_sign from unit where held_for is not null") == [["E1"]]
  })
}
