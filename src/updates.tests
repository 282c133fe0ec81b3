// A dispatcher works an incident until it's over.
import json
import keys { KeyChecks }
import random
import tasks
import server/scenarios { Reply, checkpoint, kill, move_clock, set_peer, start, wait }
import server/test_db
import ./scenes {
  County, Form, ago, alarm, committed, hold_in, ids_in, is_conflict, north, plan, report_body,
  rule_body, spares, unit_body, with_server,
}

with scenarios
with Keys, KeyChecks = scenes.database_keys()

// The units' ids. Each is as many hundredths of a degree from the fires as its id, so they're 131,
// 222, 314, 405 and 497 seconds away.
const q1 = 1
const e2 = 2
const e3 = 3
const l4 = 4
const b5 = 5

// The incidents' ids.
const a = 1
const b = 2

fn with_five_units(scene: fn(County)) {
  with_server(() => {
    county = scenes.county_with([
      rule_body("Fire", `call_type = "structure_fire"`, [("engine", 2)]),
      rule_body("Tall fire", `call_type = "structure_fire" and floors >= 3`, [
        ("engine", 2),
        ("ladder", 1),
        ("battalion_chief", 1),
      ]),
    ])

    fleet: [(Str, List<Text>)] = [
      ("Q1", ["engine", "ladder"]),
      ("E2", ["engine"]),
      ("E3", ["engine"]),
      ("L4", ["ladder"]),
      ("B5", ["battalion_chief"]),
    ]
    for at, (call_sign, kinds) in fleet {
      _ = county.add_unit(call_sign, kinds, north(at + 1), age: 5m)
    }

    scene(county)
  })
}

test "a fire that turns out to be tall keeps its two units, and adds two" {
  with_five_units(county => {
    first = county.fire()
    expect plan(first) == ["+Q1:engine:131", "+E2:engine:222"]
    expect first.int_at("total_travel_seconds") == 353
    county.report(q1, "responding", 39.005)
    county.report(e2, "responding")
    expect county.ties_of(q1) == (none, a) and county.ties_of(e2) == (none, a)

    tall = county.update(a, Form { floors: 4 })
    expect tall.int_at("version") == 2 and tall.int_at("total_travel_seconds") == 1_164
    expect plan(tall)
      == ["Q1:ladder:131", "E2:engine:222", "+E3:engine:314", "+B5:battalion_chief:497"]
    expect tall.text_at("assignments.0.reported_at") == first.text_at("assignments.0.reported_at")
    expect tall.text_at("received_at") == first.text_at("received_at")
    expect [q1, e2].all(id => county.ties_of(id) == (none, a))
    expect [e3, b5].all(id => county.ties_of(id) == (a, a)) and county.ties_of(l4) == (none, none)
    expect is_conflict(county.try_update(a, Form { version: 1, floors: 4 }), "stale_version")

    was = county.dispatcher.get("/incidents/1/versions/1")
    expect was.body == scenes.version_in(first.body)
    expect county.dispatcher.get("/incidents/1/versions/2").body == scenes.version_in(tall.body)
    expect county.dispatcher.get("/incidents/1/versions/3").status() == 404
    expect ids_in(county.search("floors = 4")) == [a]
      and ids_in(county.search("floors = null")).is_empty()
  })
}

test "an update replaces an engine that broke down, and holds the new one from that moment" {
  with_five_units(county => {
    _ = county.fire()
    county.report(e2, "responding")
    county.report(e2, "out_of_service")
    expect county.show(a).int_at("version") == 1 and county.show(a).json_at("departed") == "[2]"

    wait(1m)
    topped_up = county.update(a)
    expect plan(topped_up) == ["Q1:engine:131", "+E3:engine:314"]
    expect topped_up.int_at("total_travel_seconds") == 445 and topped_up.json_at("departed") == "[]"

    early = report_body("responding", 39.03, ago(30s))
    expect hold_in(county.send(e3, early)) == a
    _ = county.send(e3, report_body("responding", 39.03, topped_up.text_at("made_at")))
    expect county.ties_of(e3) == (none, a)

    // Q1's hold still goes by the version that added it.
    expect hold_in(county.send(q1, early)) is none
  })
}

test "a fire that turns out to be small keeps its spare units until they're released" {
  with_five_units(county => {
    expect plan(county.enter(Form { floors: 4 }))
      == ["+Q1:ladder:131", "+E2:engine:222", "+E3:engine:314", "+B5:battalion_chief:497"]
    small = county.update(a, Form { floors: 1 })
    expect plan(small) == ["Q1:engine:131", "E2:engine:222"] and spares(small) == [e3, b5]
    expect [e3, b5].all(id => county.ties_of(id) == (a, a))
    expect plan(county.fire()).is_empty()

    county.report(e3, "responding")
    expect county.dispatcher.delete("/incidents/{a}/holds/{e3}").status() == 204
    expect county.ties_of(e3) == (none, none)
    county.report(e3, "available")
    other = county.update(b)
    expect plan(other) == ["+E3:engine:314"] and other.int_at("requirements.0.unmet") == 1
  })
}

test "a nearer engine is only added if the dispatcher does without a committed one" {
  with_five_units(county => {
    _ = county.fire()
    county.report(e3, "available", 39.005)
    expect plan(county.update(a)) == ["Q1:engine:131", "E2:engine:222"]

    swapped = county.update(a, Form { without: [e2] })
    expect plan(swapped) == ["+E3:engine:85", "Q1:engine:131"]
    expect swapped.int_at("total_travel_seconds") == 216
    expect spares(swapped) == [e2] and county.ties_of(e2) == (a, a)

    expect plan(county.update(a)) == ["E3:engine:85", "Q1:engine:131"]
    expect county.dispatcher.get("/incidents/1/versions/3").json_at("without") == "[2]"
    expect county.dispatcher.get("/incidents/1/versions/4").json_at("without") == "[]"
  })
}

test "a fire that moves has its units' times worked out again" {
  with_five_units(county => {
    _ = county.fire()
    expect plan(county.update(a, Form { latitude: 39.03 })) == ["E2:engine:131", "Q1:engine:222"]

    far = county.update(a, Form { latitude: 41.0 })
    expect plan(far).is_empty() and far.int_at("requirements.0.unmet") == 2
    expect far.json_at("needs_mutual_aid") == "true" and spares(far) == [q1, e2]

    expect plan(county.update(a)) == ["Q1:engine:131", "E2:engine:222"]
    expect ids_in(county.search("unmet > 0")).is_empty()
      and ids_in(county.search("was_short")) == [a]
  })
}

test "each unit keeps the time from the version that last added it, and from no other" {
  with_five_units(county => {
    _ = county.fire()
    expect plan(county.update(a, Form { latitude: 39.03, without: [e2] }))
      == ["+E3:engine:39", "Q1:engine:222"]
    county.report(q1, "responding", 39.02)
    county.report(e3, "responding", 39.04)
    expect plan(county.update(a, Form { latitude: 39.03, without: [e2] }))
      == ["E3:engine:39", "Q1:engine:131"]
    expect plan(county.update(a, Form { without: [e2] })) == ["Q1:engine:131", "E3:engine:405"]

    county.report(q1, "available", 39.0)
    again = county.update(a, Form { without: [e3] })
    expect plan(again) == ["+Q1:engine:39", "E2:engine:222"]
    county.report(q1, "responding", 39.05)
    kept = county.update(a)
    expect plan(kept) == ["Q1:engine:39", "E2:engine:222"]
    expect kept.text_at("assignments.0.reported_at") == again.text_at("assignments.0.reported_at")
  })
}

test "an update goes by the rules and the units as they now are" {
  with_five_units(county => {
    _ = county.fire()
    new_rule = rule_body("Fire", `call_type = "structure_fire"`, [("engine", 1), ("ladder", 1)])
    expect county.officer.put("/rules/1", new_rule).status() == 200
    expect county.officer.put("/units/{e2}", unit_body("L2", county.station_id, ["ladder"]))
        .status()
      == 200

    // This report is from before the fire, so Q1 is out of service but still held.
    expect hold_in(county.send(q1, report_body("out_of_service", 39.01, ago(1m)))) == a
    changed = county.update(a)
    expect plan(changed) == ["L2:ladder:222", "+E3:engine:314"] and spares(changed) == [q1]
    expect county.ties_of(q1) == (a, a)
  })
}

test "a unit that has gone on to another fire is no longer the first one's" {
  with_five_units(county => {
    _ = county.fire()
    county.report(q1, "responding")
    county.report(q1, "available")
    expect county.ties_of(q1) == (none, none) and county.show(a).json_at("departed") == "[1]"

    expect plan(county.fire()) == ["+Q1:engine:131", "+E3:engine:314"]
    county.report(q1, "responding")
    expect county.ties_of(q1) == (none, b)
    expect county.dispatcher.delete("/incidents/{a}/holds/{q1}").status() == 404

    short = county.update(a)
    expect plan(short) == ["E2:engine:222"] and short.int_at("requirements.0.unmet") == 1
  })
}

test "a closed fire leaves the open list, gives up its units and can't be updated" {
  with_five_units(county => {
    _ = county.fire()
    county.report(q1, "responding")
    expect county.dispatcher.get("/open-incidents").json_at("items") == "[{county.show(a).body}]"

    closed = county.close(a)
    expect closed.status() == 200
    expect closed.json_at("committed") == "[]" and closed.json_at("departed") == "[]"
    expect county.dispatcher.get("/units").text_at("items.0.status") == "responding"
    expect county.ties_of(q1) == (none, none) and county.ties_of(e2) == (none, none)
    expect county.close(a).text_at("closed_at") == closed.text_at("closed_at")
    for version in 0..=2 {
      expect is_conflict(county.try_update(a, Form { version }), "incident_closed")
    }

    next = county.fire()
    expect plan(next) == ["+E2:engine:222", "+E3:engine:314"]
    expect county.dispatcher.get("/open-incidents").json_at("items") == "[{next.body}]"
  })
}

test "of two dispatchers who correct a call type at once, one makes the next version" {
  with_five_units(county => {
    expect plan(county.enter(Form { call_type: "structure_fier" })).is_empty()
    expect county.try_update(a, Form {}).status() == 400
    expect county.terminal.put("/incidents/1", Form { version: 1 }.body()).status() == 401

    people = [county.dispatcher, scenes.add_person("dave", :dispatcher)]
    replies = simulate(only: [], () => {
      tasks.map_index(2, i => people[i].put("/incidents/1", Form { version: 1 }.body()))
    })

    expect replies.count(reply => reply.status() == 200) == 1
    expect replies.count(reply => is_conflict(reply, "stale_version")) == 1
    now = county.show(a)
    expect now.int_at("version") == 2 and plan(now) == ["+Q1:engine:131", "+E2:engine:222"]
    expect now.json_at("no_rule_matched") == "false"
    expect [e3, l4, b5].all(id => county.ties_of(id) == (none, none))
    expect county.dispatcher.get("/incidents/1/versions/1").json_at("no_rule_matched") == "true"
  })
}

test "updates and a new fire that all want the last engine don't share it" {
  with_five_units(county => {
    _ = (county.fire(), county.enter(Form { call_type: "structure_fier" }))
    (first, second, third) = simulate(
      only: [],
      () => tasks.all(
        () => county.update(a, Form { without: [e2] }),
        () => county.update(b),
        () => county.fire(),
      ),
    )

    expect (plan(first) + plan(second) + plan(third)).sorted()
      == ["+E3:engine:314", "Q1:engine:131"]
    winner = if plan(first).size == 2 { a } else if plan(second).size == 1 { b } else { 3 }
    expect county.ties_of(e3) == (winner, winner) and county.ties_of(e2) == (a, a)
  })
}

test "a fire that's closed during its update, and during another's entry, keeps no unit" {
  with_five_units(county => {
    _ = county.fire()
    (updated, closed, other) = simulate(
      only: [],
      () => tasks.all(
        () => county.try_update(a, Form { version: 1, floors: 4 }),
        () => county.close(a),
        () => county.fire(),
      ),
    )

    expect closed.status() == 200 and other.status() == 201
    expect updated.status() == 200 or is_conflict(updated, "incident_closed")
    expect closed.int_at("version") == if updated.status() == 200 { 2 } else { 1 }
    expect county.show(a).body == closed.body and county.show(b).body == other.body
    expect test_db.rows("select 1 from unit where 1 in (committed_to, held_for)").is_empty()
  })
}

test "a unit that leaves during an update is counted on before that, or is replaced" {
  is_released = each(false, true)
  with_five_units(county => {
    _ = county.fire()
    county.report(e2, "on_scene")
    (updated, _) = simulate(
      only: [],
      () => tasks.all(
        () => county.update(a),
        () => if is_released {
          expect county.dispatcher.delete("/incidents/{a}/holds/{e2}").status() == 204
        } else {
          county.report(e2, "out_of_service")
        },
      ),
    )

    departed = county.show(a).json_at("departed")
    expect (plan(updated) == ["Q1:engine:131", "E2:engine:222"] and departed == "[2]")
      or (plan(updated) == ["Q1:engine:131", "+E3:engine:314"] and departed == "[]")
    expect county.ties_of(e2) == (none, none)
  })
}

test "a retried update makes one version, whatever failed the first time" {
  set_time_limit(5m)
  with_five_units(county => {
    _ = county.fire()
    _ = simulate(() => county.try_update(a, Form { version: 1, floors: 4 }))
    retry = county.try_update(a, Form { version: 1, floors: 4 })
    expect retry.status() == 200 or is_conflict(retry, "stale_version")
    expect county.show(a).int_at("version") == 2
    expect test_db.rows("select call_sign, added_in from unit where held_for = 1 order by id")
      == [["Q1", "1"], ["E2", "1"], ["E3", "2"], ["B5", "2"]]
  })
}

test "a call and its update are both recorded, though each takes over 30 seconds" {
  with_five_units(county => {
    set_peer("sql", :slow(2s))
    entered_at = Clock.now()
    expect county.fire().status() == 201 and Clock.now() - entered_at > 30s
    updated_at = Clock.now()
    expect county.try_update(a, Form { version: 1 }).status() == 200
    expect Clock.now() - updated_at > 30s
  })
}

test "an update that makes no sense changes nothing" {
  with_five_units(county => {
    fire = county.fire()
    good = Form { version: 1 }
    for body in [
      good.body_with("version", "1"),
      good.body_with<Int?>("version", none),
      Form { ..good, floors: 0 }.body(),
      good.body_with("storeys", 4),
      good.body_with<List<Text>>("without", ["E2"]),
    ] {
      expect county.dispatcher.put("/incidents/1", body).status() == 400
    }

    expect county.dispatcher.put("/incidents/1", `{"version":1,"floors":4}`).status() == 400
    for version in [-1, 0, 2] {
      expect is_conflict(county.try_update(a, Form { version }), "stale_version")
    }

    expect county.try_update(b, Form { version: 1 }).status() == 404
    expect county.show(a).body == fire.body
  })
}

test "an update takes a null for a field that it may leave out" {
  field = each("floors", "without")
  with_five_units(county => {
    _ = county.fire()
    updated =
      county.dispatcher.put("/incidents/1", Form { version: 1 }.body_with<Int?>(field, none))
    expect plan(updated) == ["Q1:engine:131", "E2:engine:222"]
  })
}

test "a retried entry shows the incident as it now is, and adds nothing" {
  with_five_units(county => {
    dispatcher = county.dispatcher.with_header("idempotency-key", "call 17")
    body = Form {}.body()
    _ = dispatcher.post("/incidents", body)
    tall = county.update(a, Form { floors: 4 })
    expect dispatcher.post("/incidents", body).body == tall.body
    closed = dispatcher.post("/incidents/1/close", "")
    expect dispatcher.post("/incidents", body).body == closed.body
  })
}

test "each version is logged once, without the address" {
  with_five_units(county => {
    _ = county.fire()
    since = checkpoint()
    for _ in 0..2 {
      _ = county.try_update(a, Form { version: 1, without: [e2, e3] })
    }

    lines = since.log_lines().filter(line => line.contains(`"incident":`))
    expect lines.map(line => Text(line.cut_text(`Z",`).1 else line)) == [
      `"level":"info","msg":"recommendation","call_type":"structure_fire","incident":1,"version":2,"rules":1,"units":1}`,
      `"level":"info","msg":"unit recommended","unit":"Q1","kind":"engine","incident":1,"version":2,"travel_seconds":131}`,
      `"level":"warn","msg":"requirement unmet","kind":"engine","incident":1,"version":2,"required":2,"unmet":1}`,
    ]

    expect since.places_reached("9 Elm St") == [:peer("sql")]
  })
}

// ## Correcting a fire's place

// This engine is 6,452 seconds from the fires.
const f6 = 6

fn with_six_units(scene: fn(County)) {
  with_five_units(county => {
    _ = county.add_unit("F6", ["engine"], 39.7, age: 5m)
    scene(county)
  })
}

test "an engine that a correction leaves far away gives way to a nearer one, and stays committed" {
  has_left = each(false, true)
  with_six_units(county => {
    expect plan(county.enter(Form { latitude: 39.7 })) == ["+F6:engine:39", "+E3:engine:6177"]
    if has_left { county.report(f6, "responding", 39.7) }

    corrected = county.update(a)
    expect plan(corrected) == ["+Q1:engine:131", "E3:engine:314"]
    expect corrected.int_at("total_travel_seconds") == 445 and spares(corrected) == [f6]
    expect county.ties_of(f6) == (if has_left { none } else { a }, a)
    expect county.ties_of(e2) == (none, none)
  })
}

test "an engine that a correction leaves far away is kept until a nearer one is free" {
  with_six_units(county => {
    for id in [q1, e2] { county.report(id, "out_of_service") }
    _ = county.enter(Form { latitude: 39.7 })
    corrected = county.update(a)
    expect plan(corrected) == ["E3:engine:314", "F6:engine:6452"]
    expect corrected.json_at("needs_mutual_aid") == "false"

    county.report(e2, "available")
    again = county.update(a)
    expect plan(again) == ["+E2:engine:222", "E3:engine:314"]
    expect again.int_at("total_travel_seconds") == 536 and spares(again) == [f6]
  })
}

test "a unit keeps its preference at 300 seconds more than it was added with, and not at 301" {
  with_six_units(county => {
    expect plan(county.fire()) == ["+Q1:engine:131", "+E2:engine:222"]
    expect plan(county.update(a, Form { latitude: 39.0528 })) == ["E2:engine:340", "Q1:engine:431"]
    farther = county.update(a, Form { latitude: 39.0529 })
    expect plan(farther) == ["+E3:engine:249", "E2:engine:340"] and spares(farther) == [q1]
  })
}

// ## Reopening

test "a reopened incident is in the open list, and can be updated and closed, however late" {
  with_five_units(county => {
    first = county.enter(Form { call_type: "structure_fier" })
    closed = county.close(a)
    move_clock(24h * 400)
    dispatcher = scenes.log_in("dana")
    expect dispatcher.post("/incidents/1/reopen", "").body == first.body
    expect dispatcher.get("/open-incidents").json_at("items") == "[{first.body}]"

    expect plan(dispatcher.put("/incidents/1", Form { version: 1 }.body()))
      == ["+Q1:engine:131", "+E2:engine:222"]
    expect dispatcher.post("/incidents/1/close", "").text_at("closed_at")
      > closed.text_at("closed_at")
  })
}

test "a fire that's closed by mistake gets its four units back just as they were" {
  with_five_units(county => {
    _ = county.enter(Form { floors: 4 })
    county.report(q1, "on_scene")
    county.report(e2, "responding")
    (fire, fleet) = (county.show(a), county.dispatcher.get("/units"))
    expect county.close(a).status() == 200

    reopened = county.reopen(a)
    expect reopened.status() == 200 and reopened.int_at("version") == 1
    expect not reopened.contains("closed_at") and reopened.json_at("departed") == "[]"
    expect committed(reopened) == [q1, e2, e3, b5]
    expect [q1, e2].all(id => county.ties_of(id) == (none, a))
    expect [e3, b5].all(id => county.ties_of(id) == (a, a))
    expect reopened.body == fire.body and county.dispatcher.get("/units").body == fleet.body
    expect county.dispatcher.get("/open-incidents").json_at("items") == "[{fire.body}]"
    expect ids_in(county.search("closed_at = null")) == [a]
  })
}

test "a unit that comes back after a restart keeps the time that it was added with" {
  with_five_units(county => {
    first = county.fire()
    county.report(q1, "responding", 39.005)
    _ = county.close(a)
    kill()
    start([])
    _ = county.reopen(a)

    tall = county.update(a, Form { floors: 4 })
    expect tall.int_at("version") == 2 and tall.int_at("total_travel_seconds") == 1_164
    expect plan(tall)
      == ["Q1:ladder:131", "E2:engine:222", "+E3:engine:314", "+B5:battalion_chief:497"]
    expect tall.text_at("assignments.0.reported_at") == first.text_at("assignments.0.reported_at")
  })
}

test "reports count while a fire is closed, and not only the last one" {
  with_five_units(county => {
    _ = county.fire()
    county.report(q1, "on_scene")
    _ = county.close(a)
    county.report(q1, "available")
    county.report(q1, "responding")
    county.report(e2, "responding")

    expect county.reopen(a).json_at("departed") == "[1]"
    expect county.ties_of(e2) == (none, a) and county.ties_of(q1) == (none, none)
  })
}

test "a spare unit comes back, but not one that was released or removed" {
  with_five_units(county => {
    _ = county.enter(Form { floors: 4 })
    expect spares(county.update(a, Form { floors: 1 })) == [e3, b5]
    expect county.dispatcher.delete("/incidents/{a}/holds/{e2}").status() == 204
    _ = county.close(a)
    county.report(q1, "available")
    expect county.officer.delete("/units/{b5}").status() == 204

    reopened = county.reopen(a)
    expect reopened.int_at("version") == 2 and committed(reopened) == [q1, e3]
    expect [q1, e3].all(id => county.ties_of(id) == (a, a))
    expect spares(reopened) == [e3] and reopened.json_at("departed") == "[2]"
  })
}

test "a unit that broke down comes back only if it said so as of before the fire" {
  with_five_units(county => {
    received_at = json.decode<Moment>(county.fire().json_at("received_at"))
    _ = county.close(a)
    expect county.send(q1, report_body("out_of_service", 39.01, "{received_at - 1m}")).status()
      == 200
    county.report(e2, "out_of_service")

    reopened = county.reopen(a)
    expect county.ties_of(q1) == (a, a)
      and reopened.text_at("committed.0.status") == "out_of_service"
    expect reopened.json_at("departed") == "[2]" and county.ties_of(e3) == (none, none)

    short = county.update(a)
    expect plan(short) == ["+E3:engine:314"] and short.int_at("requirements.0.unmet") == 1
  })
}

test "reopening an open fire changes nothing, and only the latest closing counts" {
  with_five_units(county => {
    _ = county.fire()
    first = county.close(a)
    _ = county.reopen(a)
    expect county.dispatcher.delete("/incidents/{a}/holds/{e2}").status() == 204
    (fire, fleet) = (county.show(a), county.dispatcher.get("/units"))
    again = county.reopen(a)
    expect again.status() == 200 and again.body == fire.body
    expect county.dispatcher.get("/units").body == fleet.body

    expect county.close(a).text_at("closed_at") > first.text_at("closed_at")
    reopened = county.reopen(a)
    expect committed(reopened) == [q1] and reopened.json_at("departed") == "[2]"
  })
}

test "a unit that another fire has taken stays there, even once the first is closed again" {
  with_five_units(county => {
    _ = county.fire()
    _ = county.close(a)
    expect plan(county.fire()) == ["+Q1:engine:131", "+E2:engine:222"]
    county.report(q1, "responding")
    other = county.show(b)

    reopened = county.reopen(a)
    expect reopened.status() == 200 and reopened.json_at("departed") == "[1,2]"
    expect county.ties_of(q1) == (none, b) and county.ties_of(e2) == (b, b)
    expect county.show(b).body == other.body

    _ = (county.close(b), county.close(a))
    expect committed(county.reopen(a)).is_empty()
    expect county.reopen(b).body == other.body
  })
}

test "units that went to work at another fire don't come back, though that one is closed too" {
  with_six_units(county => {
    _ = (county.fire(), county.close(a))
    expect plan(county.enter(Form { latitude: 39.02 })) == ["+E2:engine:39", "+Q1:engine:131"]
    for id in [q1, e2] { county.report(id, "on_scene", 39.02) }
    _ = county.close(b)

    reopened = county.reopen(a)
    expect committed(reopened).is_empty() and reopened.json_at("departed") == "[1,2]"
    expect committed(county.reopen(b)) == [q1, e2]
    expect plan(county.update(a)) == ["+E3:engine:314", "+F6:engine:6452"]
  })
}

test "a unit that another fire took and released doesn't come back, but can be added afresh" {
  with_six_units(county => {
    _ = (county.fire(), county.close(a))
    expect committed(county.fire()) == [q1, e2]
    expect county.dispatcher.delete("/incidents/{b}/holds/{q1}").status() == 204
    kill()
    start([])

    reopened = county.reopen(a)
    expect committed(reopened).is_empty() and reopened.json_at("departed") == "[1,2]"
    expect plan(county.update(a)) == ["+Q1:engine:131", "+E3:engine:314"]
  })
}

test "a unit that two closed fires freed goes back to the later one, whichever is reopened first" {
  (first, second) = each((a, b), (b, a))
  with_five_units(county => {
    _ = (county.fire(), county.close(a), county.fire())
    county.report(q1, "responding")
    _ = county.close(b)

    _ = (county.reopen(first), county.reopen(second))
    expect committed(county.show(b)) == [q1, e2] and county.show(a).json_at("departed") == "[1,2]"
    expect county.ties_of(q1) == (none, b) and county.ties_of(e2) == (b, b)
  })
}

// Q1's fire is closed and E2's stays open. Each was added by a second version, and both then send
// the same reports, timed from when that was made. Some are refused as stale.
test "a unit comes back just as it would have been if its fire had stayed open" (seed: u64) {
  set_time_limit(5m)
  with_five_units(county => {
    var rng = random.new(seed)
    statuses = ["available", "responding", "on_scene", "out_of_service"]
    for _ in 0..8 {
      ids = List.filled_by(2, _ => county.enter(alarm).int_at("id"))
      made = [
        county.update(ids[0], Form { without: [e2, e3] }),
        county.update(ids[1], Form { without: [e3] }),
      ].map(reply => json.decode<Moment>(reply.json_at("made_at")))
      reports_before_closing = rng.below(2)
      for n in 0..4 {
        if n == reports_before_closing { _ = county.close(ids[0]) }
        (status, offset) = (statuses[rng.below(4)], 1us * (n + rng.below(3) - 3))
        expect county.send(q1, report_body(status, north(q1), "{made[0] + offset}")).status()
          == county.send(e2, report_body(status, north(e2), "{made[1] + offset}")).status()
      }

      _ = county.reopen(ids[0])
      (held_for, committed_to) = county.ties_of(e2)
      expect county.ties_of(q1) == (held_for.map(_ => ids[0]), committed_to.map(_ => ids[0]))

      for id in ids { _ = county.close(id) }
      for unit in [q1, e2] { county.report(unit, "available") }
    }
  })
}

test "a report from between two closed fires doesn't end the later one's hold" {
  with_five_units(county => {
    _ = (county.fire(), county.close(a))
    wait(1m)
    _ = (county.fire(), county.close(b))
    county.report(q1, "out_of_service", age: 30s)

    expect committed(county.reopen(a)).is_empty() and committed(county.reopen(b)) == [q1, e2]
    expect county.ties_of(q1) == (b, b)
  })
}

test "two reopenings and a new fire that all want the same units don't share them" {
  with_five_units(county => {
    _ = (county.fire(), county.close(a), county.fire(), county.close(b))
    (first, second, third) = simulate(
      only: [],
      () => tasks.all(() => county.reopen(a), () => county.reopen(b), () => county.fire()),
    )

    got = [first, second, third].map(committed)
    expect got[0].is_empty() and got.count(ids => ids == [q1, e2]) == 1
    expect got.flat_map(ids => copy ids).sorted()
      == if got[2] == [q1, e2] { [q1, e2] } else { [q1, e2, e3] }
    for at, ids in got { expect ids.all(id => county.ties_of(id) == (at + 1, at + 1)) }
  })
}

test "a fire that's reopened while another takes its units and closes doesn't get them afterward" {
  with_five_units(county => {
    _ = (county.fire(), county.close(a))
    (reopened, other) = simulate(
      only: [],
      () => tasks.all(() => county.reopen(a), () => (county.fire(), county.close(b)).0),
    )

    expect (committed(reopened) == [q1, e2] and committed(other) == [e3])
      or (committed(reopened).is_empty() and committed(other) == [q1, e2])
  })
}

test "no report or removal is lost while a fire is closed and reopened" {
  with_five_units(county => {
    _ = county.enter(Form { floors: 4 })
    county.report(q1, "on_scene")
    _ = simulate(
      only: [],
      () => tasks.all(
        () => expect county.close(a).status() == 200 and county.reopen(a).status() == 200,
        () => for status in ["available", "responding"] { county.report(q1, status) },
        () => for status in ["available", "responding"] { county.report(e2, status) },
        () => expect county.officer.delete("/units/{b5}").status() == 204,
      ),
    )

    expect county.show(a).json_at("departed") == "[1,5]"
    expect [q1, e2, e3].map(id => county.ties_of(id)) == [(none, none), (none, a), (a, a)]
  })
}

test "a fire that two dispatchers close at once, and then reopen at once, has its units back" {
  with_five_units(county => {
    fire = county.fire()
    replies = simulate(only: [], () => {
      expect tasks.map_index(2, _ => county.close(a)).all(reply => reply.status() == 200)
      tasks.map_index(2, _ => county.reopen(a))
    })

    expect replies.all(reply => reply.body == fire.body)
  })
}

test "a retried reopening gets the units back, whatever failed the first time" {
  set_time_limit(5m)
  with_five_units(county => {
    fire = county.fire()
    _ = county.close(a)
    _ = simulate(() => county.reopen(a))
    expect county.reopen(a).body == fire.body
    expect [q1, e2].all(id => county.ties_of(id) == (a, a))
  })
}
