// A dispatcher updates an incident as more is learned, which tops up its units.
import keys { KeyChecks }
import tasks
import server/scenarios { checkpoint, set_peer, wait }
import server/test_db
import ./fires { a, b, b5, e2, e3, f6, l4, q1, with_five_units, with_six_units }
import ./scenes {
  Form, ago, hold_in, ids_in, is_conflict, plan, report_body, rule_body, spares, unit_body,
}

with scenarios
with Keys, KeyChecks = scenes.database_keys()

test "a fire that turns out to be tall keeps its two units, and adds two" {
  with_five_units(county => {
    first = county.fire()
    expect plan(first) == ["+Q1:engine:131", "+E2:engine:222"]
    expect first.int_at("total_travel_seconds") == 353
    county.report(q1, "responding", 39.005)
    county.report(e2, "responding")
    expect county.ties_of(q1) == (none, a) and county.ties_of(e2) == (none, a)

    tall = county.update(a, Form { floors: 4 })
    expect tall.int_at("version") == 2 and tall.int_at("total_travel_seconds") == 1_164
    expect plan(tall)
      == ["Q1:ladder:131", "E2:engine:222", "+E3:engine:314", "+B5:battalion_chief:497"]
    expect tall.text_at("assignments.0.reported_at") == first.text_at("assignments.0.reported_at")
    expect tall.text_at("received_at") == first.text_at("received_at")
    expect [q1, e2].all(id => county.ties_of(id) == (none, a))
    expect [e3, b5].all(id => county.ties_of(id) == (a, a)) and county.ties_of(l4) == (none, none)
    expect is_conflict(county.try_update(a, Form { version: 1, floors: 4 }), "stale_version")

    was = county.dispatcher.get("/incidents/1/versions/1")
    expect was.body == scenes.version_in(first.body)
    expect county.dispatcher.get("/incidents/1/versions/2").body == scenes.version_in(tall.body)
    expect county.dispatcher.get("/incidents/1/versions/3").status() == 404
    expect ids_in(county.search("floors = 4")) == [a]
      and ids_in(county.search("floors = null")).is_empty()
  })
}

test "an update replaces an engine that broke down, and holds the new one from that moment" {
  with_five_units(county => {
    _ = county.fire()
    county.report(e2, "responding")
    county.report(e2, "out_of_service")
    expect county.show(a).int_at("version") == 1 and county.show(a).json_at("departed") == "[2]"

    wait(1m)
    topped_up = county.update(a)
    expect plan(topped_up) == ["Q1:engine:131", "+E3:engine:314"]
    expect topped_up.int_at("total_travel_seconds") == 445 and topped_up.json_at("departed") == "[]"

    early = report_body("responding", 39.03, ago(30s))
    expect hold_in(county.send(e3, early)) == a
    _ = county.send(e3, report_body("responding", 39.03, topped_up.text_at("made_at")))
    expect county.ties_of(e3) == (none, a)

    // Q1's hold still goes by the version that added it.
    expect hold_in(county.send(q1, early)) is none
  })
}

test "a fire that turns out to be small keeps its spare units until they're released" {
  with_five_units(county => {
    expect plan(county.enter(Form { floors: 4 }))
      == ["+Q1:ladder:131", "+E2:engine:222", "+E3:engine:314", "+B5:battalion_chief:497"]
    small = county.update(a, Form { floors: 1 })
    expect plan(small) == ["Q1:engine:131", "E2:engine:222"] and spares(small) == [e3, b5]
    expect [e3, b5].all(id => county.ties_of(id) == (a, a))
    expect plan(county.fire()).is_empty()

    county.report(e3, "responding")
    expect county.dispatcher.delete("/incidents/{a}/holds/{e3}").status() == 204
    expect county.ties_of(e3) == (none, none)
    county.report(e3, "available")
    other = county.update(b)
    expect plan(other) == ["+E3:engine:314"] and other.int_at("requirements.0.unmet") == 1
  })
}

test "a nearer engine is only added if the dispatcher does without a committed one" {
  with_five_units(county => {
    _ = county.fire()
    county.report(e3, "available", 39.005)
    expect plan(county.update(a)) == ["Q1:engine:131", "E2:engine:222"]

    swapped = county.update(a, Form { without: [e2] })
    expect plan(swapped) == ["+E3:engine:85", "Q1:engine:131"]
    expect swapped.int_at("total_travel_seconds") == 216
    expect spares(swapped) == [e2] and county.ties_of(e2) == (a, a)

    expect plan(county.update(a)) == ["E3:engine:85", "Q1:engine:131"]
    expect county.dispatcher.get("/incidents/1/versions/3").json_at("without") == "[2]"
    expect county.dispatcher.get("/incidents/1/versions/4").json_at("without") == "[]"
  })
}

test "a fire that moves has its units' times worked out again" {
  with_five_units(county => {
    _ = county.fire()
    expect plan(county.update(a, Form { latitude: 39.03 })) == ["E2:engine:131", "Q1:engine:222"]

    far = county.update(a, Form { latitude: 41.0 })
    expect plan(far).is_empty() and far.int_at("requirements.0.unmet") == 2
    expect far.json_at("needs_mutual_aid") == "true" and spares(far) == [q1, e2]

    expect plan(county.update(a)) == ["Q1:engine:131", "E2:engine:222"]
    expect ids_in(county.search("unmet > 0")).is_empty()
      and ids_in(county.search("was_short")) == [a]
  })
}

test "each unit keeps the time from the version that last added it, and from no other" {
  with_five_units(county => {
    _ = county.fire()
    expect plan(county.update(a, Form { latitude: 39.03, without: [e2] }))
      == ["+E3:engine:39", "Q1:engine:222"]
    county.report(q1, "responding", 39.02)
    county.report(e3, "responding", 39.04)
    expect plan(county.update(a, Form { latitude: 39.03, without: [e2] }))
      == ["E3:engine:39", "Q1:engine:131"]
    expect plan(county.update(a, Form { without: [e2] })) == ["Q1:engine:131", "E3:engine:405"]

    county.report(q1, "available", 39.0)
    again = county.update(a, Form { without: [e3] })
    expect plan(again) == ["+Q1:engine:39", "E2:engine:222"]
    county.report(q1, "responding", 39.05)
    kept = county.update(a)
    expect plan(kept) == ["Q1:engine:39", "E2:engine:222"]
    expect kept.text_at("assignments.0.reported_at") == again.text_at("assignments.0.reported_at")
  })
}

test "an update goes by the rules and the units as they now are" {
  with_five_units(county => {
    _ = county.fire()
    new_rule = rule_body("Fire", `call_type = "structure_fire"`, [("engine", 1), ("ladder", 1)])
    expect county.officer.put("/rules/1", new_rule).status() == 200
    expect county.officer.put("/units/{e2}", unit_body("L2", county.station_id, ["ladder"]))
        .status()
      == 200

    // This report is from before the fire, so Q1 is out of service but still held.
    expect hold_in(county.send(q1, report_body("out_of_service", 39.01, ago(1m)))) == a
    changed = county.update(a)
    expect plan(changed) == ["L2:ladder:222", "+E3:engine:314"] and spares(changed) == [q1]
    expect county.ties_of(q1) == (a, a)
  })
}

test "a unit that has gone on to another fire is no longer the first one's" {
  with_five_units(county => {
    _ = county.fire()
    county.report(q1, "responding")
    county.report(q1, "available")
    expect county.ties_of(q1) == (none, none) and county.show(a).json_at("departed") == "[1]"

    expect plan(county.fire()) == ["+Q1:engine:131", "+E3:engine:314"]
    county.report(q1, "responding")
    expect county.ties_of(q1) == (none, b)
    expect county.dispatcher.delete("/incidents/{a}/holds/{q1}").status() == 404

    short = county.update(a)
    expect plan(short) == ["E2:engine:222"] and short.int_at("requirements.0.unmet") == 1
  })
}

test "of two dispatchers who correct a call type at once, one makes the next version" {
  with_five_units(county => {
    expect plan(county.enter(Form { call_type: "structure_fier" })).is_empty()
    expect county.try_update(a, Form {}).status() == 400
    expect county.terminal.put("/incidents/1", Form { version: 1 }.body()).status() == 401

    people = [county.dispatcher, scenes.add_person("dave", :dispatcher)]
    replies = simulate(only: [], () => {
      tasks.map_index(2, i => people[i].put("/incidents/1", Form { version: 1 }.body()))
    })

    expect replies.count(reply => reply.status() == 200) == 1
    expect replies.count(reply => is_conflict(reply, "stale_version")) == 1
    now = county.show(a)
    expect now.int_at("version") == 2 and plan(now) == ["+Q1:engine:131", "+E2:engine:222"]
    expect now.json_at("no_rule_matched") == "false"
    expect [e3, l4, b5].all(id => county.ties_of(id) == (none, none))
    expect county.dispatcher.get("/incidents/1/versions/1").json_at("no_rule_matched") == "true"
  })
}

test "updates and a new fire that all want the last engine don't share it" {
  with_five_units(county => {
    _ = (county.fire(), county.enter(Form { call_type: "structure_fier" }))
    (first, second, third) = simulate(
      only: [],
      () => tasks.all(
        () => county.update(a, Form { without: [e2] }),
        () => county.update(b),
        () => county.fire(),
      ),
    )

    expect (plan(first) + plan(second) + plan(third)).sorted()
      == ["+E3:engine:314", "Q1:engine:131"]
    winner = if plan(first).size == 2 { a } else if plan(second).size == 1 { b } else { 3 }
    expect county.ties_of(e3) == (winner, winner) and county.ties_of(e2) == (a, a)
  })
}

test "a unit that leaves during an update is counted on before that, or is replaced" {
  is_released = each(false, true)
  with_five_units(county => {
    _ = county.fire()
    county.report(e2, "on_scene")
    (updated, _) = simulate(
      only: [],
      () => tasks.all(
        () => county.update(a),
        () => if is_released {
          expect county.dispatcher.delete("/incidents/{a}/holds/{e2}").status() == 204
        } else {
          county.report(e2, "out_of_service")
        },
      ),
    )

    departed = county.show(a).json_at("departed")
    expect (plan(updated) == ["Q1:engine:131", "E2:engine:222"] and departed == "[2]")
      or (plan(updated) == ["Q1:engine:131", "+E3:engine:314"] and departed == "[]")
    expect county.ties_of(e2) == (none, none)
  })
}

test "a retried update makes one version, whatever failed the first time" {
  set_time_limit(5m)
  with_five_units(county => {
    _ = county.fire()
    _ = simulate(() => county.try_update(a, Form { version: 1, floors: 4 }))
    retry = county.try_update(a, Form { version: 1, floors: 4 })
    expect retry.status() == 200 or is_conflict(retry, "stale_version")
    expect county.show(a).int_at("version") == 2
    expect test_db.rows("select call_sign, added_in from unit where held_for = 1 order by id")
      == [["Q1", "1"], ["E2", "1"], ["E3", "2"], ["B5", "2"]]
  })
}

test "a call and its update are both recorded, though each takes over 30 seconds" {
  with_five_units(county => {
    set_peer("sql", :slow(2s))
    entered_at = Clock.now()
    expect county.fire().status() == 201 and Clock.now() - entered_at > 30s
    updated_at = Clock.now()
    expect county.try_update(a, Form { version: 1 }).status() == 200
    expect Clock.now() - updated_at > 30s
  })
}

test "an update that makes no sense changes nothing" {
  with_five_units(county => {
    fire = county.fire()
    good = Form { version: 1 }
    for body in [
      good.body_with("version", "1"),
      good.body_with<Int?>("version", none),
      Form { ..good, floors: 0 }.body(),
      good.body_with("storeys", 4),
      good.body_with<List<Text>>("without", ["E2"]),
    ] {
      expect county.dispatcher.put("/incidents/1", body).status() == 400
    }

    expect county.dispatcher.put("/incidents/1", `{"version":1,"floors":4}`).status() == 400
    for version in [-1, 0, 2] {
      expect is_conflict(county.try_update(a, Form { version }), "stale_version")
    }

    expect county.try_update(b, Form { version: 1 }).status() == 404
    expect county.show(a).body == fire.body
  })
}

test "an update takes a null for a field that it may leave out" {
  field = each("floors", "without")
  with_five_units(county => {
    _ = county.fire()
    updated =
      county.dispatcher.put("/incidents/1", Form { version: 1 }.body_with<Int?>(field, none))
    expect plan(updated) == ["Q1:engine:131", "E2:engine:222"]
  })
}

test "a retried entry shows the incident as it now is, and adds nothing" {
  with_five_units(county => {
    dispatcher = county.dispatcher.with_header("idempotency-key", "call 17")
    body = Form {}.body()
    _ = dispatcher.post("/incidents", body)
    tall = county.update(a, Form { floors: 4 })
    expect dispatcher.post("/incidents", body).body == tall.body
    closed = dispatcher.post("/incidents/1/close", "")
    expect dispatcher.post("/incidents", body).body == closed.body
  })
}

test "each version is logged once, without the address" {
  with_five_units(county => {
    _ = county.fire()
    since = checkpoint()
    for _ in 0..2 {
      _ = county.try_update(a, Form { version: 1, without: [e2, e3] })
    }

    lines = since.log_lines().filter(line => line.contains(`"incident":`))
    expect lines.map(line => Text(line.cut_text(`Z",`).1 else line)) == [
      `"level":"info","msg":"recommendation","call_type":"structure_fire","incident":1,"version":2,"rules":1,"units":1}`,
      `"level":"info","msg":"unit recommended","unit":"Q1","kind":"engine","incident":1,"version":2,"travel_seconds":131}`,
      `"level":"warn","msg":"requirement unmet","kind":"engine","incident":1,"version":2,"required":2,"unmet":1}`,
    ]

    expect since.places_reached("9 Elm St") == [:peer("sql")]
  })
}

// ## Correcting a fire's place

test "an engine that a correction leaves far away gives way to a nearer one, and stays committed" {
  has_left = each(false, true)
  with_six_units(county => {
    expect plan(county.enter(Form { latitude: 39.7 })) == ["+F6:engine:39", "+E3:engine:6177"]
    if has_left { county.report(f6, "responding", 39.7) }

    corrected = county.update(a)
    expect plan(corrected) == ["+Q1:engine:131", "E3:engine:314"]
    expect corrected.int_at("total_travel_seconds") == 445 and spares(corrected) == [f6]
    expect county.ties_of(f6) == (if has_left { none } else { a }, a)
    expect county.ties_of(e2) == (none, none)
  })
}

test "an engine that a correction leaves far away is kept until a nearer one is free" {
  with_six_units(county => {
    for id in [q1, e2] { county.report(id, "out_of_service") }
    _ = county.enter(Form { latitude: 39.7 })
    corrected = county.update(a)
    expect plan(corrected) == ["E3:engine:314", "F6:engine:6452"]
    expect corrected.json_at("needs_mutual_aid") == "false"

    county.report(e2, "available")
    again = county.update(a)
    expect plan(again) == ["+E2:engine:222", "E3:engine:314"]
    expect again.int_at("total_travel_seconds") == 536 and spares(again) == [f6]
  })
}

test "a unit keeps its preference at 300 seconds more than it was added with, and not at 301" {
  with_six_units(county => {
    expect plan(county.fire()) == ["+Q1:engine:131", "+E2:engine:222"]
    expect plan(county.update(a, Form { latitude: 39.0528 })) == ["E2:engine:340", "Q1:engine:431"]
    farther = county.update(a, Form { latitude: 39.0529 })
    expect plan(farther) == ["+E3:engine:249", "E2:engine:340"] and spares(farther) == [q1]
  })
}

test "a unit has its preference again once the fire is moved back, and its stand-in stays held" {
  with_six_units(county => {
    _ = county.fire()
    away = county.update(a, Form { latitude: 39.0529 })
    expect plan(away) == ["+E3:engine:249", "E2:engine:340"] and spares(away) == [q1]

    back = county.update(a)
    expect back.int_at("version") == 3 and plan(back) == ["Q1:engine:131", "E2:engine:222"]
    expect spares(back) == [e3] and county.ties_of(e3) == (a, a)
  })
}
