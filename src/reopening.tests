// A dispatcher reopens an incident that was closed by mistake.
import json
import keys { KeyChecks }
import random
import tasks
import server/scenarios { checkpoint, kill, move_clock, start, wait }
import ./fires { a, b, b5, e2, e3, f6, q1, with_five_units, with_six_units }
import ./scenes {
  Form, alarm, committed, ids_in, is_bad_field, is_conflict, north, plan, report_body, spares,
}

with scenarios
with Keys, KeyChecks = scenes.database_keys()

test "a reopened incident is in the open list, and can be updated and closed, however late" {
  with_five_units(county => {
    first = county.enter(Form { call_type: "structure_fier" })
    closed = county.close(a)
    move_clock(24h * 400)
    dispatcher = scenes.log_in("dana")
    expect dispatcher.post("/incidents/1/reopen", "").body == first.body
    expect dispatcher.get("/open-incidents").json_at("items") == "[{first.body}]"

    expect plan(dispatcher.put("/incidents/1", Form { version: 1 }.body()))
      == ["+Q1:engine:131", "+E2:engine:222"]
    expect dispatcher.post("/incidents/1/close", "").text_at("closed_at")
      > closed.text_at("closed_at")
  })
}

test "a fire that's closed by mistake gets its four units back just as they were" {
  with_five_units(county => {
    _ = county.enter(Form { floors: 4 })
    county.report(q1, "on_scene")
    county.report(e2, "responding")
    (fire, fleet) = (county.show(a), county.dispatcher.get("/units"))
    expect county.close(a).status() == 200

    reopened = county.reopen(a)
    expect reopened.status() == 200 and reopened.int_at("version") == 1
    expect not reopened.contains("closed_at") and reopened.json_at("departed") == "[]"
    expect committed(reopened) == [q1, e2, e3, b5]
    expect [q1, e2].all(id => county.ties_of(id) == (none, a))
    expect [e3, b5].all(id => county.ties_of(id) == (a, a))
    expect reopened.body == fire.body and county.dispatcher.get("/units").body == fleet.body
    expect county.dispatcher.get("/open-incidents").json_at("items") == "[{fire.body}]"
    expect ids_in(county.search("closed_at = null")) == [a]
  })
}

test "a unit that comes back after a restart keeps the time that it was added with" {
  with_five_units(county => {
    first = county.fire()
    county.report(q1, "responding", 39.005)
    _ = county.close(a)
    kill()
    start([])
    _ = county.reopen(a)

    tall = county.update(a, Form { floors: 4 })
    expect tall.int_at("version") == 2 and tall.int_at("total_travel_seconds") == 1_164
    expect plan(tall)
      == ["Q1:ladder:131", "E2:engine:222", "+E3:engine:314", "+B5:battalion_chief:497"]
    expect tall.text_at("assignments.0.reported_at") == first.text_at("assignments.0.reported_at")
  })
}

test "a far engine that comes back has no preference once the fire's place is corrected" {
  with_six_units(county => {
    expect committed(county.enter(Form { latitude: 39.7 })) == [e3, f6]
    county.report(f6, "responding", 39.7)
    _ = (county.close(a), county.reopen(a))

    corrected = county.update(a)
    expect corrected.int_at("version") == 2
    expect plan(corrected) == ["+Q1:engine:131", "E3:engine:314"]
    expect spares(corrected) == [f6] and county.ties_of(f6) == (none, a)
  })
}

test "reports count while a fire is closed, and not only the last one" {
  with_five_units(county => {
    _ = county.fire()
    county.report(q1, "on_scene")
    _ = county.close(a)
    county.report(q1, "available")
    county.report(q1, "responding")
    county.report(e2, "responding")

    expect county.reopen(a).json_at("departed") == "[1]"
    expect county.ties_of(e2) == (none, a) and county.ties_of(q1) == (none, none)
  })
}

test "a spare unit comes back, but not one that was released or removed" {
  with_five_units(county => {
    _ = county.enter(Form { floors: 4 })
    expect spares(county.update(a, Form { floors: 1 })) == [e3, b5]
    expect county.dispatcher.delete("/incidents/{a}/holds/{e2}").status() == 204
    _ = county.close(a)
    county.report(q1, "available")
    expect county.officer.delete("/units/{b5}").status() == 204

    reopened = county.reopen(a)
    expect reopened.int_at("version") == 2 and committed(reopened) == [q1, e3]
    expect [q1, e3].all(id => county.ties_of(id) == (a, a))
    expect spares(reopened) == [e3] and reopened.json_at("departed") == "[2]"
  })
}

test "a fire that came to match no rule gets its spare units back, and only its versions are logged" {
  with_six_units(county => {
    since = checkpoint()
    _ = (county.fire(), county.update(a, Form { call_type: "other" }), county.close(a))

    reopened = county.reopen(a)
    expect reopened.int_at("version") == 2 and plan(reopened).is_empty()
    expect reopened.json_at("no_rule_matched") == "true"
    expect reopened.json_at("needs_mutual_aid") == "false"
    expect spares(reopened) == [q1, e2] and [q1, e2].all(id => county.ties_of(id) == (a, a))

    lines =
      since.log_lines().filter(line => line.contains(`"incident":1,`)).map(line => json.parse(line))
    expect lines.map(line => "{line.at("version").int()}: {line.at("msg").text()}") == [
      "1: recommendation",
      "1: unit recommended",
      "1: unit recommended",
      "2: recommendation",
      "2: no rule matched",
    ]
  })
}

test "a unit that broke down comes back only if it said so as of before the fire" {
  with_five_units(county => {
    received_at = json.decode<Moment>(county.fire().json_at("received_at"))
    _ = county.close(a)
    expect county.send(q1, report_body("out_of_service", 39.01, "{received_at - 1m}")).status()
      == 200
    county.report(e2, "out_of_service")

    reopened = county.reopen(a)
    expect county.ties_of(q1) == (a, a)
      and reopened.text_at("committed.0.status") == "out_of_service"
    expect reopened.json_at("departed") == "[2]" and county.ties_of(e3) == (none, none)

    short = county.update(a)
    expect plan(short) == ["+E3:engine:314"] and short.int_at("requirements.0.unmet") == 1
  })
}

test "reopening an open fire changes nothing, and only the latest closing counts" {
  with_five_units(county => {
    _ = county.fire()
    first = county.close(a)
    _ = county.reopen(a)
    expect county.dispatcher.delete("/incidents/{a}/holds/{e2}").status() == 204
    (fire, fleet) = (county.show(a), county.dispatcher.get("/units"))
    again = county.reopen(a)
    expect again.status() == 200 and again.body == fire.body
    expect county.dispatcher.get("/units").body == fleet.body

    expect county.close(a).text_at("closed_at") > first.text_at("closed_at")
    reopened = county.reopen(a)
    expect committed(reopened) == [q1] and reopened.json_at("departed") == "[2]"
  })
}

test "a unit that another fire has taken stays there, even once the first is closed again" {
  with_five_units(county => {
    _ = county.fire()
    _ = county.close(a)
    expect plan(county.fire()) == ["+Q1:engine:131", "+E2:engine:222"]
    county.report(q1, "responding")
    other = county.show(b)

    reopened = county.reopen(a)
    expect reopened.status() == 200 and reopened.json_at("departed") == "[1,2]"
    expect county.ties_of(q1) == (none, b) and county.ties_of(e2) == (b, b)
    expect county.show(b).body == other.body

    _ = (county.close(b), county.close(a))
    expect committed(county.reopen(a)).is_empty()
    expect county.reopen(b).body == other.body
  })
}

test "units that went to work at another fire don't come back, though that one is closed too" {
  with_six_units(county => {
    _ = (county.fire(), county.close(a))
    expect plan(county.enter(Form { latitude: 39.02 })) == ["+E2:engine:39", "+Q1:engine:131"]
    for id in [q1, e2] { county.report(id, "on_scene", 39.02) }
    _ = county.close(b)

    reopened = county.reopen(a)
    expect committed(reopened).is_empty() and reopened.json_at("departed") == "[1,2]"
    expect committed(county.reopen(b)) == [q1, e2]
    expect plan(county.update(a)) == ["+E3:engine:314", "+F6:engine:6452"]
  })
}

test "a unit that another fire took and released doesn't come back, but can be added afresh" {
  with_six_units(county => {
    _ = (county.fire(), county.close(a))
    expect committed(county.fire()) == [q1, e2]
    expect county.dispatcher.delete("/incidents/{b}/holds/{q1}").status() == 204
    kill()
    start([])

    reopened = county.reopen(a)
    expect committed(reopened).is_empty() and reopened.json_at("departed") == "[1,2]"
    expect plan(county.update(a)) == ["+Q1:engine:131", "+E3:engine:314"]
  })
}

test "a unit that another fire's update took doesn't come back, but one that it did without does" {
  with_six_units(county => {
    _ = (county.fire(), county.close(a), county.enter(Form { call_type: "structure_fier" }))
    expect plan(county.update(b, Form { without: [e2] })) == ["+Q1:engine:131", "+E3:engine:314"]
    _ = county.close(b)

    expect county.reopen(a).json_at("departed") == "[1]" and county.ties_of(e2) == (a, a)
    _ = county.reopen(b)
    expect [q1, e3].all(id => county.ties_of(id) == (b, b))
  })
}

test "an update that's refused takes no unit from a closed fire, and a blank address is refused first" {
  with_six_units(county => {
    _ = (county.fire(), county.close(a), county.enter(Form { call_type: "structure_fier" }))
    expect is_conflict(county.try_update(b, Form { version: 2 }), "stale_version")
    for id in [a, 999] {
      expect is_bad_field(county.try_update(id, Form { address: " ", version: 1 }), "address")
    }

    _ = county.reopen(a)
    expect [q1, e2].all(id => county.ties_of(id) == (a, a))
  })
}

test "a unit that two closed fires freed goes back to the later one, whichever is reopened first" {
  (first, second) = each((a, b), (b, a))
  with_five_units(county => {
    _ = (county.fire(), county.close(a), county.fire())
    county.report(q1, "responding")
    _ = county.close(b)

    _ = (county.reopen(first), county.reopen(second))
    expect committed(county.show(b)) == [q1, e2] and county.show(a).json_at("departed") == "[1,2]"
    expect county.ties_of(q1) == (none, b) and county.ties_of(e2) == (b, b)
  })
}

// Q1's fire is closed and E2's stays open. Each was added by a second version, and both then send
// the same reports, timed from when that was made. Some are refused as stale.
test "a unit comes back just as it would have been if its fire had stayed open" (seed: u64) {
  set_time_limit(5m)
  with_five_units(county => {
    var rng = random.new(seed)
    statuses = ["available", "responding", "on_scene", "out_of_service"]
    for _ in 0..8 {
      ids = List.filled_by(2, _ => county.enter(alarm).int_at("id"))
      made = [
        county.update(ids[0], Form { without: [e2, e3] }),
        county.update(ids[1], Form { without: [e3] }),
      ].map(reply => json.decode<Moment>(reply.json_at("made_at")))
      reports_before_closing = rng.below(2)
      for n in 0..4 {
        if n == reports_before_closing { _ = county.close(ids[0]) }
        (status, offset) = (statuses[rng.below(4)], 1us * (n + rng.below(3) - 3))
        expect county.send(q1, report_body(status, north(q1), "{made[0] + offset}")).status()
          == county.send(e2, report_body(status, north(e2), "{made[1] + offset}")).status()
      }

      _ = county.reopen(ids[0])
      (held_for, committed_to) = county.ties_of(e2)
      expect county.ties_of(q1) == (held_for.map(_ => ids[0]), committed_to.map(_ => ids[0]))

      for id in ids { _ = county.close(id) }
      for unit in [q1, e2] { county.report(unit, "available") }
    }
  })
}

test "a report from between two closed fires doesn't end the later one's hold" {
  with_five_units(county => {
    _ = (county.fire(), county.close(a))
    wait(1m)
    _ = (county.fire(), county.close(b))
    county.report(q1, "out_of_service", age: 30s)

    expect committed(county.reopen(a)).is_empty() and committed(county.reopen(b)) == [q1, e2]
    expect county.ties_of(q1) == (b, b)
  })
}

test "two reopenings and a new fire that all want the same units don't share them" {
  with_five_units(county => {
    _ = (county.fire(), county.close(a), county.fire(), county.close(b))
    (first, second, third) = simulate(
      only: [],
      () => tasks.all(() => county.reopen(a), () => county.reopen(b), () => county.fire()),
    )

    got = [first, second, third].map(committed)
    expect got[0].is_empty() and got.count(ids => ids == [q1, e2]) == 1
    expect got.flat_map(ids => copy ids).sorted()
      == if got[2] == [q1, e2] { [q1, e2] } else { [q1, e2, e3] }
    for at, ids in got { expect ids.all(id => county.ties_of(id) == (at + 1, at + 1)) }
  })
}

test "a fire that's reopened while another takes its units and closes doesn't get them afterward" {
  with_five_units(county => {
    _ = (county.fire(), county.close(a))
    (reopened, other) = simulate(
      only: [],
      () => tasks.all(() => county.reopen(a), () => (county.fire(), county.close(b)).0),
    )

    expect (committed(reopened) == [q1, e2] and committed(other) == [e3])
      or (committed(reopened).is_empty() and committed(other) == [q1, e2])
  })
}

test "no report or removal is lost while a fire is closed and reopened" {
  with_five_units(county => {
    _ = county.enter(Form { floors: 4 })
    county.report(q1, "on_scene")
    _ = simulate(
      only: [],
      () => tasks.all(
        () => expect county.close(a).status() == 200 and county.reopen(a).status() == 200,
        () => for status in ["available", "responding"] { county.report(q1, status) },
        () => for status in ["available", "responding"] { county.report(e2, status) },
        () => expect county.officer.delete("/units/{b5}").status() == 204,
      ),
    )

    expect county.show(a).json_at("departed") == "[1,5]"
    expect [q1, e2, e3].map(id => county.ties_of(id)) == [(none, none), (none, a), (a, a)]
  })
}

test "a fire that two dispatchers close at once, and then reopen at once, has its units back" {
  with_five_units(county => {
    fire = county.fire()
    replies = simulate(only: [], () => {
      expect tasks.map_index(2, _ => county.close(a)).all(reply => reply.status() == 200)
      tasks.map_index(2, _ => county.reopen(a))
    })

    expect replies.all(reply => reply.body == fire.body)
  })
}

test "a retried reopening gets the units back, whatever failed the first time" {
  set_time_limit(5m)
  with_five_units(county => {
    fire = county.fire()
    _ = county.close(a)
    _ = simulate(() => county.reopen(a))
    expect county.reopen(a).body == fire.body
    expect [q1, e2].all(id => county.ties_of(id) == (a, a))
  })
}
