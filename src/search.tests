import keys { KeyChecks }
import tasks
import server/scenarios { checkpoint, set_peer, wait }
import ./fires { a, b5, with_six_units }
import ./scenes {
  County, Form, alarm, collision, ids_in, north, rule_body, set_up_county, with_server,
}

with scenarios
with Keys, KeyChecks = scenes.database_keys()

fn enter_four_incidents(county: County) {
  for reply in [
    county.enter(collision),
    county.enter(Form { ..collision, entrapment: true, patients: 2 }),
    county.enter(Form { floors: 3, occupancy: "school", patients: 0 }),
    county.enter(Form { floors: 1, occupancy: "house", hazmat: true }),
  ] {
    expect reply.status() == 201
  }
}

test "officers search by an incident's facts, its rules and its outcome" {
  with_server(() => {
    county = set_up_county()
    _ = county.add_unit("E1", ["engine"], 39.01)
    _ = county.add_unit("E2", ["engine"], 39.1)
    enter_four_incidents(county)

    expect ids_in(county.search("")) == [4, 3, 2, 1]
    expect ids_in(county.search(`call_type = "collision" and received_at >= 2027-03-01`)) == [2, 1]
    expect ids_in(county.search("unmet > 0")) == [3, 2]
    expect ids_in(county.search(`rules.name = "Entrapment"`)) == [2]
    expect ids_in(county.search("not rules.any()")) == [4]
    expect ids_in(county.search("no_rule_matched")) == [4]
    expect ids_in(county.search(`requirements.any(kind = "engine" and unmet > 0)`)) == [3]
    expect ids_in(county.search(`assignments.travel_seconds > 480`)) == [2]

    crash = county.search("id = 2")
    expect crash.int_at("items.0.unmet") == 1
      and crash.int_at("items.0.total_travel_seconds") == 955
    expect county.dispatcher.get("/incidents").status() == 403
  })
}

test "an incident that matched no rule says so, even after a rule is added for it" {
  with_server(() => {
    county = scenes.county_with_one_rule()
    _ = county.add_e1()
    for (call_type, units, no_rule_matched, needs_mutual_aid) in [
      ("structure_fier", 0, "true", "false"),
      ("structure_fire", 1, "false", "false"),
      ("structure_fire", 0, "false", "true"),
    ] {
      entered = county.enter(Form { call_type })
      expect entered.status() == 201 and entered.int_at("assignments.size") == units
      expect entered.json_at("no_rule_matched") == no_rule_matched
      expect entered.json_at("needs_mutual_aid") == needs_mutual_aid
    }

    late_rule = rule_body("Slip", `call_type = "structure_fier"`, [("engine", 1)])
    expect county.officer.post("/rules", late_rule).status() == 201
    expect county.show(1).json_at("no_rule_matched") == "true"
    expect county.search("id = 1").json_at("items.0.no_rule_matched") == "true"
  })
}

test "results come in pages, in the order that's asked for" {
  with_server(() => {
    county = set_up_county()
    enter_four_incidents(county)
    first = county.officer.get("/incidents?sort=-unmet&limit=3")
    expect ids_in(first, total: 4) == [3, 2, 1]
    second = county.officer.get("/incidents?sort=-unmet&limit=3&after={first.text_at("next")}")
    expect ids_in(second, total: 4) == [4]
  })
}

test "a search goes by each incident's latest version, and by whether any version was short" {
  with_server(() => {
    county = set_up_county()
    _ = (county.add_unit("E1", ["engine"], 39.01), county.add_unit("E2", ["engine"], 39.1))
    _ = county.enter(Form { ..collision, entrapment: true })
    _ = (county.enter(collision), county.enter(alarm))
    _ = (county.update(1, alarm), county.update(1, collision), county.update(2, alarm))

    closed = county.close(2)
    cases: [(Str, List<Int>)] = [
      ("", [3, 2, 1]),
      (`call_type = "collision"`, [1]),
      ("entrapment or unmet > 0", []),
      ("no_rule_matched", [3, 2]),
      ("total_travel_seconds = 131", [1]),
      ("total_travel_seconds = 0", [3, 2]),
      (`rules.name = "Collision"`, [1]),
      (`rules.name = "Entrapment" or requirements.kind = "rescue"`, []),
      ("assignments.any()", [1]),
      ("was_short", [1]),
      ("version > 1", [2, 1]),
      ("closed_at = null", [3, 1]),
      ("closed_at >= 2027-03-01", [2]),
    ]
    for (filter, expected) in cases { expect ids_in(county.search(filter)) == expected }

    second = county.search("id = 2")
    expect second.int_at("items.0.version") == 2 and second.json_at("items.0.was_short") == "false"
    expect second.text_at("items.0.closed_at") == closed.text_at("closed_at")

    sorts: [(Str, List<Int>)] = [
      ("version", [3, 2, 1]),
      ("was_short", [2, 3, 1]),
      ("closed_at", [2, 1, 3]),
      ("-closed_at,id", [1, 3, 2]),
    ]
    for (sort, expected) in sorts {
      var page = county.officer.get("/incidents?sort={sort}&limit=1")
      for at, id in expected {
        if at > 0 {
          page = county.officer.get("/incidents?sort={sort}&limit=1&after={page.text_at("next")}")
        }

        expect ids_in(page, total: 3) == [id]
      }
    }
  })
}

test "a result has just the latest version's facts and totals, in this order" {
  with_six_units(county => {
    _ = county.enter(Form { floors: 4 })
    _ = county.update(a, Form { floors: 4, without: [b5] })
    _ = county.update(a, Form { floors: 4, occupancy: "school" })
    closed = county.close(a)

    expect county.search("id = 1").json_at("items")
      == `[{"id":1,"received_at":`
        + closed.json_at("received_at")
        + `,"call_type":"structure_fire","address":"9 Elm St","latitude":39,"longitude":-77`
        + `,"occupancy":"school","floors":4,"entrapment":false,"hazmat":false`
        + `,"no_rule_matched":false,"unmet":0,"total_travel_seconds":1164,"version":3`
        + `,"closed_at":`
        + closed.json_at("closed_at")
        + `,"was_short":true}]`
    expect ids_in(county.search(`assignments.call_sign = "B5"`)) == [a]
    expect ids_in(county.search("requirements.unmet > 0")).is_empty()
  })
}

test "a search that makes no sense is refused" {
  with_server(() => {
    county = set_up_county()
    for filter in [
      "floors >",
      "storeys > 3",
      `floors = "three"`,
      "units.any()",
      "1; drop table unit",
    ] {
      expect county.search(filter).status() == 400
    }

    expect county.officer.get("/incidents?sort=storeys").status() == 400
  })
}

test "a rule's condition finds just the incidents that the rule matched" {
  with_server(() => {
    county = set_up_county()
    cases: [(Str, List<Int>)] = [
      ("floors < 3", [4]),
      ("not floors < 3", [3, 2, 1]),
      ("patients != 0", [4, 2, 1]),
      ("patients not in (0, 1)", [4, 2, 1]),
      (`occupancy not like "SCH%"`, [4, 2, 1]),
      (`occupancy contains "OUS"`, [4]),
      ("patients = null", [4, 1]),
      (`occupancy in ("school", "hospital") or hazmat`, [4, 3]),
      (`call_type starts_with "STRUCT" or entrapment`, [4, 3, 2]),
      (`address like "_ elm%" and latitude >= 39 and longitude < -76.5`, [4, 3, 2, 1]),
    ]
    for n, (condition, _) in cases {
      expect county.officer.post("/rules", rule_body("R{n}", condition, [("engine", 1)])).status()
        == 201
    }

    enter_four_incidents(county)
    for n, (condition, expected) in cases {
      expect ids_in(county.search(condition)) == expected
      expect ids_in(county.search(`rules.name = ` + json.quote("R{n}"))) == expected
    }
  })
}

test "when searches pile up, the extra ones are refused and an incident still gets through" {
  with_server(() => {
    county = set_up_county()
    set_peer("sql", :slow(1s))
    (statuses, crash) = tasks.all(
      () => tasks.map_index(30, _ => county.search("unmet > 0").status()),
      () => {
        wait(5s)
        county.enter(collision)
      },
    )
    expect crash.status() == 201
    expect statuses.has(200) and statuses.has(503) and statuses.all(status => status is 200 | 503)
  })
}

test "an address isn't logged when it's searched for, or when its request fails" {
  with_server(() => {
    county = set_up_county()
    since = checkpoint()
    expect county.enter(Form { ..collision, floors: 0 }).status() == 400
    expect county.enter(collision).status() == 201
    expect ids_in(county.search(`address = "9 Elm St"`)) == [1]
    expect county.search(`floors = "9 Elm St"`).status() == 400
    expect county.search(`address = "9 Elm St`).status() == 400

    set_peer("sql", :down)
    expect county.enter(collision).status() == 503
    expect county.search(`address = "9 Elm St"`).status() == 503
    expect since.was_logged("/incidents") and not since.was_logged("Elm")
  })
}

// Incident 1 is a tall fire, 2 is a fire, and 3 matched no rule.
fn with_three_calls(scene: fn(County)) {
  with_server(() => {
    county = set_up_county()
    fire = rule_body("Fire", `call_type = "structure_fire"`, [("engine", 2)])
    expect county.officer.post("/rules", fire).status() == 201
    for n in 1..=3 { _ = county.add_unit("E{n}", ["engine"], north(n)) }
    _ = county.add_unit("B5", ["battalion_chief"], 39.05)
    for form in [Form { floors: 4 }, Form {}, Form { call_type: "other" }] {
      expect county.close(county.enter(form).int_at("id")).status() == 200
    }

    scene(county)
  })
}

test "a negative test by itself on a list is refused, and the message says what to write" {
  with_three_calls(county => {
    for filter in [
      `rules.name != "Tall fire"`,
      `rules.name not in ("Tall fire")`,
      `rules.name not like "Tall%"`,
      `requirements.kind != "ladder"`,
      `floors = 4 or assignments.call_sign != "B5"`,
    ] {
      refused = county.search(filter)
      expect refused.status() == 400
      expect refused.text_at("error").contains(`not rules.name = "Tall fire"`)
    }
  })
}

test "a negative test works if it's joined with another, or is on the incident's own fields" {
  with_three_calls(county => {
    cases: [(Str, List<Int>)] = [
      (`not rules.name = "Tall fire"`, [3, 2]),
      (`requirements.any(kind != "engine" and required = 1)`, [1]),
      (`requirements.any(kind != "engine" or required = 1)`, [1]),
      (`requirements.any(not (kind = "engine" or kind = "ladder"))`, [1]),
      ("floors != 4", [3, 2]),
      ("rules.any(^floors != 4)", [2]),
      (`address != "rules.name != x"`, [3, 2, 1]),
    ]
    for (filter, expected) in cases { expect ids_in(county.search(filter)) == expected }
  })
}

test "a negative test that's answered finds just the incidents that the plain one doesn't" {
  with_three_calls(county => {
    for (field, value) in [
      ("floors", "4"),
      ("call_type", `"other"`),
      ("rules.rule_id", "1"),
      ("rules.name", `"Tall fire"`),
      ("requirements.kind", `"ladder"`),
      ("requirements.required", "1"),
      ("requirements.unmet", "1"),
      ("assignments.unit_id", "4"),
      ("assignments.call_sign", `"B5"`),
      ("assignments.kind", `"engine"`),
      ("assignments.travel_seconds", "131"),
    ] {
      var pairs: List<(Text, Text)> = [
        ("{field} = {value}", "{field} != {value}"),
        ("{value} = {field}", "{value} != {field}"),
        ("{field} = null", "{field} != null"),
        ("{field} in ({value})", "{field} not in ({value})"),
      ]
      if value.starts_with(`"`) {
        for word in ["like", "contains", "starts_with"] {
          pairs.push(("{field} {word} {value}", "{field} not {word} {value}"))
        }

        pairs.push(("address = {field}", "address != {field}"))
        pairs.push(("{field} = requirements.kind", "{field} != requirements.kind"))
      }

      for (plain, negative) in pairs {
        opposite = ids_in(county.search("not {plain}"))
        for filter in ["{negative}", "id < 0 or ({negative} and id > 0)", "not not {negative}"] {
          found = county.search(filter)
          if found.status() == 400 {
            expect negative.contains(".")
          } else {
            expect ids_in(found) == opposite
          }
        }
      }
    }
  })
}
