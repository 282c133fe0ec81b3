// Text that people tell things apart by has to say something.
import json
import keys { KeyChecks }
import random
import sql
import server/scenarios
import ./scenes {
  County, Form, county_with_one_rule, is_bad_field, password_of, rule_body, unit_body, with_server,
}

with scenarios
with Keys, KeyChecks = scenes.database_keys()

test "a fire with a blank address holds no unit, and an update to one makes no version" {
  blank = each(" ", "\t\n")
  with_server(() => {
    county = county_with_one_rule()
    engine = county.add_e1()
    expect is_bad_field(county.enter(Form { address: blank }), "address")
    expect county.ties_of(engine) == (none, none)

    fire = county.enter(Form { address: " 9 Elm St " })
    expect fire.status() == 201 and fire.text_at("address") == " 9 Elm St "
    expect is_bad_field(county.try_update(1, Form { address: blank, version: 1 }), "address")
    expect county.show(1).body == fire.body
  })
}

test "one space isn't a call sign, a station's name or a rule's name" {
  with_server(() => {
    County { officer, station_id, .. } = county_with_one_rule()
    expect is_bad_field(officer.post("/units", unit_body(" ", station_id, ["engine"])), "call_sign")
    expect is_bad_field(officer.post("/stations", `{"name":" "}`), "name")
    expect is_bad_field(officer.post("/rules", rule_body(" ", "true", [("engine", 1)])), "name")
  })
}

test "a zero-width space is blank too, but a key's label may be blank" {
  with_server(() => {
    county = county_with_one_rule()
    expect is_bad_field(county.enter(Form { address: "\u{200b}" }), "address")
    station = json.object().put("name", "\u{200b}").finish()
    expect is_bad_field(county.officer.post("/stations", station), "name")

    key = json.object().put("label", " ").put("password", password_of("olga")).finish()
    expect county.officer.post("/stations/{county.station_id}/keys", key).status() == 201
  })
}

const spaces: [Str] = [
  " ",
  "\t",
  "\n",
  "\r",
  "\u{b}",
  "\u{c}",
  "\u{85}",
  "\u{a0}",
  "\u{2003}",
  "\u{2028}",
  "\u{3000}",
]

test "each route refuses white space alone, and keeps any other text as it was sent" (seed: u64) {
  with_server(() => {
    County { officer, station_id, .. } = county_with_one_rule()
    expect officer.post("/units", unit_body("E1", station_id, ["engine"])).status() == 201
    expect officer.post("/incidents", Form {}.body()).status() == 201

    var rng = random.new(seed)
    blank = List.filled_by(1 + rng.below(3), _ => spaces[rng.below(spaces.size)]).join("")
    for (added, changed) in [(blank, blank), ("{blank}x{blank}", "{blank}y{blank}")] {
      for (field, text, reply) in [
        ("address", added, officer.post("/incidents", Form { address: added }.body())),
        (
          "address",
          changed,
          officer.put("/incidents/1", Form { address: changed, version: 1 }.body()),
        ),
        ("call_sign", added, officer.post("/units", unit_body(added, station_id, ["engine"]))),
        ("call_sign", changed, officer.put("/units/1", unit_body(changed, station_id, ["engine"]))),
        ("name", added, officer.post("/rules", rule_body(added, "true", [("engine", 1)]))),
        ("name", changed, officer.put("/rules/1", rule_body(changed, "true", [("engine", 1)]))),
        ("name", added, officer.post("/stations", json.object().put("name", added).finish())),
      ] {
        expect if text == blank { is_bad_field(reply, field) } else { reply.text_at(field) == text }
      }
    }
  })
}

test "records that are already blank are still shown, searched and dispatched" {
  rows: Sql = """
    insert into station (name) values (' ');
    insert into rule (name, condition, requires) values (' ', 'true', jsonb_build_object('engine', 1));
    insert into unit (call_sign, station_id, capabilities) values (' ', 1, array['engine']);
    with entered as (insert into incident (version) values (1))
    insert into incident_version
      (incident_id, version, call_type, address, latitude, longitude, entrapment, hazmat)
    values (1, 1, 'structure_fire', ' ', 39, -77, false, false)
    """
  with_server(inserts: [rows], () => {
    admin = scenes.log_in("admin")
    for (path, field) in [
      ("/stations", "name"),
      ("/rules", "name"),
      ("/units", "call_sign"),
      ("/open-incidents", "address"),
      ("/incidents?filter={`address = " "`.percent_encode()}", "address"),
    ] {
      expect admin.get(path).text_at("items.0.{field}") == " "
    }

    report = scenes.report_body("available", 39.01, scenes.ago(0s))
    expect scenes.add_terminal(1).put("/terminal/units/1", report).status() == 200
    updated = admin.put("/incidents/1", Form { version: 1 }.body())
    expect updated.text_at("assignments.0.call_sign") == " "
      and updated.text_at("rules.0.name") == " "
    expect admin.post("/incidents/1/close", "").text_at("address") == "9 Elm St"
    expect admin.get("/incidents/1/versions/1").text_at("address") == " "
  })
}
