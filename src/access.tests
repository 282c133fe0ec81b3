import keys { KeyChecks }
import server/access_test { Customer }
import server/scenarios
import ./scenes {
  Form, add_person, add_station, add_terminal, ago, alarm, report_body, rule_body, unit_body,
}

with scenarios
with Keys, KeyChecks = scenes.database_keys()

fn set_up(name: Str) -> Customer {
  (officer, dispatcher) =
    (add_person("{name}_officer", :officer), add_person("{name}_dispatcher", :dispatcher))
  station_id = add_station(officer, name)
  terminal = add_terminal(station_id)
  _ = officer.post("/stations/{station_id}/keys", scenes.key_body("{name}_officer"))
  _ = officer.post("/rules", rule_body(name, "true", [("engine", 1)]))
  unit_id = officer.post("/units", unit_body(name, station_id, ["engine"])).int_at("id")
  for status in ["out_of_service", "responding", "on_scene", "available"] {
    as_of: Text? = if status == "available" { ago(0s) } else { none }
    _ = terminal.put("/terminal/units/{unit_id}", report_body(status, 39.01, as_of))
  }

  incident_id = dispatcher.post("/incidents", alarm.body()).int_at("id")
  facts = Form { ..alarm, floors: 2, patients: 1, entrapment: false, hazmat: false }
  _ = dispatcher.put(
    "/incidents/{incident_id}",
    Form { ..facts, version: 1, without: [8, 9] }.body(),
  )
  _ = officer.get("/incidents?filter=not%20hazmat&sort=id")
  Customer {
    people: [scenes.log_in("admin"), officer, dispatcher, terminal],
    refused: [
      (officer, "/accounts/*"),
      (dispatcher, "POST PUT DELETE /* except /login /logout /password /incidents/*"),
      (terminal, "/* except /login /healthz /terminal/*"),
    ],
  }
}

// This finds the routes by itself, so it covers any that are added later. Everyone works for one
// county, so there are no customers to keep apart.
test "each role is refused by the routes that aren't for it" {
  set_time_limit(5m)
  access_test.run(scene => scenes.with_server(scene), set_up, [
    :shared("/*"),
    :untested("PUT /password"),  // It works once for each password, so accounts.tests has it.
  ])
}
