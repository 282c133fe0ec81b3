import keys { KeyChecks }
import server/scenarios
import ./scenes { county_with_one_rule, north, unit_body, with_server }

with scenarios
with Keys, KeyChecks = scenes.database_keys()

test "an incident lists the units that it still has, and those that have gone, in id order" {
  with_server(() => {
    county = county_with_one_rule(engines: 5)
    for n in 1..=5 { _ = county.add_unit("E{n}", ["engine"], north(6 - n)) }
    fire = county.fire()
    expect fire.int_at("committed.size") == 5 and fire.json_at("departed") == "[]"

    expect county.dispatcher.delete("/incidents/1/holds/1").status() == 204
    county.report(2, "on_scene", age: none)
    expect county.officer.delete("/units/3").status() == 204
    renamed = unit_body("E9", county.station_id, ["engine"])
    expect county.officer.put("/units/4", renamed).status() == 200
    county.report(5, "out_of_service", age: none)

    now = county.show(1)
    expect now.json_at("departed") == "[1,3,5]"
    expect now.json_at("committed")
      == `[{"unit_id":2,"call_sign":"E2","status":"on_scene","spare":false},`
        + `{"unit_id":4,"call_sign":"E9","status":"available","spare":false}]`
    expect now.int_at("version") == 1 and now.json_at("assignments") == fire.json_at("assignments")
  })
}

test "the open incidents come in full, oldest first, in pages" {
  with_server(() => {
    county = county_with_one_rule()
    _ = county.add_e1()
    expect county.dispatcher.get("/open-incidents").json_at("items") == "[]"
    fires = List.filled_by(4, _ => county.fire().body)
    expect county.close(2).status() == 200

    first = county.dispatcher.get("/open-incidents?limit=2")
    expect first.json_at("items") == "[{fires[0]},{fires[2]}]"
    last = county.dispatcher.get("/open-incidents?limit=2&after={first.text_at("next")}")
    expect last.json_at("items") == "[{fires[3]}]" and not last.contains("next")
  })
}
