import keys { KeyChecks }
import tasks
import server/scenarios
import ./scenes { add_person, add_station, unit_body, with_server }

with scenarios
with Keys, KeyChecks = scenes.database_keys()

test "officers add, change and remove units" {
  with_server(() => {
    (olga, dana) = (add_person("olga", :officer), add_person("dana", :dispatcher))
    (north, south) = (add_station(olga, "North"), add_station(olga, "South"))
    (engine, quint) =
      (unit_body("E1", north, ["engine"]), unit_body("Q1", south, ["engine", "ladder"]))
    expect dana.post("/units", engine).status() == 403
    path = "/units/{olga.post("/units", engine).int_at("id")}"
    expect dana.put(path, quint).status() == 403 and dana.delete(path).status() == 403

    expect olga.put(path, quint).status() == 200
    listed = dana.get("/units")
    expect listed.text_at("items.0.call_sign") == "Q1"
      and listed.int_at("items.0.station_id") == south
    expect listed.json_at("items.0.capabilities") == `["engine","ladder"]`

    expect olga.delete(path).status() == 204
    expect olga.delete(path).status() == 404 and olga.put(path, quint).status() == 404
  })
}

test "a unit needs a station, a call sign of its own and well-spelled capabilities" {
  with_server(() => {
    olga = add_person("olga", :officer)
    north = add_station(olga, "North")
    expect olga.post("/units", unit_body("E1", north, ["engine"])).status() == 201
    expect olga.post("/units", unit_body("E1", north, ["ladder"])).status() == 409
    expect olga.post("/units", unit_body("E2", 99, ["engine"])).text_at("field") == "station_id"
    expect olga.post("/units", unit_body("E2", north, [])).status() == 400
    expect olga.post("/units", unit_body("E2", north, ["Engine"])).status() == 400
  })
}

test "of two units that race for the fleet's last place, one gets it" {
  fill: Sql = """
    insert into station (name) values ('North');
    insert into unit (call_sign, station_id, capabilities)
    select 'U' || n, 1, array['engine'] from generate_series(1, 1999) n
    """
  with_server(inserts: [fill], () => {
    admin = scenes.log_in("admin")
    statuses = simulate(only: [], () => {
      tasks.map_index(2, i => admin.post("/units", unit_body("E{i}", 1, ["engine"])).status())
    })

    expect statuses.sorted() == [201, 409]
  })
}

test "the fleet has a limit on its kinds" {
  with_server(() => {
    admin = scenes.log_in("admin")
    north = add_station(admin, "North")
    for n in 0..5 {
      kinds = List.filled_by(20, i => "kind_{n}_{i}")
      expect admin.post("/units", unit_body("U{n}", north, kinds)).status() == 201
    }

    expect admin.post("/units", unit_body("E1", north, ["engine"])).text_at("code") == "over_quota"
    expect admin.get("/units").int_at("items.size") == 5
  })
}
