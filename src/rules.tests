import keys { KeyChecks }
import tasks
import server/scenarios
import ./scenes { add_person, is_bad_field, rule_body, with_server }

with scenarios
with Keys, KeyChecks = scenes.database_keys()

test "only officers add, change and remove rules" {
  with_server(() => {
    (olga, dana) = (add_person("olga", :officer), add_person("dana", :dispatcher))
    first = rule_body("Entrapment", "entrapment", [("rescue", 1)])
    second = rule_body("Trapped", "entrapment and patients > 1", [("rescue", 2)])
    expect dana.post("/rules", first).status() == 403
    path = "/rules/{olga.post("/rules", first).int_at("id")}"
    expect olga.post("/rules", first).status() == 409
    expect dana.put(path, second).status() == 403 and dana.delete(path).status() == 403

    expect olga.put(path, second).status() == 200
    expect dana.get("/rules").json_at("items")
      == `[{"id":1,"name":"Trapped","condition":"entrapment and patients > 1","requires":{"rescue":2}}]`

    expect olga.delete(path).status() == 204
    expect olga.delete(path).status() == 404 and olga.put(path, second).status() == 404
  })
}

test "a rule that couldn't be applied is never saved" {
  with_server(() => {
    admin = scenes.log_in("admin")
    expect admin.post("/rules", rule_body("All", "true", [("engine", 1)])).status() == 201
    for (field, body) in [
      ("condition", rule_body("Bad", "floors >=", [("engine", 1)])),
      ("condition", rule_body("Bad", "storeys >= 3", [("engine", 1)])),
      ("requires", rule_body("Bad", "true", [])),
      ("requires.engine", rule_body("Bad", "true", [("engine", 0)])),
      ("requires.Engine", rule_body("Bad", "true", [("Engine", 1)])),
    ] {
      for reply in [admin.post("/rules", body), admin.put("/rules/1", body)] {
        expect is_bad_field(reply, field)
      }
    }
  })
}

test "of two rules that race for the last place, one gets it" {
  fill: sql.Sql = """
    insert into rule (name, condition, requires)
    select 'R' || n, 'true', jsonb_build_object('engine', 1) from generate_series(1, 999) n
    """
  with_server(inserts: [fill], () => {
    admin = scenes.log_in("admin")
    statuses = simulate(only: [], () => {
      tasks.map_index(
        2,
        i => admin.post("/rules", rule_body("New {i}", "true", [("engine", 1)])).status(),
      )
    })

    expect statuses.sorted() == [201, 409]
  })
}
