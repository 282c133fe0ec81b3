import keys { KeyChecks }
import server/scenarios { checkpoint }
import ./scenes { add_person, key_body, with_key, with_server }

with scenarios
with Keys, KeyChecks = scenes.database_keys()

test "officers add stations, each with a name of its own" {
  with_server(() => {
    (olga, dana) = (add_person("olga", :officer), add_person("dana", :dispatcher))
    expect dana.post("/stations", `{"name":"North"}`).status() == 403
    expect olga.post("/stations", `{"name":"North"}`).status() == 201
    expect olga.post("/stations", `{"name":"North"}`).status() == 409
    expect dana.get("/stations").json_at("items") == `[{"id":1,"name":"North"}]`
  })
}

test "a key takes an officer's password, is shown once, and can be revoked" {
  with_server(() => {
    (olga, dana) = (add_person("olga", :officer), add_person("dana", :dispatcher))
    path = "/stations/{scenes.add_station(olga, "North")}/keys"
    expect dana.post(path, key_body("dana")).status() == 403
    expect olga.post(path, key_body("dana")).status() == 403
    expect olga.post("/stations/99/keys", key_body("olga")).status() == 404

    made = olga.post(path, key_body("olga"))
    (id, key) = (made.text_at("id"), made.text_at("key"))
    listed = olga.get(path)
    expect listed.text_at("items.0.id") == id and not listed.contains(key)
    expect dana.get(path).status() == 403 and dana.delete("{path}/{id}").status() == 403

    // A key is not for a person's routes.
    expect with_key(key).get("/stations").status() == 401

    expect olga.delete("/stations/99/keys/{id}").status() == 404
    expect olga.delete("{path}/{id}").status() == 204
    expect olga.delete("{path}/{id}").status() == 404
    expect olga.get(path).int_at("items.size") == 0
  })
}

test "neither a key nor the password that made it is stored or logged" {
  with_server(() => {
    olga = add_person("olga", :officer)
    path = "/stations/{scenes.add_station(olga, "North")}/keys"
    since = checkpoint()
    key = olga.with_header("idempotency-key", "desk").post(path, key_body("olga")).text_at("key")
    expect with_key(key).get("/terminal/units").status() == 200
    expect since.places_reached("watch desk") == [:peer("sql")]
    expect since.places_reached(key).is_empty()
    expect since.places_reached(scenes.password_of("olga")).is_empty()
  })
}
