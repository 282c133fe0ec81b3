// These tests run the real server beside an empty database, on a simulated network and clock.
import json
import keys { FakeKeys }
import server/db { Schema }
import server/scenarios { Reply, anonymous }
import server/test_db

with scenarios

// The test database accepts any client, so its password is empty.
with Keys, KeyChecks = FakeKeys.with_keys([("DATABASE_URL", "".bytes)])

fn with_server(scene: fn()) {
  settings = ["ADMIN_NAME=admin", "ADMIN_PASSWORD=admin's own password"]
  test_db.run(main, database.Migrations.steps, settings: settings, scene)
}

fn try_login(name: Str, password: Str) -> Reply {
  anonymous().post("/login", json.object().put("name", name).put("password", password).finish())
}

test "the first admin logs in with the password from the settings" {
  with_server(() => {
    expect try_login("admin", "admin's own password").text_at("name") == "admin"
    expect try_login("admin", "a guess").status() == 401
  })
}
