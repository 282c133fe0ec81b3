import keys { KeyChecks }
import tasks
import server/scenarios { anonymous, as_user, kill, start }
import ./scenes { account_body, add_person, password_of, try_login, with_server }

with scenarios
with Keys, KeyChecks = scenes.database_keys()

test "the first admin logs in with the password from the settings" {
  with_server(() => {
    expect try_login("admin", password_of("admin")).text_at("role") == "admin"
    expect try_login("admin", "a guess").status() == 401
  })
}

test "only an admin adds, lists and removes accounts" {
  with_server(() => {
    (admin, olga) = (scenes.log_in("admin"), add_person("olga", :officer))
    listed = admin.get("/accounts")
    expect listed.text_at("items.1.name") == "olga" and listed.text_at("items.1.role") == "officer"
    path = "/accounts/{listed.text_at("items.1.id")}"

    expect anonymous().post("/accounts", account_body("eve", :admin)).status() == 401
    expect olga.post("/accounts", account_body("eve", :dispatcher)).status() == 403
    expect olga.get("/accounts").status() == 403 and olga.delete(path).status() == 403
    expect admin.post("/accounts", account_body("olga", :dispatcher)).status() == 409

    expect admin.delete(path).status() == 204
    expect olga.post("/logout", "").status() == 401
    expect try_login("olga", password_of("olga")).status() == 401
  })
}

fn path_of(name: Str) -> Text {
  "/accounts/{try_login(name, password_of(name)).text_at("id")}"
}

test "an admin removes another admin, but not themselves" {
  with_server(() => {
    (admin, ada) = (scenes.log_in("admin"), add_person("ada", :admin))
    expect add_person("olga", :officer).delete(path_of("ada")).status() == 403
    own = admin.delete(path_of("admin"))
    expect own.status() == 403 and own.text_at("code") == "outranked"
    expect admin.delete("/accounts/nobody").status() == 404

    expect admin.delete(path_of("ada")).status() == 204
    expect ada.get("/accounts").status() == 401
    expect try_login("ada", password_of("ada")).status() == 401
  })
}

// An admin removes another, or themselves. Both are given by number.
data Removal { sender: Int, target: Int }

// Whether some order of the removals, made one at a time, would give these statuses.
fn can_take_turns(admins: [Int], replies: [(Removal, Int)]) -> Bool {
  for at, (Removal { sender, target }, status) in replies {
    expected = if not admins.has(sender) {
      401
    } else if sender == target {
      403
    } else if admins.has(target) {
      204
    } else {
      404
    }

    left = admins.filter(admin => expected != 204 or admin != target)
    if status == expected and can_take_turns(left, replies[..at] + replies[at + 1..]) {
      return true
    }
  }

  replies.is_empty()
}

test "admins who remove each other at once take turns, and one is always left" {
  set_time_limit(5m)

  // Each admin removes the one whose number is in their place.
  targets = each<List<Int>>([1, 0], [1, 0, 2], [1, 0, 0], [1, 2, 0])
  with_server(() => {
    names = ["admin", "ada", "abe"][..targets.size]
    for name in names[1..] { _ = add_person(name, :admin) }
    (admins, paths) = (names.map(name => scenes.log_in(name)), names.map(name => path_of(name)))
    replies = simulate(only: [], () => tasks.map_index(targets.size, sender => {
      target = targets[sender]
      (Removal { sender, target }, Int(admins[sender].delete(paths[target]).status()))
    }))

    expect can_take_turns(List.filled_by(targets.size, n => n), replies)
    for n, admin in admins {
      is_removed = replies.any(((removal, status)) => removal.target == n and status == 204)
      expect admin.get("/accounts").status() == if is_removed { 401 } else { 200 }
    }

    expect admins.any(admin => admin.get("/accounts").status() == 200)
  })
}

test "the first admin stays removed, though the settings still name them" {
  with_server(() => {
    ada = add_person("ada", :admin)
    expect ada.delete(path_of("admin")).status() == 204
    kill()
    start([])
    expect try_login("admin", password_of("admin")).status() == 401
    expect ada.get("/accounts").int_at("items.size") == 1
  })
}

test "a new password ends the old one and its sessions, and logging out ends a session" {
  with_server(() => {
    dana = add_person("dana", :dispatcher)
    guess = `{"old_password":"a guess","password":"one that only dana knows"}`
    expect dana.put("/password", guess).status() == 403

    changed = dana.put("/password", guess.replace("a guess", password_of("dana")))
    expect dana.post("/logout", "").status() == 401
    expect try_login("dana", password_of("dana")).status() == 401
    expect try_login("dana", "one that only dana knows").status() == 200

    again = as_user("dana").with_login(changed)
    expect again.post("/logout", "").status() == 204
    expect again.post("/logout", "").status() == 401
  })
}
