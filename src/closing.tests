// A dispatcher closes an incident once it's over.
import keys { KeyChecks }
import tasks
import server/scenarios { wait }
import server/test_db
import ./fires { a, b, e2, q1, with_five_units }
import ./scenes { Form, county_with_one_rule, is_conflict, north, plan, with_server }

with scenarios
with Keys, KeyChecks = scenes.database_keys()

test "closing an incident frees its own units, leaves their statuses, and happens once" {
  with_server(() => {
    county = county_with_one_rule(engines: 3)
    for n in 1..=4 { _ = county.add_unit("E{n}", ["engine"], north(n)) }
    fire = county.fire()
    expect plan(county.fire()) == ["+E4:engine:405"]
    county.report(1, "responding", age: none)
    county.report(3, "out_of_service", age: none)

    wait(1h)
    closed = county.close(1)
    expect closed.status() == 200 and not fire.contains("closed_at")
    expect closed.text_at("closed_at").starts_with("2027-03-01T10:00")
    expect closed.json_at("committed") == "[]" and closed.json_at("departed") == "[]"
    expect scenes.version_in(closed.body) == scenes.version_in(fire.body)
    expect [1, 2, 3].all(id => county.ties_of(id) == (none, none)) and county.ties_of(4) == (2, 2)
    expect test_db.rows("select status from unit order by id")
      == [["responding"], ["available"], ["out_of_service"], ["available"]]

    wait(1h)
    expect plan(county.fire()) == ["+E2:engine:222"]
    expect county.close(1).body == closed.body and county.ties_of(2) == (3, 3)
    expect county.show(1).body == closed.body
    expect county.close(9).status() == 404
  })
}

test "a closed fire leaves the open list, gives up its units and can't be updated" {
  with_five_units(county => {
    _ = county.fire()
    county.report(q1, "responding")
    expect county.dispatcher.get("/open-incidents").json_at("items") == "[{county.show(a).body}]"

    closed = county.close(a)
    expect closed.status() == 200
    expect closed.json_at("committed") == "[]" and closed.json_at("departed") == "[]"
    expect county.dispatcher.get("/units").text_at("items.0.status") == "responding"
    expect county.ties_of(q1) == (none, none) and county.ties_of(e2) == (none, none)
    expect county.close(a).text_at("closed_at") == closed.text_at("closed_at")
    for version in 0..=2 {
      expect is_conflict(county.try_update(a, Form { version }), "incident_closed")
    }

    next = county.fire()
    expect plan(next) == ["+E2:engine:222", "+E3:engine:314"]
    expect county.dispatcher.get("/open-incidents").json_at("items") == "[{next.body}]"
  })
}

test "a fire that's closed during its update, and during another's entry, keeps no unit" {
  with_five_units(county => {
    _ = county.fire()
    (updated, closed, other) = simulate(
      only: [],
      () => tasks.all(
        () => county.try_update(a, Form { version: 1, floors: 4 }),
        () => county.close(a),
        () => county.fire(),
      ),
    )

    expect closed.status() == 200 and other.status() == 201
    expect updated.status() == 200 or is_conflict(updated, "incident_closed")
    expect closed.int_at("version") == if updated.status() == 200 { 2 } else { 1 }
    expect county.show(a).body == closed.body and county.show(b).body == other.body
    expect test_db.rows("select 1 from unit where 1 in (committed_to, held_for)").is_empty()
  })
}
