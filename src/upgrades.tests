// The server starts on a database that an earlier build left, and migrates it.
import keys { KeyChecks }
import sql
import server/db { Schema }
import server/scenarios { wait }
import ./database { Migrations }
import ./scenes { Form, attempt, committed, plan, with_server }

with scenarios
with Keys, KeyChecks = scenes.database_keys()

// Each earlier build, with how many migrations it had and the name of its last. Steps are only
// added at the end, so these never change.
table Build             | migrations: Int {
  before_database_rules | 11  // add_unit_hold
  before_versions       | 27  // add_unit_last_as_of
  before_reopening      | 60  // index_open_incidents
  first_with_reopening  | 70  // commitment_begins_with_hold_or_reopened
}

// Starts today's server on that build's tables, once they have the `rows`.
fn upgrade_from(build: Build, rows: [sql.Sql], autostart: Bool = true, scene: fn()) {
  with_server(rows, Migrations.steps[..build.migrations], autostart, scene)
}

test "a database from before it had rules keeps its incidents and holds, and gains the rules" {
  rows: sql.Sql = """
    insert into station (name) values ('North');
    insert into incident (call_type, address, latitude, longitude, entrapment, hazmat)
      values ('alarm', '1 Oak St', 39, -77, false, false);
    insert into unit (call_sign, station_id, capabilities, status, latitude, longitude, reported_at, held_for)
      values ('E1', 1, array['engine'], 'available', 39, -77, now(), 1);
    insert into requirement values (1, 'engine', 2, 1);
    insert into assignment values (1, 1, 'E1', 'engine', 39, now())
    """
  upgrade_from(:before_database_rules, [rows], autostart: false, () => {
    // On the simulated network, so many steps take longer than a scene's own start would wait.
    _ = scenarios.start_command("")
    wait(30s)

    admin = scenes.log_in("admin")
    expect admin.get("/incidents/1").text_at("assignments.0.call_sign") == "E1"
    expect attempt("delete from assignment").contains("committed_by_its_assignment")
    expect admin.delete("/incidents/1/holds/1").status() == 204
    expect attempt("delete from assignment").contains("assignment_is_kept")
  })
}

test "an earlier build's incidents keep their far units, and show whether a rule matched" {
  rows: sql.Sql = """
    insert into station (name) values ('North');
    with entered as (
      insert into incident (call_type, address, latitude, longitude, entrapment, hazmat)
      values ('alarm', '1 Oak St', 39, -77, false, false), ('alram', '2 Oak St', 39, -77, false, false)
    ), matched as (
      insert into incident_rule values (1, 1, 'Alarm', 'true', jsonb_build_object('engine', 1))
    ), required as (
      insert into requirement values (1, 'engine', 1, 0)
    ), assigned as (
      insert into assignment values (1, 1, 'E1', 'engine', 732000, now())
    )
    insert into unit (call_sign, station_id, capabilities, status, latitude, longitude, reported_at, held_for)
    values ('E1', 1, array['engine'], 'available', 0, 0, now(), 1)
    """
  upgrade_from(:before_versions, [rows], () => {
    admin = scenes.log_in("admin")
    far = admin.get("/incidents/1")
    expect far.int_at("assignments.0.travel_seconds") == 732_000
    expect far.json_at("no_rule_matched") == "false"
    expect far.int_at("version") == 1 and far.text_at("made_at") == far.text_at("received_at")
    expect far.json_at("assignments.0.added") == "true" and far.text_at("address") == "1 Oak St"
    expect admin.get("/incidents/2").json_at("no_rule_matched") == "true"

    expect admin.get("/units").int_at("items.0.held_for") == 1
    left = scenes.add_terminal(1).put("/terminal/units/1", `{"status":"responding"}`)
    expect scenes.hold_in(left) is none and left.int_at("committed_to") == 1
  })
}

// E1 is held for incident 1. E2 has left for it, E3 has left for incident 2, and 3 got no units.
test "an earlier build's incidents are open if they hold units, with just those committed" {
  rows: sql.Sql = """
    insert into station (name) values ('North');
    with entered as (
      insert into incident (call_type, address, latitude, longitude, entrapment, hazmat)
      select 'alarm', n || ' Oak St', 39, -77, false, false from generate_series(1, 3) n
    ), required as (
      insert into requirement values (1, 'engine', 2, 0), (2, 'engine', 1, 0), (3, 'engine', 1, 1)
    ), assigned as (
      insert into assignment
      values (1, 1, 'E1', 'engine', 60, now()), (1, 2, 'E2', 'engine', 70, now()),
        (2, 3, 'E3', 'engine', 80, now())
    )
    insert into unit (call_sign, station_id, capabilities, status, latitude, longitude, reported_at, held_for)
    select 'E' || n, 1, array['engine'], 'available', 39, -77, now(), (n + 1) / 2
    from generate_series(1, 3) n
    """
  left: sql.Sql = "update unit set status = 'responding', held_for = null where id > 1"
  upgrade_from(:before_versions, [rows, left], () => {
    admin = scenes.log_in("admin")
    open = admin.get("/incidents/1")
    expect not open.contains("closed_at") and open.json_at("departed") == "[2]"
    expect open.json_at("committed")
      == `[{"unit_id":1,"call_sign":"E1","status":"available","spare":false}]`

    for id in 2..=3 {
      closed = admin.get("/incidents/{id}")
      expect closed.text_at("closed_at") == closed.text_at("received_at")
      expect closed.json_at("committed") == "[]" and closed.json_at("departed") == "[]"
    }
  })
}

test "a fire that an earlier build closed reopens with no units" {
  entered: sql.Sql = """
    insert into station (name) values ('North');
    insert into rule (name, condition, requires) values ('Fire', 'true', jsonb_build_object('engine', 2));
    insert into unit (call_sign, station_id, capabilities, status, latitude, longitude, reported_at)
    values ('Q1', 1, array['engine', 'ladder'], 'available', 39.01, -77, now()),
      ('E2', 1, array['engine'], 'available', 39.02, -77, now());
    with entered as (
      insert into incident (version) values (1)
    ), made as (
      insert into incident_version
        (incident_id, version, call_type, address, latitude, longitude, entrapment, hazmat)
      values (1, 1, 'structure_fire', '9 Elm St', 39, -77, false, false)
    ), required as (
      insert into requirement values (1, 'engine', 2, 0)
    ), assigned as (
      insert into assignment values (1, 1, 'Q1', 'engine', 131, now()), (1, 2, 'E2', 'engine', 222, now())
    )
    update unit set held_for = 1, committed_to = 1, added_in = 1
    """
  closed: sql.Sql = """
    update unit set held_for = null, committed_to = null, added_in = null;
    update incident set closed_at = now()
    """
  upgrade_from(:before_reopening, [entered, closed], () => {
    dispatcher = scenes.add_person("dana", :dispatcher)
    expect scenes.add_terminal(1).post("/incidents/1/reopen", "").status() == 401
    expect dispatcher.post("/incidents/999/reopen", "").status() == 404
    expect dispatcher.get("/incidents/1").contains("closed_at")

    reopened = dispatcher.post("/incidents/1/reopen", "")
    expect reopened.status() == 200 and not reopened.contains("closed_at")
    expect reopened.json_at("committed") == "[]" and reopened.json_at("departed") == "[1,2]"
    expect plan(dispatcher.put("/incidents/1", Form { version: 1 }.body()))
      == ["+Q1:engine:131", "+E2:engine:222"]
  })
}

// Fire 1 had all seven units. It was closed, reopened 60 minutes ago, and closed again 50 minutes
// ago.
//
// - Unit 1 has had no other fire.
// - Fire 2 has since taken 2 and 3, released 3, and closed.
// - Fire 3 had 4 and 5 before fire 1 did. It has since been reopened, got both, and released 5.
// - Fire 4 had 6 before fire 1 did, and fire 5 had 7 while fire 1 was first closed.
test "a unit that another fire took under an earlier build doesn't come back either" {
  rows: sql.Sql = """
    alter table incident disable trigger user;
    alter table requirement disable trigger user;
    alter table assignment disable trigger user;
    create table fire as
      select id, now() - made * interval '1 minute' as made_at, units,
        now() - closed * interval '1 minute' as closed_at,
        now() - reopened * interval '1 minute' as reopened_at
      from (values (1, 80, 50, 60, array[1, 2, 3, 4, 5, 6, 7]), (2, 40, 30, null, array[2, 3]),
        (3, 99, null, 20, array[4, 5]), (4, 95, 90, null, array[6]), (5, 70, 65, null, array[7])
      ) as given (id, made, closed, reopened, units);
    insert into station (name) values ('North');
    with entered as (
      insert into incident (id, received_at, closed_at, reopened_at)
      select id, made_at, closed_at, reopened_at from fire)
    insert into incident_version
      (incident_id, version, made_at, call_type, address, latitude, longitude, entrapment, hazmat)
      select id, 1, made_at, 'structure_fire', '9 Elm St', 39, -77, false, false from fire;
    insert into requirement select id, 'engine', cardinality(units), 0 from fire;
    insert into assignment select id, n, 'E' || n, 'engine', 39, made_at from fire, unnest(units) n;
    insert into unit (call_sign, station_id, capabilities, status, latitude, longitude, reported_at)
      select 'E' || n, 1, array['engine'], 'available', 39, -77, now() from generate_series(1, 7) n;
    update unit set held_for = 3, committed_to = 3, added_in = 1 where id = 4;
    insert into freed_unit
      select id, n, 1, made_at from fire, unnest(units) n where id <> 3 and (id, n) <> (2, 3);
    drop table fire;
    alter table incident enable trigger user;
    alter table requirement enable trigger user;
    alter table assignment enable trigger user
    """
  order = each([1, 2, 4, 5], [5, 4, 2, 1])
  upgrade_from(:first_with_reopening, [rows], () => {
    admin = scenes.log_in("admin")
    for id in order {
      expect admin.post("/incidents/{id}/reopen", "").status() == 200
    }

    expect List.filled_by(5, at => committed(admin.get("/incidents/{at + 1}")))
      == [[1, 6, 7], [2], [4], [], []]
  })
}
