// The database refuses a write that would break a rule, whoever sends it. No route makes such a
// write, so these tests send plain statements.
import keys { KeyChecks }
import server/scenarios { wait }
import ./scenes { Form, alarm, attempt, collision, north, set_up_county, with_server }

with scenarios
with Keys, KeyChecks = scenes.database_keys()

fn free_all() -> Text {
  attempt("update unit set held_for = null, committed_to = null, added_in = null")
}

const held_engine = 1
const free_engine = 2
const busy_engine = 3
const free_ladder = 4

// Incident 1 was assigned `held_engine`, and is short of a rescue.
fn after_a_collision(scene: fn()) {
  with_server(() => {
    county = set_up_county()
    for n in 1..=3 { _ = county.add_unit("E{n}", ["engine"], north(n)) }
    county.report(busy_engine, "on_scene", age: none)
    expect county.add_unit("L1", ["ladder"], 39.01) == free_ladder
    crash = county.enter(Form { ..collision, entrapment: true })
    expect crash.int_at("assignments.0.unit_id") == held_engine
    scene()
  })
}

// Tries to write all of incident 2, which requires engines. The held units may get a new `status`.
fn forge(
  assigned: [Int],
  held: [Int],
  required: Int = 1,
  unmet: Int = 0,
  status: Str? = none,
) -> Text {
  attempt("""
    with entered as (
      insert into incident (id) values (2)
    ), made as (
      insert into incident_version
        (incident_id, version, call_type, address, latitude, longitude, entrapment, hazmat)
      values (2, 1, 'alarm', '1 Oak St', 39, -77, false, false)
    ), required as (
      insert into requirement values (2, 'engine', {required}, {unmet})
    ), assigned as (
      insert into assignment
      select 2, id, call_sign, 'engine', 60, reported_at from unit where id = any({assigned})
    )
    update unit set held_for = 2, committed_to = 2, added_in = 1, status = coalesce({status}, status)
    where id = any({held})
    """)
}

test "a unit is held only for an incident that was assigned it" {
  after_a_collision(() => {
    expect attempt(
      "update unit set held_for = 1, committed_to = 1, added_in = 1 where id = {free_engine}"
    ).contains("committed_by_its_assignment")
    expect forge([free_engine], [free_engine, free_ladder]).contains("committed_by_its_assignment")
    expect forge([free_engine], [free_engine]) == "saved"
  })
}

test "a hold has to end before the unit is held for another incident" {
  after_a_collision(() => {
    expect forge([held_engine], [held_engine]).contains("hold_is_not_overwritten")
    expect free_all() == "saved"
    expect forge([held_engine], [held_engine]) == "saved"
  })
}

test "a hold outlasts its unit's availability, but can't begin without it" {
  after_a_collision(() => {
    expect attempt("update unit set status = 'on_scene' where id = {held_engine}") == "saved"
    expect free_all() == "saved"
    expect attempt(
      "update unit set held_for = 1, committed_to = 1, added_in = 1 where id = {held_engine}"
    ).contains("hold_begins_while_available")

    expect attempt("delete from unit where id = {held_engine}") == "saved"
    expect attempt("""
      insert into unit (id, call_sign, station_id, capabilities, held_for, committed_to, added_in)
      values ({held_engine}, 'E1', 1, array['engine'], 1, 1, 1)
      """)
      .contains("unit_is_added_free")
  })
}

test "a commitment begins with a hold, and outlasts it only while the unit is working" {
  after_a_collision(() => {
    expect attempt("update unit set committed_to = null, added_in = null")
      .contains("held_unit_is_committed")
    expect attempt("update unit set held_for = null").contains("committed_while_held_or_working")
    expect attempt("update unit set held_for = null, status = 'on_scene'") == "saved"
    expect attempt("update unit set status = 'available'")
      .contains("committed_while_held_or_working")
    expect forge([held_engine], [held_engine], status: "available")
      .contains("commitment_is_not_overwritten")

    expect free_all() == "saved"
    expect attempt("update unit set committed_to = 1, added_in = 1 where id = {held_engine}")
      .contains("commitment_begins_with_hold")

    expect attempt("delete from unit where id = {held_engine}") == "saved"
    expect attempt("""
      insert into unit (id, call_sign, station_id, capabilities, status, reported_at, committed_to, added_in)
      values ({held_engine}, 'E1', 1, array['engine'], 'on_scene', now(), 1, 1)
      """)
      .contains("unit_is_added_uncommitted")
  })
}

test "a position is whole and has a time, and only a busy unit can lack one" {
  after_a_collision(() => {
    expect attempt("update unit set longitude = null").contains("position_is_whole")
    expect attempt("update unit set status = 'out_of_service', reported_at = null")
      .contains("position_was_reported")
    expect attempt("update unit set latitude = null, longitude = null where id = {free_engine}")
      .contains("available_has_position")
    expect attempt("update unit set latitude = null, longitude = null where id = {busy_engine}")
      == "saved"
  })
}

test "a unit is assigned only if it's available and capable, and is then held" {
  after_a_collision(() => {
    expect forge([busy_engine], [busy_engine]).contains("hold_begins_while_available")
    expect forge([free_ladder], [free_ladder]).contains("assigned_unit_is_committed_and_capable")
    for unit in [held_engine, free_engine, busy_engine] {
      expect forge([unit], []).contains("assigned_unit_is_committed_and_capable")
    }
  })
}

test "an incident's assignments and what's unmet add up to its requirement" {
  after_a_collision(() => {
    expect forge([], [], required: 1, unmet: 0).contains("version_adds_up")
    for (required, unmet) in [(1, 1), (2, 0), (3, 1)] {
      expect forge([free_engine], [free_engine], required, unmet).contains("version_adds_up")
    }

    expect forge([free_engine], [free_engine], required: 3, unmet: 2) == "saved"
  })
}

test "a unit that's extra in one kind doesn't make up for one that's missing in another" {
  after_a_collision(() => {
    expect attempt("""
      with entered as (
        insert into incident (id) values (2)
      ), made as (
        insert into incident_version
          (incident_id, version, call_type, address, latitude, longitude, entrapment, hazmat)
        values (2, 1, 'alarm', '1 Oak St', 39, -77, false, false)
      ), required as (
        insert into requirement values (2, 'engine', 1, 1), (2, 'ladder', 1, 0)
      ), assigned as (
        insert into assignment values (2, {free_engine}, 'E2', 'engine', 60, now())
      )
      update unit set held_for = 2, committed_to = 2, added_in = 1 where id = {free_engine}
      """)
      .contains("version_adds_up")
  })
}

test "a past incident's rows can't be changed, removed or added to" {
  after_a_collision(() => {
    // This leaves incident 2 with no other rows, and nothing that refers to incident 1's.
    expect scenes.log_in("admin").post("/incidents", alarm.body()).status() == 201
    expect free_all() == "saved"
    wait(1s)

    expect attempt("update incident set received_at = now()").contains("incident_only_moves_on")
    expect attempt("update incident set version = 2").contains("latest_version_exists")
    expect attempt("update incident_version set floors = 2").contains("version_is_final")
    expect attempt("update incident_rule set name = 'Other'").contains("incident_rule_is_final")
    expect attempt("update requirement set unmet = 0").contains("requirement_is_final")
    expect attempt("update assignment set travel_seconds = 1").contains("assignment_is_final")

    expect attempt("""
      with gone as (delete from incident_version where incident_id = 2)
      delete from incident where id = 2
      """)
      .contains("incident_is_kept")
    expect attempt("delete from incident_version where incident_id = 2")
      .contains("latest_version_exists")
    again = Form { ..alarm, version: 1 }.body()
    expect scenes.log_in("admin").put("/incidents/2", again).status() == 200
    expect attempt("delete from incident_version where incident_id = 2 and version = 1")
      .contains("version_is_kept")
    expect attempt("delete from incident_rule").contains("incident_rule_is_kept")
    expect attempt("delete from requirement where kind = 'rescue'").contains("requirement_is_kept")
    expect attempt("delete from assignment").contains("assignment_is_kept")

    expect attempt("insert into incident_rule values (1, 9, 'Late', 'true', jsonb_build_object())")
      .contains("incident_rule_comes_with_version")
    expect attempt("insert into requirement values (1, 'boat', 1, 1)")
      .contains("requirement_comes_with_version")
    expect attempt("""
      with held as (update unit set held_for = 1, committed_to = 1, added_in = 1 where id = {free_engine})
      insert into assignment values (1, {free_engine}, 'E2', 'engine', 60, now())
      """)
      .contains("assignment_comes_with_version")
  })
}

test "no unit is committed to a closed incident, which then stays as it is until it's reopened" {
  after_a_collision(() => {
    expect attempt("update incident set closed_at = now()").contains("committed_only_while_open")
    expect free_all() == "saved"
    expect attempt("update incident set closed_at = now()") == "saved"
    expect attempt(
      "update unit set held_for = 1, committed_to = 1, added_in = 1 where id = {held_engine}"
    ).contains("committed_only_while_open")
    expect attempt("update incident set closed_at = now()").contains("closed_incident_only_reopens")
    expect attempt("""
      with made as (
        insert into incident_version
          (incident_id, version, call_type, address, latitude, longitude, entrapment, hazmat)
        values (1, 2, 'alarm', '1 Oak St', 39, -77, false, false)
      )
      update incident set closed_at = null, version = 2
      """)
      .contains("closed_incident_only_reopens")
    expect attempt("update incident set closed_at = null") == "saved"
  })
}

test "a unit can't be taken while a closed incident would still get it back" {
  after_a_collision(() => {
    expect scenes.log_in("admin").post("/incidents/1/close", "").status() == 200
    expect forge([held_engine], [held_engine]).contains("taken_unit_is_not_left_freed")
    expect attempt("delete from freed_unit") == "saved"
    expect forge([held_engine], [held_engine]) == "saved"
  })
}

// Tries to give `held_engine` back to incident 1, while setting that incident's `reopened_at`.
fn forge_reopening(held_for: Int?) -> Text {
  attempt("""
    with reopened as (update incident set closed_at = null, reopened_at = now())
    update unit set held_for = {held_for}, committed_to = 1, added_in = 1 where id = {held_engine}
    """)
}

test "a busy unit is only committed to an incident as that's reopened" {
  held_for: Int? = each(none, 1)
  after_a_collision(() => {
    expect attempt("update unit set status = 'on_scene'") == "saved"
    expect free_all() == "saved"
    expect forge_reopening(held_for).contains("open_incident_is_not_reopened")
    expect attempt("""
      with entered as (insert into incident (id, reopened_at) values (2, now()))
      insert into incident_version
        (incident_id, version, call_type, address, latitude, longitude, entrapment, hazmat)
      values (2, 1, 'alarm', '1 Oak St', 39, -77, false, false)
      """)
      .contains("new_incident_is_not_reopened")
    expect attempt("update incident set closed_at = now()") == "saved"
    expect forge_reopening(held_for) == "saved"

    expect free_all() == "saved"
    wait(1s)
    expect attempt(
      "update unit set held_for = {held_for}, committed_to = 1, added_in = 1 where id = {held_engine}"
    )
      .contains(
        if held_for is none { "commitment_begins_with_hold" } else { "hold_begins_while_available" }
      )
  })
}

// Tries to write version 2 of incident 1, which assigns one engine and holds no more.
fn forge_update(unit_id: Int, added: Bool = false, latest: Int = 2) -> Text {
  attempt("""
    with moved as (
      update incident set version = {latest} where id = 1
    ), made as (
      insert into incident_version
        (incident_id, version, call_type, address, latitude, longitude, entrapment, hazmat)
      values (1, 2, 'alarm', '1 Oak St', 39, -77, false, false)
    ), required as (
      insert into requirement (incident_id, version, kind, required, unmet) values (1, 2, 'engine', 1, 0)
    )
    insert into assignment values (1, {unit_id}, 'E', 'engine', 60, now(), 2, {added})
    """)
}

test "a later version only counts on a unit that's in service and committed to its incident" {
  after_a_collision(() => {
    wait(1s)
    expect forge([free_engine], [free_engine]) == "saved"
    for (unit, added) in [(free_engine, false), (busy_engine, false), (held_engine, true)] {
      expect forge_update(unit, added).contains("assigned_unit_is_committed_and_capable")
    }

    expect attempt("update unit set status = 'out_of_service'") == "saved"
    expect forge_update(held_engine).contains("assigned_unit_is_committed_and_capable")
    expect attempt("update unit set status = 'on_scene', held_for = null") == "saved"
    expect forge_update(held_engine, latest: 1).contains("version_is_the_latest")
    expect forge_update(held_engine) == "saved"

    expect attempt("update incident set version = 1").contains("incident_only_moves_on")
  })
}

test "the last admin can't be removed" {
  with_server(() => {
    _ = (scenes.add_person("ada", :admin), scenes.add_person("olga", :officer))
    expect attempt("delete from st_member where name <> 'olga'").contains("an_admin_is_left")
    expect attempt("delete from st_member where name = 'admin'") == "saved"
    expect attempt("delete from st_member where name = 'ada'").contains("an_admin_is_left")
    expect attempt("delete from st_member where name = 'olga'") == "saved"
  })
}
