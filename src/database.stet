// The database as it is today, and below that the migrations that build it. When you add a step,
// bring this account up to date.
//
// ## Tables
// Each one's key is before the bar, and a ? marks a column that can be null. The libraries have
// their own tables, for accounts, sessions, stations' keys and idempotency keys.
//
//   station           id | name (unique)
//   rule              id | name (unique), condition, requires
//   unit              id | call_sign (unique), station_id, capabilities,
//                       status, latitude?, longitude?, reported_at?, last_as_of?,
//                       held_for?, committed_to?, added_in?
//   incident          id | received_at, version (its latest), closed_at?, reopened_at?
//   incident_version  incident_id, version | made_at, without_units, call_type, address, latitude,
//                       longitude, occupancy?, floors?, patients?, entrapment, hazmat
//   incident_rule     incident_id, version, rule_id | name, condition, requires
//   requirement       incident_id, version, kind | required, unmet
//   assignment        incident_id, version, unit_id | call_sign, kind, travel_seconds, reported_at,
//                       added
//   freed_unit        incident_id, unit_id | added_in, held_since?
//
// A version's rows are copies, so they outlast the rules and units that they name. `freed_unit` has
// what a closed incident gets back if it's reopened, and a row goes when its unit does.
//
// ## Rules in force
// A write that breaks one is refused, with its name.
//
// Reports:
// - A unit that's in service has reported (in_service_has_reported). A position has both its parts
//   and a time (position_is_whole, position_was_reported), and an available unit has one
//   (available_has_position).
//
// Holds and commitments:
// - A new unit has neither (unit_is_added_free, unit_is_added_uncommitted).
// - A unit is only held for the incident that it's committed to (held_unit_is_committed). That's
//   open (committed_only_while_open), and its version `added_in` assigned the unit
//   (commitment_is_whole, committed_by_its_assignment).
// - Except as an incident is reopened, a commitment begins with a hold, and a hold while the unit
//   is available (commitment_begins_with_hold_or_reopened,
//   hold_begins_while_available_or_reopened).
// - A commitment only outlasts its hold while the unit is responding or on scene
//   (committed_while_held_or_working).
// - Each has to end before another incident's begins (hold_is_not_overwritten,
//   commitment_is_not_overwritten).
// - A unit that's taken has no row left in `freed_unit` (taken_unit_is_not_left_freed).
//
// Incidents:
// - One is never deleted (incident_is_kept). It keeps its `received_at`, and goes up one version at
//   a time (incident_only_moves_on, latest_version_exists, version_is_the_latest).
// - A closed one can only be reopened (closed_incident_only_reopens), and only that sets
//   `reopened_at` (new_incident_is_not_reopened, open_incident_is_not_reopened).
//
// Versions, with their rows in `incident_rule`, `requirement` and `assignment`:
// - They're written together, and never updated or deleted (*_comes_with_version, *_is_final,
//   *_is_kept).
// - The assignments and `unmet` add up to each requirement (version_adds_up).
// - An assigned unit is capable, in service and committed to the incident, and is held if that
//   version added it (assigned_unit_is_committed_and_capable).
//
// Accounts:
// - The last admin's isn't deleted (an_admin_is_left).
import server/api_keys_sql
import server/db
import server/db_rules
import server/idempotency_sql
import server/members_sql
import server/session_sql

pub type Migrations {}

const is_being_entered: Literal =
  "(select received_at from incident where id = new.incident_id) = now()"

const is_being_made: Literal = """
  (select made_at from incident_version
    where incident_id = new.incident_id and version = new.version) = now()
  """

// At startup the server runs any of these that it hasn't run before. To change a table, add a step
// at the end, and never edit one that has run. Each step's comment is about the database as it was
// then.
pub Migrations is db.Schema {
  steps = [
    db.app_id("01f8d098fd8015b9"),
    idempotency_sql.create_table,
    members_sql.create_table,
    session_sql.create_table,
    api_keys_sql.create_table,
    db.step(
      "create_station",
      "create table station (id bigserial primary key, name text not null unique)",
    ),
    db.step(
      "create_unit",
      """
        create table unit (
          id bigserial primary key,
          call_sign text not null unique,
          station_id bigint not null references station,
          capabilities text[] not null)
        """,
    ),
    db.step(
      "add_unit_report",
      """
        alter table unit
          add column status text not null default 'out_of_service',
          add column latitude float8,
          add column longitude float8,
          add column reported_at timestamptz,
          add constraint report_is_whole check (num_nulls(latitude, longitude, reported_at) in (0, 3)),
          add constraint in_service_has_reported check (status = 'out_of_service' or reported_at is not null)
        """,
    ),
    db.step(
      "create_rule",
      """
        create table rule (
          id bigserial primary key,
          name text not null unique,
          condition text not null,
          requires jsonb not null)
        """,
    ),
    // An incident keeps its own copies of its rules and units, so these don't refer to theirs.
    db.step(
      "create_incident",
      """
        create table incident (
          id bigserial primary key,
          received_at timestamptz not null default now(),
          call_type text not null,
          address text not null,
          latitude float8 not null,
          longitude float8 not null,
          occupancy text,
          floors bigint,
          patients bigint,
          entrapment boolean not null,
          hazmat boolean not null);
        create table incident_rule (
          incident_id bigint not null references incident,
          rule_id bigint not null,
          name text not null,
          condition text not null,
          requires jsonb not null,
          primary key (incident_id, rule_id));
        create table requirement (
          incident_id bigint not null references incident,
          kind text not null,
          required bigint not null,
          unmet bigint not null check (unmet between 0 and required),
          primary key (incident_id, kind));
        create table assignment (
          incident_id bigint not null,
          unit_id bigint not null,
          call_sign text not null,
          kind text not null,
          travel_seconds bigint not null,
          reported_at timestamptz not null,
          primary key (incident_id, unit_id),
          foreign key (incident_id, kind) references requirement)
        """,
    ),
    db.step(
      "add_unit_hold",
      """
        alter table unit
          add column held_for bigint references incident,
          add constraint held_while_available check (held_for is null or status = 'available')
        """,
    ),
    // These were `ignorable` because the builds before them kept the rules too. There's no going
    // back to those now, since later steps stop an older build from starting.
    db.step(
      "tie_hold_to_assignment",
      """
        alter table unit add constraint held_for_its_assignment
          foreign key (held_for, id) references assignment (incident_id, unit_id)
        """,
    ).ignorable(),
    db_rules.on_update(
      "hold_is_not_overwritten",
      "unit",
      "old.held_for is null or new.held_for is null or new.held_for = old.held_for",
    ).ignorable(),
    // A hold can only begin while the unit is available.
    db_rules.on_insert(
      "assigned_unit_is_held_and_capable",
      "assignment",
      """
        exists (select 1 from unit
          where id = new.unit_id and held_for = new.incident_id and new.kind = any(capabilities))
        """,
    ).ignorable(),
    // An incident is final. Its rows are never changed or removed, and none is added after the
    // transaction that entered it, which is when `now()` was its `received_at`.
    db_rules.on_update("incident_is_final", "incident", "false").ignorable(),
    db_rules.on_delete("incident_is_kept", "incident", "false").ignorable(),
    db_rules.on_update("incident_rule_is_final", "incident_rule", "false").ignorable(),
    db_rules.on_delete("incident_rule_is_kept", "incident_rule", "false").ignorable(),
    db_rules.on_update("requirement_is_final", "requirement", "false").ignorable(),
    db_rules.on_delete("requirement_is_kept", "requirement", "false").ignorable(),
    db_rules.on_update("assignment_is_final", "assignment", "false").ignorable(),
    db_rules.on_delete("assignment_is_kept", "assignment", "false").ignorable(),
    db_rules.on_insert("incident_rule_comes_with_incident", "incident_rule", is_being_entered)
      .ignorable(),
    db_rules.on_insert("requirement_comes_with_incident", "requirement", is_being_entered)
      .ignorable(),
    db_rules.on_insert("assignment_comes_with_incident", "assignment", is_being_entered)
      .ignorable(),
    // Since an incident is final, one check as it's entered is enough.
    db_rules.on_insert(
      "requirements_add_up",
      "incident",
      """
        not exists (select 1 from (
            select kind, required - unmet as units from requirement where incident_id = new.id
            union all
            select kind, -1 from assignment where incident_id = new.id) counted
          group by counted.kind having sum(counted.units) <> 0)
        """,
    ).ignorable(),
    db.step("add_unit_last_as_of", "alter table unit add column last_as_of timestamptz")
      .ignorable(),
    // A unit has to be available for a hold to begin, but not for it to last.
    db_rules.on_update(
      "hold_begins_while_available",
      "unit",
      "new.held_for is null or old.held_for is not null or new.status = 'available'",
    ).ignorable(),
    db_rules.on_insert("unit_is_added_free", "unit", "new.held_for is null").ignorable(),
    db.step("let_hold_outlast_status", "alter table unit drop constraint held_while_available")
      .ignorable(),
    // An older build can't load a fleet in which a unit has reported but has no position.
    db.step(
      "let_report_lack_position",
      """
        alter table unit
          drop constraint report_is_whole,
          add constraint position_is_whole check (num_nulls(latitude, longitude) in (0, 2)),
          add constraint position_was_reported check (latitude is null or reported_at is not null),
          add constraint available_has_position check (status <> 'available' or latitude is not null)
        """,
    ),
    // Role 2 is `Role.admin`.
    db_rules.on_delete(
      "an_admin_is_left",
      "st_member",
      "old.role <> 2 or exists (select 1 from st_member where role = 2)",
    ).ignorable(),
    // An older build would neither begin nor end a commitment, so it mustn't start.
    db.step(
      "add_unit_commitment",
      """
        alter table unit add column committed_to bigint;
        update unit set committed_to = held_for where held_for is not null
        """,
    ).block_rollback(),
    db.step(
      "tie_commitment_to_hold",
      """
        alter table unit
          add constraint held_unit_is_committed
            check (held_for is null or held_for is not distinct from committed_to),
          add constraint committed_while_held_or_working
            check (committed_to is null or held_for is not null or status in ('responding', 'on_scene'))
        """,
    ),
    db_rules.on_update(
      "commitment_is_not_overwritten",
      "unit",
      "old.committed_to is null or new.committed_to is null or new.committed_to = old.committed_to",
    ),
    db_rules.on_update(
      "commitment_begins_with_hold",
      "unit",
      "new.committed_to is null or old.committed_to is not null or new.held_for is not null",
    ),
    db_rules.on_insert("unit_is_added_uncommitted", "unit", "new.committed_to is null"),
    // From here an incident has versions, which are final as the incident itself was. These rules
    // come back below in terms of them.
    db_rules.drop("incident_is_final"),
    db_rules.drop("incident_rule_comes_with_incident"),
    db_rules.drop("requirement_comes_with_incident"),
    db_rules.drop("assignment_comes_with_incident"),
    db_rules.drop("assigned_unit_is_held_and_capable"),
    db_rules.drop("requirements_add_up"),
    // An incident's `version` is its latest.
    db.step(
      "move_facts_to_versions",
      """
        create table incident_version (
          incident_id bigint not null,
          version bigint not null check (version >= 1),
          made_at timestamptz not null default now(),
          call_type text not null,
          address text not null,
          latitude float8 not null,
          longitude float8 not null,
          occupancy text,
          floors bigint,
          patients bigint,
          entrapment boolean not null,
          hazmat boolean not null,
          without_units bigint[] not null default array[]::bigint[]);
        insert into incident_version
          select id, 1, received_at, call_type, address, latitude, longitude, occupancy, floors,
            patients, entrapment, hazmat
          from incident order by id;
        alter table incident_version
          add primary key (incident_id, version),
          add foreign key (incident_id) references incident;
        alter table incident
          drop column call_type, drop column address, drop column latitude, drop column longitude,
          drop column occupancy, drop column floors, drop column patients, drop column entrapment,
          drop column hazmat,
          add column version bigint not null default 1,
          add constraint latest_version_exists
            foreign key (id, version) references incident_version deferrable initially deferred
        """,
    ),
    // A committed unit's `added_in` is the version that committed it.
    db.step(
      "move_recommendations_to_versions",
      """
        alter table unit drop constraint held_for_its_assignment, add column added_in bigint;
        alter table assignment
          add column version bigint not null default 1,
          add column added boolean not null default true,
          drop constraint assignment_incident_id_kind_fkey,
          drop constraint assignment_pkey,
          add constraint assignment_pkey primary key (incident_id, version, unit_id);
        alter table requirement
          add column version bigint not null default 1,
          drop constraint requirement_pkey,
          add constraint requirement_pkey primary key (incident_id, version, kind),
          drop constraint requirement_incident_id_fkey,
          add constraint requirement_incident_id_fkey
            foreign key (incident_id, version) references incident_version;
        alter table incident_rule
          add column version bigint not null default 1,
          drop constraint incident_rule_pkey,
          add constraint incident_rule_pkey primary key (incident_id, version, rule_id),
          drop constraint incident_rule_incident_id_fkey,
          add constraint incident_rule_incident_id_fkey
            foreign key (incident_id, version) references incident_version;
        alter table assignment add constraint assignment_incident_id_kind_fkey
          foreign key (incident_id, version, kind) references requirement;
        update unit set added_in = 1 where committed_to is not null
        """,
    ),
    db.step(
      "tie_commitment_to_assignment",
      """
        alter table unit add constraint committed_by_its_assignment
          foreign key (committed_to, added_in, id) references assignment (incident_id, version, unit_id),
          add constraint commitment_is_whole check (num_nulls(committed_to, added_in) in (0, 2))
        """,
    ),
    db_rules.on_update(
      "incident_only_moves_on",
      "incident",
      "new.id = old.id and new.received_at = old.received_at and new.version - old.version in (0, 1)",
    ),
    db_rules.on_insert(
      "version_is_the_latest",
      "incident_version",
      "new.version = (select version from incident where id = new.incident_id)",
    ),
    db_rules.on_update("version_is_final", "incident_version", "false"),
    db_rules.on_delete("version_is_kept", "incident_version", "false"),
    db_rules.on_insert("incident_rule_comes_with_version", "incident_rule", is_being_made),
    db_rules.on_insert("requirement_comes_with_version", "requirement", is_being_made),
    db_rules.on_insert("assignment_comes_with_version", "assignment", is_being_made),
    // A commitment begins with a hold, so a unit that this version adds is available and held.
    db_rules.on_insert(
      "assigned_unit_is_committed_and_capable",
      "assignment",
      """
        exists (select 1 from unit
          where id = new.unit_id and committed_to = new.incident_id and new.kind = any(capabilities)
            and status <> 'out_of_service' and new.added = (added_in = new.version)
            and (held_for is not null or not new.added))
        """,
    ),
    db_rules.on_insert(
      "version_adds_up",
      "incident_version",
      """
        not exists (select 1 from (
            select kind, required - unmet as units from requirement
              where incident_id = new.incident_id and version = new.version
            union all
            select kind, -1 from assignment
              where incident_id = new.incident_id and version = new.version) counted
          group by counted.kind having sum(counted.units) <> 0)
        """,
    ),
    // Adding a column doesn't prompt Postgres to gather its statistics, and searches need them.
    db.step(
      "analyze_versions",
      "analyze incident, incident_version, incident_rule, requirement, assignment",
    ),
    // The incidents that have no units count as closed since they were received.
    db.step(
      "add_incident_closed_at",
      """
        alter table incident add column closed_at timestamptz;
        update incident set closed_at = received_at
          where not exists (select 1 from unit where committed_to = incident.id);
        analyze incident
        """,
    ),
    db_rules.on_update("closed_incident_is_final", "incident", "old.closed_at is null"),
    db_rules.always(
      "committed_only_while_open",
      "unit",
      "not exists (select 1 from incident where id = unit.committed_to and closed_at is not null)",
    ),
    db.step(
      "index_open_incidents",
      "create index open_incident on incident (id) where closed_at is null",
    ),
    // Reopening is the one change that a closed incident allows.
    db_rules.drop("closed_incident_is_final"),
    db_rules.on_update(
      "closed_incident_only_reopens",
      "incident",
      "old.closed_at is null or (new.closed_at is null and new.version = old.version)",
    ),
    // What a closed incident gets back if it's reopened. `held_since` is null unless the unit would
    // be held. An older build wouldn't keep these up with the units' reports, so it mustn't start.
    db.step(
      "create_freed_unit",
      """
        create table freed_unit (
          incident_id bigint not null,
          unit_id bigint not null references unit on delete cascade,
          added_in bigint not null,
          held_since timestamptz,
          primary key (incident_id, unit_id),
          foreign key (incident_id, added_in, unit_id) references assignment (incident_id, version, unit_id));
        create index freed_unit_by_unit on freed_unit (unit_id, held_since)
        """,
    ).block_rollback(),
    // A unit may be busy when it comes back. That's only allowed in the transaction that reopens
    // its incident, which is when `now()` is the incident's `reopened_at`.
    db.step("add_incident_reopened_at", "alter table incident add column reopened_at timestamptz"),
    db_rules.on_insert("new_incident_is_not_reopened", "incident", "new.reopened_at is null"),
    db_rules.on_update(
      "open_incident_is_not_reopened",
      "incident",
      "old.closed_at is not null or new.reopened_at is not distinct from old.reopened_at",
    ),
    db_rules.drop("hold_begins_while_available"),
    db_rules.on_update(
      "hold_begins_while_available_or_reopened",
      "unit",
      """
        new.held_for is null or old.held_for is not null or new.status = 'available'
          or exists (select 1 from incident where id = new.held_for and reopened_at = now())
        """,
    ),
    db_rules.drop("commitment_begins_with_hold"),
    db_rules.on_update(
      "commitment_begins_with_hold_or_reopened",
      "unit",
      """
        new.committed_to is null or old.committed_to is not null or new.held_for is not null
          or exists (select 1 from incident where id = new.committed_to and reopened_at = now())
        """,
    ),
    // Once a unit is taken, no closed incident is left that would get it back. An older build would
    // break this whenever it took such a unit, so it mustn't start.
    db_rules.on_update(
      "taken_unit_is_not_left_freed",
      "unit",
      """
        new.committed_to is null or old.committed_to is not null
          or not exists (select 1 from freed_unit where unit_id = new.id)
        """,
    ).block_rollback(),
    // Older builds left a unit freed after another incident had taken it. They didn't record which
    // units a reopening got, so one counts as having taken any that its incident ever had.
    db.step(
      "forget_taken_units",
      """
        delete from freed_unit where (incident_id, unit_id) not in (
          select distinct on (unit_id) incident_id, unit_id
          from freed_unit join incident on incident.id = incident_id join unit on unit.id = unit_id
          where committed_to is null order by unit_id, closed_at desc);
        with latest as materialized (
          select unit_id, max(made_at) as added_at, max(reopened_at) as reopened_at
          from assignment join incident_version using (incident_id, version)
            join incident on incident.id = incident_id
          where added group by unit_id)
        delete from freed_unit using latest, incident, incident_version
        where latest.unit_id = freed_unit.unit_id and incident.id = freed_unit.incident_id
          and incident_version.incident_id = incident.id and incident_version.version = added_in
          and (latest.added_at > greatest(incident_version.made_at, incident.reopened_at)
            or latest.reopened_at > incident.closed_at)
        """,
    ),
  ]
}
