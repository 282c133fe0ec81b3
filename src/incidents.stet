// The record of each incident, and of its versions. A version has the facts as they were then known
// and what was recommended for them. It's written once, and never changed.
import error
import format
import json { Json }
import sql { Row }
import server/db { Page, Tx }
import server/row
import server/tables
import ./conditions { Facts }
import ./needs { Kind, Needs }
import ./recommendation { Commitment, Requirement }
import ./travel { Seconds }

type Incidents {}
Incidents is tables.Shared { name = "incident" }

type Versions {}
Versions is tables.Shared { name = "incident_version" }

pub type MatchedRules {}
MatchedRules is tables.Shared { name = "incident_rule" }

pub type Requirements {}
Requirements is tables.Shared { name = "requirement" }

pub type Assignments {}
Assignments is tables.Shared { name = "assignment" }

pub data MatchedRule is Json, Row {
  rule_id: Int,
  name: Text,
  condition: Text,
  requires: json.AsText<Needs>,
}

// `reported_at` is the time of the report that the travel time was estimated from. `added` is true
// if this version committed the unit, so it's false for any that was kept, with or without
// preference.
pub data Assignment is Json, Row {
  unit_id: Int,
  call_sign: Text,
  kind: Kind,
  travel_seconds: Seconds,
  reported_at: Moment,
  added: Bool,
}

pub data Outcome {
  rules: List<MatchedRule>,
  requirements: List<Requirement>,
  assignments: List<Assignment>,
}

pub data VersionId is Row { incident_id: Int, version: Int }

data Of<T> { id: VersionId, part: T }
Of<T: Row> is Row

// Saves the next version of the `updated` incident, or else the first version of a new one.
pub fn save(
  edit tx: Tx,
  updated: Int?,
  facts: Facts,
  without: [Int],
  outcome: Outcome,
) -> VersionId {
  proved require not facts.address.is_blank()

  id = row.required(
    if updated is some(incident_id) {
      tx.execute_one<VersionId>("""
        update {Incidents.rows()} set version = version + 1 where id = {incident_id}
        returning id as incident_id, version
        """)
    } else {
      tx.execute_one<VersionId>(
        "insert into {Incidents.rows()} (version) values (1) returning id as incident_id, version"
      )
    }
  )

  tx.execute("""
    insert into {Versions.rows()} (incident_id, version, without_units,
      call_type, address, latitude, longitude, occupancy, floors, patients, entrapment, hazmat)
    values ({id.incident_id}, {id.version}, {without}::bigint[],
      {facts.call_type}, {facts.address}, {facts.latitude}, {facts.longitude}, {facts.occupancy},
      {facts.floors}, {facts.patients}, {facts.entrapment}, {facts.hazmat})
    """)
  _ = tx.insert_all(MatchedRules.rows(), outcome.rules.map(part => Of { id, part }))
  _ = tx.insert_all(Requirements.rows(), outcome.requirements.map(part => Of { id, part }))
  _ = tx.insert_all(Assignments.rows(), outcome.assignments.map(part => Of { id, part }))
  id
}

pub fn made_at(edit tx: Tx, incident_id: Int, version: Int) -> Moment {
  row.required(
    tx.one<Moment>(
      "select made_at from {Versions.rows()} where incident_id = {incident_id} and version = {version}"
    )
  )
}

pub data VersionTime is Row { id: VersionId, made_at: Moment }

pub fn version_times() -> sql.Rows<VersionTime> {
  "select incident_id, version, made_at from {Versions.rows()}"
}

// What each version recorded of each unit that it assigned.
pub data Estimate is Row { id: VersionId, unit_id: Int, commitment: Commitment }

pub fn estimates() -> sql.Rows<Estimate> {
  """
    select incident_id, version, unit_id, latitude, longitude, travel_seconds, reported_at
    from {Assignments.rows()} join {Versions.rows()} using (incident_id, version)
    """
}

data Made is Row { made_at: Moment, facts: Facts, without_units: List<Int> }

pub data Version is Json {
  version: Int,
  made_at: Moment,
  facts: format.Flat<Facts>,
  without: List<Int>,
  no_rule_matched: Bool,
  needs_mutual_aid: Bool,
  total_travel_seconds: Int,
  outcome: format.Flat<Outcome>,
}

// Fails with 404 if there's no such version.
pub fn load_version(edit tx: Tx, id: Int, version: Int) -> Version {
  made = error.found(
    tx.one<Made>("select * from {Versions.rows()} where incident_id = {id} and version = {version}")
  )
  outcome = Outcome {
    rules: tx.all<MatchedRule>("""
      select * from {MatchedRules.rows()} where incident_id = {id} and version = {version}
      order by rule_id
      """),
    requirements: tx.all<Requirement>("""
      select * from {Requirements.rows()} where incident_id = {id} and version = {version}
      order by kind
      """),
    assignments: tx.all<Assignment>("""
      select * from {Assignments.rows()} where incident_id = {id} and version = {version}
      order by travel_seconds, unit_id
      """),
  }

  Version {
    version,
    made_at: made.made_at,
    facts: format.Flat(made.facts),
    without: made.without_units,
    no_rule_matched: outcome.rules.is_empty(),
    needs_mutual_aid: outcome.requirements.any(requirement => requirement.unmet > 0),
    total_travel_seconds: outcome.assignments.sum(assignment => Int(assignment.travel_seconds)),
    outcome: format.Flat(outcome),
  }
}

// `version` is the incident's latest.
pub data Entry is Row { id: Int, received_at: Moment, closed_at: Moment?, version: Int }

// Fails with 404 if there's no such incident.
pub fn find(edit tx: Tx, id: Int) -> Entry { error.found(tx.find<Entry>(Incidents.rows(), id)) }

// Like `find`, but the incident then stays as it is until the commit. Take this lock before any
// unit's.
pub fn lock(edit tx: Tx, id: Int) -> Entry {
  error.found(tx.find_for_update<Entry>(Incidents.rows(), id))
}

pub fn open_ones(edit tx: Tx, wanted: db.PageRequest) -> Page<Entry> {
  tx.page<Entry>(Incidents.rows().where("closed_at is null"), "id", wanted)
}

// The incident has to be open. The time is read once it's locked, so that's after its last version.
pub fn close(edit tx: Tx, id: Int) {
  tx.must_change("update {Incidents.rows()} set closed_at = clock_timestamp() where id = {id}")
}

// The incident has to be closed.
pub fn reopen(edit tx: Tx, id: Int) {
  tx.must_change(
    "update {Incidents.rows()} set closed_at = null, reopened_at = now() where id = {id}"
  )
}

// ## For searches

// An incident's latest version, with totals in place of its lists. `unmet` is how many units it was
// short of, and `was_short` is true if any version was short of one.
pub data Summary is Json, Row {
  id: Int,
  received_at: Moment,
  facts: format.Flat<Facts>,
  no_rule_matched: Bool,
  unmet: Int,
  total_travel_seconds: Int,
  version: Int,
  closed_at: Moment?,
  was_short: Bool,
}

pub fn summaries() -> sql.Rows<Summary> {
  """
    select incident.*, call_type, address, latitude, longitude, occupancy, floors, patients,
      entrapment, hazmat,
      not exists (select 1 from {MatchedRules.rows()}
        where incident_rule.incident_id = incident.id and incident_rule.version = incident.version
      ) as no_rule_matched,
      (select coalesce(sum(requirement.unmet), 0)::bigint from {Requirements.rows()}
        where requirement.incident_id = incident.id and requirement.version = incident.version
      ) as unmet,
      (select coalesce(sum(assignment.travel_seconds), 0)::bigint from {Assignments.rows()}
        where assignment.incident_id = incident.id and assignment.version = incident.version
      ) as total_travel_seconds,
      exists (select 1 from {Requirements.rows()}
        where requirement.incident_id = incident.id and requirement.unmet > 0
      ) as was_short
    from {Incidents.rows()} join {Versions.rows()}
      on incident_version.incident_id = incident.id and incident_version.version = incident.version
    """
}

pub fn matched_rules() -> sql.Rows<MatchedRules> {
  of_latest_version(MatchedRules.rows().read_only())
}

pub fn requirements() -> sql.Rows<Requirements> {
  of_latest_version(Requirements.rows().read_only())
}

pub fn assignments() -> sql.Rows<Assignments> { of_latest_version(Assignments.rows().read_only()) }

fn of_latest_version<T: sql.Named>(rows: sql.Rows<T>) -> sql.Rows<T> {
  rows.where(
    "(incident_id, version) in (select incident.id, incident.version from {Incidents.rows()})"
  )
}
