// The record of each incident, and of what was recommended for it. It's written once, and never
// changed.
import error
import format
import json { Json }
import sql { Row }
import server/db { Tx }
import server/row
import server/tables
import ./conditions { Facts }
import ./needs { Kind, Needs }
import ./recommendation { Requirement }
import ./travel { Seconds }

type Incidents {}
Incidents is tables.Shared { name = "incident" }

pub type MatchedRules {}
MatchedRules is tables.Shared { name = "incident_rule" }

pub type Requirements {}
Requirements is tables.Shared { name = "requirement" }

pub type Assignments {}
Assignments is tables.Shared { name = "assignment" }

pub data MatchedRule is Json, Row {
  rule_id: Int,
  name: Text,
  condition: Text,
  requires: json.AsText<Needs>,
}

// `reported_at` is the time of the report that the travel time was estimated from.
pub data Assignment is Json, Row {
  unit_id: Int,
  call_sign: Text,
  kind: Kind,
  travel_seconds: Seconds,
  reported_at: Moment,
}

pub data Outcome {
  rules: List<MatchedRule>,
  requirements: List<Requirement>,
  assignments: List<Assignment>,
}

data Of<T> { incident_id: Int, part: T }
Of<T: Row> is Row

// Returns the new incident's id.
pub fn save(edit tx: Tx, facts: Facts, outcome: Outcome) -> Int {
  incident_id = row.required(tx.execute_one<Int>("""
    insert into {Incidents.rows()}
      (call_type, address, latitude, longitude, occupancy, floors, patients, entrapment, hazmat)
    values ({facts.call_type}, {facts.address}, {facts.latitude}, {facts.longitude}, {facts.occupancy},
      {facts.floors}, {facts.patients}, {facts.entrapment}, {facts.hazmat})
    returning id
    """))
  _ = tx.insert_all(MatchedRules.rows(), outcome.rules.map(part => Of { incident_id, part }))
  _ = tx.insert_all(Requirements.rows(), outcome.requirements.map(part => Of { incident_id, part }))
  _ = tx.insert_all(Assignments.rows(), outcome.assignments.map(part => Of { incident_id, part }))
  incident_id
}

pub fn received_at(edit tx: Tx, id: Int) -> Moment {
  row.required(tx.one<Moment>("select received_at from {Incidents.rows()} where id = {id}"))
}

data Entered is Row { id: Int, received_at: Moment, facts: Facts }

pub data Incident is Json {
  id: Int,
  received_at: Moment,
  facts: format.Flat<Facts>,
  no_rule_matched: Bool,
  needs_mutual_aid: Bool,
  total_travel_seconds: Int,
  outcome: format.Flat<Outcome>,
}

// Fails with 404 if there's no such incident.
pub fn load(edit tx: Tx, id: Int) -> Incident {
  entered = error.found(tx.find<Entered>(Incidents.rows(), id))
  outcome = Outcome {
    rules: tx.all<MatchedRule>(
      "select * from {MatchedRules.rows()} where incident_id = {id} order by rule_id"
    ),
    requirements: tx.all<Requirement>(
      "select * from {Requirements.rows()} where incident_id = {id} order by kind"
    ),
    assignments: tx.all<Assignment>(
      "select * from {Assignments.rows()} where incident_id = {id} order by travel_seconds, unit_id"
    ),
  }

  Incident {
    id,
    received_at: entered.received_at,
    facts: format.Flat(entered.facts),
    no_rule_matched: outcome.rules.is_empty(),
    needs_mutual_aid: outcome.requirements.any(requirement => requirement.unmet > 0),
    total_travel_seconds: outcome.assignments.sum(assignment => Int(assignment.travel_seconds)),
    outcome: format.Flat(outcome),
  }
}

// ## For searches

// An incident, with totals in place of its lists. `unmet` is how many units it was short of.
pub data Summary is Row {
  id: Int,
  received_at: Moment,
  facts: Facts,
  no_rule_matched: Bool,
  unmet: Int,
  total_travel_seconds: Int,
}

pub fn summaries() -> sql.Rows<Summary> {
  """
    select incident.*,
      not exists (select 1 from {MatchedRules.rows()}
        where incident_rule.incident_id = incident.id) as no_rule_matched,
      (select coalesce(sum(requirement.unmet), 0)::bigint from {Requirements.rows()}
        where requirement.incident_id = incident.id) as unmet,
      (select coalesce(sum(assignment.travel_seconds), 0)::bigint from {Assignments.rows()}
        where assignment.incident_id = incident.id) as total_travel_seconds
    from {Incidents.rows()}
    """
}

pub fn matched_rules() -> sql.Rows<MatchedRules> { MatchedRules.rows().read_only() }
pub fn requirements() -> sql.Rows<Requirements> { Requirements.rows().read_only() }
pub fn assignments() -> sql.Rows<Assignments> { Assignments.rows().read_only() }
