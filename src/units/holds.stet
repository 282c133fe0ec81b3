// Ties units to incidents, and unties them. A unit that a version adds is *held* for its incident
// until its crew answers, and is *committed* to it for as long as it's held or is working there.
part of units

// The incident that a unit is held for, the one that it's committed to, and the version that added
// it.
data Ties is Row { held_for: Int?, committed_to: Int?, added_in: Int? }

// The units that each closed incident would still have if it had stayed open, and that no other has
// taken since. So a unit has at most one row, which is only written while the unit is locked.
// `held_since` is when its hold began, and is null if it wouldn't be held any more.
type FreedUnits {}
FreedUnits is tables.Shared { name = "freed_unit" }

// ## Holding

// What each of the incident's units was added with. A new incident, which has no id yet, has none.
pub fn commitments(edit tx: Tx, incident_id: Int?) -> Commitments {
  id = incident_id else return Map()
  estimates = tx.all<Estimate>("""
    select * from {incidents.estimates()}
    where incident_id = {id}
      and (version, unit_id) in (select added_in, id from {Units.rows()} where committed_to = {id})
    """)
  Map.of(estimates, each => (each.unit_id, each.commitment))
}

// Commits the units to the version's incident, and holds them for it. No closed incident then gets
// them back.
pub fn hold(edit tx: Tx, unit_ids: [Int], by: VersionId) {
  tx.execute("delete from {FreedUnits.rows()} where unit_id = any({unit_ids})")
  tx.execute("""
    update {Units.rows()}
    set held_for = {by.incident_id}, committed_to = {by.incident_id}, added_in = {by.version}
    where id = any({unit_ids})
    """)
}

pub data Crew is Row { id: Int, call_sign: Text, status: Status }

pub fn crews_of(edit tx: Tx, incident_id: Int) -> List<Crew> {
  tx.all<Crew>("select * from {Units.rows()} where committed_to = {incident_id} order by id")
}

// ## When a report ends a hold or a commitment

// A crew that hasn't seen the call yet still reports that it's available, so that keeps the hold.
// `out_of_service` ends both.
fn can_end_hold(status: Status) -> Bool { status != :available }
fn keeps_commitment(status: Status) -> Bool { status is :responding | :on_scene }

// The rule is that a report ends a hold if its status can, and it was made no earlier than the
// version that added the unit. Once there's no hold, it ends the commitment unless its status keeps
// that. This returns the unit's new ties, for the caller to save with the report.
//
// The rule is written twice below, so change both together. An open incident's ties are in the
// unit's row, which the caller has locked and read. A closed one's are in `FreedUnits`, and
// changing those in SQL saves every report from waiting for another read.
fn apply_report(
  edit tx: Tx,
  unit_id: Int,
  ties: Ties,
  status: Status,
  reported_at: Moment,
) -> Ties {
  after = apply_to_open_incident(edit tx, ties, status, reported_at)
  apply_to_closed_incident(edit tx, unit_id, status, reported_at)
  after
}

fn apply_to_open_incident(edit tx: Tx, ties: Ties, status: Status, reported_at: Moment) -> Ties {
  ends_hold = can_end_hold(status)
    and ties.held_for is some(incident_id)
    and ties.added_in is some(version)
    and incidents.made_at(edit tx, incident_id, version) <= reported_at
  held_for = if ends_hold { none } else { ties.held_for }

  if held_for is none and not keeps_commitment(status) {
    return Ties { held_for: none, committed_to: none, added_in: none }
  }

  Ties { ..ties, held_for }
}

fn apply_to_closed_incident(edit tx: Tx, unit_id: Int, status: Status, reported_at: Moment) {
  if can_end_hold(status) {
    tx.execute("""
      update {FreedUnits.rows()} set held_since = null
      where unit_id = {unit_id} and held_since <= {reported_at}
      """)
  }

  if not keeps_commitment(status) {
    tx.execute("delete from {FreedUnits.rows()} where unit_id = {unit_id} and held_since is null")
  }
}

// ## Freeing and giving back

// The transaction fails with 404 unless the unit is committed to that incident.
pub fn release(edit tx: Tx, unit_id: Int, incident_id: Int) {
  tx.must_change("""
    update {Units.rows()} set held_for = null, committed_to = null, added_in = null
    where id = {unit_id} and committed_to = {incident_id}
    """)
}

// Frees the incident's units, and records them for `give_back`. Both lock the units in the order
// that `lock_fleet` does, so that they can't deadlock.
pub fn release_all(edit tx: Tx, incident_id: Int) {
  ids = tx.all<Int>(
    "select id from {Units.rows()} where committed_to = {incident_id} order by id for update"
  )
  tx.execute("""
    insert into {FreedUnits.rows()} (incident_id, unit_id, added_in, held_since)
    select unit.committed_to, unit.id, unit.added_in,
      (select made_at from {incidents.version_times()}
        where incident_id = unit.held_for and version = unit.added_in)
    from {Units.rows()} where unit.id = any({ids})
    """)
  tx.execute("""
    update {Units.rows()} set held_for = null, committed_to = null, added_in = null
    where id = any({ids})
    """)
}

// Gives a reopened incident the units that are still recorded for it.
pub fn give_back(edit tx: Tx, incident_id: Int) {
  freed = FreedUnits.rows().where("incident_id = {incident_id}")

  // A report or another incident may change these rows until their units are locked.
  _ = tx.all<Int>(
    "select id from {Units.rows()} where id in (select unit_id from {freed}) order by id for update"
  )
  tx.execute("""
    update {Units.rows()}
    set committed_to = {incident_id},
      added_in = (select freed_unit.added_in from {freed} where unit_id = unit.id),
      held_for = (select incident_id from {freed} where unit_id = unit.id and held_since is not null)
    where id in (select unit_id from {freed})
    """)
  tx.execute("delete from {freed}")
}
