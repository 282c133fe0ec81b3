// The fleet. Officers say what each unit is, and its station's terminal says what it's doing.
import error
import json { Json }
import sql { Row }
import server/db { Page, Tx }
import server/http { Created }
import server/owned
import server/row
import server/row_ids { Id }
import server/tables
import server/verbs { Verbs }
import ./access { Dispatcher, Officer, Terminal }
import ./database
import ./incidents { Estimate, VersionId }
import ./needs { Kind }
import ./recommendation { Commitments, Status }
import ./stations
import ./travel { Latitude, Longitude }

// These bound the work of a recommendation, and are several times what the largest counties have.
const max_units = 2_000
const max_kinds = 100

pub fn add_routes(edit router: http.Router<Text>) {
  router.read("GET /units", list_units)
  router.change("POST /units", add_unit)
  router.change("PUT /units/:id", replace_unit)
  router.change("DELETE /units/:id", remove_unit)
  router.with(access.for_terminals, group => {
    group.read("GET /terminal/units", list_own_units)
    group.change("PUT /terminal/units/:id", report, key: :ignored)
  })
}

pub type Units {}
Units is tables.Shared { name = "unit" }

Units is row_ids.Table {
  Key = Int
  fn column() -> row_ids.Column { Units.whole().ids_in("id") }
}

// The units that each closed incident would still have if it had stayed open, and that no other has
// taken since. So a unit has at most one row, which is only written while the unit is locked.
type FreedUnits {}
FreedUnits is tables.Shared { name = "freed_unit" }

// A unit is out of service until it reports, and has no position until a report gives one.
data Unit is Json, Row {
  id: Id<Units>,
  call_sign: Text,
  station_id: Int,
  capabilities: List<Kind>,
  status: Status,
  latitude: Latitude?,
  longitude: Longitude?,
  reported_at: Moment?,
  held_for: Int?,
  committed_to: Int?,
}

// ## For officers

type CallSign = Text where 1 <= it.char_count() <= 40, not it.is_blank(), "can't be blank"
type Capabilities = List<Kind> where 1 <= it.size <= 20, "must list 1 to 20 kinds"
data Details is Json { call_sign: CallSign, station_id: Int, capabilities: Capabilities }

fn list_units(_: Dispatcher, paging: owned.Wanted<500>) -> Page<Unit> {
  db.page<Unit>(Units.rows(), "id", paging.page())
}

fn add_unit(_: Officer, edit tx: Tx, new: Details) -> Created<Unit> {
  Created(save(edit tx, new, """
    insert into {Units.rows()} (call_sign, station_id, capabilities)
    values ({new.call_sign}, {new.station_id}, {new.capabilities}::text[]) returning *
    """))
}

fn replace_unit(_: Officer, edit tx: Tx, id: Int, new: Details) -> Unit {
  save(edit tx, new, """
    update {Units.rows()}
    set call_sign = {new.call_sign}, station_id = {new.station_id}, capabilities = {new.capabilities}::text[]
    where id = {id} returning *
    """)
}

// A call sign that's taken gets a 409 from the unique key.
fn save(edit tx: Tx, new: Details, statement: sql.Statement<sql.Returning<Unit>>) -> Unit {
  if not stations.exists(edit tx, new.station_id) {
    fail error.with_field(error.bad_request("there's no such station"), "station_id")
  }

  database.take_turn(edit tx, "units")
  saved = error.found(tx.execute_one<Unit>(statement))
  units = row.required(tx.one<Int>("select count(*) from {Units.rows()}"))
  kinds = row.required(
    tx.one<Int>("select count(distinct kind) from {Units.rows()}, unnest(capabilities) kind")
  )
  if units > max_units or kinds > max_kinds {
    fail error.conflict(
      "the fleet can have {max_units} units, of {max_kinds} kinds",
      code: "over_quota",
    )
  }

  saved
}

fn remove_unit(_: Officer, edit tx: Tx, id: Int) {
  tx.must_change("delete from {Units.rows()} where id = {id}")
}

// ## For terminals

fn units_of(station_id: Int) -> sql.Writable<Units, sql.Everyone> {
  Units.rows().where("station_id = {station_id}")
}

fn list_own_units(terminal: Terminal, paging: owned.Wanted<500>) -> Page<Unit> {
  db.page<Unit>(units_of(stations.of_terminal(terminal)), "id", paging.page())
}

type ReportTime = Moment where it >= Moment.epoch(), "can't be before 1970"

// `as_of` is when the terminal made the report, so that a delayed one can't undo a newer one.
data Report is Json {
  status: Status,
  latitude: Latitude? = none,
  longitude: Longitude? = none,
  as_of: ReportTime? = none,
}

// A unit is sent on the strength of an `available`, so that has to say more than the others do.
fn Report.check(self) {
  if @status == :available {
    _ = error.check_field("as_of", @as_of, "is needed for a unit to be available")
  }

  if @status == :available or @latitude is not none or @longitude is not none {
    _ = error.check_field("latitude", @latitude, "is needed for a position")
    _ = error.check_field("longitude", @longitude, "is needed for a position")
  }
}

fn Report.is_busy(self) -> Bool { @status != :available }
fn Report.is_working(self) -> Bool { @status is :responding | :on_scene }

// What a report is checked against. `reported_at` is never in the future, so it can't order the
// reports of a terminal whose clock is fast. `last_as_of` is the last time given, just as it was.
data Standing is Row {
  id: Int,
  status: Status,
  reported_at: Moment?,
  last_as_of: Moment?,
  held_for: Int?,
  committed_to: Int?,
  added_in: Int?,
}

// A time that's further than this before the last one may be from a fast clock that's been put
// right, which mustn't be shut out until it catches up.
const longest_delay = 5m

fn Standing.is_newer_than(self, new: Report, reported_at: Moment) -> Bool {
  if @reported_at is some(last) and reported_at < last { return true }
  (given, last) = (new.as_of else return false, @last_as_of else return false)

  // Either of two reports with one time may be a retry, so the one that keeps the unit busy wins.
  if given == last { return new.status == :available and @status != :available }
  last - longest_delay <= given < last
}

fn report(terminal: Terminal, edit tx: Tx, id: Int, new: Report) -> Unit {
  new.check()
  own = units_of(stations.lock_terminal(edit tx, terminal))
  unit = error.found(tx.find_for_update<Standing>(own, id))

  // A time in the future would shut out every report until then, so it counts as now. That's read
  // once the unit is locked, so that a report with no time always comes after the last one.
  now = row.required(tx.one<Moment>("select clock_timestamp()"))
  reported_at = min(new.as_of else now, now)
  if unit.is_newer_than(new, reported_at) {
    fail error.conflict("the unit has made a newer report", code: "stale_report")
  }

  // A crew that hasn't seen the call yet still reports that it's available, and a report from
  // before the version that added the unit is no answer to it. So both keep the hold.
  ends_hold = new.is_busy()
    and unit.held_for is some(incident_id)
    and unit.added_in is some(version)
    and reported_at >= incidents.made_at(edit tx, incident_id, version)
  held_for = if ends_hold { none } else { unit.held_for }
  stays_committed = held_for is not none or new.is_working()
  committed_to = if stays_committed { unit.committed_to } else { none }
  added_in = if stays_committed { unit.added_in } else { none }
  apply_to_closed_incident(edit tx, id, new, reported_at)
  row.required(tx.execute_one<Unit>("""
    update {own}
    set status = {new.status},
      latitude = coalesce({new.latitude}, latitude), longitude = coalesce({new.longitude}, longitude),
      reported_at = {reported_at}, last_as_of = {new.as_of else unit.last_as_of},
      held_for = {held_for}, committed_to = {committed_to}, added_in = {added_in}
    where id = {id} returning *
    """))
}

// Ends any hold or commitment that the report would have ended, if its incident were open.
fn apply_to_closed_incident(edit tx: Tx, unit_id: Int, new: Report, reported_at: Moment) {
  if new.is_busy() {
    tx.execute("""
      update {FreedUnits.rows()} set held_since = null
      where unit_id = {unit_id} and held_since <= {reported_at}
      """)
  }

  if not new.is_working() {
    tx.execute("delete from {FreedUnits.rows()} where unit_id = {unit_id} and held_since is null")
  }
}

// ## For dispatch

pub fn all() -> sql.Rows<Units> { Units.rows().read_only() }

pub data Reported is Row { unit: recommendation.Unit, call_sign: Text, reported_at: Moment }

// Returns every unit that has a position, oldest first. None of them can change until the commit,
// so incidents take turns, and a unit that's chosen is still available when it's held.
pub fn lock_fleet(edit tx: Tx) -> List<Reported> {
  claim if succeeds {
    recommendation.is_oldest_first(result.map(each => each.unit))
  }

  fleet = tx.all<Reported>(
    "select * from {Units.rows()} where latitude is not null order by id for update"
  )

  // A proof can't see what a query returns, and a unit that was listed twice could be sent twice.
  for at in 1..fleet.size {
    if fleet[at - 1].unit.id >= fleet[at].unit.id { panic("the query orders units by their key") }
  }

  fleet
}

// What each of the incident's units was added with. A new incident, which has no id yet, has none.
pub fn commitments(edit tx: Tx, incident_id: Int?) -> Commitments {
  id = incident_id else return Map()
  estimates = tx.all<Estimate>("""
    select * from {incidents.estimates()}
    where incident_id = {id}
      and (version, unit_id) in (select added_in, id from {Units.rows()} where committed_to = {id})
    """)
  Map.of(estimates, each => (each.unit_id, each.commitment))
}

// Commits the units to the version's incident, and holds them for it. No closed incident then gets
// them back.
pub fn hold(edit tx: Tx, unit_ids: [Int], by: VersionId) {
  tx.execute("delete from {FreedUnits.rows()} where unit_id = any({unit_ids})")
  tx.execute("""
    update {Units.rows()}
    set held_for = {by.incident_id}, committed_to = {by.incident_id}, added_in = {by.version}
    where id = any({unit_ids})
    """)
}

pub data Crew is Row { id: Int, call_sign: Text, status: Status }

pub fn crews_of(edit tx: Tx, incident_id: Int) -> List<Crew> {
  tx.all<Crew>("select * from {Units.rows()} where committed_to = {incident_id} order by id")
}

// The transaction fails with 404 unless the unit is committed to that incident.
pub fn release(edit tx: Tx, unit_id: Int, incident_id: Int) {
  tx.must_change("""
    update {Units.rows()} set held_for = null, committed_to = null, added_in = null
    where id = {unit_id} and committed_to = {incident_id}
    """)
}

// Frees the incident's units, and records them for `give_back`. Both lock the units in the order
// that `lock_fleet` does, so that they can't deadlock.
pub fn release_all(edit tx: Tx, incident_id: Int) {
  ids = tx.all<Int>(
    "select id from {Units.rows()} where committed_to = {incident_id} order by id for update"
  )
  tx.execute("""
    insert into {FreedUnits.rows()} (incident_id, unit_id, added_in, held_since)
    select unit.committed_to, unit.id, unit.added_in,
      (select made_at from {incidents.version_times()}
        where incident_id = unit.held_for and version = unit.added_in)
    from {Units.rows()} where unit.id = any({ids})
    """)
  tx.execute("""
    update {Units.rows()} set held_for = null, committed_to = null, added_in = null
    where id = any({ids})
    """)
}

// Gives a reopened incident the units that are still recorded for it.
pub fn give_back(edit tx: Tx, incident_id: Int) {
  freed = FreedUnits.rows().where("incident_id = {incident_id}")

  // A report or another incident may change these rows until their units are locked.
  _ = tx.all<Int>(
    "select id from {Units.rows()} where id in (select unit_id from {freed}) order by id for update"
  )
  tx.execute("""
    update {Units.rows()}
    set committed_to = {incident_id},
      added_in = (select freed_unit.added_in from {freed} where unit_id = unit.id),
      held_for = (select incident_id from {freed} where unit_id = unit.id and held_since is not null)
    where id in (select unit_id from {freed})
    """)
  tx.execute("delete from {freed}")
}
