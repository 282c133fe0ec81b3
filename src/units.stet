// The fleet. This file has what officers say each unit is. Its part `reports` has what a station's
// terminal says that a unit is doing, and `holds` has which incident it's tied to. They're one
// module so that no other can write to the units' table.
part units/reports, units/holds

import error
import json { Json }
import sql { Row }
import server/db { Page, Tx }
import server/http { Created }
import server/owned
import server/row
import server/row_ids { Id }
import server/tables
import server/verbs { Verbs }
import ./access { Dispatcher, Officer, Terminal }
import ./incidents { Estimate, VersionId }
import ./needs { Kind }
import ./quotas
import ./recommendation { Commitments, Status }
import ./stations
import ./travel { Latitude, Longitude }

// These bound the work of a recommendation, and are several times what the largest counties have.
const max_units = 2_000
const max_kinds = 100

pub fn add_routes(edit router: http.Router<Text>) {
  router.read("GET /units", list_units)
  router.change("POST /units", add_unit)
  router.change("PUT /units/:id", replace_unit)
  router.change("DELETE /units/:id", remove_unit)
  router.with(access.for_terminals, group => {
    group.read("GET /terminal/units", list_own_units)
    group.change("PUT /terminal/units/:id", report, key: :ignored)
  })
}

pub type Units {}
Units is tables.Shared { name = "unit" }

Units is row_ids.Table {
  Key = Int
  fn column() -> row_ids.Column { Units.whole().ids_in("id") }
}

// A unit is out of service until it reports, and has no position until a report gives one.
data Unit is Json, Row {
  id: Id<Units>,
  call_sign: Text,
  station_id: Int,
  capabilities: List<Kind>,
  status: Status,
  latitude: Latitude?,
  longitude: Longitude?,
  reported_at: Moment?,
  held_for: Int?,
  committed_to: Int?,
}

// ## For officers

type CallSign = Text where 1 <= it.char_count() <= 40, not it.is_blank(), "can't be blank"
type Capabilities = List<Kind> where 1 <= it.size <= 20, "must list 1 to 20 kinds"
data Details is Json { call_sign: CallSign, station_id: Int, capabilities: Capabilities }

fn list_units(_: Dispatcher, paging: owned.Wanted<500>) -> Page<Unit> {
  db.page<Unit>(Units.rows(), "id", paging.page())
}

fn add_unit(_: Officer, edit tx: Tx, new: Details) -> Created<Unit> {
  Created(save(edit tx, new, """
    insert into {Units.rows()} (call_sign, station_id, capabilities)
    values ({new.call_sign}, {new.station_id}, {new.capabilities}::text[]) returning *
    """))
}

fn replace_unit(_: Officer, edit tx: Tx, id: Int, new: Details) -> Unit {
  save(edit tx, new, """
    update {Units.rows()}
    set call_sign = {new.call_sign}, station_id = {new.station_id}, capabilities = {new.capabilities}::text[]
    where id = {id} returning *
    """)
}

// A call sign that's taken gets a 409 from the unique key.
fn save(edit tx: Tx, new: Details, statement: sql.Statement<sql.Returning<Unit>>) -> Unit {
  if not stations.exists(edit tx, new.station_id) {
    fail error.with_field(error.bad_request("there's no such station"), "station_id")
  }

  quotas.take_turn(edit tx, "units")
  saved = error.found(tx.execute_one<Unit>(statement))
  units = row.required(tx.one<Int>("select count(*) from {Units.rows()}"))
  kinds = row.required(
    tx.one<Int>("select count(distinct kind) from {Units.rows()}, unnest(capabilities) kind")
  )
  if units > max_units or kinds > max_kinds {
    fail error.conflict(
      "the fleet can have {max_units} units, of {max_kinds} kinds",
      code: "over_quota",
    )
  }

  saved
}

fn remove_unit(_: Officer, edit tx: Tx, id: Int) {
  tx.must_change("delete from {Units.rows()} where id = {id}")
}

// ## For recommendations

// Only for `time_limits.allow_pause`, which counts them in its own statement.
pub fn rows_to_count() -> sql.Rows<Units> { Units.rows().read_only() }

pub data Reported is Row { unit: recommendation.Unit, call_sign: Text, reported_at: Moment }

// Returns every unit that has a position, oldest first. None of them can change until the commit,
// so incidents take turns, and a unit that's chosen is still available when it's held.
pub fn lock_fleet(edit tx: Tx) -> List<Reported> {
  claim if succeeds {
    recommendation.is_oldest_first(result.map(each => each.unit))
  }

  fleet = tx.all<Reported>(
    "select * from {Units.rows()} where latitude is not null order by id for update"
  )

  // A proof can't see what a query returns, and a unit that was listed twice could be sent twice.
  for at in 1..fleet.size {
    if fleet[at - 1].unit.id >= fleet[at].unit.id { panic("the query orders units by their key") }
  }

  fleet
}
