// A station's terminal lists its units, and reports each one's status and position.
part of units

fn units_of(station_id: Int) -> sql.Writable<Units, sql.Everyone> {
  Units.rows().where("station_id = {station_id}")
}

fn list_own_units(terminal: Terminal, paging: owned.Wanted<500>) -> Page<Unit> {
  db.page<Unit>(units_of(stations.of_terminal(terminal)), "id", paging.page())
}

type ReportTime = Moment where it >= Moment.epoch(), "can't be before 1970"

// `as_of` is when the terminal made the report, so that a delayed one can't undo a newer one.
data Report is Json {
  status: Status,
  latitude: Latitude? = none,
  longitude: Longitude? = none,
  as_of: ReportTime? = none,
}

// A unit is sent on the strength of an `available`, so that has to say more than the others do.
fn Report.check(self) {
  if @status == :available {
    _ = error.check_field("as_of", @as_of, "is needed for a unit to be available")
  }

  if @status == :available or @latitude is not none or @longitude is not none {
    _ = error.check_field("latitude", @latitude, "is needed for a position")
    _ = error.check_field("longitude", @longitude, "is needed for a position")
  }
}

// What a report is checked against. `reported_at` is never in the future, so it can't order the
// reports of a terminal whose clock is fast. `last_as_of` is the last time given, just as it was.
data LastKnown is Row {
  id: Int,
  status: Status,
  reported_at: Moment?,
  last_as_of: Moment?,
  ties: Ties,
}

// A time that's further than this before the last one may be from a fast clock that's been put
// right, which mustn't be shut out until it catches up.
const longest_delay = 5m

fn LastKnown.is_newer_than(self, new: Report, reported_at: Moment) -> Bool {
  if @reported_at is some(last) and reported_at < last { return true }
  (given, last) = (new.as_of else return false, @last_as_of else return false)

  // Either of two reports with one time may be a retry, so the one that keeps the unit busy wins.
  if given == last { return new.status == :available and @status != :available }
  last - longest_delay <= given < last
}

fn report(terminal: Terminal, edit tx: Tx, id: Int, new: Report) -> Unit {
  new.check()
  own = units_of(stations.lock_terminal(edit tx, terminal))
  unit = error.found(tx.find_for_update<LastKnown>(own, id))

  // A time in the future would shut out every report until then, so it counts as now. That's read
  // once the unit is locked, so that a report with no time always comes after the last one.
  now = row.required(tx.one<Moment>("select clock_timestamp()"))
  reported_at = min(new.as_of else now, now)
  if unit.is_newer_than(new, reported_at) {
    fail error.conflict("the unit has made a newer report", code: "stale_report")
  }

  ties = apply_report(edit tx, id, unit.ties, new.status, reported_at)
  row.required(tx.execute_one<Unit>("""
    update {own}
    set status = {new.status},
      latitude = coalesce({new.latitude}, latitude), longitude = coalesce({new.longitude}, longitude),
      reported_at = {reported_at}, last_as_of = {new.as_of else unit.last_as_of},
      held_for = {ties.held_for}, committed_to = {ties.committed_to}, added_in = {ties.added_in}
    where id = {id} returning *
    """))
}
