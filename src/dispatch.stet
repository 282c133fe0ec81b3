// A dispatcher enters an incident, updates it as more is learned, and closes or reopens it. Each
// version says which units to send, and `respond_to` makes all of them.
import error
import format
import json { Json }
import server/db { Tx }
import server/http { Created, Request }
import server/repeats
import server/verbs { Verbs }
import ./access { Dispatcher }
import ./conditions { Facts }
import ./decision
import ./incidents
import ./overview { Incident }
import ./recommendation_log
import ./rules
import ./time_limits
import ./units

pub fn add_routes(edit router: http.Router<Text>) {
  router.with(time_limits.for_incidents, group => {
    group.write("POST /incidents", enter)
    group.write("PUT /incidents/:id", update)
    group.write("POST /incidents/:id/close", close)
    group.write("POST /incidents/:id/reopen", reopen)
  })

  router.change("DELETE /incidents/:id/holds/:unit_id", release)
}

// ## Making a version

// Saves the next version of the `updated` incident, or else the first of a new one, and holds the
// units that it adds. Returns the incident's id.
fn respond_to(edit tx: Tx, updated: Int?, facts: Facts, without: [Int]) -> Int {
  proved require not facts.address.is_blank()

  // The decision is made from these facts, the rules that they match, the whole locked fleet, and
  // the units that this incident has once that's locked.
  claim before rules.matching(_, asked) { identical(asked, facts) }
  claim before units.commitments(_, asked) { asked == updated and units.lock_fleet returned _ }
  claim before decision.decide(given, matched, fleet, committed, left_out) {
    identical(given, facts)
      and left_out == without
      and (last rules.matching returned found and identical(found, matched))
      and (last units.lock_fleet returned locked and identical(locked, fleet))
      and (last units.commitments returned loaded and identical(loaded, committed))
  }

  // What's saved is what was decided.
  claim before incidents.save(_, incident, saved, left_out, outcome) {
    incident == updated
      and identical(saved, facts)
      and left_out == without
      and last decision.decide returned decided
      and identical(decided, outcome)
  }

  // The units that are held are just the ones that were added, and it's for that version.
  claim before units.hold(_, unit_ids, version) {
    any incidents.save(_, _, _, _, outcome) returned id {
      id == version
        and unit_ids == outcome.assignments.filter(each => each.added).map(each => each.unit_id)
    }
  }

  claim incidents.save.calls.size <= 1
  claim if succeeds {
    units.hold called and last incidents.save returned id and id.incident_id == result
  }

  matched = rules.matching(edit tx, facts)
  fleet = units.lock_fleet(edit tx)
  committed = units.commitments(edit tx, updated)
  outcome = decision.decide(facts, matched, fleet, committed, without)
  id = incidents.save(edit tx, updated, facts, without, outcome)
  added = outcome.assignments.filter(assignment => assignment.added)
  units.hold(edit tx, added.map(assignment => assignment.unit_id), id)
  id.incident_id
}

// A retry with the same idempotency-key gets the first incident, and takes no more units.
fn enter(dispatcher: Dispatcher, request: Request, facts: Facts) -> Created<Incident> {
  claim before respond_to(_, updated, _, without) { updated is none and without.is_empty() }

  facts.refuse_blank_address()

  // A blank key counts as none, or a console that always sent one could only enter one incident.
  sent = request.header("idempotency-key") else ""
  key = if sent.is_blank() {
    none
  } else {
    repeats.key(request, whose: dispatcher.id, sent, compared: facts)
  }

  (incident, is_new) = db.transaction(tx => {
    time_limits.allow_pause(edit tx)
    match tx.once(key, same => respond_to(edit same, none, facts, [])) {
      :first(id) => (as_it_stands(edit tx, id), true)
      :repeat(id) => (as_it_stands(edit tx, id), false)
      :different => fail error.conflict("that key was for another request", code: "key_reused")
      :running => fail repeats.still_running()
    }
  })

  // This comes after the commit, since a transaction may be run again or rolled back.
  if is_new { recommendation_log.write(incident.id, incident.latest.value) }
  Created(incident)
}

// `version` is the one that the dispatcher last saw.
data Update is Json { facts: format.Flat<Facts>, version: Int, without: List<Int>? = none }

fn update(_: Dispatcher, id: Int, wanted: Update) -> Incident {
  wanted.facts.value.refuse_blank_address()
  incident = db.transaction(tx => {
    time_limits.allow_pause(edit tx)
    make_next_version(edit tx, id, wanted)
    as_it_stands(edit tx, id)
  })

  recommendation_log.write(id, incident.latest.value)
  incident
}

fn make_next_version(edit tx: Tx, id: Int, wanted: Update) {
  proved require not wanted.facts.value.address.is_blank()

  // Nobody updates a closed incident, or overwrites a version that they haven't seen.
  claim before respond_to(_, updated, facts, without) {
    updated == id
      and identical(facts, wanted.facts.value)
      and without == (wanted.without else [])
      and any incidents.lock(_, locked) returned entry {
        locked == id and entry.closed_at is none and entry.version == wanted.version
      }
  }

  entry = incidents.lock(edit tx, id)
  if entry.closed_at is not none {
    fail error.conflict("the incident is closed", code: "incident_closed")
  }

  if entry.version != wanted.version {
    fail error.conflict("that isn't the incident's latest version", code: "stale_version")
  }

  _ = respond_to(edit tx, id, wanted.facts.value, wanted.without else [])
}

fn as_it_stands(edit tx: Tx, id: Int) -> Incident {
  entry = incidents.lock(edit tx, id)
  overview.load(edit tx, entry)
}

// ## Closing, reopening and releasing

fn close(_: Dispatcher, id: Int) -> Incident {
  db.transaction(tx => {
    if incidents.lock(edit tx, id).closed_at is none {
      units.release_all(edit tx, id)
      incidents.close(edit tx, id)
    }

    as_it_stands(edit tx, id)
  })
}

// For an incident that was closed by mistake.
fn reopen(_: Dispatcher, id: Int) -> Incident {
  claim incidents.save never called

  db.transaction(tx => {
    undo_closing(edit tx, id)
    as_it_stands(edit tx, id)
  })
}

fn undo_closing(edit tx: Tx, id: Int) {
  // An incident that's open is left alone, and so are its units.
  claim before incidents.reopen(_, reopened) {
    reopened == id and any incidents.lock(_, locked) returned entry {
      locked == id and entry.closed_at is not none
    }
  }

  claim before units.give_back(_, to) { to == id and incidents.reopen called }

  // One that's closed is always reopened, and given its units.
  claim after incidents.lock returned entry { entry.closed_at is none or units.give_back called }

  if incidents.lock(edit tx, id).closed_at is none { return }
  incidents.reopen(edit tx, id)
  units.give_back(edit tx, id)
}

// For a unit that the incident doesn't need after all. The path names the incident, so that a late
// retry can't free a unit that has since been committed to another.
fn release(_: Dispatcher, edit tx: Tx, id: Int, unit_id: Int) {
  units.release(edit tx, unit_id, id)
}
