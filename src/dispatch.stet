// A dispatcher enters an incident, and gets the units to send.
import error
import server/db { Tx }
import server/http { Created, Request }
import server/repeats
import server/verbs { Verbs }
import ./access { Dispatcher }
import ./conditions { Facts }
import ./incidents { Assignment, Incident, MatchedRule, Outcome }
import ./needs
import ./recommendation
import ./rules
import ./travel { Position }
import ./units

pub fn add_routes(edit router: http.Router<Text>) {
  router.write("POST /incidents", enter)
  router.query("GET /incidents/:id", show)
  router.change("DELETE /incidents/:id/holds/:unit_id", release)
}

// A retry with the same idempotency-key gets the first incident, and takes no more units.
fn enter(dispatcher: Dispatcher, request: Request, facts: Facts) -> Created<Incident> {
  key = request.header("idempotency-key")
    .map(text => repeats.key(request, whose: dispatcher.id, text, compared: facts))
  Created(db.transaction(tx => match tx.once(key, same => respond_to(edit same, facts)) {
    :first(id) | :repeat(id) => incidents.load(edit tx, id)
    :different => fail error.conflict("that key was for another request", code: "key_reused")
    :running => fail repeats.still_running()
  }))
}

// Saves the incident with its recommendation, holds the units for it, and returns its id.
fn respond_to(edit tx: Tx, facts: Facts) -> Int {
  matched = rules.matching(edit tx, facts)
  required = needs.combine(matched.map(rule => rule.requires.value))
  fleet = units.lock_fleet(edit tx)
  scene = Position { latitude: facts.latitude, longitude: facts.longitude }
  found = recommendation.recommend(required, fleet.map(reported => reported.unit), scene)

  id = incidents.save(edit tx, facts, Outcome {
    rules: matched.map(rule => MatchedRule {
      rule_id: rule.id.value,
      name: rule.name,
      condition: rule.condition,
      requires: rule.requires,
    }),
    requirements: found.requirements,
    assignments: found.assignments.map(assignment => with_details(assignment, fleet)),
  })

  units.hold(edit tx, found.assignments.map(assignment => assignment.unit_id), id)
  id
}

fn with_details(assignment: recommendation.Assignment, fleet: [units.Reported]) -> Assignment {
  recommendation.Assignment { unit_id, kind, travel_seconds } = assignment
  reported =
    fleet.first_where(each => each.unit.id == unit_id) else panic("it was chosen from the fleet")
  Assignment {
    unit_id,
    call_sign: reported.call_sign,
    kind,
    travel_seconds,
    reported_at: reported.reported_at,
  }
}

fn show(_: Dispatcher, edit tx: Tx, id: Int) -> Incident { incidents.load(edit tx, id) }

// For a unit that won't be sent after all. The path names the incident, so that a late retry can't
// free a unit that has since been held for another.
fn release(_: Dispatcher, edit tx: Tx, id: Int, unit_id: Int) {
  units.release(edit tx, unit_id, id)
}
