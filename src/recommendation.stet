// Decides which of the fleet's units go to an incident, and what's left for mutual aid.
part proofs/recommendation

import json { Json }
import sql { Row }
import ./matching {
  Candidate, Roles, added, filling, is_allowed, is_best, required, sent, total_seconds,
}
import ./needs { Count, Kind, Needs }
import ./travel { Position, Seconds }

// A unit that's farther away than this is out of reach.
const max_travel_seconds = 7_200

// A committed unit has preference unless its time has grown by more than this since it was added.
const max_extra_seconds = 300

// What a unit's terminal last said that it's doing.
pub type Status = available | responding | on_scene | out_of_service
pub Status is Json, Row

// `held_for` is an incident that the unit has been recommended for, and isn't yet on its way to.
pub data Unit is Row {
  id: Int,
  capabilities: List<Kind>,
  status: Status,
  held_for: Int?,
  position: Position,
}

// What a committed unit was added with. `scene` is where the incident was then.
pub data Commitment is Row { scene: Position, travel_seconds: Seconds, reported_at: Moment }

// The incident's committed units, by id.
pub type Commitments = Map<Int, Commitment>

// Where the incident is, the units that it already has, and the ids of any that it's to do without.
pub data Call { scene: Position, committed: Commitments = Map(), without: List<Int> = [] }

// The commitment whose time and report still stand, because the incident is where it was.
pub fn Call.standing(self, unit_id: Int) -> Commitment? {
  commitment = try @committed.get(unit_id)
  if commitment.scene == @scene { commitment } else { none }
}

// A unit counts as added unless it has preference, even if it's already committed.
pub data Assignment {
  unit_id: Int,
  kind: Kind,
  travel_seconds: Seconds,
  counts_as_added: Bool = true,
}

pub data Requirement is Json, Row { kind: Kind, required: Count, unmet: Size }

// The assignments of the units with preference come first, and each group is nearest first.
pub data Recommendation { assignments: List<Assignment>, requirements: List<Requirement> }

pub spec fn is_available(unit: Unit) -> Bool { unit.status == :available and unit.held_for is none }

spec fn seconds_for(unit: Unit, call: Call) -> Int {
  if call.committed.get(unit.id) is some(then) and then.scene == call.scene {
    then.travel_seconds
  } else {
    travel.seconds(unit.position, call.scene)
  }
}

spec fn counts_as_added(unit: Unit, call: Call) -> Bool {
  then = call.committed.get(unit.id) else return true
  seconds_for(unit, call) > then.travel_seconds + 300
}

spec fn can_go(unit: Unit, call: Call) -> Bool {
  (is_available(unit) or call.committed.has(unit.id))
    and unit.status != :out_of_service
    and not call.without.has(unit.id)
    and seconds_for(unit, call) <= 7_200
}

// Ids are given out in order, so this also says that no unit is listed twice.
pub spec fn is_oldest_first(fleet: [Unit]) -> Bool {
  every j in 0..fleet.size {
    every i in 0..j { fleet[i].id < fleet[j].id }
  }
}

spec fn assigned(assignments: [Assignment], kind: Kind) -> Int {
  assignments.count(assignment => assignment.kind == kind)
}

pub fn recommend(needs: Needs, fleet: [Unit], call: Call) -> Recommendation {
  proved require is_oldest_first(fleet)

  // Each unit fills at most one requirement.
  claim every j in 0..result.assignments.size {
    every i in 0..j {
      result.assignments[i].unit_id != result.assignments[j].unit_id
    }
  }

  // Every recommended unit can go, and has the capability that its requirement names.
  claim every assignment in result.assignments {
    any unit in fleet {
      unit.id == assignment.unit_id
        and can_go(unit, call)
        and unit.capabilities.has(assignment.kind)
        and assignment.travel_seconds == seconds_for(unit, call)
        and assignment.counts_as_added == counts_as_added(unit, call)
    }
  }

  // Every requirement is either filled or shown as unmet, and no unit goes without one.
  claim every kind, _ in needs {
    any each in result.requirements { each.kind == kind }
  }

  claim every each in result.requirements {
    needs.get(each.kind) == each.required
      and assigned(result.assignments, each.kind) + each.unmet == each.required
  }

  claim every assignment in result.assignments { needs.has(assignment.kind) }

  // No other choice among the units that can go fills more requirements, or as many by adding fewer
  // units, or as many with as few in less time.
  claim is_unbeaten(needs, candidates(fleet, call), result.assignments)

  // Nobody waits for mutual aid, or for a farther unit, while one that could have gone stays
  // behind, unless that saves adding it. And no unit is added for a job that a spare one with
  // preference could do.
  claim every unit in fleet {
    if can_go(unit, call) and not is_sent(result.assignments, unit.id) {
      is_not_needed(
        unit.id,
        unit.capabilities,
        seconds_for(unit, call),
        counts_as_added(unit, call),
        result,
      )
    }
  }

  // There's always an answer.
  claim terminates
  claim never panics except [travel.seconds, "deep recursion"]

  units = candidates(fleet, call)
  roles = matching.assign(needs, units)
  assignments = assignments_of(units, roles)
  found = Recommendation { assignments, requirements: requirements_of(needs, assignments) }
  prove every at in 0..units.size {
    if roles[at] is none {
      is_not_needed(
        units[at].unit_id,
        units[at].capabilities,
        units[at].travel_seconds,
        not units[at].has_preference,
        found,
      )
    }
  } by {
    idle_unit_is_not_needed(needs, units, roles, found, at)
  }

  found
}

spec fn is_sent(assignments: [Assignment], unit_id: Int) -> Bool {
  any each in assignments { each.unit_id == unit_id }
}

// Each requirement that the unit could fill has been filled, by units that are preferred to it.
spec fn is_not_needed(
  id: Int,
  capabilities: [Kind],
  seconds: Int,
  is_new: Bool,
  found: Recommendation,
) -> Bool {
  (every each in found.requirements {
    if capabilities.has(each.kind) { each.unmet == 0 }
  })
    and every each in found.assignments {
      if capabilities.has(each.kind) {
        is_preferred(
          (each.counts_as_added, each.travel_seconds, each.unit_id),
          (is_new, seconds, id),
        )
      }
    }
}

// A unit that counts as added comes after the others. Then the nearer does, and then the older.
spec fn is_preferred(unit: (Bool, Int, Int), other: (Bool, Int, Int)) -> Bool {
  (is_new, seconds, id) = unit
  (other_is_new, other_seconds, other_id) = other
  if is_new != other_is_new { return other_is_new }
  seconds < other_seconds or (seconds == other_seconds and id < other_id)
}

spec fn is_unbeaten(needs: Needs, units: [Candidate], assignments: [Assignment]) -> Bool {
  every other: Roles {
    if is_allowed(needs, units, other) {
      sent(other) < assignments.size
        or (sent(other) == assignments.size
          and assignments.count(each => each.counts_as_added) < added(units, other))
        or (sent(other) == assignments.size
          and assignments.count(each => each.counts_as_added) == added(units, other)
          and assignments.sum(each => each.travel_seconds) <= total_seconds(units, other))
    }
  }
}

spec fn are_distinct(units: [Candidate]) -> Bool {
  every j in 0..units.size {
    every i in 0..j { units[i].unit_id != units[j].unit_id }
  }
}

spec fn stands_for(candidate: Candidate, unit: Unit, call: Call) -> Bool {
  candidate.unit_id == unit.id
    and candidate.capabilities == unit.capabilities
    and candidate.travel_seconds == seconds_for(unit, call)
    and candidate.has_preference != counts_as_added(unit, call)
}

// The units that can go, with those that have preference first and then the nearest. Those that tie
// stay in the fleet's order.
fn candidates(fleet: [Unit], call: Call) -> List<Candidate> {
  proved require is_oldest_first(fleet)
  claim matching.is_cheapest_first(result)
  claim every unit in fleet {
    if can_go(unit, call) {
      any candidate in result { stands_for(candidate, unit, call) }
    }
  }

  claim every candidate in result {
    any unit in fleet { can_go(unit, call) and stands_for(candidate, unit, call) }
  }

  claim are_distinct(result), is_in_order_of_preference(result)

  var units = List<Candidate>()
  for at, unit in fleet {
    invariant every candidate in units {
      any i in 0..at { fleet[i].id == candidate.unit_id }
    }

    invariant every j in 0..units.size {
      every i in 0..j { units[i].unit_id < units[j].unit_id }
    }

    invariant every i in 0..at {
      if can_go(fleet[i], call) {
        any candidate in units { stands_for(candidate, fleet[i], call) }
      }
    }

    is_committed = call.committed.has(unit.id)
    is_free = unit.status == :available and unit.held_for is none
    if not (is_committed or is_free) { continue }
    if unit.status == :out_of_service or call.without.has(unit.id) { continue }
    travel_seconds =
      call.standing(unit.id)?.travel_seconds else travel.seconds(unit.position, call.scene)
    if travel_seconds > max_travel_seconds { continue }
    has_preference = call.committed.get(unit.id) is some(then)
      and Int(travel_seconds) - then.travel_seconds <= max_extra_seconds
    units.push(Candidate {
      unit_id: unit.id,
      capabilities: unit.capabilities,
      travel_seconds,
      has_preference,
    })
  }

  units.sort_by(unit => (not unit.has_preference, unit.travel_seconds))
  units
}

fn assignments_of(units: [Candidate], roles: Roles) -> List<Assignment> {
  proved require roles.size == units.size
  claim result.size == sent(roles),
    result.sum(each => each.travel_seconds) == total_seconds(units, roles),
    result.count(each => each.counts_as_added) == added(units, roles)
  claim every kind: Kind { assigned(result, kind) == filling(roles, kind) }
  claim every each in result {
    any at in 0..units.size {
      units[at].unit_id == each.unit_id
        and roles[at] == each.kind
        and units[at].travel_seconds == each.travel_seconds
        and units[at].has_preference != each.counts_as_added
    }
  }

  claim every at in 0..units.size {
    if roles[at] is not none { is_sent(result, units[at].unit_id) }
  }

  claim if are_distinct(units) {
    every j in 0..result.size {
      every i in 0..j { result[i].unit_id != result[j].unit_id }
    }
  }

  var assignments = List<Assignment>()
  for at, role in roles {
    kind = role else continue
    assignments.push(Assignment {
      unit_id: units[at].unit_id,
      kind,
      travel_seconds: units[at].travel_seconds,
      counts_as_added: not units[at].has_preference,
    })
  }

  assignments
}

fn requirements_of(needs: Needs, assignments: [Assignment]) -> List<Requirement> {
  var requirements = List<Requirement>()
  for kind, count in needs {
    filled = assignments.count(assignment => assignment.kind == kind)
    requirements.push(Requirement { kind, required: count, unmet: count - filled })
  }

  requirements
}
