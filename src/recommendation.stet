// Decides which of the fleet's units go to an incident, and what's left for mutual aid.
part proofs/recommendation

import json { Json }
import sql { Row }
import ./matching { Candidate, Roles, filling, is_allowed, is_best, required, sent, total_seconds }
import ./needs { Count, Kind, Needs }
import ./travel { Position, Seconds }

// A unit that's farther away than this is out of reach.
const max_travel_seconds = 7_200

// What a unit's terminal last said that it's doing.
pub type Status = available | responding | on_scene | out_of_service
pub Status is Json, Row

// `held_for` is an incident that the unit has been recommended for, and isn't yet on its way to.
pub data Unit is Row {
  id: Int,
  capabilities: List<Kind>,
  status: Status,
  held_for: Int?,
  position: Position,
}

pub data Assignment { unit_id: Int, kind: Kind, travel_seconds: Seconds }
pub data Requirement is Json, Row { kind: Kind, required: Count, unmet: Size }

// The assignments are nearest first.
pub data Recommendation { assignments: List<Assignment>, requirements: List<Requirement> }

pub spec fn is_available(unit: Unit) -> Bool { unit.status == :available and unit.held_for is none }

spec fn can_go(unit: Unit, scene: Position) -> Bool {
  is_available(unit) and travel.seconds(unit.position, scene) <= 7_200
}

// Ids are given out in order, so this also says that no unit is listed twice.
pub spec fn is_oldest_first(fleet: [Unit]) -> Bool {
  every j in 0..fleet.size {
    every i in 0..j { fleet[i].id < fleet[j].id }
  }
}

spec fn assigned(assignments: [Assignment], kind: Kind) -> Int {
  assignments.count(assignment => assignment.kind == kind)
}

pub fn recommend(needs: Needs, fleet: [Unit], scene: Position) -> Recommendation {
  proved require is_oldest_first(fleet)

  // Each unit fills at most one requirement.
  claim every j in 0..result.assignments.size {
    every i in 0..j {
      result.assignments[i].unit_id != result.assignments[j].unit_id
    }
  }

  // Every recommended unit is available and within reach, and has the capability that its
  // requirement names.
  claim every assignment in result.assignments {
    any unit in fleet {
      unit.id == assignment.unit_id
        and can_go(unit, scene)
        and unit.capabilities.has(assignment.kind)
        and assignment.travel_seconds == travel.seconds(unit.position, scene)
    }
  }

  // Every requirement is either filled or shown as unmet, and no unit goes without one.
  claim every kind, _ in needs {
    any each in result.requirements { each.kind == kind }
  }

  claim every each in result.requirements {
    needs.get(each.kind) == each.required
      and assigned(result.assignments, each.kind) + each.unmet == each.required
  }

  claim every assignment in result.assignments { needs.has(assignment.kind) }

  // No other choice among the units that can go fills more requirements, or as many in less time.
  claim is_unbeaten(needs, candidates(fleet, scene), result.assignments)

  // Nobody waits for mutual aid, or for a farther unit, while one that could have gone stays
  // behind.
  claim every unit in fleet {
    if can_go(unit, scene) and not is_sent(result.assignments, unit.id) {
      is_not_needed(unit.id, unit.capabilities, travel.seconds(unit.position, scene), result)
    }
  }

  // There's always an answer.
  claim terminates
  claim never panics except [travel.seconds, "deep recursion"]

  units = candidates(fleet, scene)
  roles = matching.assign(needs, units)
  assignments = assignments_of(units, roles)
  found = Recommendation { assignments, requirements: requirements_of(needs, assignments) }
  prove every at in 0..units.size {
    if roles[at] is none {
      is_not_needed(units[at].unit_id, units[at].capabilities, units[at].travel_seconds, found)
    }
  } by {
    idle_unit_is_not_needed(needs, units, roles, found, at)
  }

  found
}

spec fn is_sent(assignments: [Assignment], unit_id: Int) -> Bool {
  any each in assignments { each.unit_id == unit_id }
}

// Each requirement that the unit could fill has been filled, by units that are nearer, or as near
// and older.
spec fn is_not_needed(id: Int, capabilities: [Kind], seconds: Int, found: Recommendation) -> Bool {
  (every each in found.requirements {
    if capabilities.has(each.kind) { each.unmet == 0 }
  })
    and every each in found.assignments {
      if capabilities.has(each.kind) {
        is_preferred(each.travel_seconds, each.unit_id, seconds, id)
      }
    }
}

spec fn is_preferred(seconds: Int, id: Int, other_seconds: Int, other_id: Int) -> Bool {
  seconds < other_seconds or (seconds == other_seconds and id < other_id)
}

spec fn is_unbeaten(needs: Needs, units: [Candidate], assignments: [Assignment]) -> Bool {
  every other: Roles {
    if is_allowed(needs, units, other) {
      sent(other) < assignments.size
        or (sent(other) == assignments.size
          and assignments.sum(each => each.travel_seconds) <= total_seconds(units, other))
    }
  }
}

spec fn are_distinct(units: [Candidate]) -> Bool {
  every j in 0..units.size {
    every i in 0..j { units[i].unit_id != units[j].unit_id }
  }
}

spec fn stands_for(candidate: Candidate, unit: Unit, scene: Position) -> Bool {
  candidate.unit_id == unit.id
    and candidate.capabilities == unit.capabilities
    and candidate.travel_seconds == travel.seconds(unit.position, scene)
}

// The available units that are within reach, nearest first. Those that tie stay in the fleet's
// order.
fn candidates(fleet: [Unit], scene: Position) -> List<Candidate> {
  proved require is_oldest_first(fleet)
  claim matching.is_cheapest_first(result)
  claim every unit in fleet {
    if can_go(unit, scene) {
      any candidate in result { stands_for(candidate, unit, scene) }
    }
  }

  claim every candidate in result {
    any unit in fleet { can_go(unit, scene) and stands_for(candidate, unit, scene) }
  }

  claim are_distinct(result), is_in_order_of_preference(result)

  var units = List<Candidate>()
  for at, unit in fleet {
    invariant every candidate in units {
      any i in 0..at { fleet[i].id == candidate.unit_id }
    }

    invariant every j in 0..units.size {
      every i in 0..j { units[i].unit_id < units[j].unit_id }
    }

    invariant every i in 0..at {
      if can_go(fleet[i], scene) {
        any candidate in units { stands_for(candidate, fleet[i], scene) }
      }
    }

    if unit.status != :available or unit.held_for is not none { continue }
    travel_seconds = travel.seconds(unit.position, scene)
    if travel_seconds > max_travel_seconds { continue }
    units.push(Candidate { unit_id: unit.id, capabilities: unit.capabilities, travel_seconds })
  }

  units.sort_by(unit => unit.travel_seconds)
  units
}

fn assignments_of(units: [Candidate], roles: Roles) -> List<Assignment> {
  proved require roles.size == units.size
  claim result.size == sent(roles),
    result.sum(each => each.travel_seconds) == total_seconds(units, roles)
  claim every kind: Kind { assigned(result, kind) == filling(roles, kind) }
  claim every each in result {
    any at in 0..units.size {
      units[at].unit_id == each.unit_id
        and roles[at] == each.kind
        and units[at].travel_seconds == each.travel_seconds
    }
  }

  claim every at in 0..units.size {
    if roles[at] is not none { is_sent(result, units[at].unit_id) }
  }

  claim if are_distinct(units) {
    every j in 0..result.size {
      every i in 0..j { result[i].unit_id != result[j].unit_id }
    }
  }

  var assignments = List<Assignment>()
  for at, role in roles {
    kind = role else continue
    assignments.push(Assignment {
      unit_id: units[at].unit_id,
      kind,
      travel_seconds: units[at].travel_seconds,
    })
  }

  assignments
}

fn requirements_of(needs: Needs, assignments: [Assignment]) -> List<Requirement> {
  var requirements = List<Requirement>()
  for kind, count in needs {
    filled = assignments.count(assignment => assignment.kind == kind)
    requirements.push(Requirement { kind, required: count, unmet: count - filled })
  }

  requirements
}
