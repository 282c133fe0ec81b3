// Decides which of the fleet's units go to an incident, and what's left for mutual aid.
part proofs/recommendation

import json { Json }
import sql { Row }
import ./matching {
  Candidate, Roles, filling, is_allowed, is_best, required, sent, sent_without_preference,
  total_seconds,
}
import ./needs { Count, Kind, Needs }
import ./travel { Position, Seconds }

// A unit that's farther away than this is out of reach.
const max_travel_seconds = 7_200

// A unit with *preference* is chosen over one without, even a nearer one. A committed unit has it,
// unless its time has grown by more than this since it was added. A free unit never does.
const max_extra_seconds = 300

// What a unit's terminal last said that it's doing.
pub type Status = available | responding | on_scene | out_of_service
pub Status is Json, Row

// `held_for` is an incident that the unit has been recommended for, and isn't yet on its way to.
pub data Unit is Row {
  id: Int,
  capabilities: List<Kind>,
  status: Status,
  held_for: Int?,
  position: Position,
}

// What a committed unit was added with. `scene` is where the incident was then.
pub data Commitment is Row { scene: Position, travel_seconds: Seconds, reported_at: Moment }

// The incident's committed units, by id.
pub type Commitments = Map<Int, Commitment>

// Where the incident is, the units that it already has, and the ids of any that it's to do without.
pub data Call { scene: Position, committed: Commitments = Map(), without: List<Int> = [] }

// The commitment whose time and report still stand, because the incident is where it was.
pub fn Call.standing(self, unit_id: Int) -> Commitment? {
  commitment = try @committed.get(unit_id)
  if commitment.scene == @scene { commitment } else { none }
}

pub data Assignment {
  unit_id: Int,
  kind: Kind,
  travel_seconds: Seconds,
  has_preference: Bool = false,
}

pub data Requirement is Json, Row { kind: Kind, required: Count, unmet: Size }

// The assignments of the units with preference come first, and each group is nearest first.
pub data Recommendation { assignments: List<Assignment>, requirements: List<Requirement> }

pub spec fn is_available(unit: Unit) -> Bool { unit.status == :available and unit.held_for is none }

spec fn seconds_for(unit: Unit, call: Call) -> Int {
  if call.committed.get(unit.id) is some(then) and then.scene == call.scene {
    then.travel_seconds
  } else {
    travel.seconds(unit.position, call.scene)
  }
}

spec fn has_preference(unit: Unit, call: Call) -> Bool {
  then = call.committed.get(unit.id) else return false
  seconds_for(unit, call) <= then.travel_seconds + 300
}

spec fn can_go(unit: Unit, call: Call) -> Bool {
  (is_available(unit) or call.committed.has(unit.id))
    and unit.status != :out_of_service
    and not call.without.has(unit.id)
    and seconds_for(unit, call) <= 7_200
}

// Ids are given out in order, so this also says that no unit is listed twice.
pub spec fn is_oldest_first(fleet: [Unit]) -> Bool {
  every j in 0..fleet.size {
    every i in 0..j { fleet[i].id < fleet[j].id }
  }
}

spec fn assigned(assignments: [Assignment], kind: Kind) -> Int {
  assignments.count(assignment => assignment.kind == kind)
}

pub fn recommend(needs: Needs, fleet: [Unit], call: Call) -> Recommendation {
  proved require is_oldest_first(fleet)

  // Each unit fills at most one requirement.
  claim every j in 0..result.assignments.size {
    every i in 0..j {
      result.assignments[i].unit_id != result.assignments[j].unit_id
    }
  }

  // Every recommended unit can go, and has the capability that its requirement names.
  claim every assignment in result.assignments {
    any unit in fleet {
      unit.id == assignment.unit_id
        and can_go(unit, call)
        and unit.capabilities.has(assignment.kind)
        and assignment.travel_seconds == seconds_for(unit, call)
        and assignment.has_preference == has_preference(unit, call)
    }
  }

  // Every requirement is either filled or shown as unmet, and no unit goes without one.
  claim every kind, _ in needs {
    any each in result.requirements { each.kind == kind }
  }

  claim every each in result.requirements {
    needs.get(each.kind) == each.required
      and assigned(result.assignments, each.kind) + each.unmet == each.required
  }

  claim every assignment in result.assignments { needs.has(assignment.kind) }

  // No other choice among the units that can go fills more requirements, or as many with fewer
  // units that lack preference, or as many with as few of those in less time.
  claim is_unbeaten(needs, candidates(fleet, call), result.assignments)

  // Nobody waits for mutual aid, or for a farther unit, while one that could have gone stays
  // behind, unless only the farther one has preference. And no unit without preference takes a job
  // that a spare one with it could do.
  claim every unit in fleet {
    if can_go(unit, call) and not is_sent(result.assignments, unit.id) {
      is_not_needed(
        Rank {
          has_preference: has_preference(unit, call),
          seconds: seconds_for(unit, call),
          id: unit.id,
        },
        unit.capabilities,
        result,
      )
    }
  }

  // There's always an answer.
  claim terminates
  claim never panics except [travel.seconds, "deep recursion"]

  units = candidates(fleet, call)
  roles = matching.assign(needs, units)
  assignments = assignments_of(units, roles)
  found = Recommendation { assignments, requirements: requirements_of(needs, assignments) }
  prove every at in 0..units.size {
    if roles[at] is none {
      is_not_needed(rank_of(units[at]), units[at].capabilities, found)
    }
  } by {
    idle_unit_is_not_needed(needs, units, roles, found, at)
  }

  found
}

spec fn is_sent(assignments: [Assignment], unit_id: Int) -> Bool {
  any each in assignments { each.unit_id == unit_id }
}

// What decides which of two units is chosen first.
data Rank { has_preference: Bool, seconds: Int, id: Int }

// A unit with preference comes first, then a nearer one, and then an older one.
spec fn comes_before(unit: Rank, other: Rank) -> Bool {
  if unit.has_preference != other.has_preference { return unit.has_preference }
  unit.seconds < other.seconds or (unit.seconds == other.seconds and unit.id < other.id)
}

// Each requirement that the unit could fill has been filled, by units that come before it.
spec fn is_not_needed(unit: Rank, capabilities: [Kind], found: Recommendation) -> Bool {
  (every each in found.requirements {
    if capabilities.has(each.kind) { each.unmet == 0 }
  })
    and every each in found.assignments {
      if capabilities.has(each.kind) {
        comes_before(
          Rank {
            has_preference: each.has_preference,
            seconds: each.travel_seconds,
            id: each.unit_id,
          },
          unit,
        )
      }
    }
}

spec fn is_unbeaten(needs: Needs, units: [Candidate], assignments: [Assignment]) -> Bool {
  every other: Roles {
    if is_allowed(needs, units, other) {
      sent(other) < assignments.size
        or (sent(other) == assignments.size
          and assignments.count(each => not each.has_preference)
            < sent_without_preference(units, other))
        or (sent(other) == assignments.size
          and assignments.count(each => not each.has_preference)
            == sent_without_preference(units, other)
          and assignments.sum(each => each.travel_seconds) <= total_seconds(units, other))
    }
  }
}

spec fn are_distinct(units: [Candidate]) -> Bool {
  every j in 0..units.size {
    every i in 0..j { units[i].unit_id != units[j].unit_id }
  }
}

spec fn stands_for(candidate: Candidate, unit: Unit, call: Call) -> Bool {
  candidate.unit_id == unit.id
    and candidate.capabilities == unit.capabilities
    and candidate.travel_seconds == seconds_for(unit, call)
    and candidate.has_preference == has_preference(unit, call)
}

// The units that can go, with those that have preference first and then the nearest. Those that tie
// stay in the fleet's order.
fn candidates(fleet: [Unit], call: Call) -> List<Candidate> {
  proved require is_oldest_first(fleet)
  claim matching.is_cheapest_first(result)
  claim every unit in fleet {
    if can_go(unit, call) {
      any candidate in result { stands_for(candidate, unit, call) }
    }
  }

  claim every candidate in result {
    any unit in fleet { can_go(unit, call) and stands_for(candidate, unit, call) }
  }

  claim are_distinct(result), is_in_order_of_choice(result)

  var units = List<Candidate>()
  for at, unit in fleet {
    invariant every candidate in units {
      any i in 0..at { fleet[i].id == candidate.unit_id }
    }

    invariant every j in 0..units.size {
      every i in 0..j { units[i].unit_id < units[j].unit_id }
    }

    invariant every i in 0..at {
      if can_go(fleet[i], call) {
        any candidate in units { stands_for(candidate, fleet[i], call) }
      }
    }

    is_committed = call.committed.has(unit.id)
    is_free = unit.status == :available and unit.held_for is none
    if not (is_committed or is_free) { continue }
    if unit.status == :out_of_service or call.without.has(unit.id) { continue }
    travel_seconds =
      call.standing(unit.id)?.travel_seconds else travel.seconds(unit.position, call.scene)
    if travel_seconds > max_travel_seconds { continue }
    units.push(Candidate {
      unit_id: unit.id,
      capabilities: unit.capabilities,
      travel_seconds,
      has_preference: call.committed.get(unit.id) is some(then)
        and Int(travel_seconds) - then.travel_seconds <= max_extra_seconds,
    })
  }

  units.sort_by(unit => (not unit.has_preference, unit.travel_seconds))
  units
}

fn assignments_of(units: [Candidate], roles: Roles) -> List<Assignment> {
  proved require roles.size == units.size
  claim result.size == sent(roles),
    result.sum(each => each.travel_seconds) == total_seconds(units, roles),
    result.count(each => not each.has_preference) == sent_without_preference(units, roles)
  claim every kind: Kind { assigned(result, kind) == filling(roles, kind) }
  claim every each in result {
    any at in 0..units.size {
      units[at].unit_id == each.unit_id
        and roles[at] == each.kind
        and units[at].travel_seconds == each.travel_seconds
        and units[at].has_preference == each.has_preference
    }
  }

  claim every at in 0..units.size {
    if roles[at] is not none { is_sent(result, units[at].unit_id) }
  }

  claim if are_distinct(units) {
    every j in 0..result.size {
      every i in 0..j { result[i].unit_id != result[j].unit_id }
    }
  }

  var assignments = List<Assignment>()
  for at, role in roles {
    kind = role else continue
    assignments.push(Assignment {
      unit_id: units[at].unit_id,
      kind,
      travel_seconds: units[at].travel_seconds,
      has_preference: units[at].has_preference,
    })
  }

  assignments
}

fn requirements_of(needs: Needs, assignments: [Assignment]) -> List<Requirement> {
  var requirements = List<Requirement>()
  for kind, count in needs {
    filled = assignments.count(assignment => assignment.kind == kind)
    requirements.push(Requirement { kind, required: count, unmet: count - filled })
  }

  requirements
}
