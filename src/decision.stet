// Works out all that's recorded of a version's recommendation, from the rules that it matched, the
// fleet and the units that its incident already has. The claims are about the very values that are
// saved.
import ./conditions { Facts }
import ./incidents { Assignment, MatchedRule, Outcome }
import ./needs
import ./recommendation { Call, Commitments, is_available, is_oldest_first }
import ./rules { Rule }
import ./travel { Position }
import ./units { Reported }

pub fn decide(
  facts: Facts,
  matched: [Rule],
  fleet: [Reported],
  committed: Commitments,
  without: [Int],
) -> Outcome {
  proved require is_oldest_first(fleet.map(reported => reported.unit))

  // The record has a copy of each rule.
  claim result.rules.size == matched.size
    and every at, rule in matched { is_copy_of(result.rules[at], rule) }

  // Each kind gets the largest count that any of the rules requires.
  claim every rule in matched {
    every kind, count in rule.requires.value {
      any each in result.requirements { each.kind == kind and each.required >= count }
    }
  }

  claim every each in result.requirements {
    any rule in matched { rule.requires.value.get(each.kind) == each.required }
  }

  // Each unit fills at most one requirement.
  claim every j in 0..result.assignments.size {
    every i in 0..j {
      result.assignments[i].unit_id != result.assignments[j].unit_id
    }
  }

  // Each is capable and in service. It's already committed to this incident, or else it's available
  // and is added. It's shown with its own call sign, travel time and report.
  claim every each in result.assignments {
    any reported in fleet {
      reported.unit.id == each.unit_id
        and reported.unit.capabilities.has(each.kind)
        and reported.unit.status != :out_of_service
        and each.added == not committed.has(each.unit_id)
        and (is_available(reported.unit) or not each.added)
        and each.call_sign == reported.call_sign
        and if committed.get(each.unit_id) is some(then) and then.scene == scene_of(facts) {
          each.reported_at == then.reported_at and each.travel_seconds == then.travel_seconds
        } else {
          each.reported_at == reported.reported_at
            and each.travel_seconds == travel.seconds(reported.unit.position, scene_of(facts))
        }
    }
  }

  // No unit is counted on when the dispatcher has said to do without it.
  claim every each in result.assignments { not without.has(each.unit_id) }

  // Nobody is left waiting for a unit that's over two hours away.
  claim every each in result.assignments { each.travel_seconds <= 7_200 }

  // Nor for one that's over five minutes farther away than it was when it was added, while a nearer
  // free one that could do its job stays behind.
  claim every each in result.assignments {
    if committed.get(each.unit_id) is some(then)
        and each.travel_seconds > then.travel_seconds + 300 {
      every free in fleet {
        if is_available(free.unit)
            and not committed.has(free.unit.id)
            and not without.has(free.unit.id)
            and free.unit.capabilities.has(each.kind)
            and travel.seconds(free.unit.position, scene_of(facts)) < each.travel_seconds {
          any sent in result.assignments { sent.unit_id == free.unit.id }
        }
      }
    }
  }

  // Every requirement is either filled or shown as unmet.
  claim every each in result.requirements {
    result.assignments.count(assignment => assignment.kind == each.kind) + each.unmet
      == each.required
  }

  // The units are the ones that `recommend` chooses, so no other choice is better.
  claim is_record_of(
    result,
    recommendation.recommend(
      needs.combine(matched.map(rule => rule.requires.value)),
      fleet.map(reported => reported.unit),
      Call { scene: scene_of(facts), committed, without },
    ),
  )

  claim terminates
  claim never panics except [travel.seconds, "deep recursion"]

  required = needs.combine(matched.map(rule => rule.requires.value))
  scene = Position { latitude: facts.latitude, longitude: facts.longitude }
  call = Call { scene, committed, without }
  found = recommendation.recommend(required, fleet.map(reported => reported.unit), call)
  Outcome {
    rules: matched.map(rule => MatchedRule {
      rule_id: rule.id.value,
      name: rule.name,
      condition: rule.condition,
      requires: rule.requires,
    }),
    requirements: found.requirements,
    assignments: found.assignments.map(assignment => with_details(assignment, fleet, call)),
  }
}

spec fn scene_of(facts: Facts) -> Position {
  Position { latitude: facts.latitude, longitude: facts.longitude }
}

spec fn is_copy_of(kept: MatchedRule, rule: Rule) -> Bool {
  kept.rule_id == rule.id.value
    and kept.name == rule.name
    and kept.condition == rule.condition
    and identical(kept.requires, rule.requires)
}

spec fn is_record_of(outcome: Outcome, found: recommendation.Recommendation) -> Bool {
  outcome.requirements == found.requirements
    and outcome.assignments.size == found.assignments.size
    and every at, each in found.assignments {
      outcome.assignments[at].unit_id == each.unit_id
        and outcome.assignments[at].kind == each.kind
        and outcome.assignments[at].travel_seconds == each.travel_seconds
    }
}

fn with_details(
  assignment: recommendation.Assignment,
  fleet: [Reported],
  call: Call,
) -> Assignment {
  recommendation.Assignment { unit_id, kind, travel_seconds, .. } = assignment
  reported =
    fleet.first_where(each => each.unit.id == unit_id) else panic("it was chosen from the fleet")
  Assignment {
    unit_id,
    call_sign: reported.call_sign,
    kind,
    travel_seconds,
    reported_at: call.standing(unit_id)?.reported_at else reported.reported_at,
    added: not call.committed.has(unit_id),
  }
}
