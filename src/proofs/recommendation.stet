// Why a unit that stays behind wasn't needed. The matching passes over nobody in its list, and that
// list is in the order that `comes_before` gives.
part of recommendation

spec fn rank_of(unit: Candidate) -> Rank {
  Rank { has_preference: unit.has_preference, seconds: unit.travel_seconds, id: unit.unit_id }
}

spec fn is_in_order_of_choice(units: [Candidate]) -> Bool {
  every j in 0..units.size {
    every i in 0..j { comes_before(rank_of(units[i]), rank_of(units[j])) }
  }
}

proof fn idle_unit_is_not_needed(
  needs: Needs,
  units: [Candidate],
  roles: Roles,
  found: Recommendation,
  at: Size,
) {
  require is_allowed(needs, units, roles),
    is_best(needs, units, roles),
    at < units.size,
    roles[at] is none
  require is_in_order_of_choice(units), matching.passes_nobody_over(units, roles)
  require every each in found.requirements {
    filling(roles, each.kind) + each.unmet == required(needs, each.kind)
  }

  require every each in found.assignments {
    any i in 0..units.size {
      units[i].unit_id == each.unit_id
        and roles[i] == each.kind
        and units[i].travel_seconds == each.travel_seconds
        and units[i].has_preference == each.has_preference
    }
  }

  claim is_not_needed(rank_of(units[at]), units[at].capabilities, found)

  prove every each in found.requirements {
    if units[at].capabilities.has(each.kind) { each.unmet == 0 }
  } by {
    matching.no_useful_unit_stays(needs, units, roles, at, each.kind)
  }
}
