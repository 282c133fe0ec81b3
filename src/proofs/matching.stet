// Why taking units cheapest first gives the best answer. However many of the first units you look
// at, no allowed choice sends more of them than `assign` does. So none sends more in all, and one
// that sends as many has to make up for an earlier unit with one that costs at least as much. Nor
// is anyone passed over, since giving that unit a later one's role would take the lead.
part of matching

// ## What a search finds

spec fn can_only_fill(unit: Candidate, kinds: Set<Kind>) -> Bool {
  every kind in unit.capabilities { kinds.has(kind) }
}

spec fn is_outside(role: Kind?, kinds: Set<Kind>) -> Bool {
  role is some(kind) and not kinds.has(kind)
}

// This kind is full, and none of its units could take a role outside `kinds`.
spec fn is_stuck(
  needs: Needs,
  units: [Candidate],
  roles: [Kind?],
  kinds: Set<Kind>,
  kind: Kind,
) -> Bool {
  roles.size == units.size
    and filling(roles, kind) == required(needs, kind)
    and every i in 0..roles.size {
      if roles[i] == kind { can_only_fill(units[i], kinds) }
    }
}

spec fn found_no_room(
  needs: Needs,
  units: [Candidate],
  roles: [Kind?],
  before: Set<Kind>,
  after: Set<Kind>,
) -> Bool {
  (every kind in before { after.has(kind) })
    and (every kind in after {
      before.has(kind) or is_stuck(needs, units, roles, after, kind)
    })
}

// Among `kinds`, `freed` has lost one unit, and the others have as many as they had.
spec fn only_frees(before: [Kind?], after: [Kind?], kinds: Set<Kind>, freed: Kind?) -> Bool {
  every kind in kinds {
    filling(after, kind) == filling(before, kind) - Int(freed == kind)
  }
}

// A search ends, because it has tried another of the required kinds each time that it goes deeper.
spec fn untried(needs: Needs, tried: Set<Kind>) -> Int {
  needs.keys().count(kind => not tried.has(kind))
}

// ## Staying in the lead

// No allowed choice sends more of the first n units.
spec fn leads_at(needs: Needs, units: [Candidate], roles: [Kind?], n: Int) -> Bool {
  0 <= n <= roles.size and roles.size == units.size and every other: Roles {
    if is_allowed(needs, units, other) { sent(other[..n]) <= sent(roles[..n]) }
  }
}

spec fn filling_any(roles: [Kind?], kinds: [Kind]) -> Int {
  roles.count(role => role is some(kind) and kinds.has(kind))
}

proof fn one_more_kind(roles: [Kind?], kinds: [Kind]) {
  require kinds.size > 0
  claim filling_any(roles, kinds)
    == filling_any(roles, kinds[..kinds.size - 1])
      + if kinds[..kinds.size - 1].has(kinds[kinds.size - 1]) {
        0
      } else {
        filling(roles, kinds[kinds.size - 1])
      }

  if roles.size > 0 { one_more_kind(roles[..roles.size - 1], kinds) }
}

proof fn full_kinds_hold_no_more(roles: [Kind?], other: [Kind?], kinds: [Kind]) {
  require every kind in kinds { filling(other, kind) <= filling(roles, kind) }
  claim filling_any(other, kinds) <= filling_any(roles, kinds)

  if kinds.size > 0 {
    full_kinds_hold_no_more(roles, other, kinds[..kinds.size - 1])
    one_more_kind(roles, kinds)
  }
}

proof fn no_more_outside(roles: [Kind?], other: [Kind?], kinds: [Kind], n: Int) {
  require 0 <= n <= roles.size, other.size == roles.size
  require every i in 0..n {
    if other[i] is some(kind) and not kinds.has(kind) {
      roles[i] is some(ours) and not kinds.has(ours)
    }
  }

  claim sent(other[..n]) - filling_any(other[..n], kinds)
    <= sent(roles[..n]) - filling_any(roles[..n], kinds)

  if n > 0 { no_more_outside(roles, other, kinds, n - 1) }
}

// The stuck kinds are full, and every unit that could fill another kind already does.
proof fn leads_past_idle_unit(
  needs: Needs,
  units: [Candidate],
  roles: [Kind?],
  stuck: Set<Kind>,
  n: Int,
) {
  require is_allowed(needs, units, roles), 0 <= n <= units.size
  require every i in n..units.size { roles[i] is none }
  require every kind in stuck { is_stuck(needs, units, roles, stuck, kind) }
  require every i in 0..n {
    if roles[i] is none { can_only_fill(units[i], stuck) }
  }

  claim leads_at(needs, units, roles, n)

  kinds = stuck.keys()
  prove filling_any(roles[n..], kinds) == 0
  prove filling_any(roles[..n], kinds) == filling_any(roles, kinds)
  prove every other: Roles {
    if is_allowed(needs, units, other) { sent(other[..n]) <= sent(roles[..n]) }
  } by {
    full_kinds_hold_no_more(roles, other, kinds)
    no_more_outside(roles, other, kinds, n)
    prove filling_any(other[..n], kinds) <= filling_any(other, kinds)
  }
}

// ## From the lead to the least cost

// This is longer than any one unit's travel time, so that the units' costs are in their order.
const cost_without_preference = 1 << 32

spec fn cost_of(unit: Candidate) -> Int {
  unit.travel_seconds + if unit.has_preference { 0 } else { cost_without_preference }
}

spec fn total_cost(units: [Candidate], roles: [Kind?]) -> Int {
  total_seconds(units, roles) + cost_without_preference * sent_without_preference(units, roles)
}

// Each unit of the lead has cost no more than the last unit so far, and only lacks preference if
// that one does.
proof fn lead_bounds_cost(units: [Candidate], roles: [Kind?], other: [Kind?], n: Int) {
  require is_cheapest_first(units),
    roles.size == units.size,
    other.size == units.size,
    1 <= n <= units.size
  require every m in 0..=n { sent(other[..m]) <= sent(roles[..m]) }
  claim sent_without_preference(units, roles[..n]) - sent_without_preference(units, other[..n])
    <= if units[n - 1].has_preference { 0 } else { sent(roles[..n]) - sent(other[..n]) }
  claim total_cost(units, roles[..n]) - total_cost(units, other[..n])
    <= (sent(roles[..n]) - sent(other[..n])) * cost_of(units[n - 1])

  if n > 1 {
    lead_bounds_cost(units, roles, other, n - 1)
    lead = sent(roles[..n - 1]) - sent(other[..n - 1])
    prove lead * cost_of(units[n - 2]) <= lead * cost_of(units[n - 1])
  }
}

proof fn leader_is_best(needs: Needs, units: [Candidate], roles: [Kind?]) {
  require is_cheapest_first(units), roles.size == units.size
  require every n in 0..=units.size { leads_at(needs, units, roles, n) }
  claim is_best(needs, units, roles)

  prove leads_at(needs, units, roles, units.size)
  prove every other: Roles {
    if is_allowed(needs, units, other) and sent(other) == sent(roles) {
      sent_without_preference(units, roles) <= sent_without_preference(units, other)
        and total_cost(units, roles) <= total_cost(units, other)
    }
  } by {
    if units.size > 0 { lead_bounds_cost(units, roles, other, units.size) }
  }
}

// ## Changing one role

proof fn one_role_changes_count(units: [Candidate], roles: [Kind?], at: Int, role: Kind?) {
  require 0 <= at < roles.size <= units.size
  claim sent_without_preference(units, roles.with_item_at(at, role))
    == sent_without_preference(units, roles)
      + if units[at].has_preference {
        0
      } else {
        Int(role is not none) - Int(roles[at] is not none)
      }

  if at < roles.size - 1 {
    one_role_changes_count(units, roles[..roles.size - 1], at, role)
  }
}
