// Matches units to requirements, so that as many as possible are filled, with the fewest units that
// lack preference, and then in the least total time. recommendation.stet says which have it.
//
// A unit costs the same whichever role it fills. So it's enough to go through those with preference
// and then the others, each nearest first, and take every one that can be fitted in, if need be by
// giving other roles to those already taken.
part proofs/matching

import ./needs { Kind, Needs }
import ./travel { Seconds }

pub data Candidate {
  unit_id: Int,
  capabilities: List<Kind>,
  travel_seconds: Seconds,
  has_preference: Bool = false,
}

// The kind of requirement that each candidate fills, or none if it stays where it is.
pub type Roles = List<Kind?>

pub spec fn required(needs: Needs, kind: Kind) -> Int { needs.get(kind) else 0 }
pub spec fn filling(roles: [Kind?], kind: Kind) -> Int { roles.count(role => role == kind) }
pub spec fn sent(roles: [Kind?]) -> Int { roles.count(role => role is not none) }

pub spec fn total_seconds(units: [Candidate], roles: [Kind?]) -> Int {
  if roles.is_empty() or roles.size > units.size { return 0 }
  last = roles.size - 1
  total_seconds(units, roles[..last])
    + if roles[last] is none { 0 } else { units[last].travel_seconds }
}

pub spec fn sent_without_preference(units: [Candidate], roles: [Kind?]) -> Int {
  if roles.is_empty() or roles.size > units.size { return 0 }
  last = roles.size - 1
  sent_without_preference(units, roles[..last])
    + if roles[last] is none or units[last].has_preference { 0 } else { 1 }
}

// Each unit has at most one role, which it's capable of, and no kind has more than it requires.
pub spec fn is_allowed(needs: Needs, units: [Candidate], roles: [Kind?]) -> Bool {
  roles.size == units.size
    and (every at in 0..roles.size {
      if roles[at] is some(kind) { units[at].capabilities.has(kind) }
    })
    and (every kind: Kind { filling(roles, kind) <= required(needs, kind) })
}

// No other allowed choice fills more requirements, or as many with fewer units that lack
// preference, or as many with as few of those in less time.
pub spec fn is_best(needs: Needs, units: [Candidate], roles: [Kind?]) -> Bool {
  every other: Roles {
    if is_allowed(needs, units, other) {
      sent(other) < sent(roles)
        or (sent(other) == sent(roles)
          and sent_without_preference(units, roles) < sent_without_preference(units, other))
        or (sent(other) == sent(roles)
          and sent_without_preference(units, roles) == sent_without_preference(units, other)
          and total_seconds(units, roles) <= total_seconds(units, other))
    }
  }
}

// No unit stays where it is while one that's later in the list takes a role that it could fill.
pub spec fn passes_nobody_over(units: [Candidate], roles: [Kind?]) -> Bool {
  roles.size == units.size and every j in 0..units.size {
    every i in 0..j {
      if roles[i] is none and roles[j] is some(kind) { not units[i].capabilities.has(kind) }
    }
  }
}

// The units with preference come first, and each group is nearest first.
pub spec fn is_cheapest_first(units: [Candidate]) -> Bool {
  every j in 0..units.size {
    every i in 0..j {
      if units[i].has_preference == units[j].has_preference {
        units[i].travel_seconds <= units[j].travel_seconds
      } else {
        units[i].has_preference
      }
    }
  }
}

// Two units that trade places would take no less time. One of them may be staying where it is,
// unless just one has preference.
pub proof fn no_exchange_helps(needs: Needs, units: [Candidate], roles: Roles, i: Size, j: Size) {
  require is_allowed(needs, units, roles), is_best(needs, units, roles)
  require i < units.size, j < units.size
  require units[i].has_preference == units[j].has_preference
    or (roles[i] is none) == (roles[j] is none)
  require if roles[i] is some(kind) { units[j].capabilities.has(kind) }
  require if roles[j] is some(kind) { units[i].capabilities.has(kind) }
  claim total_seconds(units, roles)
    <= total_seconds(units, roles.with_item_at(i, roles[j]).with_item_at(j, roles[i]))

  exchanged = roles.with_item_at(i, roles[j]).with_item_at(j, roles[i])

  // The exchange sends as many units without preference.
  one_role_changes_count(units, roles, i, roles[j])
  one_role_changes_count(units, roles.with_item_at(i, roles[j]), j, roles[i])
  prove sent_without_preference(units, exchanged) == sent_without_preference(units, roles)

  // It's also one of the choices that `is_best` compares with.
  prove is_allowed(needs, units, exchanged) and sent(exchanged) == sent(roles)
}

// A unit never stays where it is while a requirement that it could fill goes unmet.
pub proof fn no_useful_unit_stays(
  needs: Needs,
  units: [Candidate],
  roles: Roles,
  at: Size,
  kind: Kind,
) {
  require is_allowed(needs, units, roles), is_best(needs, units, roles)
  require at < units.size, roles[at] is none, units[at].capabilities.has(kind)
  claim filling(roles, kind) == required(needs, kind)

  if filling(roles, kind) < required(needs, kind) {
    prove is_allowed(needs, units, roles.with_item_at(at, kind))
  }
}

pub fn assign(needs: Needs, units: [Candidate]) -> Roles {
  proved require is_cheapest_first(units)
  claim is_allowed(needs, units, result)
  claim is_best(needs, units, result)
  claim passes_nobody_over(units, result)

  var roles: Roles = List.filled(units.size, none)

  // No change of roles can make room in these kinds, so they aren't searched again.
  var exhausted = Set<Kind>()
  for at in 0..units.size {
    // The choice so far is always one that could be sent.
    invariant is_allowed(needs, units, roles)
    invariant every i in at..units.size { roles[i] is none }
    invariant every kind in exhausted { is_stuck(needs, units, roles, exhausted, kind) }
    invariant every i in 0..at {
      if roles[i] is none { can_only_fill(units[i], exhausted) }
    }

    invariant every n in 0..=at { leads_at(needs, units, roles, n) }

    var tried = copy exhausted
    if not place(needs, units, at, edit roles, edit tried) {
      exhausted = tried
      proof leads_past_idle_unit(needs, units, roles, exhausted, at + 1)
    }
  }

  proof leader_is_best(needs, units, roles)
  roles
}

// Gives the unit at `at` a role that hasn't been tried, and returns whether it could. If a kind is
// full, one of its units is placed elsewhere first.
fn place(
  needs: Needs,
  units: [Candidate],
  at: Size,
  edit roles: Roles,
  edit tried: Set<Kind>,
) -> Bool {
  proved require is_allowed(needs, units, roles), at < units.size
  proved require if roles[at] is some(kind) { tried.has(kind) }
  decreases (untried(needs, tried), 0)
  claim terminates
  claim is_allowed(needs, units, roles)
  claim if not result {
    roles == old roles
      and can_only_fill(units[at], tried)
      and found_no_room(needs, units, roles, old tried, tried)
  }

  claim if result {
    is_outside(roles[at], old tried) and every i in 0..units.size {
      i == at
        or roles[i] == (old roles)[i]
        or (is_outside((old roles)[i], old tried) and is_outside(roles[i], old tried))
    }
  }

  claim if result { only_frees(old roles, roles, old tried, (old roles)[at]) }

  for n, kind in units[at].capabilities {
    invariant roles == old roles and found_no_room(needs, units, roles, old tried, tried)
    invariant every j in 0..n { tried.has(units[at].capabilities[j]) }

    if tried.has(kind) { continue }
    tried.add(kind)
    wanted = needs.get(kind) else continue

    // allow(deep-input): each level takes another of the fleet's kinds, and those have a quota.
    if roles.count(role => role == kind) < wanted
        or move_one(needs, units, kind, edit roles, edit tried) {
      roles[at] = kind
      return true
    }
  }

  false
}

// Places one of the units that fill `kind` elsewhere, and returns whether it could.
fn move_one(
  needs: Needs,
  units: [Candidate],
  kind: Kind,
  edit roles: Roles,
  edit tried: Set<Kind>,
) -> Bool {
  proved require is_allowed(needs, units, roles), tried.has(kind)
  decreases (untried(needs, tried), 1)
  claim is_allowed(needs, units, roles)
  claim if not result {
    roles == old roles
      and found_no_room(needs, units, roles, old tried, tried)
      and every i in 0..units.size {
        if roles[i] == kind { can_only_fill(units[i], tried) }
      }
  }

  claim if result {
    every i in 0..units.size {
      roles[i] == (old roles)[i]
        or (((old roles)[i] == kind or is_outside((old roles)[i], old tried))
          and is_outside(roles[i], old tried))
    }
  }

  claim if result { only_frees(old roles, roles, old tried, kind) }

  for at in 0..units.size {
    invariant roles == old roles and found_no_room(needs, units, roles, old tried, tried)

    if roles[at] == kind and place(needs, units, at, edit roles, edit tried) { return true }
  }

  false
}
