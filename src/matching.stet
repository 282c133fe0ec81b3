// Matches units to requirements, so that as many as possible are filled in the least total time.
//
// A unit takes as long to arrive whichever role it fills. So it's enough to go through the units
// nearest first, and take each one that can be fitted in, if need be by giving other roles to those
// already taken.
import ./needs { Kind, Needs }
import ./travel { Seconds }

pub data Candidate { unit_id: Int, capabilities: List<Kind>, travel_seconds: Seconds }

// The kind of requirement that each candidate fills, or none if it stays where it is.
pub type Roles = List<Kind?>

// The candidates have to be in order of their travel times.
pub fn assign(needs: Needs, units: [Candidate]) -> Roles {
  var roles: Roles = List.filled(units.size, none)

  // No change of roles can make room in these kinds, so they aren't searched again.
  var exhausted = Set<Kind>()
  for at in 0..units.size {
    var tried = copy exhausted
    if not place(needs, units, at, edit roles, edit tried) { exhausted = tried }
  }

  roles
}

// Gives the unit at `at` a role that hasn't been tried, and returns whether it could. If a kind is
// full, one of its units is placed elsewhere first.
fn place(
  needs: Needs,
  units: [Candidate],
  at: Size,
  edit roles: Roles,
  edit tried: Set<Kind>,
) -> Bool {
  for kind in units[at].capabilities {
    if tried.has(kind) { continue }
    tried.add(kind)
    wanted = needs.get(kind) else continue
    if roles.count(role => role == kind) < wanted
        or move_one(needs, units, kind, edit roles, edit tried) {
      roles[at] = kind
      return true
    }
  }

  false
}

// Places one of the units that fill `kind` elsewhere, and returns whether it could.
fn move_one(
  needs: Needs,
  units: [Candidate],
  kind: Kind,
  edit roles: Roles,
  edit tried: Set<Kind>,
) -> Bool {
  for at in 0..units.size {
    if roles[at] == kind and place(needs, units, at, edit roles, edit tried) { return true }
  }

  false
}
