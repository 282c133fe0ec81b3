import graph
import random

// Each unit is its capabilities, separated by spaces, and they're nearest first.
fn roles_for(wanted: [(Text, Int)], fleet: [Str]) -> List<Text> {
  var needs = Needs(), units = List<Candidate>()
  for (kind, count) in wanted { needs[kind] = count }
  for at, words in fleet {
    capabilities = words.words().map(word => Kind(word))
    units.push(Candidate { unit_id: at, capabilities, travel_seconds: Seconds(60 + at) })
  }

  assign(needs, units).map(role => role else "-")
}

test "the nearest capable units go, and no more than are required" {
  roles = roles_for([("engine", 2)], ["ladder", "engine", "engine", "engine"])
  expect roles == ["-", "engine", "engine", "-"]
}

test "a unit with two capabilities fills only one requirement" {
  expect roles_for([("engine", 1), ("ladder", 1)], ["engine ladder"]) == ["engine"]
}

test "a quint goes as the ladder if that saves waiting for a distant one" {
  roles = roles_for([("engine", 1), ("ladder", 1)], ["engine ladder", "engine", "ladder"])
  expect roles == ["ladder", "engine", "-"]
}

test "a whole chain of units changes roles to fit one more in" {
  wanted: List<(Text, Int)> = [("a", 1), ("b", 1), ("c", 1), ("d", 1)]
  expect roles_for(wanted, ["a b", "b c", "c d", "a", "d"]) == ["b", "c", "d", "a", "-"]
}

test "nobody goes if there are no units, or no requirements" {
  expect roles_for([("engine", 1)], []).is_empty()
  expect roles_for([], ["engine"]) == ["-"]
}

// Lacking preference costs more than all the travel in these tests.
fn price(unit: Candidate) -> u32 {
  unit.travel_seconds + if unit.has_preference { 0 } else { 1_000 }
}

// The most requirements that can be filled and the least price for that many, by the library's
// general solver. Each requirement also gets a stand-in that costs more than all the real units.
fn best_possible(needs: Needs, units: [Candidate]) -> (Int, Int) {
  unmet: u32 = 1_000_000
  var slots = List<Kind>(), costs = List<u32>()
  for kind, count in needs { slots.grow_by(count, kind) }
  for kind in slots {
    for unit in units {
      costs.push(if unit.capabilities.has(kind) { price(unit) } else { unmet })
    }

    costs.grow_by(slots.size, unmet)
  }

  columns = units.size + slots.size
  var filled = 0, total = 0
  for row, column in graph.min_cost_assignment(slots.size, columns, costs) {
    cost = costs[row * columns + (column else panic("there's a column for each row"))]
    if cost != unmet {
      filled += 1
      total += cost
    }
  }

  (filled, total)
}

test "it does as well as a general solver of the assignment problem" (seed: u64) {
  thirds_preferred = each(0..=2)
  var rng = random.new(seed), needs = Needs(), units = List<Candidate>()
  kinds: List<Kind> = ["a", "b", "c", "d", "e", "f"]
  for kind in kinds {
    if rng.below(5) > 0 { needs[kind] = 1 + rng.below(3) }
  }

  for unit_id in 0..rng.below(25) {
    var capabilities = List<Kind>()
    for _ in 0..rng.below(4) { capabilities.push(kinds[rng.below(kinds.size)]) }
    has_preference = rng.below(3) < thirds_preferred
    units.push(Candidate {
      unit_id,
      capabilities,
      travel_seconds: Seconds(rng.below(30)),
      has_preference,
    })
  }

  units.sort_by(unit => price(unit))
  roles = assign(needs, units)
  var filled = 0, total = 0
  for at, role in roles {
    kind = role else continue
    expect units[at].capabilities.has(kind) and roles.count(other => other == kind) <= needs[kind]
    filled += 1
    total += price(units[at])
  }

  expect (filled, total) == best_possible(needs, units)
}
