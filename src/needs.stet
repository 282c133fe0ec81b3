// How many units of each kind a rule or an incident requires.
import ./code { Code }

// A capability that a unit has and a requirement names, such as "engine".
pub type Kind = Code
pub type Count = Int where 1 <= it <= 1_000
pub type Needs = Map<Kind, Count>

// Combines the requirements of the rules that match an incident.
pub fn combine(rules: [Needs]) -> Needs {
  // No rule gets fewer units of a kind than it requires.
  claim every rule in rules {
    every kind, count in rule { result.has(kind) and result[kind] >= count }
  }

  // Counts aren't added up, so each is one that some rule requires.
  claim every kind, count in result {
    any rule in rules { rule.get(kind) == count }
  }

  var combined = Needs()
  for rule in rules {
    for kind, count in rule {
      if count > (combined.get(kind) else 0) { combined[kind] = count }
    }
  }

  combined
}
