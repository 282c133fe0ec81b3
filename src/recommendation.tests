const scene = Position { latitude: 39.0, longitude: -77.0 }

// A unit that's so many tenths of a degree north of the scene.
fn engine(id: Int, tenths: u8, status: Status = :available, held_for: Int? = none) -> Unit {
  position = Position { latitude: 39.0 + F64(tenths) / 10.0, longitude: -77.0 }
  Unit { id, capabilities: ["engine"], status, held_for, position }
}

fn engines(count: Count) -> Needs { Map.of_pairs([("engine", count)]) }

test "the nearest units go, whatever their order in the fleet" {
  found = recommend(engines(2), [engine(1, 2), engine(2, 1), engine(3, 0)], scene)
  expect found.assignments == [
    Assignment { unit_id: 3, kind: "engine", travel_seconds: 39 },
    Assignment { unit_id: 2, kind: "engine", travel_seconds: 955 },
  ]

  expect found.requirements == [Requirement { kind: "engine", required: 2, unmet: 0 }]
}

test "of two units that are equally near, the first in the fleet goes" {
  expect recommend(engines(1), [engine(1, 1), engine(2, 1)], scene).assignments[0].unit_id == 1
}

test "a unit that's busy or held is passed over, and the shortfall is shown" {
  busy = engine(1, 0, each(Status.responding, Status.on_scene, Status.out_of_service))
  found = recommend(engines(3), [busy, engine(2, 0, held_for: 7), engine(3, 7)], scene)
  expect found.assignments.map(assignment => assignment.unit_id) == [3]
  expect found.requirements == [Requirement { kind: "engine", required: 3, unmet: 2 }]
}

test "a unit that's out of reach stays, though a requirement goes unmet" {
  found = recommend(engines(2), [engine(1, 8), engine(2, 7)], scene)
  expect found.assignments.map(assignment => assignment.unit_id) == [2]
  expect found.requirements == [Requirement { kind: "engine", required: 2, unmet: 1 }]
}

test "with no fleet, everything is unmet" {
  found = recommend(engines(2), [], scene)
  expect found.assignments.is_empty()
  expect found.requirements == [Requirement { kind: "engine", required: 2, unmet: 2 }]
}
