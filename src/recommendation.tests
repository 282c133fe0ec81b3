const scene = Position { latitude: 39.0, longitude: -77.0 }

// A unit that's so many tenths of a degree north of the scene.
fn engine(id: Int, tenths: u8, status: Status = :available, held_for: Int? = none) -> Unit {
  position = Position { latitude: 39.0 + F64(tenths) / 10.0, longitude: -77.0 }
  Unit { id, capabilities: ["engine"], status, held_for, position }
}

fn engines(count: Count) -> Needs { Map.of_pairs([("engine", count)]) }

test "the nearest units go, whatever their order in the fleet" {
  found = recommend(engines(2), [engine(1, 2), engine(2, 1), engine(3, 0)], Call { scene })
  expect found.assignments == [
    Assignment { unit_id: 3, kind: "engine", travel_seconds: 39 },
    Assignment { unit_id: 2, kind: "engine", travel_seconds: 955 },
  ]

  expect found.requirements == [Requirement { kind: "engine", required: 2, unmet: 0 }]
}

test "of two units that are equally near, the first in the fleet goes" {
  expect recommend(engines(1), [engine(1, 1), engine(2, 1)], Call { scene }).assignments[0].unit_id
    == 1
}

test "a unit that's busy or held is passed over, and the shortfall is shown" {
  busy = engine(1, 0, each(Status.responding, Status.on_scene, Status.out_of_service))
  found = recommend(engines(3), [busy, engine(2, 0, held_for: 7), engine(3, 7)], Call { scene })
  expect found.assignments.map(assignment => assignment.unit_id) == [3]
  expect found.requirements == [Requirement { kind: "engine", required: 3, unmet: 2 }]
}

test "a unit that's out of reach stays, though a requirement goes unmet" {
  found = recommend(engines(2), [engine(1, 8), engine(2, 7)], Call { scene })
  expect found.assignments.map(assignment => assignment.unit_id) == [2]
  expect found.requirements == [Requirement { kind: "engine", required: 2, unmet: 1 }]
}

test "with no fleet, everything is unmet" {
  found = recommend(engines(2), [], Call { scene })
  expect found.assignments.is_empty()
  expect found.requirements == [Requirement { kind: "engine", required: 2, unmet: 2 }]
}

// These units were each added at `then`, from 500 seconds away.
fn call_with(ids: [Int], then: Position = scene, without: List<Int> = []) -> Call {
  commitment = Commitment { scene: then, travel_seconds: 500, reported_at: Moment.epoch() }
  Call { scene, committed: Map.of(ids, id => (id, commitment)), without }
}

test "a committed unit is kept over a nearer one, and only what's lacking is added" {
  ours =
    engine(3, 2, each(Status.available, Status.responding, Status.on_scene), each(none, some(7)))
  found = recommend(engines(2), [engine(1, 1), engine(2, 0), ours], call_with([3]))
  expect found.assignments == [
    Assignment { unit_id: 3, kind: "engine", travel_seconds: 500, has_preference: true },
    Assignment { unit_id: 2, kind: "engine", travel_seconds: 39, has_preference: false },
  ]
}

test "a committed unit's time stands only while the incident is where it was" {
  elsewhere = each(Position { ..scene, latitude: 39.5 }, Position { ..scene, longitude: -77.5 })
  fleet = [engine(1, 1, :responding), engine(2, 8, :responding)]
  stayed = recommend(engines(2), fleet, call_with([1, 2]))
  expect stayed.assignments.map(each => (each.unit_id, each.travel_seconds)) == [(1, 500), (2, 500)]
  moved = recommend(engines(2), fleet, call_with([1, 2], elsewhere))
  expect moved.assignments.map(each => (each.unit_id, each.travel_seconds)) == [(1, 955)]
}

test "a unit fills nothing if it's out of service, or the incident is to do without it" {
  fleet = [engine(1, 0, :out_of_service, 7), engine(2, 0, :on_scene), engine(3, 0), engine(4, 1)]
  found = recommend(engines(4), fleet, call_with([1, 2], without: [3, 99, 2]))
  expect found.assignments.map(assignment => assignment.unit_id) == [4]
}

test "a committed unit that has lost its preference ties with a free one, and the older goes" {
  ours = each(1, 2)
  elsewhere = Position { ..scene, latitude: 39.5 }
  found = recommend(engines(1), [engine(1, 1), engine(2, 1)], call_with([ours], elsewhere))
  expect found.assignments == [Assignment { unit_id: 1, kind: "engine", travel_seconds: 955 }]
}
