fn fire(floors: Floors?) -> filters.Record {
  Facts {
    call_type: "structure_fire",
    address: "9 Elm St",
    latitude: 39.0,
    longitude: -77.0,
    floors,
  }.record()
}

test "a condition tests the incident's fields" {
  tall_fire = parse(`call_type = "structure_fire" and floors >= 3`)
  expect tall_fire.matches(fire(3)) and not tall_fire.matches(fire(2))
  expect parse(`address contains "ELM" and latitude > 38.5 and not entrapment`).matches(fire(1))
  expect parse("true").matches(fire(none))
}

test "a comparison with an unknown fact is false" {
  expect not parse(each("floors >= 3", "floors < 3")).matches(fire(none))
  expect parse(each("not floors < 3", "floors = null")).matches(fire(none))
}

test "a mistake is refused, even where the rest of the condition would hide it" {
  mistake = each(
    "floors >=",
    "storeys >= 3",
    "storeys = null",
    `floors = "three"`,
    `floors in (1, "two")`,
    "floors contains 3",
    "call_type",
    `call_type = "Structure Fire"`,
    `"School" != occupancy`,
    `call_type in ("alarm", "brush fire")`,
    "building.floors > 3",
    "^floors > 3",
  )
  expect parse(each("", "true or ", "false and ") + mistake) fails error.Error { status: 400, .. }
}

const operands: [Str] = [
  "call_type",
  "address",
  "latitude",
  "occupancy",
  "floors",
  "patients",
  "entrapment",
  "nothing",
  "null",
  "true",
  "3",
  "2.5",
  "99999999999999999999",
  `"fire"`,
  `"%"`,
  "2027-01-01",
  `(1, "a")`,
  "(1, null)",
]

const operators: [Str] = ["=", "!=", "<", ">=", "contains", "starts_with", "like", "in", "not in"]

test "a test that's accepted is true or false of every incident" (facts: Facts) {
  incident = facts.record()
  for left in operands {
    for right in operands {
      for operator in operators {
        condition = parse("{left} {operator} {right}") catch error.Error { status: 400, .. } {
          continue
        }

        expect condition.filter.matches(incident) is not none
      }
    }
  }
}

test "a deeply nested condition is refused, or can be tested" {
  depth = each(10, 100, 1_000)
  text = "(hazmat or not ".repeat(depth) + "entrapment" + ")".repeat(depth)
  condition = parse(text) catch error.Error { status: 400, .. } { return }
  expect condition.matches(fire(1)) == false
}
