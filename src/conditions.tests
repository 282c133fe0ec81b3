fn fire(floors: Floors?) -> filters.Record {
  Facts {
    call_type: "structure_fire",
    address: "9 Elm St",
    latitude: 39.0,
    longitude: -77.0,
    floors,
  }.record()
}

test "a condition tests the incident's fields" {
  tall_fire = parse(`call_type = "structure_fire" and floors >= 3`)
  expect tall_fire.matches(fire(3)) and not tall_fire.matches(fire(2))
  expect parse(`address contains "ELM" and latitude > 38.5 and not entrapment`).matches(fire(1))
  expect parse("true").matches(fire(none))
}

test "a comparison with an unknown fact is false" {
  expect not parse(each("floors >= 3", "floors < 3")).matches(fire(none))
  expect parse(each("not floors < 3", "floors = null")).matches(fire(none))
}

test "a negated comparison is the opposite of the plain one, so it's true of an unknown fact" {
  (plain, negated) = each(
    ("patients = 4", "patients != 4"),
    ("patients in (3, 4)", "patients not in (3, 4)"),
    ("patients = floors", "patients != floors"),
    (`occupancy like "%"`, `occupancy not like "%"`),
    (`occupancy contains "school"`, `occupancy not contains "school"`),
    (`occupancy starts_with "school"`, `occupancy not starts_with "school"`),
  )
  expect not parse(plain).matches(fire(none)) and parse(negated).matches(fire(none))
}

test "contains, starts_with and like ignore the case of ASCII letters, and nothing else does" {
  incident =
    Facts { call_type: "alarm", address: "9 Elm Café", latitude: 0.0, longitude: 0.0 }.record()
  for comparison in [
    `contains "eLM"`,
    `starts_with "9 ELM"`,
    `like "_ elm CAF%"`,
    `contains "CAFé"`,
  ] {
    expect parse("address {comparison}").matches(incident)
  }

  for comparison in [`= "9 elm café"`, `in ("9 elm café")`, `contains "CAFÉ"`] {
    expect not parse("address {comparison}").matches(incident)
  }
}

test "a mistake is refused, even where the rest of the condition would hide it" {
  mistake = each(
    "floors >=",
    "storeys >= 3",
    "storeys = null",
    `floors = "three"`,
    `floors in (1, "two")`,
    "floors contains 3",
    "call_type",
    `call_type = "Structure Fire"`,
    `"School" != occupancy`,
    `call_type in ("alarm", "brush fire")`,
    "building.floors > 3",
    "^floors > 3",
  )
  expect parse(each("", "true or ", "false and ") + mistake) fails error.Error { status: 400, .. }
}

const operands: [Str] = [
  "call_type",
  "address",
  "latitude",
  "occupancy",
  "floors",
  "patients",
  "entrapment",
  "nothing",
  "null",
  "true",
  "3",
  "2.5",
  "99999999999999999999",
  `"fire"`,
  `"%"`,
  "2027-01-01",
  `(1, "a")`,
  "(1, null)",
]

const operators: [Str] = ["=", "!=", "<", ">=", "contains", "starts_with", "like", "in", "not in"]

test "a test that's accepted is true or false of every incident" (facts: Facts) {
  incident = facts.record()
  for left in operands {
    for right in operands {
      for operator in operators {
        condition = parse("{left} {operator} {right}") catch error.Error { status: 400, .. } {
          continue
        }

        expect condition.filter.matches(incident) is not none
      }
    }
  }
}

test "a deeply nested condition is refused, or can be tested" {
  depth = each(10, 100, 1_000)
  text = "(hazmat or not ".repeat(depth) + "entrapment" + ")".repeat(depth)
  condition = parse(text) catch error.Error { status: 400, .. } { return }
  expect condition.matches(fire(1)) == false
}
