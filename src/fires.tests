// The county in which the tests of updating, closing and reopening take place. A fire requires two
// engines, and a tall one a ladder and a chief as well.
import ./scenes { County, north, rule_body, with_server }

// The units' ids. Each is as many hundredths of a degree from the fires as its id, so they're 131,
// 222, 314, 405 and 497 seconds away.
pub const q1 = 1
pub const e2 = 2
pub const e3 = 3
pub const l4 = 4
pub const b5 = 5

// This engine is 6,452 seconds from the fires, and only `with_six_units` has it.
pub const f6 = 6

// The incidents' ids.
pub const a = 1
pub const b = 2

pub fn with_five_units(scene: fn(County)) {
  with_server(() => {
    county = scenes.county_with([
      rule_body("Fire", `call_type = "structure_fire"`, [("engine", 2)]),
      rule_body("Tall fire", `call_type = "structure_fire" and floors >= 3`, [
        ("engine", 2),
        ("ladder", 1),
        ("battalion_chief", 1),
      ]),
    ])

    fleet: [(Str, List<Text>)] = [
      ("Q1", ["engine", "ladder"]),
      ("E2", ["engine"]),
      ("E3", ["engine"]),
      ("L4", ["ladder"]),
      ("B5", ["battalion_chief"]),
    ]
    for at, (call_sign, kinds) in fleet {
      _ = county.add_unit(call_sign, kinds, north(at + 1), age: 5m)
    }

    scene(county)
  })
}

pub fn with_six_units(scene: fn(County)) {
  with_five_units(county => {
    _ = county.add_unit("F6", ["engine"], 39.7, age: 5m)
    scene(county)
  })
}
