test "a kind gets the largest count that any rule requires, in either order" {
  fire: Needs = Map.of_pairs([("engine", 2), ("ladder", 1)])
  high_rise: Needs = Map.of_pairs([("engine", 4), ("ladder", 1), ("battalion_chief", 1)])
  alarm: Needs = Map.of_pairs([("engine", 1), ("rescue", 1)])
  expected: Needs =
    Map.of_pairs([("engine", 4), ("ladder", 1), ("battalion_chief", 1), ("rescue", 1)])
  expect combine([fire, high_rise, alarm]) == expected
  expect combine([alarm, high_rise, fire]) == expected
}

test "no rules require nothing" { expect combine([]).is_empty() }
