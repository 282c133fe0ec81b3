fn at(latitude: Latitude, longitude: Longitude) -> Position { Position { latitude, longitude } }

test "a unit at the scene still has to get moving" {
  expect seconds(at(38.9, -77.0), at(38.9, -77.0)) == 39
}

test "a tenth of a degree north is 6.909 miles, or 8.982 by road" {
  expect seconds(at(38.9, -77.0), at(39.0, -77.0)) == 955
}

test "a degree of longitude is half as long at latitude 60" {
  expect seconds(at(0.0, 10.0), at(0.0, 10.1)) == 955
  expect seconds(at(60.0, 10.0), at(60.0, 10.2)) == 955
}

test "two hours run out between these two latitudes" {
  expect seconds(at(39.7816, -77.0), at(39.0, -77.0)) == 7_200
  expect seconds(at(39.7817, -77.0), at(39.0, -77.0)) == 7_201
}

test "the date line is no detour" { expect seconds(at(0.0, 179.95), at(0.0, -179.95)) == 955 }

test "opposite places are half the Earth apart" {
  expect seconds(at(90.0, 0.0), at(-90.0, 0.0)) == 1_649_177
  expect seconds(at(38.9, -77.0), at(-38.9, 103.0)) == 1_649_177
}

test "a trip takes as long each way, but for rounding" (from: Position, to: Position) {
  expect 39 <= seconds(from, to) <= 1_649_177
  expect (Int(seconds(from, to)) - Int(seconds(to, from))).abs() <= 1
}
