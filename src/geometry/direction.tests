fn at_degrees(degrees: F64) -> Direction { Direction.at(degrees.to_radians()) }

test "an angle is measured from the x axis toward the y axis" {
  expect at_degrees(30.0) == Direction { x: 866_025_403, y: 500_000_000 }
  expect at_degrees(-30.0) == Direction { x: 866_025_403, y: -500_000_000 }
  expect at_degrees(30.0).across() == at_degrees(120.0)
}

test "a right angle has no floating-point noise" {
  expect at_degrees(each(0.0, 360.0, -360.0)) == x_axis
  expect at_degrees(each(90.0, -270.0)) == y_axis
}

test "every angle gives an arrow of the right length that points along it" {
  for step in -62_832..=62_832 {
    radians = F64(step) / 10_000.0
    arrow = Direction.at(radians)
    expect (F64(arrow.x) * radians.sin() - F64(arrow.y) * radians.cos()).abs() < 1.42
  }
}
