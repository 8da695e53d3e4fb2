import ../tests/helpers/footprints { between }

fn overlaps_square(other: Edges) -> Bool { between((0, 10), (0, 10)).overlaps(other) }

test "footprints that share interior area overlap" {
  expect overlaps_square(between((0, 10), (0, 10)))          // the same
  expect overlaps_square(between((4, 6), (4, 6)))            // inside it
  expect overlaps_square(between((-5, 15), (-5, 15)))        // around it
  expect overlaps_square(between((4, 6), (-5, 15)))          // across it, with no corner inside
  expect overlaps_square(between((9.999, 20), (9.999, 20)))  // by the least that can be recorded
}

test "footprints that only touch, or are apart, don't overlap" {
  expect not overlaps_square(between((10, 20), (0, 10)))
  expect not overlaps_square(between((-10, 0), (0, 10)))
  expect not overlaps_square(between((0, 10), (10, 20)))
  expect not overlaps_square(between((0, 10), (-10, 0)))
  expect not overlaps_square(between((10, 20), (10, 20)))  // at a corner
  expect not overlaps_square(between((0, 10), (30, 40)))
}
