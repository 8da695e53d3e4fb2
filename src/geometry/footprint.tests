import ../millimeters { Millimeters }
import ../tests/helpers/footprints { between, collide, highest, jaws, lowest }

test "turned jaws that lie side by side, or only touch, don't overlap" {
  expect not collide(jaws(0, 0, 45.0), jaws(40, 0, 45.0))
  expect not collide(jaws(0, 0, 30.0), jaws(40, 0, 30.0))
  expect not collide(jaws(0, 0, 90.0), jaws(20, 0, -90.0))
  expect not collide(jaws(0, 0, 0.0), jaws(90, 20, 180.0))  // at a corner
}

test "jaws that cross, or lie one inside the other, overlap" {
  expect collide(jaws(0, 0, 45.0), jaws(0, 0, -45.0))
  expect collide(jaws(0, 0, 45.0), jaws(5, 5, 17.0, length: 1, width: 1))
  expect collide(jaws(0, 0, 45.0), :edges(between((0, 0.001), (0, 0.001))))
  expect collide(jaws(0, 0, 45.0), :edges(between((-100, 100), (-100, 100))))
}

test "the length runs along the angle, and the width may exceed it" {
  nut = Footprint.edges(between((25, 35), (15, 25)))
  expect collide(jaws(0, 0, each(30.0, 210.0)), nut)
  expect not collide(jaws(0, 0, -30.0), nut)
  expect collide(jaws(0, 0, 120.0, length: 20, width: 90), nut)
}

test "a depth of a thousandth isn't an overlap, and one of over a hundredth is" {
  expect not collide(jaws(0, 0, 30.0), jaws(39.998, 0, 30.0))
  expect collide(jaws(0, 0, 30.0), jaws(39.979, 0, 30.0))
  expect not collide(jaws(0, 0, 0.0), :edges(between((44.999, 80), (-10, 10))))
  expect collide(jaws(0, 0, 0.0), :edges(between((44.989, 80), (-10, 10))))
}

test "two footprints that are given by edges overlap by any depth" {
  expect collide(:edges(between((0, 10), (0, 10))), :edges(between((9.999, 20), (0, 10))))
  expect not collide(:edges(between((0, 10), (0, 10))), :edges(between((10, 20), (0, 10))))
}

test "turned jaws are judged against edges as far out, or as close together, as they can be" {
  everywhere = (lowest, highest)
  expect collide(
    jaws(100_000, -100_000, 45.0, 10_000, 10_000),
    :edges(between(everywhere, everywhere)),
  )
  expect collide(jaws(0, 0, 45.0, length: 1, width: 1), :edges(between(everywhere, (0, 0.001))))
  expect not collide(jaws(0, 0, 45.0), :edges(between((highest - 0.001, highest), everywhere)))

  // These jaws reach to x = 43.9711.
  expect not collide(jaws(0, 0, 30.0), :edges(between((43.971, highest), everywhere)))
  expect collide(jaws(0, 0, 30.0), :edges(between((43.961, highest), everywhere)))

  // The corner of a quarter of the floor meets their side at (-5, 8.6603).
  expect not collide(jaws(0, 0, 30.0), :edges(between((lowest, -5), (8.66, highest))))
  expect collide(jaws(0, 0, 30.0), :edges(between((lowest, -5), (8.648, highest))))
}

test "the estimate changes no answer, as the largest jaws slide out of an overlap" {
  big = jaws(0, 0, 30.0, length: 10_000, width: 10_000)
  var overlapping = 0, unsettled = 0
  for thousandths in 11_546_955..=11_547_005 {
    other = jaws(Millimeters.units(thousandths), 0, 120.0, 10_000, 10_000)
    expect collide(big, other) == big.rectangle().overlaps(other.rectangle())
    if collide(big, other) { overlapping += 1 }
    if estimate.overlaps(big.rectangle(), other.rectangle()) is none { unsettled += 1 }
  }

  // The depth falls from 0.0436 mm to 0.0003 mm, and two of those are within 0.0005 mm of the line.
  expect overlapping == 44 and unsettled == 2
}
