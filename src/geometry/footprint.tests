import ./direction { Direction }
import ../millimeters { Millimeters }
import ../tests/helpers/footprints { between, collide }
import ./turned { Center }

fn jaws(
  x: Millimeters,
  y: Millimeters,
  degrees: F64,
  length: Millimeters = 90,
  width: Millimeters = 20,
) -> Footprint {
  direction = Direction.at(degrees.to_radians())
  :turned(Turned { center: Center { x, y }, length, width, direction })
}

const lowest = Millimeters.units(Int.min_value())
const highest = Millimeters.units(Int.max_value())

test "turned jaws that lie side by side, or only touch, don't overlap" {
  expect not collide(jaws(0, 0, 45.0), jaws(40, 0, 45.0))
  expect not collide(jaws(0, 0, 30.0), jaws(40, 0, 30.0))
  expect not collide(jaws(0, 0, 90.0), jaws(20, 0, -90.0))
  expect not collide(jaws(0, 0, 0.0), jaws(90, 20, 180.0))  // at a corner
}

test "jaws that cross, or lie one inside the other, overlap" {
  expect collide(jaws(0, 0, 45.0), jaws(0, 0, -45.0))
  expect collide(jaws(0, 0, 45.0), jaws(5, 5, 17.0, length: 1, width: 1))
  expect collide(jaws(0, 0, 45.0), :edges(between((0, 0.001), (0, 0.001))))
  expect collide(jaws(0, 0, 45.0), :edges(between((-100, 100), (-100, 100))))
}

test "the length runs along the angle, and the width may exceed it" {
  nut = Footprint.edges(between((25, 35), (15, 25)))
  expect collide(jaws(0, 0, each(30.0, 210.0)), nut)
  expect not collide(jaws(0, 0, -30.0), nut)
  expect collide(jaws(0, 0, 120.0, length: 20, width: 90), nut)
}

test "a depth of a thousandth isn't an overlap, and one of over a hundredth is" {
  expect not collide(jaws(0, 0, 30.0), jaws(39.998, 0, 30.0))
  expect collide(jaws(0, 0, 30.0), jaws(39.979, 0, 30.0))
  expect not collide(jaws(0, 0, 0.0), :edges(between((44.999, 80), (-10, 10))))
  expect collide(jaws(0, 0, 0.0), :edges(between((44.989, 80), (-10, 10))))
}

test "two footprints that are given by edges overlap by any depth" {
  expect collide(:edges(between((0, 10), (0, 10))), :edges(between((9.999, 20), (0, 10))))
  expect not collide(:edges(between((0, 10), (0, 10))), :edges(between((10, 20), (0, 10))))
}

test "turned jaws are judged against edges as far out, or as close together, as they can be" {
  everywhere = (lowest, highest)
  expect collide(
    jaws(100_000, -100_000, 45.0, 10_000, 10_000),
    :edges(between(everywhere, everywhere)),
  )
  expect collide(jaws(0, 0, 45.0, length: 1, width: 1), :edges(between(everywhere, (0, 0.001))))
  expect not collide(jaws(0, 0, 45.0), :edges(between((highest - 0.001, highest), everywhere)))

  // These jaws reach to x = 43.9711.
  expect not collide(jaws(0, 0, 30.0), :edges(between((43.971, highest), everywhere)))
  expect collide(jaws(0, 0, 30.0), :edges(between((43.961, highest), everywhere)))

  // The corner of a quarter of the floor meets their side at (-5, 8.6603).
  expect not collide(jaws(0, 0, 30.0), :edges(between((lowest, -5), (8.66, highest))))
  expect collide(jaws(0, 0, 30.0), :edges(between((lowest, -5), (8.648, highest))))
}

test "the estimate changes no answer, as the largest jaws slide out of an overlap" {
  big = jaws(0, 0, 30.0, length: 10_000, width: 10_000)
  var overlapping = 0, unsettled = 0
  for thousandths in 11_546_955..=11_547_005 {
    other = jaws(Millimeters.units(thousandths), 0, 120.0, 10_000, 10_000)
    expect collide(big, other) == big.rectangle().overlaps(other.rectangle())
    if collide(big, other) { overlapping += 1 }
    if big.small() is some(a) and other.small() is some(b) and a.overlaps(b) is none {
      unsettled += 1
    }
  }

  // The depth falls from 0.0436 mm to 0.0003 mm, and two of those are within 0.0005 mm of the line.
  expect overlapping == 44 and unsettled == 2
}

fn collide_with(margin: Margin, a: Footprint, b: Footprint) -> Bool {
  collide(a.with_margin(margin), b.with_margin(margin))
}

test "a margin widens each of the four sides, and keeps the center and the angle" {
  expect Footprint.edges(between((0, 40), (-5, 20))).with_margin(2.5)
    == :edges(between((-2.5, 42.5), (-7.5, 22.5)))
  expect jaws(7, -3, 30.0).with_margin(0.001) == jaws(7, -3, 30.0, length: 90.002, width: 20.002)
  expect jaws(0, 0, 45.0, 10_000, 10_000).with_margin(1000) == jaws(0, 0, 45.0, 12_000, 12_000)
}

test "widened footprints keep their square corners" {
  // These corners are 5.66 mm apart.
  expect collide_with(
    2,
    :edges(between((0, 10), (0, 10))),
    :edges(between((13.999, 20), (13.999, 20))),
  )
  expect not collide_with(
    2,
    :edges(between((0, 10), (0, 10))),
    :edges(between((14, 20), (13.999, 20))),
  )

  // Each of these corners moves out by 2.828 mm, from 7.071 mm.
  expect collide_with(2, jaws(0, 0, 45.0, 10, 10), jaws(19.78, 0, 45.0, 10, 10))
  expect not collide_with(2, jaws(0, 0, 45.0, 10, 10), jaws(19.8, 0, 45.0, 10, 10))
}

test "a margin holds between edges at either end of their range" {
  everywhere = (lowest, highest)
  last = Footprint.edges(between((highest - 0.001, highest), everywhere))
  expect collide_with(1000, last, :edges(between((0, highest - 2000), everywhere)))
  expect not collide_with(1000, last, :edges(between((0, highest - 2000.001), everywhere)))

  first = Footprint.edges(between(everywhere, (lowest, lowest + 0.001)))
  expect collide_with(1000, first, :edges(between(everywhere, (lowest + 2000, 0))))
  expect not collide_with(1000, first, :edges(between(everywhere, (lowest + 2000.001, 0))))
  expect not collide_with(1000, first, jaws(0, -100_000, 45.0, 10_000, 10_000))
}
