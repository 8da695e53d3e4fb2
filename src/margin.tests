import ./geometry/turned { Center }
import ./reading/forms { RecordedTurned }
import ./tests/helpers/footprints { between, collide, highest, jaws, lowest }

fn recorded_jaws(
  x: Millimeters,
  y: Millimeters,
  degrees: F64,
  length: Millimeters = 90,
  width: Millimeters = 20,
) -> RecordedFootprint {
  :turned(RecordedTurned { center: Center { x, y }, length, width, degrees })
}

fn collide_with(margin: Margin, a: RecordedFootprint, b: RecordedFootprint) -> Bool {
  collide(with_margin(a, margin), with_margin(b, margin))
}

test "a margin widens each of the four sides, and keeps the center and the angle" {
  expect with_margin(:edges(between((0, 40), (-5, 20))), 2.5)
    == :edges(between((-2.5, 42.5), (-7.5, 22.5)))
  expect with_margin(recorded_jaws(7, -3, 30.0), 0.001)
    == jaws(7, -3, 30.0, length: 90.002, width: 20.002)
  expect with_margin(recorded_jaws(0, 0, 45.0, 10_000, 10_000), 1000)
    == jaws(0, 0, 45.0, 12_000, 12_000)
}

test "widened footprints keep their square corners" {
  // These corners are 5.66 mm apart.
  expect collide_with(
    2,
    :edges(between((0, 10), (0, 10))),
    :edges(between((13.999, 20), (13.999, 20))),
  )
  expect not collide_with(
    2,
    :edges(between((0, 10), (0, 10))),
    :edges(between((14, 20), (13.999, 20))),
  )

  // Each of these corners moves out by 2.828 mm, from 7.071 mm.
  expect collide_with(2, recorded_jaws(0, 0, 45.0, 10, 10), recorded_jaws(19.78, 0, 45.0, 10, 10))
  expect not collide_with(
    2,
    recorded_jaws(0, 0, 45.0, 10, 10),
    recorded_jaws(19.8, 0, 45.0, 10, 10),
  )
}

test "a margin holds between edges at either end of their range" {
  everywhere = (lowest, highest)
  last = RecordedFootprint.edges(between((highest - 0.001, highest), everywhere))
  expect collide_with(1000, last, :edges(between((0, highest - 2000), everywhere)))
  expect not collide_with(1000, last, :edges(between((0, highest - 2000.001), everywhere)))

  first = RecordedFootprint.edges(between(everywhere, (lowest, lowest + 0.001)))
  expect collide_with(1000, first, :edges(between(everywhere, (lowest + 2000, 0))))
  expect not collide_with(1000, first, :edges(between(everywhere, (lowest + 2000.001, 0))))
  expect not collide_with(1000, first, recorded_jaws(0, -100_000, 45.0, 10_000, 10_000))
}
