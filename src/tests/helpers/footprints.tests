// Footprints for the other tests.
import ../../geometry/direction { Direction }
import ../../geometry/edges { Edges, Extent }
import ../../geometry/footprint { Footprint }
import ../../geometry/turned { Center, Turned }
import ../../millimeters { Millimeters }

pub const lowest = Millimeters.units(Int.min_value())
pub const highest = Millimeters.units(Int.max_value())

pub fn between(x: (Millimeters, Millimeters), y: (Millimeters, Millimeters)) -> Edges {
  Edges { x: Extent { from: x.0, to: x.1 }, y: Extent { from: y.0, to: y.1 } }
}

pub fn jaws(
  x: Millimeters,
  y: Millimeters,
  degrees: F64,
  length: Millimeters = 90,
  width: Millimeters = 20,
) -> Footprint {
  direction = Direction.at(degrees.to_radians())
  :turned(Turned { center: Center { x, y }, length, width, direction })
}

// Whether they overlap, which it asks both ways round.
pub fn collide(a: Footprint, b: Footprint) -> Bool {
  expect a.overlaps(b) == b.overlaps(a)
  a.overlaps(b)
}
