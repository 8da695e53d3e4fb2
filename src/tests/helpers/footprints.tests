// Footprints for the other tests.
import ../../geometry/edges { Edges, Extent }
import ../../millimeters { Millimeters }
import ../../geometry/footprint { Footprint }

pub fn between(x: (Millimeters, Millimeters), y: (Millimeters, Millimeters)) -> Edges {
  Edges { x: Extent { from: x.0, to: x.1 }, y: Extent { from: y.0, to: y.1 } }
}

// Whether they overlap, which it asks both ways round.
pub fn collide(a: Footprint, b: Footprint) -> Bool {
  expect a.overlaps(b) == b.overlaps(a)
  a.overlaps(b)
}
