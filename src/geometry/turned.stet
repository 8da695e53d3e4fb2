// A footprint that's given by its center, its size and an angle.
import ../millimeters { Millimeters }
import ./direction { Direction, unit }
import ./edges { Edges, Extent }

pub type Coordinate = Millimeters where -100_000 <= it <= 100_000, "must be -100,000 to 100,000"
pub data Center { x: Coordinate, y: Coordinate }

// A recording gives up to 10,000 mm, and a margin adds up to 1,000 at each end.
pub const max_side: Millimeters = 12_000
pub type Side = Millimeters where 1 <= it <= max_side

// Its length runs along its direction.
pub data Turned { center: Center, length: Side, width: Side, direction: Direction }

// The smallest rectangle along the bin's axes that holds it, and has its edges on thousandths.
pub fn Turned.bounding_box(self) -> Edges {
  (cosine, sine) = (@direction.x.abs(), @direction.y.abs())
  Edges {
    x: around(@center.x, @length.units * cosine + @width.units * sine),
    y: around(@center.y, @length.units * sine + @width.units * cosine),
  }
}

// The size is in thousandths, times `unit`. It's the sum of two sides, each times a component of a
// direction, and no component is more than `unit`.
fn around(middle: Coordinate, size: Int) -> Extent {
  require 0 < size <= 2 * max_side.units * unit

  reach = Millimeters.units(size.ceil_div(2 * unit))
  Extent { from: middle - reach, to: middle + reach }
}
