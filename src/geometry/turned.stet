// A footprint that's given by its center, its size and an angle.
import json { Json }
import ./direction { Direction, unit }
import ./edges { Edges, Extent, Margin }
import ../millimeters { Millimeters }

pub type Coordinate = Millimeters where -100_000 <= it <= 100_000, "must be -100,000 to 100,000"
pub type Side = Millimeters where 1 <= it <= 10_000, "must be 1 to 10,000"
pub data Center { x: Coordinate, y: Coordinate }

// A side, with any margin at both of its ends.
pub type WideSide = Millimeters where 1 <= it <= 12_000

// Its length runs along its direction.
pub data Turned { center: Center, length: WideSide, width: WideSide, direction: Direction }

// Whether it's within the recording's limits, and so has room for any margin.
pub fn Turned.is_recordable(self) -> Bool { @length <= 10_000 and @width <= 10_000 }

pub fn Turned.with_margin(self, margin: Margin) -> Turned {
  require @is_recordable()

  Turned { ..self, length: @length + margin * 2, width: @width + margin * 2 }
}

// The smallest rectangle along the bin's axes that holds it, and has its edges on thousandths.
pub fn Turned.bounding_box(self) -> Edges {
  (cosine, sine) = (@direction.x.abs(), @direction.y.abs())
  Edges {
    x: around(@center.x, @length.units * cosine + @width.units * sine),
    y: around(@center.y, @length.units * sine + @width.units * cosine),
  }
}

// The size is in thousandths, times `unit`.
fn around(middle: Coordinate, size: Int) -> Extent {
  require 0 < size <= 24_000_000 * unit

  reach = Millimeters.units(size.ceil_div(2 * unit))
  Extent { from: middle - reach, to: middle + reach }
}

pub type Degrees = F64 where -360.0 <= it <= 360.0, "must be -360 to 360"
pub type Radians = F64 where -6.2832 <= it <= 6.2832, "must be -6.2832 to 6.2832"

// The same, as a recording gives it.
pub data Recorded {
  center: Center,
  length: Side,
  width: Side,
  degrees: Degrees? = none,
  radians: Radians? = none,
} where (degrees is none) != (radians is none), "must have exactly one of degrees and radians"

pub Recorded is Json { null_is_none = false }

pub const field_names: List<Text> = ["center", "length", "width", "degrees", "radians"]

pub fn Recorded.turned(self) -> Turned {
  radians = match (@degrees, @radians) {
    (some(degrees), _) => degrees.to_radians()
    (_, some(given)) => given
    else => panic("it has an angle")
  }

  Turned { center: @center, length: @length, width: @width, direction: Direction.at(radians) }
}

// How turned jaws are written out. A proof can't show that `atan2` keeps within Radians.
pub data Written is Json { center: Center, length: WideSide, width: WideSide, radians: F64 }

pub fn Turned.written(self) -> Written {
  radians = F64(@direction.y).atan2(F64(@direction.x))
  Written { center: @center, length: @length, width: @width, radians }
}
