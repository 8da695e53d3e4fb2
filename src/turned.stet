// A footprint that's given by its center, its size and an angle.
import ./direction { Direction }
import ./edges { Millimeters }

pub type Coordinate = Millimeters where -100_000 <= it <= 100_000
pub type Side = Millimeters where 1 <= it <= 10_000
pub data Center { x: Coordinate, y: Coordinate }

// Its length runs along its direction.
pub data Turned { center: Center, length: Side, width: Side, direction: Direction }
