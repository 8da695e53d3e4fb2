// A direction on the bin floor, in whole numbers. Only an angle's sine and cosine are rounded, so
// all that's worked out from them is exact, however far away an edge is.

// A billionth moves a corner of the largest jaws by less than 0.00001 mm.
pub const unit = 1_000_000_000

pub type Component = Int where -unit <= it <= unit

// An arrow that's `unit` long, give or take 1.
pub data Direction { x: Component, y: Component }
  where (unit - 1) * (unit - 1) <= x * x + y * y <= (unit + 1) * (unit + 1)

pub const x_axis = Direction { x: unit, y: 0 }
pub const y_axis = Direction { x: 0, y: unit }

// The angle is measured from the x axis toward the y axis.
pub fn Direction.at(radians: F64) -> Direction {
  Direction { x: component(radians.cos()), y: component(radians.sin()) }
}

fn component(ratio: F64) -> Component {
  (ratio * F64(unit)).round().to_int(-unit, unit) else panic("a sine or a cosine is from -1 to 1")
}

// A quarter turn further on.
pub fn Direction.across(self) -> Direction { Direction { x: -@y, y: @x } }

pub fn Direction.dot(self, other: Direction) -> Int { @x * other.x + @y * other.y }
