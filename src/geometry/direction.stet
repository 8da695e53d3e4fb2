// A direction on the bin floor, in whole numbers. Only an angle's sine and cosine are rounded, so
// all that's worked out from them is exact, however far away an edge is.

// A billionth moves a corner of the largest jaws by about 0.00001 mm.
pub const unit = 1_000_000_000

pub type Component = Int where -unit <= it <= unit

pub type Dot = Int where -2 * unit * unit <= it <= 2 * unit * unit

// An arrow that's `unit` long, or up to 1 less.
pub data Direction { x: Component, y: Component }
  where (unit - 1) * (unit - 1) <= x * x + y * y <= unit * unit

pub const x_axis = Direction { x: unit, y: 0 }
pub const y_axis = Direction { x: 0, y: unit }

// The angle is measured from the x axis toward the y axis.
pub fn Direction.at(radians: F64) -> Direction {
  (cosine, sine) = (radians.cos(), radians.sin())
  if sine.abs() <= cosine.abs() {
    near_x_axis(sine, is_reversed: cosine < 0.0)
  } else {
    near_x_axis(-cosine, is_reversed: sine < 0.0).across()
  }
}

// The larger component is worked out from the smaller, so that the length owes nothing to floats.
fn near_x_axis(sine: F64, is_reversed: Bool) -> Direction {
  y = (sine * F64(unit)).round().to_int_clamped(-unit, unit)
  x = (unit * unit - y * y).isqrt()
  Direction { x: if is_reversed { -x } else { x }, y }
}

// A quarter turn further on.
pub fn Direction.across(self) -> Direction { Direction { x: -@y, y: @x } }

pub fn Direction.dot(self, other: Direction) -> Dot { @x * other.x + @y * other.y }
