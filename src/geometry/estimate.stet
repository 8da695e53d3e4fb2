// This only saves time. It settles nearly every pair of rectangles without 128-bit numbers, which
// would make a crowded frame of turned jaws take over twice as long as their boxes.
import ./direction { Direction, unit, x_axis }
import ./rectangle {
  Rectangle, across, depth, dot, is_deep_both_ways, is_deep_every_way, magnitude, radius, tolerance,
  vector,
}

// 100,000 mm, which is as far out as a center can be.
pub const max_thousandths = 100_000_000

pub type SmallSum = Int where -2 * max_thousandths <= it <= 2 * max_thousandths
pub type SmallSpan = Int where 0 < it <= 2 * max_thousandths

// A Rectangle whose numbers are small.
pub data Small {
  twice_x: SmallSum,
  twice_y: SmallSum,
  length: SmallSpan,
  width: SmallSpan,
  direction: Direction,
}

pub spec fn widened(small: Small) -> Rectangle {
  Rectangle {
    twice_x: small.twice_x,
    twice_y: small.twice_y,
    length: small.length,
    width: small.width,
    direction: small.direction,
  }
}

// In the depths below, a thousandth of a millimeter counts as `2 * unit`.
const limit = 2 * tolerance * unit

// How far one has to slide along the x axis or the y axis, to clear the other's bounding box.
inline fn depth_along_axes(a: Small, b: Small) -> Int {
  claim (result > limit) == is_deep_both_ways(widened(a), widened(b), x_axis)

  (ax, ay) = (a.direction.x.abs(), a.direction.y.abs())
  (bx, by) = (b.direction.x.abs(), b.direction.y.abs())
  along_x = a.length * ax + a.width * ay + b.length * bx + b.width * by
  along_y = a.length * ay + a.width * ax + b.length * by + b.width * bx
  min(
    along_x - (a.twice_x - b.twice_x).abs() * unit,
    along_y - (a.twice_y - b.twice_y).abs() * unit,
  )
}

proof fn dividing_loses_little(size: SmallSpan, product: Int) {
  require product >= 0

  claim 0 <= size * product - size * (product / unit) * unit <= 2 * max_thousandths * unit
}

proof fn own_side_is_close(size: SmallSpan, direction: Direction) {
  spec square = dot(vector(direction), vector(direction))
  claim 0 <= size * unit * unit - size * square <= 4 * max_thousandths * unit
}

// The same along a side of `a`, to within `unit`.
inline fn depth_along_sides(a: Small, b: Small) -> Int {
  spec exact = min(
    depth(widened(a), widened(b), vector(a.direction)),
    depth(widened(a), widened(b), across(vector(a.direction))),
  )
  claim (result - unit) * unit <= exact <= (result + unit) * unit

  cosine = a.direction.dot(b.direction).abs() / unit
  sine = a.direction.across().dot(b.direction).abs() / unit
  (x, y) = (a.twice_x - b.twice_x, a.twice_y - b.twice_y)
  along = a.length * unit + b.length * cosine + b.width * sine
  aside = a.width * unit + b.length * sine + b.width * cosine

  // Each is within `unit` of the two radii along its side.
  spec (one, other) = (widened(a), widened(b))
  spec u = vector(a.direction)
  spec exact_cosine = magnitude(dot(u, vector(b.direction)))
  spec exact_sine = magnitude(dot(across(u), vector(b.direction)))
  prove radius(one, u) == a.length * dot(u, u)
  prove radius(one, across(u)) == a.width * dot(u, u)
  prove radius(other, u) == b.length * exact_cosine + b.width * exact_sine
  prove radius(other, across(u)) == b.length * exact_sine + b.width * exact_cosine
  prove (along - unit) * unit <= radius(one, u) + radius(other, u) <= (along + unit) * unit by {
    own_side_is_close(a.length, a.direction)
    dividing_loses_little(b.length, exact_cosine)
    dividing_loses_little(b.width, exact_sine)
  }

  prove (aside - unit) * unit
      <= radius(one, across(u)) + radius(other, across(u))
      <= (aside + unit) * unit by {
    own_side_is_close(a.width, a.direction)
    dividing_loses_little(b.length, exact_sine)
    dividing_loses_little(b.width, exact_cosine)
  }

  min(
    along - (x * a.direction.x + y * a.direction.y).abs(),
    aside - (y * a.direction.x - x * a.direction.y).abs(),
  )
}

// Whether they overlap, or none if the depth is too close to the tolerance to tell.
pub inline fn Small.overlaps(self, other: Small) -> Bool? {
  claim never panics
  claim if result is some(answer) { answer == is_deep_every_way(widened(self), widened(other)) }

  if depth_along_axes(self, other) <= limit { return false }

  rough = min(depth_along_sides(self, other), depth_along_sides(other, self))
  if (rough - limit).abs() <= unit { none } else { rough > limit }
}
