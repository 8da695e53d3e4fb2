// This only saves time. It settles nearly every pair of rectangles without 128-bit numbers, which
// would make a crowded frame of turned jaws take over twice as long as their boxes.
import ./direction { Direction, unit, x_axis }
import ./rectangle {
  Rectangle, across, depth, dot, is_deep_both_ways, is_deep_every_way, magnitude, radius, tolerance,
  vector,
}

// 100,000 mm, which is as far out as a center can be.
pub const max_thousandths = 100_000_000
const max_small = 2 * max_thousandths

// A rectangle whose numbers fit in an Int, even once they're multiplied by a direction.
pub type Small = Rectangle
  where -max_small <= it.twice_x <= max_small
    and -max_small <= it.twice_y <= max_small
    and it.length <= max_small
    and it.width <= max_small

// In the depths below, a thousandth of a millimeter counts as `2 * unit`.
const limit = 2 * tolerance * unit

// How far one has to slide along the x axis or the y axis, to clear the other's bounding box.
inline fn depth_along_axes(a: Small, b: Small) -> Int {
  claim (result > limit) == is_deep_both_ways(a, b, x_axis)

  (ax, ay) = (a.direction.x.abs(), a.direction.y.abs())
  (bx, by) = (b.direction.x.abs(), b.direction.y.abs())
  along_x = Int(a.length) * ax + Int(a.width) * ay + Int(b.length) * bx + Int(b.width) * by
  along_y = Int(a.length) * ay + Int(a.width) * ax + Int(b.length) * by + Int(b.width) * bx
  min(
    along_x - (Int(a.twice_x) - Int(b.twice_x)).abs() * unit,
    along_y - (Int(a.twice_y) - Int(b.twice_y)).abs() * unit,
  )
}

proof fn dividing_loses_little(size: Int, product: Int) {
  require 0 < size <= max_small, product >= 0

  claim 0 <= size * product - size * (product / unit) * unit <= max_small * unit
}

proof fn own_side_is_close(size: Int, direction: Direction) {
  require 0 < size <= max_small

  spec square = dot(vector(direction), vector(direction))
  claim 0 <= size * unit * unit - size * square <= 2 * max_small * unit
}

// The same along a side of `a`, to within `unit`.
inline fn depth_along_sides(a: Small, b: Small) -> Int {
  spec exact = min(depth(a, b, vector(a.direction)), depth(a, b, across(vector(a.direction))))
  claim (result - unit) * unit <= exact <= (result + unit) * unit

  cosine = a.direction.dot(b.direction).abs() / unit
  sine = a.direction.across().dot(b.direction).abs() / unit
  (x, y) = (Int(a.twice_x) - Int(b.twice_x), Int(a.twice_y) - Int(b.twice_y))
  along = Int(a.length) * unit + Int(b.length) * cosine + Int(b.width) * sine
  aside = Int(a.width) * unit + Int(b.length) * sine + Int(b.width) * cosine

  // Each is within `unit` of the two radii along its side.
  spec u = vector(a.direction)
  spec exact_cosine = magnitude(dot(u, vector(b.direction)))
  spec exact_sine = magnitude(dot(across(u), vector(b.direction)))

  // The sides of `a` lie along the two lines.
  prove radius(a, u) == a.length * dot(u, u)
  prove radius(a, across(u)) == a.width * dot(u, u)  // The same goes for both sides.

  // Those of `b` are at an angle to them.
  prove radius(b, u) == b.length * exact_cosine + b.width * exact_sine
  prove radius(b, across(u)) == b.length * exact_sine + b.width * exact_cosine  // They swap.

  prove (along - unit) * unit <= radius(a, u) + radius(b, u) <= (along + unit) * unit by {
    own_side_is_close(a.length, a.direction)
    dividing_loses_little(b.length, exact_cosine)
    dividing_loses_little(b.width, exact_sine)
  }

  prove (aside - unit) * unit
      <= radius(a, across(u)) + radius(b, across(u))
      <= (aside + unit) * unit by {
    own_side_is_close(a.width, a.direction)
    dividing_loses_little(b.length, exact_sine)
    dividing_loses_little(b.width, exact_cosine)
  }

  min(
    along - (x * a.direction.x + y * a.direction.y).abs(),
    aside - (y * a.direction.x - x * a.direction.y).abs(),
  )
}

// Whether they overlap, or none if the depth is too close to the tolerance to tell.
pub inline fn overlaps(a: Small, b: Small) -> Bool? {
  claim never panics
  claim if result is some(answer) { answer == is_deep_every_way(a, b) }

  if depth_along_axes(a, b) <= limit { return false }

  rough = min(depth_along_sides(a, b), depth_along_sides(b, a))
  if (rough - limit).abs() <= unit { none } else { rough > limit }
}
