// This only saves time. It settles nearly every pair of rectangles without 128-bit numbers, which
// would make a crowded frame of turned jaws take over twice as long as their boxes.
import ./direction { Direction, unit }
import ./rectangle { tolerance }

// 100,000 mm, which is as far out as a center can be.
pub const max_thousandths = 100_000_000

pub type SmallSum = Int where -2 * max_thousandths <= it <= 2 * max_thousandths
pub type SmallSpan = Int where 0 < it <= 2 * max_thousandths

// A Rectangle whose numbers are small.
pub data Small {
  twice_x: SmallSum,
  twice_y: SmallSum,
  length: SmallSpan,
  width: SmallSpan,
  direction: Direction,
}

// In the depths below, a thousandth of a millimeter counts as `2 * unit`.
const limit = 2 * tolerance * unit

// How far one has to slide along the x axis or the y axis, to clear the other's bounding box.
inline fn depth_along_axes(a: Small, b: Small) -> Int {
  (ax, ay) = (a.direction.x.abs(), a.direction.y.abs())
  (bx, by) = (b.direction.x.abs(), b.direction.y.abs())
  along_x = a.length * ax + a.width * ay + b.length * bx + b.width * by
  along_y = a.length * ay + a.width * ax + b.length * by + b.width * bx
  min(
    along_x - (a.twice_x - b.twice_x).abs() * unit,
    along_y - (a.twice_y - b.twice_y).abs() * unit,
  )
}

// The same along a side of `a`, to within `unit`.
inline fn depth_along_sides(a: Small, b: Small) -> Int {
  cosine = a.direction.dot(b.direction).abs() / unit
  sine = a.direction.across().dot(b.direction).abs() / unit
  (x, y) = (a.twice_x - b.twice_x, a.twice_y - b.twice_y)
  along = a.length * unit + b.length * cosine + b.width * sine
  across = a.width * unit + b.length * sine + b.width * cosine
  min(
    along - (x * a.direction.x + y * a.direction.y).abs(),
    across - (y * a.direction.x - x * a.direction.y).abs(),
  )
}

// Whether they overlap, or none if the depth is too close to the tolerance to tell.
pub inline fn Small.overlaps(self, other: Small) -> Bool? {
  if depth_along_axes(self, other) <= limit { return false }

  depth = min(depth_along_sides(self, other), depth_along_sides(other, self))
  if (depth - limit).abs() <= unit { none } else { depth > limit }
}
