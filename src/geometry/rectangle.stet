// Whether two rectangles overlap, at any angles. Nothing here is divided or rounded.
import ./direction { Direction, unit, x_axis, y_axis }

// Two edges' thousandths of a millimeter, added or subtracted.
pub type Sum = i128 where -(1 << 64) <= it <= 1 << 64
pub type Span = i128 where 0 < it <= 1 << 64

// Its center is counted double, so that it's a whole number even midway between two edges.
pub data Rectangle { twice_x: Sum, twice_y: Sum, length: Span, width: Span, direction: Direction }

// An overlap has to be deeper than this many thousandths of a millimeter. Rounding the numbers as
// written moves a depth by less than 2.2 of those, and rounding bounding boxes outward adds less
// than 2. So a depth of 1 never counts, and one of 10 always does.
pub const tolerance = 6

pub spec data Vector { x: Int, y: Int }

pub spec fn vector(direction: Direction) -> Vector { Vector { x: direction.x, y: direction.y } }
pub spec fn across(v: Vector) -> Vector { Vector { x: -v.y, y: v.x } }
pub spec fn dot(a: Vector, b: Vector) -> Int { a.x * b.x + a.y * b.y }
pub spec fn magnitude(number: Int) -> Int { max(number, -number) }

// These three are measured along the line. If that's `unit` long, a thousandth counts as
// `2 * unit * unit`.
pub spec fn middle(r: Rectangle, line: Vector) -> Int {
  (r.twice_x * line.x + r.twice_y * line.y) * unit
}

pub spec fn radius(r: Rectangle, line: Vector) -> Int {
  r.length * magnitude(dot(vector(r.direction), line))
    + r.width * magnitude(dot(across(vector(r.direction)), line))
}

pub spec fn depth(a: Rectangle, b: Rectangle, line: Vector) -> Int {
  radius(a, line) + radius(b, line) - magnitude(middle(a, line) - middle(b, line))
}

pub spec fn is_deep(a: Rectangle, b: Rectangle, line: Vector) -> Bool {
  depth(a, b, line) > 2 * tolerance * unit * unit
}

pub spec fn is_deep_both_ways(a: Rectangle, b: Rectangle, direction: Direction) -> Bool {
  is_deep(a, b, vector(direction)) and is_deep(a, b, across(vector(direction)))
}

pub spec fn is_deep_every_way(a: Rectangle, b: Rectangle) -> Bool {
  is_deep_both_ways(a, b, x_axis)
    and is_deep_both_ways(a, b, a.direction)
    and is_deep_both_ways(a, b, b.direction)
}

// Half the length of its shadow on the line.
fn Rectangle.radius_along(self, line: Direction) -> i128 {
  claim result == radius(self, vector(line))
  claim 0 <= result <= 1 << 126

  @length * @direction.dot(line).abs() + @width * @direction.across().dot(line).abs()
}

// Whether one would have to slide further than the tolerance, either way along the line, to take
// its shadow off the other's. That's not the shadows' common length, which a thin one keeps short.
fn overlap_along(a: Rectangle, b: Rectangle, line: Direction) -> Bool {
  claim never panics
  claim result == is_deep(a, b, vector(line))

  apart = ((a.twice_x - b.twice_x) * line.x + (a.twice_y - b.twice_y) * line.y).abs() * unit
  a.radius_along(line) + b.radius_along(line) - apart > i128(2 * tolerance * unit) * unit
}

// The shortest slide that parts two rectangles runs along a side of one of them. Trying the bin's
// axes too makes sure that their bounding boxes overlap if they do, even right at the tolerance.
pub fn Rectangle.overlaps(self, other: Rectangle) -> Bool {
  claim result == is_deep_every_way(self, other)

  overlap_along(self, other, x_axis)
    and overlap_along(self, other, y_axis)
    and overlap_along(self, other, @direction)
    and overlap_along(self, other, @direction.across())
    and overlap_along(self, other, other.direction)
    and overlap_along(self, other, other.direction.across())
}
