// Whether two rectangles overlap, at any angles. Nothing here is divided or rounded.
import ./direction { Direction, unit, x_axis, y_axis }

// Two edges' thousandths of a millimeter, added or subtracted.
pub type Sum = i128 where -(1 << 64) <= it <= 1 << 64
pub type Span = i128 where 0 < it <= 1 << 64

// Its center is counted double, so that it's a whole number even midway between two edges.
pub data Rectangle { twice_x: Sum, twice_y: Sum, length: Span, width: Span, direction: Direction }

// An overlap has to be deeper than this many thousandths of a millimeter. Rounding the numbers as
// written moves a depth by less than 2.2 of those, and rounding bounding boxes outward adds less
// than 2. So a depth of 1 never counts, and one of 10 always does.
pub const tolerance = 6

// Half the length of its shadow on the line. A thousandth counts as `2 * unit * unit`.
fn Rectangle.radius_along(self, line: Direction) -> i128 {
  @length * @direction.dot(line).abs() + @width * @direction.across().dot(line).abs()
}

// Whether one would have to slide further than the tolerance, either way along the line, to take
// its shadow off the other's. That's not the shadows' common length, which a thin one keeps short.
fn overlap_along(a: Rectangle, b: Rectangle, line: Direction) -> Bool {
  apart = ((a.twice_x - b.twice_x) * line.x + (a.twice_y - b.twice_y) * line.y).abs() * unit
  a.radius_along(line) + b.radius_along(line) - apart > i128(2 * tolerance * unit) * unit
}

// The shortest slide that parts two rectangles runs along a side of one of them. Trying the bin's
// axes too makes sure that their bounding boxes overlap if they do, even right at the tolerance.
pub fn Rectangle.overlaps(self, other: Rectangle) -> Bool {
  overlap_along(self, other, x_axis)
    and overlap_along(self, other, y_axis)
    and overlap_along(self, other, @direction)
    and overlap_along(self, other, @direction.across())
    and overlap_along(self, other, other.direction)
    and overlap_along(self, other, other.direction.across())
}
