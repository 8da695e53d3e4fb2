// The part of the bin floor that an arm's open jaws occupy, and when two of them overlap.
import ./direction { Direction, unit, x_axis, y_axis }
import ./edges { Edges }
import ./turned { Turned }

pub type Footprint = edges(Edges) | turned(Turned)

// Unless both footprints are given by edges, an overlap has to be deeper than this many thousandths
// of a millimeter. Rounding the numbers as written moves a depth by less than 2.2 of those, so a
// depth of 1 never counts, and one of 10 always does.
const tolerance = 5

// The stretch of a line that a footprint lies across. A thousandth of a millimeter counts as
// `2 * unit * unit`, so that nothing is ever divided.
data Shadow { middle: i128, radius: i128 }

fn Footprint.shadow_on(self, line: Direction) -> Shadow {
  match self {
    :edges(Edges { x, y }) => {
      along_x = unit * line.x
      along_y = unit * line.y
      Shadow {
        middle: (i128(x.to.units) + x.from.units) * along_x
          + (i128(y.to.units) + y.from.units) * along_y,
        radius: (i128(x.to.units) - x.from.units) * along_x.abs()
          + (i128(y.to.units) - y.from.units) * along_y.abs(),
      }
    }
    :turned(Turned { center, length, width, direction }) => Shadow {
      middle: i128(center.x.units * line.x + center.y.units * line.y) * (2 * unit),
      radius: i128(length.units) * direction.dot(line).abs()
        + i128(width.units) * direction.across().dot(line).abs(),
    }
  }
}

// Whether one would have to slide further than the tolerance, either way along the line, to take
// its shadow off the other's. That's not the shadows' common length, which a thin one keeps short.
fn overlap_along(a: Footprint, b: Footprint, line: Direction) -> Bool {
  one = a.shadow_on(line)
  other = b.shadow_on(line)
  one.radius + other.radius - (one.middle - other.middle).abs() > i128(2 * tolerance) * unit * unit
}

fn Footprint.overlaps_along_own_sides(self, other: Footprint) -> Bool {
  :turned(Turned { direction, .. }) = self else return true
  overlap_along(self, other, direction) and overlap_along(self, other, direction.across())
}

pub fn Footprint.overlaps(self, other: Footprint) -> Bool {
  if self is :edges(a) and other is :edges(b) { return a.overlaps(b) }

  // The shortest slide that parts two rectangles runs along a side of one of them.
  overlap_along(self, other, x_axis)
    and overlap_along(self, other, y_axis)
    and @overlaps_along_own_sides(other)
    and other.overlaps_along_own_sides(self)
}
