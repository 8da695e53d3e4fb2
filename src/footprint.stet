// The part of the bin floor that an arm's open jaws occupy, and when two of them overlap.
import format
import json { Json }
import ./direction { Direction, unit, x_axis, y_axis }
import ./edges { Edges }
import ./turned { Recorded, Turned, field_names }

pub type Footprint = edges(Edges) | turned(Turned)

// Each form has its own reader, so that an error only speaks of that form's fields.
pub Footprint is Json {
  fn put_to(self, edit out: json.Out, depth: format.Levels) {
    match self {
      :edges(edges) => edges.put_to(edit out, depth)
      :turned(jaws) => jaws.recorded().put_to(edit out, depth)
    }
  }

  fn get_from<I: format.Reader of json.In>(edit input: I, depth: format.Levels) -> Footprint? {
    if try input.own(own => some(is_turned_next(copy own) == true)) {
      :turned((try Recorded.get_from(edit input, depth)).turned())
    } else {
      :edges(try Edges.get_from(edit input, depth))
    }
  }
}

// Whether the next value has a field of the turned form, and none of the other. Returns none if it
// isn't an object. It reads its own copy of the input, so the caller's stays where it is.
fn is_turned_next(take input: json.In) -> Bool? {
  _ = try input.begin_map()
  var count = 0, is_turned = false
  while try input.more_entries(count) {
    name = try input.key()
    if name == "x" or name == "y" { return false }
    is_turned = is_turned or field_names.has(name)
    _ = try input.skip()
    count += 1
  }

  is_turned
}

// Unless both footprints are given by edges, an overlap has to be deeper than this many thousandths
// of a millimeter. Rounding the numbers as written moves a depth by less than 2.2 of those, so a
// depth of 1 never counts, and one of 10 always does.
const tolerance = 5

// The stretch of a line that a footprint lies across. A thousandth of a millimeter counts as
// `2 * unit * unit`, so that nothing is ever divided.
data Shadow { middle: i128, radius: i128 }

fn Footprint.shadow_on(self, line: Direction) -> Shadow {
  match self {
    :edges(Edges { x, y }) => {
      along_x = unit * line.x
      along_y = unit * line.y
      Shadow {
        middle: (i128(x.to.units) + x.from.units) * along_x
          + (i128(y.to.units) + y.from.units) * along_y,
        radius: (i128(x.to.units) - x.from.units) * along_x.abs()
          + (i128(y.to.units) - y.from.units) * along_y.abs(),
      }
    }
    :turned(Turned { center, length, width, direction }) => Shadow {
      middle: i128(center.x.units * line.x + center.y.units * line.y) * (2 * unit),
      radius: i128(length.units) * direction.dot(line).abs()
        + i128(width.units) * direction.across().dot(line).abs(),
    }
  }
}

// Whether one would have to slide further than the tolerance, either way along the line, to take
// its shadow off the other's. That's not the shadows' common length, which a thin one keeps short.
fn overlap_along(a: Footprint, b: Footprint, line: Direction) -> Bool {
  one = a.shadow_on(line)
  other = b.shadow_on(line)
  one.radius + other.radius - (one.middle - other.middle).abs() > i128(2 * tolerance) * unit * unit
}

fn Footprint.overlaps_along_own_sides(self, other: Footprint) -> Bool {
  :turned(Turned { direction, .. }) = self else return true
  overlap_along(self, other, direction) and overlap_along(self, other, direction.across())
}

pub fn Footprint.overlaps(self, other: Footprint) -> Bool {
  if self is :edges(a) and other is :edges(b) { return a.overlaps(b) }

  // The shortest slide that parts two rectangles runs along a side of one of them.
  overlap_along(self, other, x_axis)
    and overlap_along(self, other, y_axis)
    and @overlaps_along_own_sides(other)
    and other.overlaps_along_own_sides(self)
}
