// The part of the bin floor that an arm's open jaws occupy, and when two of them overlap.
import ./direction { x_axis }
import ./edges { Edges, share_area }
import ./estimate { Small, max_thousandths }
import ./rectangle { Rectangle, is_deep_every_way }
import ./turned { Turned }

// As it's compared, with any margin already added. A recording gives a RecordedFootprint.
pub type Footprint =
  | edges(Edges)
  | turned(Turned)
  | boxed(Edges)  // the bounding box of turned jaws, which is still judged by depth

// What it counts as with --bounding-boxes.
pub fn Footprint.as_box(self) -> Footprint {
  if self is :turned(jaws) { :boxed(jaws.bounding_box()) } else { self }
}

pub fn Footprint.rectangle(self) -> Rectangle {
  match self {
    :edges(Edges { x, y }) | :boxed(Edges { x, y }) => Rectangle {
      twice_x: i128(x.to.units) + x.from.units,
      twice_y: i128(y.to.units) + y.from.units,
      length: i128(x.to.units) - x.from.units,
      width: i128(y.to.units) - y.from.units,
      direction: x_axis,
    }
    :turned(Turned { center, length, width, direction }) => Rectangle {
      twice_x: 2 * center.x.units,
      twice_y: 2 * center.y.units,
      length: length.units,
      width: width.units,
      direction,
    }
  }
}

// Its rectangle, or none if an edge is too far out. Looking at the edges is quicker than
// `Small.of`, which would compare 128-bit numbers.
inline fn Footprint.small(self) -> Small? {
  claim if result is some(small) { small == @rectangle() }

  match self {
    :edges(Edges { x, y }) | :boxed(Edges { x, y }) => {
      if min(x.from.units, y.from.units) < -max_thousandths { return none }
      if max(x.to.units, y.to.units) > max_thousandths { return none }
      @rectangle()
    }
    :turned(_) => @rectangle()
  }
}

fn overlap_deeply(a: Footprint, b: Footprint) -> Bool {
  claim result == is_deep_every_way(a.rectangle(), b.rectangle())

  if a.small() is some(one)
      and b.small() is some(other)
      and estimate.overlaps(one, other) is some(answer) {
    return answer
  }

  a.rectangle().overlaps(b.rectangle())
}

pub spec fn overlap(a: Footprint, b: Footprint) -> Bool {
  opaque
  if a is :edges(one) and b is :edges(other) { return share_area(one, other) }
  is_deep_every_way(a.rectangle(), b.rectangle())
}

pub fn Footprint.overlaps(self, other: Footprint) -> Bool {
  claim never panics
  claim result == overlap(self, other)
  claim result == overlap(other, self)

  if self is :edges(a) and other is :edges(b) { a.overlaps(b) } else { overlap_deeply(self, other) }
}
