// The part of the bin floor that an arm's open jaws occupy, and when two of them overlap.
import format
import json { Json }
import ./direction { x_axis }
import ./edges { Edges, Margin, share_area }
import ./estimate { Small, max_thousandths, widened }
import ./rectangle { Rectangle, is_deep_every_way }
import ./turned { Recorded, Turned, field_names }

pub type Footprint =
  | edges(Edges)
  | turned(Turned)
  | boxed(Edges)  // the bounding box of turned jaws, which is still judged by depth

// Each form has its own reader, so that an error only speaks of that form's fields.
pub Footprint is Json {
  fn put_to(self, edit out: json.Out, depth: format.Levels) {
    match self {
      :edges(edges) | :boxed(edges) => edges.put_to(edit out, depth)
      :turned(jaws) => jaws.written().put_to(edit out, depth)
    }
  }

  fn get_from<I: format.Reader of json.In>(edit input: I, depth: format.Levels) -> Footprint? {
    if try input.own(own => some(is_turned_next(copy own) == true)) {
      :turned((try Recorded.get_from(edit input, depth)).turned())
    } else {
      :edges(try Edges.get_from(edit input, depth))
    }
  }
}

// Whether the next value has a field of the turned form, and none of the other. Returns none if it
// isn't an object. It reads its own copy of the input, so the caller's stays where it is.
fn is_turned_next(take input: json.In) -> Bool? {
  _ = try input.begin_map()
  var count = 0, is_turned = false
  while try input.more_entries(count) {
    name = try input.key()
    if name == "x" or name == "y" { return false }
    is_turned = is_turned or field_names.has(name)
    _ = try input.skip()
    count += 1
  }

  is_turned
}

// Whether a recording could give it. A margin is only added to one of those.
pub fn Footprint.is_recordable(self) -> Bool {
  match self {
    :edges(_) => true
    :turned(jaws) => jaws.is_recordable()
    :boxed(_) => false
  }
}

// What it counts as with --margin. That comes before `as_box`, since the corners of widened jaws
// would stick out of a box that was widened afterward.
pub fn Footprint.with_margin(self, margin: Margin) -> Footprint {
  require @is_recordable()

  match self {
    :edges(edges) => :edges(edges.with_margin(margin))
    :turned(jaws) => :turned(jaws.with_margin(margin))
    :boxed(_) => panic("a box isn't recordable")
  }
}

// What it counts as with --bounding-boxes.
pub fn Footprint.as_box(self) -> Footprint {
  if self is :turned(jaws) { :boxed(jaws.bounding_box()) } else { self }
}

pub fn Footprint.rectangle(self) -> Rectangle {
  match self {
    :edges(Edges { x, y }) | :boxed(Edges { x, y }) => Rectangle {
      twice_x: i128(x.to.units) + x.from.units,
      twice_y: i128(y.to.units) + y.from.units,
      length: i128(x.to.units) - x.from.units,
      width: i128(y.to.units) - y.from.units,
      direction: x_axis,
    }
    :turned(Turned { center, length, width, direction }) => Rectangle {
      twice_x: 2 * center.x.units,
      twice_y: 2 * center.y.units,
      length: length.units,
      width: width.units,
      direction,
    }
  }
}

// The same rectangle, or none if an edge is too far out.
inline fn Footprint.small(self) -> Small? {
  claim if result is some(small) { widened(small) == @rectangle() }

  match self {
    :edges(Edges { x, y }) | :boxed(Edges { x, y }) => {
      if min(x.from.units, y.from.units) < -max_thousandths { return none }
      if max(x.to.units, y.to.units) > max_thousandths { return none }
      Small {
        twice_x: x.to.units + x.from.units,
        twice_y: y.to.units + y.from.units,
        length: x.to.units - x.from.units,
        width: y.to.units - y.from.units,
        direction: x_axis,
      }
    }
    :turned(Turned { center, length, width, direction }) => Small {
      twice_x: 2 * center.x.units,
      twice_y: 2 * center.y.units,
      length: length.units,
      width: width.units,
      direction,
    }
  }
}

fn overlap_deeply(a: Footprint, b: Footprint) -> Bool {
  claim result == is_deep_every_way(a.rectangle(), b.rectangle())

  if a.small() is some(one) and b.small() is some(other) and one.overlaps(other) is some(answer) {
    return answer
  }

  a.rectangle().overlaps(b.rectangle())
}

pub spec fn overlap(a: Footprint, b: Footprint) -> Bool {
  opaque
  if a is :edges(one) and b is :edges(other) { return share_area(one, other) }
  is_deep_every_way(a.rectangle(), b.rectangle())
}

pub fn Footprint.overlaps(self, other: Footprint) -> Bool {
  claim never panics
  claim result == overlap(self, other)
  claim result == overlap(other, self)

  if self is :edges(a) and other is :edges(b) { a.overlaps(b) } else { overlap_deeply(self, other) }
}
