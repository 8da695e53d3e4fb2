// The promises about --margin.
part of geometry

// The footprint at the size that the recording gives it.
spec fn unwidened(footprint: RecordedFootprint) -> Footprint {
  match footprint {
    :edges(edges) => :edges(edges)
    :turned(jaws) => :turned(Turned {
      center: jaws.center,
      length: jaws.length,
      width: jaws.width,
      direction: jaws.direction(),
    })
  }
}

// Whether no edge is so near the end of its range that the margin would pass it.
spec fn has_room(footprint: RecordedFootprint, margin: Margin) -> Bool {
  if footprint is :edges(Edges { x, y }) {
    min(x.from.units, y.from.units) - margin.units >= Int.min_value()
      and max(x.to.units, y.to.units) + margin.units <= Int.max_value()
  } else {
    true
  }
}

pub proof fn margin_widens_each_side(footprint: RecordedFootprint, margin: Margin) {
  spec wide = with_margin(footprint, margin)
  spec (before, after) = (unwidened(footprint).rectangle(), wide.rectangle())
  claim (wide is :edges(_)) == (footprint is :edges(_)) and after.direction == before.direction
  claim if has_room(footprint, margin) {
    after.twice_x == before.twice_x
      and after.twice_y == before.twice_y
      and after.length == before.length + 2 * margin.units
      and after.width == before.width + 2 * margin.units
  }

  claim if margin == 0 { wide == unwidened(footprint) }
}

spec fn gap(a: Extent, b: Extent) -> Int {
  max(b.from.units - a.to.units, a.from.units - b.to.units)
}

pub proof fn edges_need_twice_the_margin(a: Edges, b: Edges, margin: Margin) {
  claim edges_with_margin(a, margin).overlaps(edges_with_margin(b, margin))
    == (gap(a.x, b.x) < 2 * margin.units and gap(a.y, b.y) < 2 * margin.units)
}

// The radius that it would have with the margin, if an edge's range had no end.
spec fn radius_with(r: Rectangle, margin: Margin, line: Vector) -> Int {
  (r.length + 2 * margin.units) * magnitude(dot(vector(r.direction), line))
    + (r.width + 2 * margin.units) * magnitude(dot(across(vector(r.direction)), line))
}

spec fn is_deep_with(a: Rectangle, b: Rectangle, margin: Margin, line: Vector) -> Bool {
  radius_with(a, margin, line)
      + radius_with(b, margin, line)
      - magnitude(middle(a, line) - middle(b, line))
    > 2 * tolerance * unit * unit
}

spec fn is_deep_both_ways_with(a: Rectangle, b: Rectangle, margin: Margin, side: Vector) -> Bool {
  is_deep_with(a, b, margin, side) and is_deep_with(a, b, margin, across(side))
}

spec fn is_deep_every_way_with(a: Rectangle, b: Rectangle, margin: Margin) -> Bool {
  is_deep_both_ways_with(a, b, margin, vector(x_axis))
    and is_deep_both_ways_with(a, b, margin, vector(a.direction))
    and is_deep_both_ways_with(a, b, margin, vector(b.direction))
}

// Against turned jaws too, it makes no difference that an edge stops at the end of its range.
pub proof fn range_changes_no_answer(a: RecordedFootprint, b: RecordedFootprint, margin: Margin) {
  require a is :turned(_) or b is :turned(_)

  claim with_margin(a, margin).overlaps(with_margin(b, margin))
    == is_deep_every_way_with(unwidened(a).rectangle(), unwidened(b).rectangle(), margin)

  if b is :turned(_) { range_end_is_far(a, b, margin) } else { range_end_is_far(b, a, margin) }
}

// Jaws that don't overlap with the margin are at least twice that apart, less 0.007 mm: however one
// slides by up to that much, they at most touch. The 7 is the depth that depth.stet promises.
pub proof fn margin_keeps_jaws_apart(
  a: RecordedFootprint,
  b: RecordedFootprint,
  margin: Margin,
  slide: Vector,
) {
  require 2 * margin.units >= 7, is_within(slide, 2 * margin.units - 7)

  spec (one, other) = (with_margin(a, margin), with_margin(b, margin))
  claim if not one.overlaps(other) or not one.as_box().overlaps(other.as_box()) {
    any line: Vector { is_parted(unwidened(a), unwidened(b), slide, line) }
  }

  spec (given_a, given_b) = (unwidened(a), unwidened(b))
  boxes_hide_no_overlap(one, other)
  no_overlap_is_shallow(a, b, margin)
  shallow_side_keeps_apart(given_a, given_b, margin, slide, x_axis)
  shallow_side_keeps_apart(given_a, given_b, margin, slide, x_axis.across())
  shallow_side_keeps_apart(given_a, given_b, margin, slide, given_a.rectangle().direction)
  shallow_side_keeps_apart(given_a, given_b, margin, slide, given_a.rectangle().direction.across())
  shallow_side_keeps_apart(given_a, given_b, margin, slide, given_b.rectangle().direction)
  shallow_side_keeps_apart(given_a, given_b, margin, slide, given_b.rectangle().direction.across())
}

pub proof fn larger_margin_keeps_overlap(
  a: RecordedFootprint,
  b: RecordedFootprint,
  small: Margin,
  large: Margin,
) {
  require small <= large

  claim if with_margin(a, small).overlaps(with_margin(b, small)) {
    with_margin(a, large).overlaps(with_margin(b, large))
  }

  claim if with_margin(a, small).as_box().overlaps(with_margin(b, small).as_box()) {
    with_margin(a, large).as_box().overlaps(with_margin(b, large).as_box())
  } by {
    larger_margin_has_larger_box(a, small, large)
    larger_margin_has_larger_box(b, small, large)
    larger_boxes_keep_overlap(
      with_margin(a, small).as_box(),
      with_margin(b, small).as_box(),
      with_margin(a, large).as_box(),
      with_margin(b, large).as_box(),
    )
  }

  if a is :turned(_) or b is :turned(_) {
    spec (one, other) = (unwidened(a).rectangle(), unwidened(b).rectangle())
    range_changes_no_answer(a, b, small)
    range_changes_no_answer(a, b, large)
    larger_margin_is_deeper(one, other, small, large, vector(x_axis))
    larger_margin_is_deeper(one, other, small, large, vector(one.direction))
    larger_margin_is_deeper(one, other, small, large, vector(other.direction))
  }
}
