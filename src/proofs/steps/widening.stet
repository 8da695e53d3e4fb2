// A margin lengthens every shadow, by at least that margin at each end.
part of geometry

proof fn two_sides_are_longer(x: Int, y: Int, one: Int, other: Int, least: Int) {
  require x >= 0, y >= 0, x * x + y * y == one * other, one >= least, other >= least, least >= 0

  claim x + y >= least
}

proof fn margin_lengthens_shadow(r: Rectangle, margin: Margin, side: Direction) {
  spec line = vector(side)
  claim radius_with(r, margin, line) >= radius(r, line) + 2 * margin.units * (unit - 1) * (unit - 1)

  spec own = vector(r.direction)
  spec (cosine, sine) = (magnitude(dot(own, line)), magnitude(dot(across(own), line)))
  spec least = (unit - 1) * (unit - 1)
  product_of_dots(own, own, line)
  two_sides_are_longer(cosine, sine, dot(own, own), dot(line, line), least)
}

proof fn no_overlap_is_shallow(a: RecordedFootprint, b: RecordedFootprint, margin: Margin) {
  claim with_margin(a, margin).overlaps(with_margin(b, margin))
    or not is_deep_every_way_with(unwidened(a).rectangle(), unwidened(b).rectangle(), margin)

  if a is :edges(one) and b is :edges(other) {
    edges_need_twice_the_margin(one, other, margin)  // Two of these are compared exactly.
  } else {
    range_changes_no_answer(a, b, margin)
  }
}

proof fn slide_is_short_along(slide: Vector, thousandths: Int, line: Vector) {
  require thousandths >= 0, is_within(slide, thousandths), dot(line, line) <= unit * unit

  spec most = thousandths * thousandth * unit
  claim dot(slide, line) <= most

  product_of_dots(slide, slide, line)
  prove dot(slide, line) * dot(slide, line) <= most * most
}

proof fn shallow_side_keeps_apart(
  a: Footprint,
  b: Footprint,
  margin: Margin,
  slide: Vector,
  side: Direction,
) {
  require 2 * margin.units >= 7, is_within(slide, 2 * margin.units - 7)

  claim is_deep_with(a.rectangle(), b.rectangle(), margin, vector(side))
    or any line: Vector { is_parted(a, b, slide, line) }

  spec is_behind = middle(a.rectangle(), vector(side)) <= middle(b.rectangle(), vector(side))
  spec line = times(vector(side), if is_behind { 1 } else { -1 })
  margin_lengthens_shadow(a.rectangle(), margin, side)
  margin_lengthens_shadow(b.rectangle(), margin, side)
  slide_is_short_along(slide, 2 * margin.units - 7, line)
  parted_without_overrun(a, b, slide, line)
}

proof fn larger_margin_is_deeper(
  a: Rectangle,
  b: Rectangle,
  small: Margin,
  large: Margin,
  side: Vector,
) {
  require small <= large

  claim if is_deep_both_ways_with(a, b, small, side) { is_deep_both_ways_with(a, b, large, side) }
}

spec fn holds(outer: Extent, inner: Extent) -> Bool {
  outer.from <= inner.from and inner.to <= outer.to
}

spec fn box_holds(outer: Footprint, inner: Footprint) -> Bool {
  match (outer, inner) {
    (:edges(big), :edges(little)) | (:boxed(big), :boxed(little)) =>
      holds(big.x, little.x) and holds(big.y, little.y)
    else => false
  }
}

proof fn larger_jaws_have_larger_box(outer: Turned, inner: Turned) {
  require outer.center == inner.center, outer.direction == inner.direction
  require outer.length >= inner.length, outer.width >= inner.width

  claim box_holds(:boxed(outer.bounding_box()), :boxed(inner.bounding_box()))

  spec (cosine, sine) = (magnitude(outer.direction.x), magnitude(outer.direction.y))
  prove outer.length.units * cosine + outer.width.units * sine
    >= inner.length.units * cosine + inner.width.units * sine
  prove outer.length.units * sine + outer.width.units * cosine  // The same goes for both axes.
    >= inner.length.units * sine + inner.width.units * cosine
}

proof fn larger_margin_has_larger_box(footprint: RecordedFootprint, small: Margin, large: Margin) {
  require small <= large

  claim box_holds(with_margin(footprint, large).as_box(), with_margin(footprint, small).as_box())

  if with_margin(footprint, large) is :turned(outer)
      and with_margin(footprint, small) is :turned(inner) {
    larger_jaws_have_larger_box(outer, inner)
  }
}

proof fn larger_boxes_keep_overlap(a: Footprint, b: Footprint, big_a: Footprint, big_b: Footprint) {
  require box_holds(big_a, a), box_holds(big_b, b)

  claim if a.overlaps(b) { big_a.overlaps(big_b) }

  if a is :edges(one)
      and b is :edges(other)
      and big_a is :edges(big)
      and big_b is :edges(big_other) {
    prove if one.overlaps(other) { big.overlaps(big_other) }  // These are compared exactly.
  } else {
    prove if is_deep_both_ways(a.rectangle(), b.rectangle(), x_axis) {
      is_deep_both_ways(big_a.rectangle(), big_b.rectangle(), x_axis)
    }
  }
}
