// The end of an edge's range is too far from any turned jaws to matter.
part of geometry

// No turned jaws reach further out than this many thousandths, even with a margin.
const far = 200_000_000

// How far an extent reaches along a line that has this component.
spec fn tip_of(from: Int, to: Int, component: Int) -> Int {
  if component > 0 { to * component } else { from * component }
}

spec fn tip_with(extent: Extent, margin: Int, component: Int) -> Int {
  tip_of(extent.from.units - margin, extent.to.units + margin, component)
}

spec fn front(edges: Edges, margin: Int, line: Vector) -> Int {
  thousandth * (tip_with(edges.x, margin, line.x) + tip_with(edges.y, margin, line.y))
}

proof fn edges_reach_their_front(edges: Edges, margin: Margin, line: Vector) {
  spec r = Footprint.edges(edges).rectangle()
  claim radius_with(r, margin, line) + middle(r, line) == front(edges, margin.units, line)
  claim radius_with(r, margin, line) - middle(r, line)
    == front(edges, margin.units, times(line, -1))
}

spec fn is_stopped_from(wide: Extent, extent: Extent, margin: Margin) -> Bool {
  wide.from.units == max(extent.from.units - margin.units, Int.min_value())
    and wide.to.units == min(extent.to.units + margin.units, Int.max_value())
}

spec fn comes_near(extent: Extent) -> Bool { extent.from.units <= far and extent.to.units >= -far }

proof fn stopped_tip_is_far(wide: Extent, extent: Extent, margin: Margin, component: Int) {
  require is_stopped_from(wide, extent, margin), -unit <= component <= unit

  spec stopped = tip_with(wide, 0, component)
  spec exact = tip_with(extent, margin.units, component)
  claim stopped <= exact
  claim if comes_near(wide) { stopped >= -far * unit }
  claim stopped == exact or stopped >= Int.max_value()
}

proof fn turned_jaws_are_near(jaws: Footprint, line: Direction) {
  require jaws is :turned(_)

  spec r = jaws.rectangle()

  // A center is at most 100,000 mm out along each axis.
  claim magnitude(middle(r, vector(line)))
    <= thousandth * 100_000_000 * (magnitude(line.x) + magnitude(line.y))

  // A radius adds up two sides, each times a Dot, which is at most `2 * unit * unit`.
  claim 0 <= radius(r, vector(line)) <= 2 * max_side.units * (2 * unit * unit)
}

proof fn room_keeps_the_shadow(footprint: RecordedFootprint, margin: Margin, line: Vector) {
  require has_room(footprint, margin)

  spec (r, wide) = (unwidened(footprint).rectangle(), with_margin(footprint, margin).rectangle())
  claim middle(wide, line) == middle(r, line) and radius(wide, line) == radius_with(r, margin, line)

  margin_widens_each_side(footprint, margin)
}

spec fn lies_far_off(footprint: Footprint) -> Bool {
  footprint is :edges(edges) and not (comes_near(edges.x) and comes_near(edges.y))
}

proof fn far_edges_miss(a: Footprint, jaws: Footprint) {
  require jaws is :turned(_)

  claim if lies_far_off(a) {
    not is_deep_both_ways(a.rectangle(), jaws.rectangle(), x_axis)
  }

  turned_jaws_are_near(jaws, x_axis)
  turned_jaws_are_near(jaws, x_axis.across())
}

proof fn same_along(
  a: RecordedFootprint,
  jaws: RecordedFootprint,
  margin: Margin,
  side: Direction,
) {
  require jaws is :turned(_)
  require side.x == 0 or side.y == 0 or not lies_far_off(with_margin(a, margin))

  spec line = vector(side)
  claim is_deep(with_margin(a, margin).rectangle(), with_margin(jaws, margin).rectangle(), line)
    == is_deep_with(unwidened(a).rectangle(), unwidened(jaws).rectangle(), margin, line)

  room_keeps_the_shadow(jaws, margin, line)  // Turned jaws always have room for a margin.
  if a is :edges(edges) {
    spec wide = edges_with_margin(edges, margin)
    turned_jaws_are_near(with_margin(jaws, margin), side)  // They can't reach a stopped edge.
    edges_reach_their_front(edges, margin, line)
    edges_reach_their_front(wide, 0, line)
    stopped_tip_is_far(wide.x, edges.x, margin, side.x)
    stopped_tip_is_far(wide.x, edges.x, margin, -side.x)
    stopped_tip_is_far(wide.y, edges.y, margin, side.y)
    stopped_tip_is_far(wide.y, edges.y, margin, -side.y)
  } else {
    room_keeps_the_shadow(a, margin, line)  // These are turned jaws too.
  }
}

proof fn range_end_is_far(a: RecordedFootprint, jaws: RecordedFootprint, margin: Margin) {
  require jaws is :turned(_)

  spec (one, other) = (with_margin(a, margin).rectangle(), with_margin(jaws, margin).rectangle())
  claim is_deep_every_way(one, other)
    == is_deep_every_way_with(unwidened(a).rectangle(), unwidened(jaws).rectangle(), margin)

  same_along(a, jaws, margin, x_axis)
  same_along(a, jaws, margin, x_axis.across())
  if is_deep_both_ways(one, other, x_axis) {
    far_edges_miss(with_margin(a, margin), with_margin(jaws, margin))
    same_along(a, jaws, margin, one.direction)
    same_along(a, jaws, margin, one.direction.across())
    same_along(a, jaws, margin, other.direction)
    same_along(a, jaws, margin, other.direction.across())
  }
}
