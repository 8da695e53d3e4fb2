// If a line in any direction parts two rectangles, so does one along a side of one of them.
part of geometry

// A rectangle without its center.
spec data Shape { side: Vector, length: Int, width: Int }

spec fn reach(shape: Shape, line: Vector) -> Int {
  shape.length * magnitude(dot(shape.side, line))
    + shape.width * magnitude(dot(across(shape.side), line))
}

// Whether the line points between the side and the next one round.
spec fn faces(side: Vector, line: Vector) -> Bool {
  dot(side, line) > 0 and dot(across(side), line) >= 0
}

// The same rectangle, described from the side that faces the line.
spec fn facing(r: Rectangle, line: Vector) -> Shape {
  side = vector(r.direction)
  if faces(side, line) { return Shape { side, length: r.length, width: r.width } }
  if faces(across(side), line) {
    return Shape { side: across(side), length: r.width, width: r.length }
  }

  if faces(times(side, -1), line) {
    return Shape { side: times(side, -1), length: r.length, width: r.width }
  }

  Shape { side: times(across(side), -1), length: r.width, width: r.length }
}

proof fn facing_keeps_reach(r: Rectangle, line: Vector, other: Vector) {
  claim reach(facing(r, line), other) == radius(r, other)
}

proof fn product_of_dots(a: Vector, b: Vector, line: Vector) {
  claim dot(a, b) * dot(line, line)
    == dot(a, line) * dot(b, line) + dot(across(a), line) * dot(across(b), line)
}

proof fn some_side_faces(r: Rectangle, line: Vector) {
  require line.x != 0 or line.y != 0

  claim faces(facing(r, line).side, line)

  spec side = vector(r.direction)
  product_of_dots(side, side, line)
  prove dot(side, side) * dot(line, line) > 0
}

spec fn tip(shape: Shape) -> Vector {
  plus(times(shape.side, shape.length), times(across(shape.side), shape.width))
}

proof fn tip_reaches_furthest(shape: Shape, line: Vector) {
  require dot(shape.side, line) >= 0, dot(across(shape.side), line) >= 0

  claim reach(shape, line) == dot(tip(shape), line)
}

// The line is a mix of the two sides, so whatever points along both points along it.
proof fn along_both(point: Vector, first: Vector, second: Vector, line: Vector) {
  require faces(first, line), faces(second, line), dot(first, second) > 0
  require dot(point, second) > 0, dot(point, across(first)) > 0

  claim dot(point, line) > 0

  prove dot(first, second) * dot(point, line)
    == dot(first, line) * dot(point, second) + dot(across(second), line) * dot(point, across(first))
}

spec fn total(offset: Vector, a: Shape, b: Shape, line: Vector) -> Int {
  dot(offset, line) + reach(a, line) + reach(b, line)
}

// From one side to the next, the same two corners reach furthest.
proof fn between_two_sides(offset: Vector, a: Shape, b: Shape, line: Vector) {
  require faces(a.side, line), faces(b.side, line), dot(across(a.side), b.side) >= 0
  require total(offset, a, b, b.side) > 0, total(offset, a, b, across(a.side)) > 0

  claim total(offset, a, b, line) > 0

  product_of_dots(a.side, b.side, line)
  prove dot(a.side, b.side) * dot(line, line) > 0
  tip_reaches_furthest(a, line)
  tip_reaches_furthest(b, line)
  tip_reaches_furthest(a, b.side)
  tip_reaches_furthest(b, b.side)
  tip_reaches_furthest(a, across(a.side))
  tip_reaches_furthest(b, across(a.side))
  along_both(plus(offset, plus(tip(a), tip(b))), a.side, b.side, line)
}

proof fn short_slide_keeps_overlap(a: Rectangle, b: Rectangle, slide: Vector, side: Vector) {
  require is_within(slide, 6), dot(side, side) <= unit * unit, is_deep(a, b, side)

  claim overrun(a, b, slide, side) > 0

  // A dot product is at most the product of the two lengths. The slide's is the promised 6
  // thousandths, and the side's is `unit`.
  spec most = 6 * thousandth * unit
  product_of_dots(slide, slide, side)
  prove dot(slide, side) * dot(slide, side) <= most * most
  prove dot(slide, side) >= -most
}

proof fn facing_sides_are_deep(a: Rectangle, b: Rectangle, r: Rectangle, line: Vector) {
  require is_deep_both_ways(a, b, r.direction)

  spec side = facing(r, line).side
  claim dot(side, side) <= unit * unit
  claim is_deep(a, b, side) and is_deep(a, b, across(side))

  reversing_keeps_depth(a, b, vector(r.direction))
  reversing_keeps_depth(a, b, across(vector(r.direction)))
}

proof fn reversing_keeps_depth(a: Rectangle, b: Rectangle, line: Vector) {
  claim is_deep(a, b, times(line, -1)) == is_deep(a, b, line)
}

spec fn offset_of(a: Rectangle, b: Rectangle, slide: Vector) -> Vector {
  plus(slide, times(Vector { x: a.twice_x - b.twice_x, y: a.twice_y - b.twice_y }, unit))
}

proof fn total_is_overrun(a: Rectangle, b: Rectangle, slide: Vector, line: Vector, other: Vector) {
  claim total(offset_of(a, b, slide), facing(a, line), facing(b, line), other)
    == overrun(a, b, slide, other)

  facing_keeps_reach(a, line, other)  // It's the same rectangle, whichever side describes it.
  facing_keeps_reach(b, line, other)  // The same goes for both.
}

proof fn four_sides_are_enough(a: Rectangle, b: Rectangle, slide: Vector, line: Vector) {
  require is_deep_every_way(a, b), is_within(slide, 6), line.x != 0 or line.y != 0

  claim overrun(a, b, slide, line) > 0

  spec one = facing(a, line)
  spec other = facing(b, line)
  some_side_faces(a, line)
  some_side_faces(b, line)  // The same goes for both.
  facing_sides_are_deep(a, b, a, line)
  facing_sides_are_deep(a, b, b, line)
  total_is_overrun(a, b, slide, line, line)
  if dot(across(one.side), other.side) >= 0 {
    short_slide_keeps_overlap(a, b, slide, other.side)
    short_slide_keeps_overlap(a, b, slide, across(one.side))
    total_is_overrun(a, b, slide, line, other.side)
    total_is_overrun(a, b, slide, line, across(one.side))
    between_two_sides(offset_of(a, b, slide), one, other, line)
  } else {
    short_slide_keeps_overlap(a, b, slide, one.side)
    short_slide_keeps_overlap(a, b, slide, across(other.side))
    total_is_overrun(a, b, slide, line, one.side)
    total_is_overrun(a, b, slide, line, across(other.side))
    between_two_sides(offset_of(a, b, slide), other, one, line)
  }
}
