// A footprint's corners span just the shadow that's worked out from its center and its size.
part of geometry

proof fn box_has_the_shadow(footprint: Footprint) {
  spec own = footprint.rectangle()
  spec box = footprint.as_box().rectangle()
  claim box.direction == x_axis and box.twice_x == own.twice_x and box.twice_y == own.twice_y
  claim radius(box, vector(x_axis)) >= radius(own, vector(x_axis))
  claim radius(box, across(vector(x_axis))) >= radius(own, across(vector(x_axis)))
}

proof fn corner_along(footprint: Footprint, corner: Corner, line: Vector) {
  spec r = footprint.rectangle()
  spec ahead = r.length * dot(vector(r.direction), line)
  spec left = r.width * dot(across(vector(r.direction)), line)
  claim dot(position(footprint, corner), line)
    == middle(r, line)
      + (if corner.is_ahead { ahead } else { -ahead })
      + (if corner.is_left { left } else { -left })
}

proof fn corners_span_the_shadow(footprint: Footprint, line: Vector) {
  spec r = footprint.rectangle()
  spec furthest = Corner {
    is_ahead: dot(vector(r.direction), line) >= 0,
    is_left: dot(across(vector(r.direction)), line) >= 0,
  }

  spec nearest = Corner { is_ahead: not furthest.is_ahead, is_left: not furthest.is_left }
  claim every corner: Corner {
    magnitude(dot(position(footprint, corner), line) - middle(r, line)) <= radius(r, line)
  }

  claim dot(position(footprint, furthest), line) == middle(r, line) + radius(r, line)
  claim dot(position(footprint, nearest), line) == middle(r, line) - radius(r, line)

  corner_along(footprint, furthest, line)
  corner_along(footprint, nearest, line)
  prove every corner: Corner {
    magnitude(dot(position(footprint, corner), line) - middle(r, line)) <= radius(r, line)
  } by {
    corner_along(footprint, corner, line)
  }
}

// How far `a` reaches past the start of `b` along the line, once it has slid.
spec fn overrun(a: Rectangle, b: Rectangle, slide: Vector, line: Vector) -> Int {
  middle(a, line) + radius(a, line) + dot(slide, line) - (middle(b, line) - radius(b, line))
}

proof fn parted_without_overrun(a: Footprint, b: Footprint, slide: Vector, line: Vector) {
  claim is_parted(a, b, slide, line)
    == ((line.x != 0 or line.y != 0) and overrun(a.rectangle(), b.rectangle(), slide, line) <= 0)

  corners_span_the_shadow(a, line)
  corners_span_the_shadow(b, line)
}

proof fn shallow_side_parts(a: Footprint, b: Footprint, side: Direction) {
  claim is_deep(a.rectangle(), b.rectangle(), vector(side)) or can_part(a, b, 7)

  spec is_behind = middle(a.rectangle(), vector(side)) <= middle(b.rectangle(), vector(side))
  spec line = times(vector(side), if is_behind { 1 } else { -1 })

  // The line is about half a thousandth long, so 13 of it make a slide of 6.5 thousandths. That's
  // midway between the promised depths: enough to undo one of 6, and still within 7.
  spec slide = times(line, -13)
  prove is_within(slide, 7)
  parted_without_overrun(a, b, slide, line)
}
