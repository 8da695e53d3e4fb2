// The promises about how deep an overlap with turned jaws or a box has to be. Their depths of 6
// and 7 thousandths are README.md's. They're written out, here and in the steps, and don't come
// from `tolerance`, so that a change to it fails these proofs.
part of geometry

pub proof fn shallow_is_no_overlap(a: Footprint, b: Footprint) {
  require a is not :edges(_) or b is not :edges(_)

  claim if can_part(a, b, 6) { not a.overlaps(b) }

  prove every slide: Vector, line: Vector {
    if overlap(a, b) and is_within(slide, 6) { not is_parted(a, b, slide, line) }
  } by {
    parted_without_overrun(a, b, slide, line)
    if line.x != 0 or line.y != 0 {
      four_sides_are_enough(a.rectangle(), b.rectangle(), slide, line)
    }
  }
}

pub proof fn deep_is_an_overlap(a: Footprint, b: Footprint) {
  require a is not :edges(_) or b is not :edges(_)

  claim if not can_part(a, b, 7) { a.overlaps(b) }

  shallow_side_parts(a, b, x_axis)
  shallow_side_parts(a, b, x_axis.across())
  shallow_side_parts(a, b, a.rectangle().direction)
  shallow_side_parts(a, b, a.rectangle().direction.across())
  shallow_side_parts(a, b, b.rectangle().direction)
  shallow_side_parts(a, b, b.rectangle().direction.across())
}
