// The promises about --bounding-boxes.
part of geometry

// A box holds every corner, and each of its edges is less than a thousandth from one of them.
pub proof fn box_is_the_smallest(footprint: Footprint) {
  spec low = position(footprint.as_box(), Corner { is_ahead: false, is_left: false })
  spec high = position(footprint.as_box(), Corner { is_ahead: true, is_left: true })
  claim footprint.as_box() is not :turned(_)
  claim every corner: Corner {
    low.x <= position(footprint, corner).x <= high.x
      and low.y <= position(footprint, corner).y <= high.y
  }

  claim any corner: Corner { position(footprint, corner).x < low.x + thousandth }
  claim any corner: Corner { position(footprint, corner).y < low.y + thousandth }
  claim any corner: Corner { position(footprint, corner).x > high.x - thousandth }
  claim any corner: Corner { position(footprint, corner).y > high.y - thousandth }

  corners_span_the_shadow(footprint, Vector { x: 1, y: 0 })
  corners_span_the_shadow(footprint, Vector { x: 0, y: 1 })
}

pub proof fn boxes_hide_no_overlap(a: Footprint, b: Footprint) {
  claim if a.overlaps(b) { a.as_box().overlaps(b.as_box()) }
  claim if a is :edges(_) { a.as_box() == a }

  box_has_the_shadow(a)
  box_has_the_shadow(b)
}
