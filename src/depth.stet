// What an overlap with turned jaws means, in terms of corners and slides. It's about the rounded
// numbers. The command doesn't run this module.
part margin, proofs/shadows, proofs/four_sides, proofs/range_ends, proofs/widening

import ./direction { Direction, unit, x_axis }
import ./edges { Edges, Extent, Margin }
import ./footprint { Footprint, overlap }
import ./rectangle {
  Rectangle, Vector, across, depth, dot, is_deep, is_deep_both_ways, is_deep_every_way, magnitude,
  middle, radius, tolerance, vector,
}
import ./turned { Turned }

// Points are on a grid that's fine enough for every corner.
const thousandth = 2 * unit

spec fn plus(a: Vector, b: Vector) -> Vector { Vector { x: a.x + b.x, y: a.y + b.y } }
spec fn times(v: Vector, factor: Int) -> Vector { Vector { x: v.x * factor, y: v.y * factor } }

pub data Corner { is_ahead: Bool, is_left: Bool }

spec fn position(footprint: Footprint, corner: Corner) -> Vector {
  match footprint {
    :edges(edges) | :boxed(edges) => Vector {
      x: thousandth * if corner.is_ahead { edges.x.to.units } else { edges.x.from.units },
      y: thousandth * if corner.is_left { edges.y.to.units } else { edges.y.from.units },
    }
    :turned(jaws) => {
      center = times(Vector { x: jaws.center.x.units, y: jaws.center.y.units }, thousandth)
      ahead = if corner.is_ahead { jaws.length.units } else { -jaws.length.units }
      left = if corner.is_left { jaws.width.units } else { -jaws.width.units }
      plus(
        center,
        plus(times(vector(jaws.direction), ahead), times(across(vector(jaws.direction)), left)),
      )
    }
  }
}

// Whether, once `a` has slid, a straight line across `line` has `a` on one side and `b` on the
// other. They may touch it.
spec fn is_parted(a: Footprint, b: Footprint, slide: Vector, line: Vector) -> Bool {
  (line.x != 0 or line.y != 0) and every of_a: Corner, of_b: Corner {
    dot(plus(position(a, of_a), slide), line) <= dot(position(b, of_b), line)
  }
}

spec fn is_within(slide: Vector, thousandths: Int) -> Bool {
  dot(slide, slide) <= thousandths * thousandth * thousandths * thousandth
}

// Whether some slide of no more than this, in any direction, leaves them touching or apart.
spec fn can_part(a: Footprint, b: Footprint, thousandths: Int) -> Bool {
  any slide: Vector, line: Vector {
    is_within(slide, thousandths) and is_parted(a, b, slide, line)
  }
}

pub proof fn shallow_is_no_overlap(a: Footprint, b: Footprint) {
  require a is not :edges(_) or b is not :edges(_)

  claim if can_part(a, b, 6) { not a.overlaps(b) }

  prove every slide: Vector, line: Vector {
    if overlap(a, b) and is_within(slide, 6) { not is_parted(a, b, slide, line) }
  } by {
    parted_without_overrun(a, b, slide, line)
    if line.x != 0 or line.y != 0 {
      four_sides_are_enough(a.rectangle(), b.rectangle(), slide, line)
    }
  }
}

pub proof fn deep_is_an_overlap(a: Footprint, b: Footprint) {
  require a is not :edges(_) or b is not :edges(_)

  claim if not can_part(a, b, 7) { a.overlaps(b) }

  shallow_side_parts(a, b, x_axis)
  shallow_side_parts(a, b, x_axis.across())
  shallow_side_parts(a, b, a.rectangle().direction)
  shallow_side_parts(a, b, a.rectangle().direction.across())
  shallow_side_parts(a, b, b.rectangle().direction)
  shallow_side_parts(a, b, b.rectangle().direction.across())
}

// A box holds every corner, and each of its edges is less than a thousandth from one of them.
pub proof fn box_is_the_smallest(footprint: Footprint) {
  spec low = position(footprint.as_box(), Corner { is_ahead: false, is_left: false })
  spec high = position(footprint.as_box(), Corner { is_ahead: true, is_left: true })
  claim footprint.as_box() is not :turned(_)
  claim every corner: Corner {
    low.x <= position(footprint, corner).x <= high.x
      and low.y <= position(footprint, corner).y <= high.y
  }

  claim any corner: Corner { position(footprint, corner).x < low.x + thousandth }
  claim any corner: Corner { position(footprint, corner).y < low.y + thousandth }
  claim any corner: Corner { position(footprint, corner).x > high.x - thousandth }
  claim any corner: Corner { position(footprint, corner).y > high.y - thousandth }

  corners_span_the_shadow(footprint, Vector { x: 1, y: 0 })
  corners_span_the_shadow(footprint, Vector { x: 0, y: 1 })
}

pub proof fn boxes_hide_no_overlap(a: Footprint, b: Footprint) {
  claim if a.overlaps(b) { a.as_box().overlaps(b.as_box()) }
  claim if a is :edges(_) { a.as_box() == a }

  box_has_the_shadow(a)
  box_has_the_shadow(b)
}
