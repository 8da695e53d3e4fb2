// Corners and slides, which are the terms of the promises in this module's parts. They're about the
// rounded numbers. The command doesn't run anything in this folder.
part depth, boxes, margins
part steps/shadows, steps/four_sides, steps/range_ends, steps/widening

import ../geometry/direction { Direction, unit, x_axis }
import ../geometry/edges { Edges, Extent }
import ../geometry/footprint { Footprint, overlap }
import ../geometry/rectangle {
  Rectangle, Vector, across, depth, dot, is_deep, is_deep_both_ways, is_deep_every_way, magnitude,
  middle, radius, tolerance, vector,
}
import ../geometry/turned { Turned, max_side }
import ../margin { Margin, edges_with_margin, with_margin }
import ../reading/forms { RecordedFootprint }

// Points are on a grid that's fine enough for every corner.
const thousandth = 2 * unit

spec fn plus(a: Vector, b: Vector) -> Vector { Vector { x: a.x + b.x, y: a.y + b.y } }
spec fn times(v: Vector, factor: Int) -> Vector { Vector { x: v.x * factor, y: v.y * factor } }

pub data Corner { is_ahead: Bool, is_left: Bool }

spec fn position(footprint: Footprint, corner: Corner) -> Vector {
  match footprint {
    :edges(edges) | :boxed(edges) => Vector {
      x: thousandth * if corner.is_ahead { edges.x.to.units } else { edges.x.from.units },
      y: thousandth * if corner.is_left { edges.y.to.units } else { edges.y.from.units },
    }
    :turned(jaws) => {
      center = times(Vector { x: jaws.center.x.units, y: jaws.center.y.units }, thousandth)
      ahead = if corner.is_ahead { jaws.length.units } else { -jaws.length.units }
      left = if corner.is_left { jaws.width.units } else { -jaws.width.units }
      plus(
        center,
        plus(times(vector(jaws.direction), ahead), times(across(vector(jaws.direction)), left)),
      )
    }
  }
}

// Whether, once `a` has slid, a straight line across `line` has `a` on one side and `b` on the
// other. They may touch it.
spec fn is_parted(a: Footprint, b: Footprint, slide: Vector, line: Vector) -> Bool {
  (line.x != 0 or line.y != 0) and every of_a: Corner, of_b: Corner {
    dot(plus(position(a, of_a), slide), line) <= dot(position(b, of_b), line)
  }
}

spec fn is_within(slide: Vector, thousandths: Int) -> Bool {
  dot(slide, slide) <= thousandths * thousandth * thousandths * thousandth
}

// Whether some slide of no more than this, in any direction, leaves them touching or apart.
spec fn can_part(a: Footprint, b: Footprint, thousandths: Int) -> Bool {
  any slide: Vector, line: Vector {
    is_within(slide, thousandths) and is_parted(a, b, slide, line)
  }
}
