// The promises about what rounding can do to an overlap between edges.
part steps/rounded_order

import ../geometry/edges { Edges, Extent }
import ../margin { Margin, edges_with_margin }
import ../reading/rounding { Fraction, rounds_to }

// A footprint before it's rounded, with each edge in exact thousandths of a millimeter.
pub spec data UnroundedExtent { from: Fraction, to: Fraction }
pub spec data UnroundedEdges { x: UnroundedExtent, y: UnroundedExtent }

spec fn is_rounded_from(extent: Extent, exact: UnroundedExtent) -> Bool {
  rounds_to(exact.from, extent.from.units) and rounds_to(exact.to, extent.to.units)
}

// Whether `end` is more than this many thousandths beyond `start`.
spec fn is_beyond(end: Fraction, start: Fraction, thousandths: Int) -> Bool {
  end.numerator * start.denominator - start.numerator * end.denominator
    > thousandths * end.denominator * start.denominator
}

// Whether each extent ends more than this many thousandths beyond where the other starts.
spec fn cross_by(a: UnroundedExtent, b: UnroundedExtent, thousandths: Int) -> Bool {
  is_beyond(a.to, b.from, thousandths) and is_beyond(b.to, a.from, thousandths)
}

pub proof fn rounding_is_safe(
  a: Edges,
  exact_a: UnroundedEdges,
  b: Edges,
  exact_b: UnroundedEdges,
  margin: Margin,
) {
  require is_rounded_from(a.x, exact_a.x), is_rounded_from(a.y, exact_a.y)
  require is_rounded_from(b.x, exact_b.x), is_rounded_from(b.y, exact_b.y)

  spec overlap = edges_with_margin(a, margin).overlaps(edges_with_margin(b, margin))
  spec gap = 2 * margin.units

  // It never makes footprints overlap that, as written and then widened, only touch or lie apart.
  claim if overlap {
    cross_by(exact_a.x, exact_b.x, -gap) and cross_by(exact_a.y, exact_b.y, -gap)
  }

  // It never hides an overlap that's more than a thousandth deep along both axes.
  claim if cross_by(exact_a.x, exact_b.x, 1 - gap) and cross_by(exact_a.y, exact_b.y, 1 - gap) {
    overlap
  }

  rounding_keeps_order(exact_a.x.to, a.x.to.units, exact_b.x.from, b.x.from.units, gap)
  rounding_keeps_order(exact_b.x.to, b.x.to.units, exact_a.x.from, a.x.from.units, gap)
  rounding_keeps_order(exact_a.y.to, a.y.to.units, exact_b.y.from, b.y.from.units, gap)
  rounding_keeps_order(exact_b.y.to, b.y.to.units, exact_a.y.from, a.y.from.units, gap)
}
