// A footprint that's given by its edges, and the millimeters that every footprint is measured in.
import decimal
import format
import json { Json }
import ../reading/rounding { Fraction, rounds_to }

// Exact, so that two edges that were recorded at the same place do touch.
pub type Millimeters = Decimal(3)

// An edge is rounded as it's read, so every other rule only sees the rounded one.
pub Millimeters is Json {
  fn put_to(self, edit out: json.Out, _: format.Levels) { out.put_units(@units, 3) }

  fn get_from<I: format.Reader of json.In>(edit input: I, _: format.Levels) -> Millimeters? {
    match try input.json(value => read_edge(value)) {
      :rounded(edge) => edge
      :refused(reason) => input.read_or_unfit(none, reason.message)
    }
  }
}

table Refusal  | message: Str {
  null         | "is null"
  not_a_number | "must be a number"
  too_large    | "is out of range"
}

type Reading = rounded(Millimeters) | refused(Refusal)

// Reads the text of one JSON value, which should be a number, or a number in quotes.
fn read_edge(value: Str) -> Reading {
  // This only saves time, on an edge that needs no rounding.
  if Millimeters.read(value) is some(exact) { return :rounded(exact) }

  if value == "null" { return :refused(:null) }
  quoted = json.unquote(value) else return round_edge(value)
  if json.Number.of(quoted) is none { return :refused(:not_a_number) }
  round_edge(quoted)
}

fn round_edge(text: Str) -> Reading {
  number = decimal.split(text) else return :refused(:not_a_number)
  :rounded(Millimeters.units(rounding.to_thousandths(number) else return :refused(:too_large)))
}

// A stretch along one of the bin's axes.
pub data Extent { from: Millimeters, to: Millimeters }
  where from < to, "must start below where it ends"

// A rectangle whose sides run along the bin's axes.
pub data Edges is Json { x: Extent, y: Extent }

// How much wider a footprint counts as, on each of its four sides.
pub type Margin = Millimeters where 0 <= it <= 1000, "must be 0 to 1,000"

pub fn Edges.with_margin(self, margin: Margin) -> Edges {
  Edges { x: @x.with_margin(margin), y: @y.with_margin(margin) }
}

// A recorded edge may already be at the end of Millimeters' range, and then it stays there. No
// footprint reaches beyond that, so going further would meet nothing more.
fn Extent.with_margin(self, margin: Margin) -> Extent {
  Extent {
    from: Millimeters.units(@from.units.saturating_sub(margin.units)),
    to: Millimeters.units(@to.units.saturating_add(margin.units)),
  }
}

fn Extent.overlaps(self, other: Extent) -> Bool { @from < other.to and other.from < @to }

// Whether the footprint covers the square micrometer whose lowest corner is at (x, y). Every edge
// lies on that grid, so two footprints share interior area just when they cover the same square.
spec fn covers(footprint: Edges, x: Int, y: Int) -> Bool {
  footprint.x.from.units <= x < footprint.x.to.units
    and footprint.y.from.units <= y < footprint.y.to.units
}

pub spec fn share_area(a: Edges, b: Edges) -> Bool {
  any x: Int, y: Int { covers(a, x, y) and covers(b, x, y) }
}

pub fn Edges.overlaps(self, other: Edges) -> Bool {
  claim result == share_area(self, other)

  // If they share any square, they share this one.
  spec x = max(@x.from.units, other.x.from.units)
  spec y = max(@y.from.units, other.y.from.units)
  prove if @x.overlaps(other.x) and @y.overlaps(other.y) {
    covers(self, x, y) and covers(other, x, y)
  }

  @x.overlaps(other.x) and @y.overlaps(other.y)
}

// A footprint as it's written, with each edge in exact thousandths of a millimeter.
pub spec data WrittenExtent { from: Fraction, to: Fraction }
pub spec data WrittenEdges { x: WrittenExtent, y: WrittenExtent }

spec fn is_rounded_from(extent: Extent, written: WrittenExtent) -> Bool {
  rounds_to(written.from, extent.from.units) and rounds_to(written.to, extent.to.units)
}

// Whether `end` is more than this many thousandths beyond `start`.
spec fn is_beyond(end: Fraction, start: Fraction, thousandths: Int) -> Bool {
  end.numerator * start.denominator - start.numerator * end.denominator
    > thousandths * end.denominator * start.denominator
}

// Whether each extent ends more than this many thousandths beyond where the other starts.
spec fn cross_by(a: WrittenExtent, b: WrittenExtent, thousandths: Int) -> Bool {
  is_beyond(a.to, b.from, thousandths) and is_beyond(b.to, a.from, thousandths)
}

proof fn rounding_keeps_order(
  end: Fraction,
  rounded_end: Int,
  start: Fraction,
  rounded_start: Int,
  gap: Int,
) {
  require rounds_to(end, rounded_end), rounds_to(start, rounded_start), gap >= 0

  claim if rounded_end + gap > rounded_start { is_beyond(end, start, -gap) }
  claim if is_beyond(end, start, 1 - gap) { rounded_end + gap > rounded_start }
}

pub proof fn rounding_is_safe(
  a: Edges,
  written_a: WrittenEdges,
  b: Edges,
  written_b: WrittenEdges,
  margin: Margin,
) {
  require is_rounded_from(a.x, written_a.x), is_rounded_from(a.y, written_a.y)
  require is_rounded_from(b.x, written_b.x), is_rounded_from(b.y, written_b.y)

  spec overlap = a.with_margin(margin).overlaps(b.with_margin(margin))
  spec gap = 2 * margin.units

  // It never makes footprints overlap that, as written and then widened, only touch or lie apart.
  claim if overlap {
    cross_by(written_a.x, written_b.x, -gap) and cross_by(written_a.y, written_b.y, -gap)
  }

  // It never hides an overlap that's more than a thousandth deep along both axes.
  claim if cross_by(written_a.x, written_b.x, 1 - gap)
      and cross_by(written_a.y, written_b.y, 1 - gap) {
    overlap
  }

  rounding_keeps_order(written_a.x.to, a.x.to.units, written_b.x.from, b.x.from.units, gap)
  rounding_keeps_order(written_b.x.to, b.x.to.units, written_a.x.from, a.x.from.units, gap)
  rounding_keeps_order(written_a.y.to, a.y.to.units, written_b.y.from, b.y.from.units, gap)
  rounding_keeps_order(written_b.y.to, b.y.to.units, written_a.y.from, a.y.from.units, gap)
}
