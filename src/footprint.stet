// The part of the bin floor that an arm's open jaws occupy.
import decimal
import format
import json { Json }
import ./rounding

// Exact, so that two edges that were recorded at the same place do touch.
pub type Millimeters = Decimal(3)

// An edge is rounded as it's read, so every other rule only sees the rounded one.
pub Millimeters is Json {
  fn put_to(self, edit out: json.Out, _: format.Levels) { out.put_units(@units, 3) }

  fn get_from<I: format.Reader of json.In>(edit input: I, _: format.Levels) -> Millimeters? {
    match try input.json(value => read_edge(value)) {
      :rounded(edge) => edge
      :refused(reason) => input.read_or_unfit(none, reason.message)
    }
  }
}

table Refusal  | message: Str {
  null         | "is null"
  not_a_number | "must be a number"
  too_large    | "is out of range"
}

type Reading = rounded(Millimeters) | refused(Refusal)

// Reads the text of one JSON value, which should be a number, or a number in quotes.
fn read_edge(value: Str) -> Reading {
  // This only saves time, on an edge that needs no rounding.
  if Millimeters.read(value) is some(exact) { return :rounded(exact) }

  if value == "null" { return :refused(:null) }
  quoted = json.unquote(value) else return round_edge(value)
  if json.Number.of(quoted) is none { return :refused(:not_a_number) }
  round_edge(quoted)
}

fn round_edge(text: Str) -> Reading {
  number = decimal.split(text) else return :refused(:not_a_number)
  :rounded(Millimeters.units(rounding.to_thousandths(number) else return :refused(:too_large)))
}

// A stretch along one of the bin's axes.
pub data Extent { from: Millimeters, to: Millimeters }
  where from < to, "must start below where it ends"

// A rectangle whose sides run along the bin's axes.
pub data Footprint { x: Extent, y: Extent }

fn Extent.overlaps(self, other: Extent) -> Bool { @from < other.to and other.from < @to }

// Whether the footprint covers the square micrometer whose lowest corner is at (x, y). Every edge
// lies on that grid, so two footprints share interior area just when they cover the same square.
spec fn covers(footprint: Footprint, x: Int, y: Int) -> Bool {
  footprint.x.from.units <= x < footprint.x.to.units
    and footprint.y.from.units <= y < footprint.y.to.units
}

pub spec fn share_area(a: Footprint, b: Footprint) -> Bool {
  any x: Int, y: Int { covers(a, x, y) and covers(b, x, y) }
}

pub fn Footprint.overlaps(self, other: Footprint) -> Bool {
  claim result == share_area(self, other)

  // If they share any square, they share this one.
  spec x = max(@x.from.units, other.x.from.units)
  spec y = max(@y.from.units, other.y.from.units)
  prove if @x.overlaps(other.x) and @y.overlaps(other.y) {
    covers(self, x, y) and covers(other, x, y)
  }

  @x.overlaps(other.x) and @y.overlaps(other.y)
}

pub proof fn overlap_is_symmetric(a: Footprint, b: Footprint) {
  claim a.overlaps(b) == b.overlaps(a)
}
