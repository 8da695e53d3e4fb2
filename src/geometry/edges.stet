// A footprint that's given by its edges, and when two of those overlap.
import json { Json }
import ../millimeters { Millimeters }

// A stretch along one of the bin's axes.
pub data Extent { from: Millimeters, to: Millimeters }
  where from < to, "must start below where it ends"

// A rectangle whose sides run along the bin's axes.
pub data Edges is Json { x: Extent, y: Extent }

fn Extent.overlaps(self, other: Extent) -> Bool { @from < other.to and other.from < @to }

// Whether the footprint covers the square micrometer whose lowest corner is at (x, y). Every edge
// lies on that grid, so two footprints share interior area just when they cover the same square.
spec fn covers(footprint: Edges, x: Int, y: Int) -> Bool {
  footprint.x.from.units <= x < footprint.x.to.units
    and footprint.y.from.units <= y < footprint.y.to.units
}

pub spec fn share_area(a: Edges, b: Edges) -> Bool {
  any x: Int, y: Int { covers(a, x, y) and covers(b, x, y) }
}

pub fn Edges.overlaps(self, other: Edges) -> Bool {
  claim result == share_area(self, other)

  // If they share any square, they share this one.
  spec x = max(@x.from.units, other.x.from.units)
  spec y = max(@y.from.units, other.y.from.units)
  prove if @x.overlaps(other.x) and @y.overlaps(other.y) {
    covers(self, x, y) and covers(other, x, y)
  }

  @x.overlaps(other.x) and @y.overlaps(other.y)
}
