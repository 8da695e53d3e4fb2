// Widens a footprint by the margin that --margin gives.
import ./geometry/edges { Edges, Extent }
import ./geometry/footprint { Footprint }
import ./geometry/turned { Turned }
import ./millimeters { Millimeters }
import ./reading/forms { RecordedFootprint }

// How much wider a footprint counts as, on each of its four sides.
pub type Margin = Millimeters where 0 <= it <= 1000, "must be 0 to 1,000"

pub fn with_margin(footprint: RecordedFootprint, margin: Margin) -> Footprint {
  match footprint {
    :edges(edges) => :edges(edges_with_margin(edges, margin))
    :turned(jaws) => :turned(Turned {
      center: jaws.center,
      length: jaws.length + margin * 2,
      width: jaws.width + margin * 2,
      direction: jaws.direction(),
    })
  }
}

pub fn edges_with_margin(edges: Edges, margin: Margin) -> Edges {
  Edges { x: extent_with_margin(edges.x, margin), y: extent_with_margin(edges.y, margin) }
}

// A recorded edge may already be at the end of Millimeters' range, and then it stays there. No
// footprint reaches beyond that, so going further would meet nothing more.
fn extent_with_margin(extent: Extent, margin: Margin) -> Extent {
  Extent {
    from: Millimeters.units(extent.from.units.saturating_sub(margin.units)),
    to: Millimeters.units(extent.to.units.saturating_add(margin.units)),
  }
}
