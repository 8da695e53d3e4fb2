// Turns recorded grasps into the ones that the arms compare, as the options ask.
import ./geometry/footprint { Footprint }
import ./grasp { Grasp }
import ./margin { Margin, with_margin }
import ./reading/forms { RecordedFootprint }
import ./reading/recording { RecordedGrasp }

pub data Comparison { margin: Margin, bounding_boxes: Bool }

// The margin comes first, since the corners of widened jaws would stick out of a box that was
// widened afterward.
pub fn Comparison.footprint(self, recorded: RecordedFootprint) -> Footprint {
  widened = with_margin(recorded, @margin)
  if @bounding_boxes { widened.as_box() } else { widened }
}

pub fn Comparison.grasps(self, take recorded: List<RecordedGrasp>) -> List<Grasp> {
  var grasps = List<Grasp>()
  grasps.reserve(recorded.size)
  for grasp in take recorded {
    RecordedGrasp { object, footprint, score, reach, pick_fails } = take grasp
    grasps.push(Grasp { object, footprint: @footprint(footprint), score, reach, pick_fails })
  }

  grasps
}
