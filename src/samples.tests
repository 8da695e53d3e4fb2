// Grasps for the other tests.
import ./footprint { Extent, Footprint, Millimeters }
import ./grasp { Arm, Grasp }

// A grasp whose jaws cover `from` to `to` along a strip of the bin floor.
pub fn grasp_at(
  object: Str,
  from: Millimeters,
  to: Millimeters,
  score: F64 = 0.5,
  reach: List<Arm> = [:left, :right],
  pick_fails: Bool = false,
) -> Grasp {
  footprint = Footprint { x: Extent { from, to }, y: Extent { from: 0, to: 10 } }
  Grasp { object, footprint, score, reach, pick_fails }
}
