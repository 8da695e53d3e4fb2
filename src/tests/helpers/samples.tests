// Grasps for the other tests.
import ../../grasp { Arm, Grasp }
import ../../millimeters { Millimeters }
import ./footprints { between }

// A grasp whose jaws cover `from` to `to` along a strip of the bin floor.
pub fn grasp_at(
  object: Str,
  from: Millimeters,
  to: Millimeters,
  score: F64 = 0.5,
  reach: List<Arm> = [:left, :right],
  pick_fails: Bool = false,
) -> Grasp {
  Grasp { object, footprint: :edges(between((from, to), (0, 10))), score, reach, pick_fails }
}

// Generated frames use few objects, places and scores, so that rivals, touching edges and ties are
// all common.
pub type Place = Int where 0 <= it <= 3
pub type Width = Int where 1 <= it <= 2
pub type Rank = Int where 0 <= it <= 2
pub type Object = bolt | nut | pin | washer

pub table Reach | arms: List<Arm> {
  both          | [:left, :right]
  left          | [:left]
  right         | [:right]
  neither       | []
}

pub data Sample {
  object: Object,
  x: Place,
  y: Place,
  width: Width,
  depth: Width,
  score: Rank,
  reach: Reach,
  pick_fails: Bool,
}

pub type Samples = List<Sample> where it.size <= 7
pub type Frames = List<Samples> where it.size <= 3

fn span(from: Place, size: Width) -> (Millimeters, Millimeters) {
  (Millimeters(from), Millimeters(from + size))
}

pub fn grasps_of(samples: [Sample]) -> List<Grasp> {
  samples.map(sample => Grasp {
    object: sample.object.name,
    footprint: :edges(between(span(sample.x, sample.width), span(sample.y, sample.depth))),
    score: F64(sample.score),
    reach: sample.reach.arms,
    pick_fails: sample.pick_fails,
  })
}

// The same frame, in which each arm reaches what the other did.
pub fn exchange_arms(samples: [Sample]) -> List<Sample> {
  samples.map(sample => {
    reach: Reach = match sample.reach {
      :left => :right
      :right => :left
      :both | :neither => sample.reach
    }

    Sample { ..sample, reach }
  })
}

// Two rows of grasps, each of which overlaps its neighbors. The best five fail.
pub fn chain() -> List<Sample> {
  List.filled_by(8, index => Sample {
    object: Object.all[index % 4],
    x: index / 2,
    y: index % 2,
    width: 2,
    depth: 1,
    score: 0,
    reach: :both,
    pick_fails: index < 5,
  })
}
