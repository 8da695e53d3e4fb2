// What it means for an arm's outcome to be a true account of a frame. These are only for claims.
import ./choice { is_better }
import ./grasp { Grasp, are_rivals }
import ./planner { Outcome }

spec fn reaches(grasps: [Grasp], own: Outcome, index: Int) -> Bool {
  0 <= index < grasps.size and grasps[index].reach.has(own.arm)
}

spec fn are_rivals_at(grasps: [Grasp], a: Int, b: Int) -> Bool {
  0 <= a < grasps.size and 0 <= b < grasps.size and are_rivals(grasps[a], grasps[b])
}

// Its pick and its failures end as the recording says, and no grasp fails twice.
pub spec fn has_true_picks(grasps: [Grasp], own: Outcome, other: Outcome) -> Bool {
  (if own.picked is some(index) {
    reaches(grasps, own, index) and not grasps[index].pick_fails
  } else {
    true
  })
    and every index in own.failed {
      reaches(grasps, own, index)
        and grasps[index].pick_fails
        and own.failed.count_of(index) == 1
        and not other.failed.has(index)
    }
}

pub spec fn has_failed(own: Outcome, other: Outcome, index: Size) -> Bool {
  own.failed.has(index) or other.failed.has(index)
}

// It has a pick, or else each grasp that it can reach has failed or is a rival of the other's pick.
pub spec fn picks_if_it_can(grasps: [Grasp], own: Outcome, other: Outcome) -> Bool {
  own.picked is not none or every index in 0..grasps.size {
    if reaches(grasps, own, index) and not has_failed(own, other, index) {
      other.picked is some(taken) and are_rivals_at(grasps, taken, index)
    }
  }
}
