// What it means for an arm's outcome to be a true account of a frame. These are the terms of the
// promises in interleaving.stet.
import ../choice { is_better }
import ../grasp { Grasp, are_rivals }
import ../planner { Outcome }

spec fn reaches(grasps: [Grasp], own: Outcome, index: Int) -> Bool {
  0 <= index < grasps.size and grasps[index].reach.has(own.arm)
}

spec fn are_rivals_at(grasps: [Grasp], a: Int, b: Int) -> Bool {
  0 <= a < grasps.size and 0 <= b < grasps.size and are_rivals(grasps[a], grasps[b])
}

// Its pick and its failures end as the recording says, and no grasp fails twice.
pub spec fn has_true_picks(grasps: [Grasp], own: Outcome, other: Outcome) -> Bool {
  (if own.picked is some(index) {
    reaches(grasps, own, index) and not grasps[index].pick_fails
  } else {
    true
  })
    and every index in own.failed {
      reaches(grasps, own, index)
        and grasps[index].pick_fails
        and own.failed.count_of(index) == 1
        and not other.failed.has(index)
    }
}

pub spec fn has_failed(own: Outcome, other: Outcome, index: Size) -> Bool {
  own.failed.has(index) or other.failed.has(index)
}

// It has a pick, or else each grasp that it can reach has failed or is a rival of the other's pick.
pub spec fn picks_if_it_can(grasps: [Grasp], own: Outcome, other: Outcome) -> Bool {
  own.picked is not none or every index in 0..grasps.size {
    if reaches(grasps, own, index) and not has_failed(own, other, index) {
      other.picked is some(taken) and are_rivals_at(grasps, taken, index)
    }
  }
}

spec fn has_tried(own: Outcome, index: Size) -> Bool {
  own.failed.has(index) or own.picked == index
}

// Each collision is listed once, and is between a grasp that it can reach and a rival that the
// other arm claimed. `under_way` is the other arm's pick, if that hasn't ended yet.
pub spec fn has_true_collisions(
  grasps: [Grasp],
  own: Outcome,
  other: Outcome,
  under_way: Size?,
) -> Bool {
  every collision in own.avoided {
    own.avoided.count_of(collision) == 1
      and reaches(grasps, own, collision.wanted)
      and are_rivals_at(grasps, collision.held, collision.wanted)
      and (has_tried(other, collision.held) or under_way == collision.held)
  }
}

// Any grasp is better than none.
spec fn beats(grasps: [Grasp], index: Int, pick: Size?) -> Bool {
  if pick is some(picked) {
    0 <= index < grasps.size and picked < grasps.size and is_better(grasps, index, picked)
  } else {
    true
  }
}

// Whether the arm met a claim on one of the grasp's rivals.
pub spec fn was_blocked(grasps: [Grasp], own: Outcome, index: Size) -> Bool {
  any collision in own.avoided { are_rivals_at(grasps, collision.held, index) }
}

// A grasp only counts as lost if the arm would rather have had it, never tried it, and was blocked.
pub spec fn has_true_losses(grasps: [Grasp], own: Outcome) -> Bool {
  (every index in own.lost {
    reaches(grasps, own, index) and beats(grasps, index, own.picked) and not has_tried(own, index)
  }) and every index in own.lost { was_blocked(grasps, own, index) }
}

// Each grasp that it would rather have had than `pick` has either failed or is counted as lost.
pub spec fn has_every_loss(grasps: [Grasp], own: Outcome, other: Outcome, pick: Size?) -> Bool {
  every index in 0..grasps.size {
    if reaches(grasps, own, index) and beats(grasps, index, pick) {
      own.lost.has(index) or has_failed(own, other, index)
    }
  }
}
