// Runs both arms' planners on a frame at once.
import tasks
import ./bin { Bin, SharedBoard }
import ./board { Board }
import ./choice { Choice, Collision, is_better, outranks }
import ./grasp { Arm, Grasp }

// What happened to one arm in one frame.
pub data Outcome {
  arm: Arm,
  failed: List<Size> = [],  // in the order that it tried them
  picked: Size? = none,
  avoided: List<Collision> = [],
  lost: Set<Size> = Set(),  // what it passed over and never tried, if better than its pick
}

fn Outcome.note(edit self, chosen: Choice) {
  claim @arm == old @arm and @failed == old @failed and @picked == old @picked
  claim every index: Size {
    @lost.has(index)
      == (((old @lost).has(index) or chosen.passed_over.has(index)) and chosen.move != :pick(index))
  }

  claim @avoided
    == if chosen.avoided is some(collision) and not (old @avoided).has(collision) {
      old @avoided + [collision]
    } else {
      old @avoided
    }

  @lost.extend(chosen.passed_over)
  if chosen.move is :pick(index) { @lost.swap_remove(index) }

  // An arm that chooses again may meet the same claim again, which isn't a new collision.
  if chosen.avoided is some(collision) { @avoided.push_unique(collision) }
}

// An arm that waits passes over all its grasps, but loses none that's worse than what it then gets.
fn Outcome.note_pick(edit self, grasps: [Grasp], picked: Size) {
  claim @arm == old @arm and @failed == old @failed and @avoided == old @avoided
  claim @picked == picked
  claim every index: Size {
    @lost.has(index) == ((old @lost).has(index) and is_better(grasps, index, picked))
  }

  @picked = picked
  @lost.retain(index => outranks(grasps, index, picked))
}

// Stands for the time that an arm spends moving, in which the other arm carries on.
fn move_arm() {
  if tasks.sleep(0s) is not :woke { panic("nothing cancels a planner") }
}

// Tries the arm's best grasps in turn, until a pick succeeds or nothing is left for it.
fn plan(arm: Arm, grasps: [Grasp]) -> Outcome {
  var outcome = Outcome { arm }
  loop {
    chosen = bin.claim_best(arm)
    outcome.note(chosen)
    match chosen.move {
      :stop => return outcome
      :wait => bin.wait_for_revival(arm)
      :pick(index) => {
        move_arm()
        succeeded = not grasps[index].pick_fails
        bin.end_pick(arm, succeeded)
        if succeeded {
          outcome.note_pick(grasps, index)
          return outcome
        }

        outcome.failed.push(index)
        move_arm()  // It backs out, so an arm that was waiting has a chance at what's revived.
      }
    }
  }
}

fn plan_both(grasps: [Grasp]) -> List<Outcome> { tasks.map(Arm.all, arm => plan(arm, grasps)) }

// Returns an outcome for each arm, in the order of `Arm.all`.
pub fn replay(grasps: [Grasp]) -> List<Outcome> {
  with Bin = SharedBoard { board: Board(grasps) } { plan_both(grasps) }
}
