// The board that both planners share, and the steps that they take on it.
import tasks
import ./board { Board }
import ./choice { Choice }
import ./grasp { Arm }

pub port Bin {
  choose(arm: Arm) -> Choice
  claim_grasp(arm: Arm, index: Size) -> Bool
  end_pick(arm: Arm, succeeded: Bool) -> Bool
}

pub shared type SharedBoard { pub board: Board }

const pick_ended = tasks.Notify.new()

pub SharedBoard is Bin {
  fn choose(self, arm: Arm) -> Choice { choice.choose(@board, arm) }

  fn claim_grasp(edit self, arm: Arm, index: Size) -> Bool { @board.claim_grasp(arm, index) }

  fn end_pick(edit self, arm: Arm, succeeded: Bool) -> Bool {
    pick_ended.wake_all()
    @board.end_pick(arm, succeeded)
  }
}

// The command doesn't use this. A proof can't follow shared state, so proofs/interleaving.stet
// takes the planners' steps on it. It's kept beside SharedBoard because the two have to match: both
// must do nothing to the board but pass each call on.
pub type UnsharedBoard { pub board: Board }

pub UnsharedBoard is Bin {
  fn choose(self, arm: Arm) -> Choice { choice.choose(@board, arm) }

  fn claim_grasp(edit self, arm: Arm, index: Size) -> Bool { @board.claim_grasp(arm, index) }

  fn end_pick(edit self, arm: Arm, succeeded: Bool) -> Bool { @board.end_pick(arm, succeeded) }
}

// Finds the arm's best open grasp, claims it and voids its rivals. That's one step, so the other
// arm can't void the grasp between the choice and the claim.
pub fn claim_best(arm: Arm) -> Choice {
  atomic Bin {
    chosen = Bin.choose(arm)
    if chosen.move is :pick(index) and not Bin.claim_grasp(arm, index) {
      panic("a grasp that was just chosen can be claimed")
    }

    chosen
  }
}

// Keeps the arm's claim if its pick succeeded, and releases it if not.
pub fn end_pick(arm: Arm, succeeded: Bool) {
  if not Bin.end_pick(arm, succeeded) { panic("an arm only ends a pick that it has claimed") }
}

// Waits until the arm has a grasp to claim, or never will.
pub fn wait_for_revival(arm: Arm) {
  claim last Bin.choose(arm) returned chosen and chosen.move is not :wait

  is_over = pick_ended.wait_until(forever, () => Bin.choose(arm).move is not :wait)
  if not is_over { panic("nothing cancels a planner") }
}
