// What stays true from one step of a replay to the next, and what shrinks.
part of interleaving

// Whether the board shows just the claim that the planner thinks it holds.
spec fn agrees(board: Board, arm: Arm, planner: Planner) -> Bool {
  planner.outcome.arm == arm
    and (if planner.phase is :picking(index) { index < board.grasps.size } else { true })
    and (if planner.outcome.picked is some(index) {
      index < board.grasps.size and planner.phase is :done
    } else {
      true
    })
    and every index in 0..board.grasps.size {
      (board.statuses[index] == :picking(arm)) == (planner.phase == :picking(index))
        and (board.statuses[index] == :picked(arm)) == (planner.outcome.picked == index)
    }
}

// Whether what the planner has noted about its picks is true so far.
spec fn notes_picks(board: Board, planner: Planner, other: Planner) -> Bool {
  has_true_picks(board.grasps, planner.outcome, other.outcome)
    and (every index in 0..board.grasps.size {
      (board.statuses[index] is :failed) == has_failed(planner.outcome, other.outcome, index)
    })
    and (planner.phase is not :done
      or picks_if_it_can(board.grasps, planner.outcome, other.outcome))
}

// The same, for the collisions that it has avoided and the grasps that it has lost.
spec fn notes_losses(grasps: [Grasp], planner: Planner, other: Planner) -> Bool {
  own = planner.outcome
  under_way: Size? = if other.phase is :picking(index) { index } else { none }
  has_true_collisions(grasps, own, other.outcome, under_way)
    and has_true_losses(grasps, own)
    and match planner.phase {
      :picking(index) =>
        has_every_loss(grasps, own, other.outcome, index) and not own.lost.has(index)
      :done => has_every_loss(grasps, own, other.outcome, own.picked)
      :free | :waiting => true
    }
}

spec fn steps_in(phase: Phase) -> Int {
  match phase {
    :free => 3
    :waiting => 2
    :picking(_) => 1
    :done => 0
  }
}

// No more steps than this can follow. A failed pick starts an arm over, but uses up a grasp.
spec fn steps_left(board: Board, one: Planner, other: Planner) -> Int {
  3 * board.statuses.count(status => status is not :failed)
    + steps_in(one.phase)
    + steps_in(other.phase)
}
