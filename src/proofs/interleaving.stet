// The promises about a replay, which hold in whatever order the arms take their steps. Tasks only
// switch between steps, so each real replay is one of these. The command doesn't run this module.
part steps/invariants

import ../bin { Bin, UnsharedBoard }
import ../board { Board, Status }
import ../choice
import ../grasp { Arm, Grasp, are_rivals }
import ../planner { Outcome, Phase, Planner }
import ./account {
  has_every_loss, has_failed, has_true_collisions, has_true_losses, has_true_picks, picks_if_it_can,
  was_blocked,
}

// An arm that's waiting stays in `bin.wait_for_revival` until it would choose something else.
fn can_step(board: Board, planner: Planner) -> Bool {
  match planner.phase {
    :free | :picking(_) => true
    :waiting => choice.choose(board, planner.outcome.arm).move is not :wait
    :done => false
  }
}

fn take_step(edit bin: UnsharedBoard, edit planner: Planner, other: Planner, grasps: [Grasp]) {
  spec arm = old planner.outcome.arm
  proved require identical(bin.board.grasps, grasps)
  proved require agrees(bin.board, arm, planner) and agrees(bin.board, arm.other(), other)
  proved require notes_picks(bin.board, planner, other) and notes_picks(bin.board, other, planner)
  proved require notes_losses(grasps, planner, other) and notes_losses(grasps, other, planner)
  proved require can_step(bin.board, planner)

  claim never panics
  claim identical(bin.board.grasps, grasps)
  claim agrees(bin.board, arm, planner) and agrees(bin.board, arm.other(), other)
  claim notes_picks(bin.board, planner, other)
  claim notes_picks(bin.board, other, planner)
  claim notes_losses(grasps, planner, other)
  claim notes_losses(grasps, other, planner)
  claim steps_left(bin.board, planner, other) < steps_left(old bin.board, old planner, other)

  spec before = planner.outcome
  _ = with Bin = edit bin { planner.step(grasps) }
  prove every collision in before.avoided { planner.outcome.avoided.has(collision) }
  prove every index in before.lost { was_blocked(grasps, planner.outcome, index) }
  prove every index in planner.outcome.lost {
    before.lost.has(index) or was_blocked(grasps, planner.outcome, index)
  }

  prove has_true_losses(grasps, planner.outcome)
}

pub data Ending { left: Outcome, right: Outcome, steps: Int }

// Replays a frame. Whenever both arms can take a step, the next arm in `order` takes it, or left
// once that runs out.
pub fn replay_in_order(grasps: [Grasp], order: [Arm]) -> Ending {
  // It never reaches a point where neither arm can take a step, and can't go on taking steps. Code
  // with an `atomic` block can't claim `terminates`, so what a step computes claims that instead.
  claim never panics
  claim take_step.calls.size <= 3 * grasps.size + 6

  claim result.left.arm == :left and result.right.arm == :right
  claim if result.left.picked is some(a) and result.right.picked is some(b) {
    not are_rivals(grasps[a], grasps[b])
  }

  // Each arm's outcome tells what happened to it.
  claim has_true_picks(grasps, result.left, result.right)
  claim has_true_picks(grasps, result.right, result.left)
  claim picks_if_it_can(grasps, result.left, result.right)
  claim picks_if_it_can(grasps, result.right, result.left)
  claim has_true_collisions(grasps, result.left, result.right, under_way: none)
  claim has_true_collisions(grasps, result.right, result.left, under_way: none)
  claim has_true_losses(grasps, result.left) and has_true_losses(grasps, result.right)
  claim has_every_loss(grasps, result.left, result.right, result.left.picked)
  claim has_every_loss(grasps, result.right, result.left, result.right.picked)

  var bin = UnsharedBoard { board: Board(grasps) }
  var left = Planner(:left), right = Planner(:right), steps = 0
  while left.phase is not :done or right.phase is not :done {
    // Once both arms are done, this gives the claims about their picks.
    invariant notes_picks(bin.board, left, right) and notes_picks(bin.board, right, left)

    // And this gives those about their collisions and losses.
    invariant notes_losses(grasps, left, right) and notes_losses(grasps, right, left)

    invariant steps == take_step.calls.size
    invariant steps + steps_left(bin.board, left, right) <= 3 * grasps.size + 6
    decreases steps_left(bin.board, left, right)

    if can_step(bin.board, right)
        and (order.get(steps) == :right or not can_step(bin.board, left)) {
      take_step(edit bin, edit right, left, grasps)
    } else if can_step(bin.board, left) {
      take_step(edit bin, edit left, right, grasps)
    } else {
      panic("an arm never waits for one that's waiting or done")
    }

    steps += 1
  }

  Ending { left: left.outcome, right: right.outcome, steps }
}
