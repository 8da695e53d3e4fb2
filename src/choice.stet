// What an arm that holds no claim should do next, and what the other arm's claim costs it.
import ./board { Board, has_live_rival }
import ./grasp { Arm, Grasp, are_rivals }

pub type Move =
  | pick(Size)
  | wait  // nothing is open, but the other arm's pick may fail and revive something
  | stop

// The arm's first choice, and the other arm's claim that kept it from that.
pub data Collision { wanted: Size, held: Size }

pub data Choice {
  move: Move,
  passed_over: List<Size>,  // the grasps that it would have preferred, but for the other arm
  avoided: Collision?,
}

// Of two grasps with the same score, the one that's listed first is better.
pub spec fn is_better(grasps: [Grasp], a: Int, b: Int) -> Bool {
  grasps[a].score > grasps[b].score or (grasps[a].score == grasps[b].score and a < b)
}

// Whether the arm could claim the grasp if it had the bin to itself.
spec fn is_candidate(board: Board, arm: Arm, index: Int) -> Bool {
  0 <= index < board.grasps.size
    and board.grasps[index].reach.has(arm)
    and board.statuses[index] is not :failed
}

spec fn is_claimable(board: Board, arm: Arm, index: Int) -> Bool {
  is_candidate(board, arm, index) and board.statuses[index] is :open
}

pub fn outranks(grasps: [Grasp], a: Size, b: Size) -> Bool {
  grasps[a].score > grasps[b].score or (grasps[a].score == grasps[b].score and a < b)
}

fn best_of(grasps: [Grasp], indexes: [Size]) -> Size? {
  require every index in indexes { index < grasps.size }

  claim (result is none) == indexes.is_empty()
  claim if result is some(best) {
    indexes.has(best) and every index in indexes { index == best or is_better(grasps, best, index) }
  }

  var best = try indexes.first()
  for index in indexes {
    if outranks(grasps, index, best) { best = index }
  }

  best
}

fn candidates_for(board: Board, arm: Arm) -> List<Size> {
  claim every index in result { is_candidate(board, arm, index) }
  claim every index in 0..board.grasps.size {
    if is_candidate(board, arm, index) { result.has(index) }
  }

  var candidates = List<Size>()
  candidates.reserve(board.grasps.size)
  for index, grasp in board.grasps {
    if grasp.reach.has(arm) and board.statuses[index] is not :failed { candidates.push(index) }
  }

  candidates
}

pub fn choose(board: Board, arm: Arm) -> Choice {
  require every status in board.statuses { status.holder() != arm }

  claim never panics
  claim terminates

  // The arm picks whenever it can, and takes the best grasp that's open to it.
  claim if result.move is :pick(chosen) { is_claimable(board, arm, chosen) }
  claim every index in 0..board.grasps.size {
    if is_claimable(board, arm, index) {
      result.move is :pick(chosen) and (chosen == index or is_better(board.grasps, chosen, index))
    }
  }

  // It only waits for a pick that's under way, and only stops when it has no chance left.
  claim if result.move is :wait { board.statuses.has(:picking(arm.other())) }
  claim every index in 0..board.grasps.size {
    if result.move is :stop and is_candidate(board, arm, index) {
      any rival in 0..board.grasps.size {
        board.statuses[rival] == :picked(arm.other())
          and are_rivals(board.grasps[rival], board.grasps[index])
      }
    }
  }

  // It passes over just the candidates that are better than what it gets.
  claim every index in result.passed_over { index < board.grasps.size }
  claim every index in 0..board.grasps.size {
    result.passed_over.has(index)
      == (is_candidate(board, arm, index)
        and if result.move is :pick(chosen) {
          is_better(board.grasps, index, chosen)
        } else {
          true
        })
  }

  // If there are any, it avoids a real collision between the best of them and the other arm.
  claim (result.avoided is none) == result.passed_over.is_empty()
  claim if result.avoided is some(Collision { wanted, held }) {
    result.passed_over.has(wanted)
      and board.statuses[held].holder() == arm.other()
      and are_rivals(board.grasps[held], board.grasps[wanted])
      and every index in result.passed_over {
        index == wanted or is_better(board.grasps, wanted, index)
      }
  }

  // That one claim is in the way of them all.
  claim if result.avoided is some(collision) {
    every index in result.passed_over {
      are_rivals(board.grasps[collision.held], board.grasps[index])
    }
  }

  candidates = candidates_for(board, arm)
  best = best_of(board.grasps, candidates.filter(index => board.statuses[index] is :open))
  passed_over = candidates.filter(index => if best is some(chosen) {
    outranks(board.grasps, index, chosen)
  } else {
    true
  })

  move: Move = if best is some(chosen) {
    :pick(chosen)
  } else if not passed_over.is_empty() and board.statuses.has(:picking(arm.other())) {
    :wait
  } else {
    :stop
  }

  wanted = best_of(board.grasps, passed_over)
    else return Choice { move, passed_over, avoided: none }
  held = board.held_by(arm.other()) else panic("only the other arm's claim can block a grasp")
  Choice { move, passed_over, avoided: Collision { wanted, held } }
}
