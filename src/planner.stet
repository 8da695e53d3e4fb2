// Runs both arms' planners on a frame at once.
import tasks
import ./bin { Bin, SharedBoard }
import ./board { Board }
import ./choice { Choice, Collision, is_better, outranks }
import ./grasp { Arm, Grasp }

// What happened to one arm in one frame.
pub data Outcome {
  arm: Arm,
  failed: List<Size> = [],  // in the order that it tried them
  picked: Size? = none,
  avoided: List<Collision> = [],
  lost: Set<Size> = Set(),  // what it passed over and never tried, if better than its pick
}

fn Outcome.note(edit self, chosen: Choice) {
  claim terminates
  claim @arm == old @arm and @failed == old @failed and @picked == old @picked
  claim every index: Size {
    @lost.has(index)
      == (((old @lost).has(index) or chosen.passed_over.has(index)) and chosen.move != :pick(index))
  }

  claim @avoided
    == if chosen.avoided is some(collision) and not (old @avoided).has(collision) {
      old @avoided + [collision]
    } else {
      old @avoided
    }

  @lost.extend(chosen.passed_over)
  if chosen.move is :pick(index) { @lost.swap_remove(index) }

  // An arm that chooses again may meet the same claim again, which isn't a new collision.
  if chosen.avoided is some(collision) { @avoided.push_unique(collision) }
}

// An arm that waits passes over all its grasps, but loses none that's worse than what it then gets.
fn Outcome.note_pick(edit self, grasps: [Grasp], picked: Size) {
  claim terminates
  claim @arm == old @arm and @failed == old @failed and @avoided == old @avoided
  claim @picked == picked
  claim every index: Size {
    @lost.has(index) == ((old @lost).has(index) and is_better(grasps, index, picked))
  }

  @picked = picked
  @lost.retain(index => outranks(grasps, index, picked))
}

pub type Phase =
  | free           // it holds no claim, and chooses next
  | waiting        // it chooses again once the other arm's pick has ended
  | picking(Size)  // it holds this grasp, and ends the pick next
  | done

pub type Planner { pub readonly phase: Phase, pub readonly outcome: Outcome }

pub fn Planner.new(arm: Arm) -> Planner { Planner { phase: :free, outcome: Outcome { arm } } }

// Does all that the arm does between two pauses, and returns its new phase. This never waits, so a
// replay is just the two planners' steps in some order.
pub fn Planner.step(edit self, grasps: [Grasp]) -> Phase uses Bin {
  require @phase is not :done

  claim result == @phase

  // No collision that it meets goes unnoted, and none that it has noted is dropped.
  claim every bin.claim_best(_) returned chosen {
    if chosen.avoided is some(collision) { @outcome.avoided.has(collision) }
  }

  claim (old @outcome.avoided).is_prefix_of(@outcome.avoided)

  if @phase is :picking(index) { @end_pick(grasps, index) } else { @claim_best() }
  @phase
}

fn Planner.claim_best(edit self) {
  chosen = bin.claim_best(@outcome.arm)
  @outcome.note(chosen)
  @phase = match chosen.move {
    :pick(index) => :picking(index)
    :wait => :waiting
    :stop => :done
  }
}

fn Planner.end_pick(edit self, grasps: [Grasp], index: Size) {
  succeeded = not grasps[index].pick_fails
  bin.end_pick(@outcome.arm, succeeded)
  if succeeded { @outcome.note_pick(grasps, index) } else { @outcome.failed.push(index) }
  @phase = if succeeded { :done } else { :free }
}

// Stands for the time that an arm spends moving, in which the other arm carries on.
fn move_arm() {
  claim tasks.Tasks.sleep returned :woke

  if tasks.sleep(0s) is not :woke { panic("nothing cancels a planner") }
}

// Tries the arm's best grasps in turn, until a pick succeeds or nothing is left for it.
fn plan(arm: Arm, grasps: [Grasp]) -> Outcome {
  // It takes steps until it's done, and touches the board in no other way.
  claim last Planner.step(planner, _) returned :done and identical(result, planner.outcome)
  claim never uses Bin except [Planner.step, bin.wait_for_revival]

  // The other arm can act while a pick is under way, and again after one has failed.
  claim before Planner.step(_, _) {
    after Planner.step(_, _) returned :picking(_) | :free { move_arm called }
  }

  // It waits when it has nothing to claim, and at no other time.
  claim before Planner.step(_, _) {
    after Planner.step(_, _) returned :waiting { bin.wait_for_revival(arm) returned _ }
  }

  claim before bin.wait_for_revival(_) { last Planner.step returned :waiting }

  var planner = Planner(arm)
  loop {
    match planner.step(grasps) {
      :picking(_) => move_arm()
      :free => move_arm()  // It backs out, so an arm that was waiting has a go at what's revived.
      :waiting => bin.wait_for_revival(arm)
      :done => return planner.outcome
    }
  }
}

// The arm that has the head start in a frame, which is numbered as in the report.
pub fn starter_of(frame_number: Int) -> Arm {
  if frame_number % 2 == 0 { :right } else { :left }
}

claim starter_of(1) == :left
claim every number: Size { starter_of(number + 1) == starter_of(number).other() }

// The starter's task is only begun first. The other arm doesn't wait for it to claim.
fn plan_both(grasps: [Grasp], starter: Arm) -> List<Outcome> {
  var outcomes = tasks.map([starter, starter.other()], arm => plan(arm, grasps))
  outcomes.sort_by(outcome => Int(outcome.arm))
  outcomes
}

// Returns an outcome for each arm, in the order of `Arm.all` whichever starts.
pub fn replay(grasps: [Grasp], starter: Arm) -> List<Outcome> {
  with Bin = SharedBoard { board: Board(grasps) } { plan_both(grasps, starter) }
}
