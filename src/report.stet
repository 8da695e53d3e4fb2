// The text that the command prints. It numbers frames and grasps from 1.
import ./grasp { Arm, Grasp }
import ./planner { Outcome }

type Totals { picks: Int = 0, failed: Int = 0, avoided: Int = 0, lost: Int = 0 }

spec fn total_for(arm: Arm, outcomes: [Outcome], amount: fn(Outcome) -> Int) -> Int {
  outcomes.sum(outcome => if outcome.arm == arm { amount(outcome) } else { 0 })
}

// Whether the totals have grown by just what the arm did in these outcomes.
spec fn adds_up(before: Totals, after: Totals, arm: Arm, outcomes: [Outcome]) -> Bool {
  after.picks
      == before.picks + outcomes.count(outcome => outcome.arm == arm and outcome.picked is not none)
    and after.failed == before.failed + total_for(arm, outcomes, outcome => outcome.failed.size)
    and after.avoided == before.avoided + total_for(arm, outcomes, outcome => outcome.avoided.size)
    and after.lost == before.lost + total_for(arm, outcomes, outcome => outcome.lost.size)
}

fn Totals.add(edit self, outcome: Outcome) {
  if outcome.picked is not none { @picks += 1 }
  @failed += outcome.failed.size
  @avoided += outcome.avoided.size
  @lost += outcome.lost.size
}

fn Totals.describe(self) -> Text {
  "{@picks.with_noun("pick")}, {@failed.with_noun("failed pick")}, "
    + "{@avoided.with_noun("collision")} avoided, {@lost.with_noun("grasp")} lost"
}

fn label(grasps: [Grasp], index: Size) -> Text { "grasp {index + 1} ({grasps[index].object})" }

fn describe(grasps: [Grasp], outcome: Outcome) -> Text {
  arm = outcome.arm.name
  other = outcome.arm.other().name
  var text = ""
  for index in outcome.failed { text.add("  {arm} failed with {label(grasps, index)}\n") }

  picked = outcome.picked.map(index => "with {label(grasps, index)}") else "nothing"
  text.add("  {arm} picked {picked}\n")

  for collision in outcome.avoided {
    text.add("    avoided a collision: it wanted {label(grasps, collision.wanted)} ")
    text.add("while {other} held {label(grasps, collision.held)}\n")
  }

  if not outcome.lost.is_empty() {
    lost = outcome.lost.keys().sorted().map(index => label(grasps, index))
    text.add("    lost to {other}: {lost.join(", ")}\n")
  }

  text
}

pub type Report { pub readonly frames: Int, by_arm: List<Totals> }
  claim @by_arm.size == Arm.all.size

pub fn Report.new() -> Report {
  claim result.frames == 0
  claim every totals in result.by_arm {
    totals == Totals { picks: 0, failed: 0, avoided: 0, lost: 0 }
  }

  Report { frames: 0, by_arm: Arm.all.map(_ => Totals {}) }
}

// Counts a frame toward the totals, and returns the lines to print for it.
pub fn Report.add_frame(edit self, grasps: [Grasp], outcomes: [Outcome]) -> Text {
  claim @frames == old @frames + 1
  claim every arm: Arm {
    adds_up((old @by_arm)[Int(arm)], @by_arm[Int(arm)], arm, outcomes)
  }

  @frames += 1
  var text = "frame {@frames}\n"
  for done, outcome in outcomes {
    invariant every arm: Arm {
      adds_up((old @by_arm)[Int(arm)], @by_arm[Int(arm)], arm, outcomes[..done])
    }

    @by_arm[Int(outcome.arm)].add(outcome)
    text.add(describe(grasps, outcome))
  }

  text
}

pub fn Report.summary(self) -> Text {
  var text = "total for {@frames.with_noun("frame")}\n"
  for arm in Arm.all { text.add("  {arm.name}: {@by_arm[Int(arm)].describe()}\n") }
  text
}
