// Writes what the command should print, and reads back what it did.
import server/scenarios { CommandResult }
import ../../choice { Collision }
import ../../grasp { Arm }
import ../../planner { Outcome }

const left_voids_the_nut = """
    left picked with grasp 1 (bolt)
    right picked nothing
      avoided a collision: it wanted grasp 2 (nut) while left held grasp 1 (bolt)
      lost to left: grasp 2 (nut)
  """

const right_voids_the_bolt = """
    left picked nothing
      avoided a collision: it wanted grasp 1 (bolt) while right held grasp 2 (nut)
      lost to right: grasp 1 (bolt)
    right picked with grasp 2 (nut)
  """

// What's printed for a frame from `bolt_and_nut`, by which arms pick.
pub table Winner | lines: Str {
  both           | "  left picked with grasp 1 (bolt)\n  right picked with grasp 2 (nut)"
  left           | left_voids_the_nut
  right          | right_voids_the_bolt
}

// The same for several frames, without their totals.
pub fn printed_frames(winners: [Winner]) -> Text {
  var text = ""
  for index, winner in winners { text.add("frame {index + 1}\n{winner.lines}\n") }
  text
}

// The whole result of replaying such frames.
pub fn report_of(winners: [Winner]) -> CommandResult {
  var stdout = printed_frames(winners) + "total for {winners.size.with_noun("frame", "frames")}\n"
  for arm in Arm.all {
    losses = winners.count(winner => winner.name == arm.other().name)
    stdout.add("  {arm}: {(winners.size - losses).with_noun("pick", "picks")}, 0 failed picks, ")
    stdout.add("{losses.with_noun("collision", "collisions")} avoided, ")
    stdout.add("{losses.with_noun("grasp", "grasps")} lost\n")
  }

  CommandResult { stdout }
}

// The result of a replay that prints `stdout`, and then meets a bad frame on this line.
pub fn refused_at(line: Int, reason: Str, stdout: Str = "") -> CommandResult {
  CommandResult { exit_code: 1, stdout, stderr: "grasp-claims: line {line}: {reason}\n" }
}

// The indexes of the grasps that a line of the report names.
pub fn grasps_named(line: Str) -> List<Size> {
  line.words().filter_map(word => Size.of((try word.to_int()) - 1))
}

// Reads the lines that were printed for one frame back into an outcome for each arm.
fn read_outcomes(text: Str) -> List<Outcome> {
  var outcomes = Arm.all.map(arm => Outcome { arm }), arm = Arm.left
  for line in text.lines()[1..] {
    words = line.words().list()
    named = grasps_named(line)
    arm = Arm.from_name(words[0]) else arm
    edit outcome = outcomes[Int(arm)]
    match words {
      [_, "failed", "with", ..] => outcome.failed.push(named[0])
      [_, "picked", "with", ..] => outcome.picked = named[0]
      [_, "picked", "nothing"] => {}
      ["avoided", ..] => outcome.avoided.push(Collision { wanted: named[0], held: named[1] })
      ["lost", ..] => outcome.lost.extend(named)
      else => panic("a line that isn't part of a frame: {line}")
    }
  }

  outcomes
}

// Each frame's outcomes, from a whole report.
pub fn read_frames(stdout: Str) -> List<List<Outcome>> {
  (body, _) = stdout.cut_text("total for ")
  body.split_text("frame ").list()[1..].map(read_outcomes)
}
