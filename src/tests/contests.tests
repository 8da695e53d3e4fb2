// Which arm gets a grasp that both want, and that the report tells what happened.
import server/scenarios { CommandResult, run_command }
import ../grasp { Arm }
import ../main { with_tool }
import ../planner { Outcome }
import ./helpers/frames { bolt_and_nut, by_edges, frame, frame_of_samples, grasp_on }
import ./helpers/model { can_end_with }
import ./helpers/reports { read_frames, report_of }
import ./helpers/samples { Frames, Sample, chain, exchange_arms }

fn one_bolt() -> Text { frame([grasp_on("bolt", by_edges(("0", "40")))]) }

const left_gets_the_bolt = """
    left picked with grasp 1 (bolt)
    right picked nothing
      avoided a collision: it wanted grasp 1 (bolt) while left held grasp 1 (bolt)
      lost to left: grasp 1 (bolt)
  """

const right_gets_the_bolt = """
    left picked nothing
      avoided a collision: it wanted grasp 1 (bolt) while right held grasp 1 (bolt)
      lost to right: grasp 1 (bolt)
    right picked with grasp 1 (bolt)
  """

// The arm's first pick fails, and its claim is in the other arm's way until then.
fn gear_for(arm: Arm) -> Text {
  frame([
    grasp_on("gear", by_edges(("100", "140")), "0.9", reach: [arm], pick_fails: true),
    grasp_on("nut", by_edges(("130", "170")), "0.8", reach: [arm.other()]),
    grasp_on("gear", by_edges(("90", "110")), "0.4", reach: [arm]),
  ])
}

// Checks that each printed frame is one that the model allows, and that the totals are theirs.
fn expect_true_report(frames: [List<Sample>]) {
  stdout = run_command("", input: frames.map(frame_of_samples).join("")).stdout
  printed = read_frames(stdout)
  expect printed.size == frames.size
  for index, samples in frames { expect can_end_with(samples, printed[index]) }

  (_, summary) = stdout.cut_text("total for ")
  totals = (summary else "").lines()[1..]
  for arm in Arm.all {
    own = printed.map(outcomes => outcomes[Int(arm)])
    expect totals[Int(arm)].words().filter_map(word => word.to_int()) == [
      own.count(outcome => outcome.picked is not none),
      own.sum(outcome => outcome.failed.size),
      own.sum(outcome => outcome.avoided.size),
      own.sum(outcome => outcome.lost.size),
    ]
  }
}

test "when both arms want one object, either gets it and the other reports that" with scenarios {
  input = frame([grasp_on("rod", by_edges(("0", "10"))), grasp_on("rod", by_edges(("50", "60")))])
  with_tool(() => {
    stdout = run_command("", input: input).stdout
    (winner, loser) = if stdout.contains("left picked with") {
      ("left", "right")
    } else {
      ("right", "left")
    }

    expect stdout.contains("  {winner} picked with grasp 1 (rod)\n")
    expect stdout.contains("""
        {loser} picked nothing
          avoided a collision: it wanted grasp 1 (rod) while {winner} held grasp 1 (rod)
          lost to {winner}: grasp 1 (rod), grasp 2 (rod)

      """)
    expect stdout.contains("{loser}: 0 picks, 0 failed picks, 1 collision avoided, 2 grasps lost\n")
  })
}

test "names that differ in case, or in a trailing space, are two objects" with scenarios {
  name = each("Bolt", "bolt ")
  input = bolt_and_nut(by_edges(("0", "40")), by_edges(("50", "90"))).replace("nut", name)
  stdout = report_of([:both, :both]).stdout.replace("nut", name)
  with_tool(() => {
    expect run_command("", input: input.repeat(2)) == CommandResult { stdout }
  })
}

test "a grasp that neither arm reaches is in nobody's way, and isn't lost" with scenarios {
  input = frame([
    grasp_on("pin", by_edges(("0", "200")), "5", reach: []),
    grasp_on("gear", by_edges(("0", "40")), "-2", reach: [:left], pick_fails: true),
    grasp_on("gear", by_edges(("10", "50")), "-1", reach: [:left], pick_fails: true),
    grasp_on("nut", by_edges(("100", "140")), "-3", reach: [:right]),
  ])
  stdout = """
    frame 1
      left failed with grasp 3 (gear)
      left failed with grasp 2 (gear)
      left picked nothing
      right picked with grasp 4 (nut)
    total for 1 frame
      left: 0 picks, 2 failed picks, 0 collisions avoided, 0 grasps lost
      right: 1 pick, 0 failed picks, 0 collisions avoided, 0 grasps lost

    """
  with_tool(() => {
    expect run_command("", input: input) == CommandResult { stdout }
  })
}

test "left starts the odd frames, and right the even ones" with scenarios {
  stdout = """
    frame 1
    {left_gets_the_bolt}
    frame 2
    {right_gets_the_bolt}
    frame 3
    {left_gets_the_bolt}
    frame 4
    {right_gets_the_bolt}
    total for 4 frames
      left: 2 picks, 0 failed picks, 2 collisions avoided, 2 grasps lost
      right: 2 picks, 0 failed picks, 2 collisions avoided, 2 grasps lost

    """
  with_tool(() => {
    expect run_command("", input: one_bolt().repeat(4)) == CommandResult { stdout }
  })
}

test "a frame with no grasps takes a turn, and a blank line doesn't" with scenarios {
  stdout = """
    frame 1
    {left_gets_the_bolt}
    frame 2
    {right_gets_the_bolt}
    frame 3
      left picked nothing
      right picked nothing
    frame 4
    {right_gets_the_bolt}
    total for 4 frames
      left: 1 pick, 0 failed picks, 2 collisions avoided, 2 grasps lost
      right: 2 picks, 0 failed picks, 1 collision avoided, 1 grasp lost

    """
  with_tool(() => {
    scenarios.write_file("bin.jsonl", "{one_bolt()}\n{one_bolt()}{frame([])}{one_bolt()}")
    expect run_command("bin.jsonl") == CommandResult { stdout }
  })
}

test "an even frame with a failed pick is played as an odd one is" with scenarios {
  stdout = """
    frame 1
      left failed with grasp 1 (gear)
      left picked with grasp 3 (gear)
      right picked with grasp 2 (nut)
        avoided a collision: it wanted grasp 2 (nut) while left held grasp 1 (gear)
    frame 2
      left picked with grasp 2 (nut)
        avoided a collision: it wanted grasp 2 (nut) while right held grasp 1 (gear)
      right failed with grasp 1 (gear)
      right picked with grasp 3 (gear)
    total for 2 frames
      left: 2 picks, 1 failed pick, 1 collision avoided, 0 grasps lost
      right: 2 picks, 1 failed pick, 1 collision avoided, 0 grasps lost

    """
  with_tool(() => {
    expect run_command("", input: gear_for(:left) + gear_for(:right)) == CommandResult { stdout }
  })
}

test "neither arm is favored, whatever frames came before" (frames: Frames) with scenarios {
  input = frames
    .flat_map(samples => [copy samples, exchange_arms(samples)])
    .map(frame_of_samples)
    .join("")
  with_tool(() => {
    printed = read_frames(run_command("", input: input).stdout)
    expect printed.size == 2 * frames.size
    for pair in printed.chunks(2) {
      [left, right] = pair[0] else panic("each arm has an outcome")
      expect pair[1] == [Outcome { ..right, arm: :left }, Outcome { ..left, arm: :right }]
    }
  })
}

test "the printed frames agree with the model, and the totals with them" (frames: Frames)
    with scenarios {
  with_tool(() => expect_true_report(frames))
}

test "the report of some crowded frames agrees with the model" with scenarios {
  with_tool(() => expect_true_report([chain(), chain()[..6], chain()[2..]]))
}
