// These tests run the real main on a simulated machine.
import server/scenarios { CommandResult, run_command, start_command }
import ./choice { Collision }
import ./grasp { Arm, Grasp }
import ./model { can_end_with }
import ./planner { Outcome }
import ./samples { Sample, Samples, chain, grasp_at, grasps_of }

fn frame(grasps: [Grasp]) -> Text { `{"grasps":` + json.encode(copy grasps) + "}\n" }

// The arms want different grasps, whose jaws only touch, so their order makes no difference.
fn side_by_side() -> Text {
  frame([
    grasp_at("bolt", 0, 10, score: 0.9, reach: [:left], pick_fails: true),
    grasp_at("bolt", 2, 10, score: 0.8, reach: [:left]),
    grasp_at("nut", 10, 20, score: 0.7),
  ])
}

const side_by_side_report = """
  frame 1
    left failed with grasp 1 (bolt)
    left picked with grasp 2 (bolt)
    right picked with grasp 3 (nut)

  """

fn with_tool(scene: fn()) {
  scenarios.run(main, autostart: false, files: [("in", side_by_side())], scene)
}

test "it replays a file or standard input, and skips blank lines" with scenarios {
  stdout = side_by_side_report + """
    total for 1 frame
      left: 1 pick, 1 failed pick, 0 collisions avoided, 0 grasps lost
      right: 1 pick, 0 failed picks, 0 collisions avoided, 0 grasps lost

    """
  with_tool(() => {
    expect run_command("in") == CommandResult { stdout }
    expect run_command("", input: "\r\n{side_by_side()} \n") == CommandResult { stdout }
  })
}

test "no claim or failure carries over to the next frame" with scenarios {
  with_tool(() => {
    expect run_command("", input: side_by_side().repeat(2)).stdout
      .starts_with(side_by_side_report + side_by_side_report.replace("frame 1", "frame 2"))
  })
}

test "when both arms want one object, either gets it and the other reports that" with scenarios {
  input = frame([grasp_at("rod", 0, 10), grasp_at("rod", 50, 60)])
  with_tool(() => {
    stdout = run_command("", input: input).stdout
    (winner, loser) = if stdout.contains("left picked with") {
      ("left", "right")
    } else {
      ("right", "left")
    }

    expect stdout.contains("  {winner} picked with grasp 1 (rod)\n")
    expect stdout.contains("""
        {loser} picked nothing
          avoided a collision: it wanted grasp 1 (rod) while {winner} held grasp 1 (rod)
          lost to {winner}: grasp 1 (rod), grasp 2 (rod)

      """)
    expect stdout.contains("{loser}: 0 picks, 0 failed picks, 1 collision avoided, 2 grasps lost\n")
  })
}

// The indexes of the grasps that a line of the report names.
fn grasps_named(line: Str) -> List<Size> {
  line.words().filter_map(word => Size.of((try word.to_int()) - 1))
}

// Reads the lines that were printed for one frame back into an outcome for each arm.
fn read_outcomes(text: Str) -> List<Outcome> {
  var outcomes = Arm.all.map(arm => Outcome { arm }), arm = Arm.left
  for line in text.lines()[1..] {
    words = line.words().list()
    named = grasps_named(line)
    arm = Arm.from_name(words[0]) else arm
    edit outcome = outcomes[Int(arm)]
    match words {
      [_, "failed", "with", ..] => outcome.failed.push(named[0])
      [_, "picked", "with", ..] => outcome.picked = named[0]
      [_, "picked", "nothing"] => {}
      ["avoided", ..] => outcome.avoided.push(Collision { wanted: named[0], held: named[1] })
      ["lost", ..] => outcome.lost.extend(named)
      else => panic("a line that isn't part of a frame: {line}")
    }
  }

  outcomes
}

// Checks that each printed frame is one that the model allows, and that the totals are theirs.
fn expect_true_report(frames: [List<Sample>]) {
  stdout = run_command("", input: frames.map(samples => frame(grasps_of(samples))).join("")).stdout
  (body, summary) = stdout.cut_text("total for ")
  printed = body.split_text("frame ").list()[1..].map(read_outcomes)
  expect printed.size == frames.size
  for index, samples in frames { expect can_end_with(samples, printed[index]) }

  totals = (summary else "").lines()[1..]
  for arm in Arm.all {
    own = printed.map(outcomes => outcomes[Int(arm)])
    expect totals[Int(arm)].words().filter_map(word => word.to_int()) == [
      own.count(outcome => outcome.picked is not none),
      own.sum(outcome => outcome.failed.size),
      own.sum(outcome => outcome.avoided.size),
      own.sum(outcome => outcome.lost.size),
    ]
  }
}

type Frames = List<Samples> where it.size <= 3

test "the printed frames agree with the model, and the totals with them" (frames: Frames)
    with scenarios {
  with_tool(() => expect_true_report(frames))
}

test "so does the report of some crowded frames" with scenarios {
  with_tool(() => expect_true_report([chain(), chain()[..6], chain()[2..]]))
}

test "an empty recording has totals of zero" with scenarios {
  stdout = """
    total for 0 frames
      left: 0 picks, 0 failed picks, 0 collisions avoided, 0 grasps lost
      right: 0 picks, 0 failed picks, 0 collisions avoided, 0 grasps lost

    """
  with_tool(() => {
    expect run_command("", input: "") == CommandResult { stdout }
  })
}

test "a bad frame ends the replay, with its line and no totals" with scenarios {
  with_tool(() => {
    expect run_command("", input: "{side_by_side()}\n\{}\n{side_by_side()}") == CommandResult {
      exit_code: 1,
      stdout: side_by_side_report,
      stderr: "grasp-claims: line 3: \"grasps\": is needed\n",
    }
  })
}

test "a recording that can't be read exits with 2" with scenarios {
  with_tool(() => {
    expect run_command("x")
      == CommandResult { exit_code: 2, stderr: "grasp-claims: \"x\": no such file or folder\n" }
  })
}

test "output that's lost exits with 3" with scenarios {
  with_tool(() => {
    process = start_command("in")
    process.close_output()
    expect process.wait_for_exit(1m) == 3
  })
}
