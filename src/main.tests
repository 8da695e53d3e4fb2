// These tests run the real main on a simulated machine.
import server/scenarios { CommandResult, run_command, start_command }
import ./grasp { Grasp }
import ./samples { grasp_at }

fn frame(grasps: [Grasp]) -> Text { `{"grasps":` + json.encode(copy grasps) + "}\n" }

// The arms want different grasps, whose jaws only touch, so their order makes no difference.
fn side_by_side() -> Text {
  frame([
    grasp_at("bolt", 0, 10, score: 0.9, reach: [:left], pick_fails: true),
    grasp_at("bolt", 2, 10, score: 0.8, reach: [:left]),
    grasp_at("nut", 10, 20, score: 0.7),
  ])
}

const side_by_side_report = """
  frame 1
    left failed with grasp 1 (bolt)
    left picked with grasp 2 (bolt)
    right picked with grasp 3 (nut)

  """

fn with_tool(scene: fn()) {
  scenarios.run(main, autostart: false, files: [("in", side_by_side())], scene)
}

test "it replays a file or standard input, and skips blank lines" with scenarios {
  stdout = side_by_side_report + """
    total for 1 frame
      left: 1 pick, 1 failed pick, 0 collisions avoided, 0 grasps lost
      right: 1 pick, 0 failed picks, 0 collisions avoided, 0 grasps lost

    """
  with_tool(() => {
    expect run_command("in") == CommandResult { stdout }
    expect run_command("", input: "\r\n{side_by_side()} \n") == CommandResult { stdout }
  })
}

test "no claim or failure carries over to the next frame" with scenarios {
  with_tool(() => {
    expect run_command("", input: side_by_side().repeat(2)).stdout
      .starts_with(side_by_side_report + side_by_side_report.replace("frame 1", "frame 2"))
  })
}

test "when both arms want one object, either gets it and the other reports that" with scenarios {
  input = frame([grasp_at("rod", 0, 10), grasp_at("rod", 50, 60)])
  with_tool(() => {
    stdout = run_command("", input: input).stdout
    (winner, loser) = if stdout.contains("left picked with") {
      ("left", "right")
    } else {
      ("right", "left")
    }

    expect stdout.contains("  {winner} picked with grasp 1 (rod)\n")
    expect stdout.contains("""
        {loser} picked nothing
          avoided a collision: it wanted grasp 1 (rod) while {winner} held grasp 1 (rod)
          lost to {winner}: grasp 1 (rod), grasp 2 (rod)

      """)
    expect stdout.contains("{loser}: 0 picks, 0 failed picks, 1 collision avoided, 2 grasps lost\n")
  })
}

test "an empty recording has totals of zero" with scenarios {
  stdout = """
    total for 0 frames
      left: 0 picks, 0 failed picks, 0 collisions avoided, 0 grasps lost
      right: 0 picks, 0 failed picks, 0 collisions avoided, 0 grasps lost

    """
  with_tool(() => {
    expect run_command("", input: "") == CommandResult { stdout }
  })
}

test "a bad frame ends the replay, with its line and no totals" with scenarios {
  with_tool(() => {
    expect run_command("", input: "{side_by_side()}\n\{}\n{side_by_side()}") == CommandResult {
      exit_code: 1,
      stdout: side_by_side_report,
      stderr: "grasp-claims: line 3: \"grasps\": is needed\n",
    }
  })
}

test "a recording that can't be read exits with 2" with scenarios {
  with_tool(() => {
    expect run_command("x")
      == CommandResult { exit_code: 2, stderr: "grasp-claims: \"x\": no such file or folder\n" }
  })
}

test "output that's lost exits with 3" with scenarios {
  with_tool(() => {
    process = start_command("in")
    process.close_output()
    expect process.wait_for_exit(1m) == 3
  })
}
