// The command's input, output and exit codes. Its other tests are in src/tests, by topic.
import server/scenarios { CommandResult, run_command, start_command }
import ./tests/helpers/frames { by_edges, frame, grasp_on }
import ./tests/helpers/reports { refused_at, report_of }

// Runs the scene on a simulated machine that has the real command and these files. Tasks run there
// in their usual order, so the arm that starts a frame claims first. Every test that expects one
// arm to win a contested grasp relies on that.
pub fn with_tool(files: [(Str, [u8])] = [], scene: fn()) {
  scenarios.run(main, autostart: false, files: files, scene)
}

// The arms want different grasps, whose jaws only touch, so their order makes no difference.
fn side_by_side() -> Text {
  frame([
    grasp_on("bolt", by_edges(("0", "10")), "0.9", reach: [:left], pick_fails: true),
    grasp_on("bolt", by_edges(("2", "10")), "0.8", reach: [:left]),
    grasp_on("nut", by_edges(("10", "20")), "0.7"),
  ])
}

const side_by_side_report = """
  frame 1
    left failed with grasp 1 (bolt)
    left picked with grasp 2 (bolt)
    right picked with grasp 3 (nut)

  """

test "it replays a file or standard input, and skips blank lines" with scenarios {
  stdout = side_by_side_report + """
    total for 1 frame
      left: 1 pick, 1 failed pick, 0 collisions avoided, 0 grasps lost
      right: 1 pick, 0 failed picks, 0 collisions avoided, 0 grasps lost

    """
  with_tool(files: [("in", side_by_side())], () => {
    expect run_command("in") == CommandResult { stdout }
    expect run_command("", input: "\r\n{side_by_side()} \n") == CommandResult { stdout }
  })
}

test "no claim or failure carries over to the next frame" with scenarios {
  with_tool(() => {
    expect run_command("", input: side_by_side().repeat(2)).stdout
      .starts_with(side_by_side_report + side_by_side_report.replace("frame 1", "frame 2"))
  })
}

test "a recording that's empty, or only has blank lines, has totals of zero" with scenarios {
  with_tool(() => {
    expect run_command("", input: each("", "\n  \r\n")) == report_of([])
  })
}

test "a bad frame ends the replay, with its line and no totals" with scenarios {
  with_tool(() => {
    expect run_command("", input: "{side_by_side()}\n\{}\n{side_by_side()}")
      == refused_at(3, `"grasps": is needed`, side_by_side_report)
  })
}

test "a recording that can't be read exits with 2, whatever is on standard input" with scenarios {
  with_tool(() => {
    expect run_command("x", input: each("", side_by_side()))
      == CommandResult { exit_code: 2, stderr: "grasp-claims: \"x\": no such file or folder\n" }
  })
}

test "output that's lost exits with 3" with scenarios {
  with_tool(files: [("in", side_by_side())], () => {
    process = start_command("in")
    process.close_output()
    expect process.wait_for_exit(1m) == 3
  })
}
