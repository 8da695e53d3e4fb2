// What --margin does, alone and with --bounding-boxes.
import server/scenarios { CommandResult, run_command }
import ../main { with_tool }
import ./helpers/frames { bolt_and_nut, by_center, by_edges, frame, grasp_on }
import ./helpers/reports { report_of }

test "with --margin 2, jaws that are given by edges need just 4 mm between them" with scenarios {
  bolt = by_edges(("0", "40"))
  input = bolt_and_nut(bolt, by_edges(("44", "84")))
    + bolt_and_nut(bolt, by_edges(("43.999", "84")))
    + bolt_and_nut(bolt, by_edges(("43.5", "84"), ("23.5", "44")))
    + bolt_and_nut(bolt, by_edges(("0", "40"), ("-24", "-4")))
  option = "--margin{each(" 2", "=2", " 2.0000", " +2", " 20e-1", " 9 --margin 2")}"
  with_tool(() => {
    expect run_command(option, input: input) == report_of([:both, :right, :left, :both])
  })
}

test "a margin of 0 is no margin" with scenarios {
  bolt = by_edges(("0", "40"))
  input =
    bolt_and_nut(bolt, by_edges(("40", "80"))) + bolt_and_nut(bolt, by_edges(("39.999", "80")))
  with_tool(() => {
    scenarios.write_file("bin.jsonl", input)
    expect run_command("--margin 0 bin.jsonl") == report_of([:both, :right])
    expect run_command("--margin 0.001 bin.jsonl") == report_of([:left, :right])
  })
}

test "turned jaws keep a margin at their sides and at their ends" with scenarios {
  input = bolt_and_nut(by_center("0", "45"), by_center("-17.692", "45", y: "17.692"))
    + bolt_and_nut(by_center("0", "45"), by_center("-17.656", "45", y: "17.656"))
    + bolt_and_nut(by_center("0", "30"), by_center("82.29", "30", y: "47.51"))
    + bolt_and_nut(by_center("0", "30"), by_center("82.246", "30", y: "47.485"))
  with_tool(() => {
    expect run_command("--margin 2.5", input: input) == report_of([:both, :right, :both, :right])
  })
}

test "a margin applies to both forms in one frame, and may follow the file" with scenarios {
  input = bolt_and_nut(by_center("0", "90"), by_edges(("12.25", "50"), ("-10", "10")))
    + bolt_and_nut(by_center("0", "90"), by_edges(("12.23", "50"), ("-10", "10")))
  with_tool(() => {
    scenarios.write_file("bin.jsonl", input)
    expect run_command("bin.jsonl --margin 1.125") == report_of([:both, :right])
  })
}

test "a margin is added to lengths in quotes, once they're rounded" with scenarios {
  bolt = `{"degrees":90,"width":"20","length":"9e1","center":{"y":"0","x":"0"}}`
  input = bolt_and_nut(by_edges((`"0"`, `"40.0004"`)), by_edges((`"4.5e1"`, `"85"`)))
    + bolt_and_nut(bolt, by_edges((`"15"`, `"50"`), ("-10", "10")))
  with_tool(files: [("bin.jsonl", input)], () => {
    expect run_command("--margin=25e-1 bin.jsonl") == report_of([:both, :both])
  })
}

test "a release revives a grasp that was only within the margin" with scenarios {
  input = frame([
    grasp_on("bolt", by_edges(("0", "40")), "0.9", reach: [:left], pick_fails: true),
    grasp_on("nut", by_edges(("43", "83")), "0.8", reach: [:right]),
    grasp_on("gear", by_edges(("86", "126")), "0.7", reach: [:left]),
    grasp_on("washer", by_edges(("0", "39"), ("-30", "-10")), "0.6", reach: [:left]),
  ])
  stdout = """
    frame 1
      left failed with grasp 1 (bolt)
      left picked with grasp 4 (washer)
        avoided a collision: it wanted grasp 3 (gear) while right held grasp 2 (nut)
        lost to right: grasp 3 (gear)
      right picked with grasp 2 (nut)
        avoided a collision: it wanted grasp 2 (nut) while left held grasp 1 (bolt)
    total for 1 frame
      left: 1 pick, 1 failed pick, 1 collision avoided, 1 grasp lost
      right: 1 pick, 0 failed picks, 1 collision avoided, 0 grasps lost

    """
  with_tool(() => {
    expect run_command("--margin 2", input: input) == CommandResult { stdout }
  })
}

test "a bounding box keeps the margin around its jaws" with scenarios {
  input = bolt_and_nut(by_center("0", "45"), by_center("80.8", "45"))
    + bolt_and_nut(by_center("0", "45"), by_center("90", "45"))
    + bolt_and_nut(by_center("0", "90"), by_center("24", "90"))
  with_tool(() => {
    expect run_command("--bounding-boxes --margin 2", input: input)
      == report_of([:left, :both, :both])
  })
}

// These squares' corners are 5.36 mm apart, so boxes that were widened afterward wouldn't meet.
test "a bounding box holds the corners of the widened jaws" with scenarios {
  input = bolt_and_nut(
    by_center("0", "45", size: ("10", "10")),
    by_center("19.5", "45", size: ("10", "10")),
  ).repeat(2)
  with_tool(() => {
    expect run_command("--margin 2{each("", " --bounding-boxes")}", input: input)
      == report_of([:left, :right])
  })
}

test "the recording's limits apply before the margin is added" with scenarios {
  option = "--margin 1000{each("", " --bounding-boxes")}"
  largest = by_center("100000", "0", size: ("10000", "10000"), y: "-100000")
  all = ("-9223372036854775", "9223372036854775")
  input = bolt_and_nut(largest, by_edges(("107000", all.1), all))
    + bolt_and_nut(largest, by_edges(("106999", all.1), all))
  with_tool(() => {
    expect run_command(option, input: input) == report_of([:both, :right])
    for bad in [
      by_center("0", "0", size: each(("90", "0"), ("10001", "20"))),
      by_edges(("5", "5"), all),
    ] {
      refused = run_command(option, input: bolt_and_nut(largest, bad))
      expect refused.exit_code == 1
        and refused == run_command("", input: bolt_and_nut(largest, bad))
    }
  })
}
