// The command's input, output and exit codes. Its other tests are in src/tests, by topic.
import server/scenarios { CommandResult, run_command, start_command }
import ./tests/helpers/frames { bolt_and_nut, by_center, by_edges, frame, grasp_on, well_apart }
import ./tests/helpers/reports { refused_at, report_of }

// Runs the scene on a simulated machine that has the real command and these files. Tasks run there
// in their usual order, so the arm that starts a frame claims first. Every test that expects one
// arm to win a contested grasp relies on that.
pub fn with_tool(files: [(Str, [u8])] = [], scene: fn()) {
  scenarios.run(main, autostart: false, files: files, scene)
}

// The arms want different grasps, whose jaws only touch, so their order makes no difference.
fn side_by_side() -> Text {
  frame([
    grasp_on("bolt", by_edges(("0", "10")), "0.9", reach: [:left], pick_fails: true),
    grasp_on("bolt", by_edges(("2", "10")), "0.8", reach: [:left]),
    grasp_on("nut", by_edges(("10", "20")), "0.7"),
  ])
}

const side_by_side_report = """
  frame 1
    left failed with grasp 1 (bolt)
    left picked with grasp 2 (bolt)
    right picked with grasp 3 (nut)

  """

test "it replays a file or standard input, and skips blank lines" with scenarios {
  stdout = side_by_side_report + """
    total for 1 frame
      left: 1 pick, 1 failed pick, 0 collisions avoided, 0 grasps lost
      right: 1 pick, 0 failed picks, 0 collisions avoided, 0 grasps lost

    """
  with_tool(files: [("in", side_by_side())], () => {
    expect run_command("in") == CommandResult { stdout }
    expect run_command("", input: "\r\n{side_by_side()} \n") == CommandResult { stdout }
  })
}

test "no claim or failure carries over to the next frame" with scenarios {
  with_tool(() => {
    expect run_command("", input: side_by_side().repeat(2)).stdout
      .starts_with(side_by_side_report + side_by_side_report.replace("frame 1", "frame 2"))
  })
}

fn beside_across_and_touching() -> Text {
  bolt_and_nut(by_center("0", "45"), by_center("40", "45"))
    + bolt_and_nut(by_center("0", "45"), by_center("0", "-45"))
    + bolt_and_nut(by_center("0", "90"), by_center("20", "-90"))
}

test "turned jaws conflict if they cross, but not if they lie side by side" with scenarios {
  with_tool(() => {
    scenarios.write_file("bin.jsonl", beside_across_and_touching())
    expect run_command("bin.jsonl") == report_of([:both, :right, :both])
  })
}

test "an angle runs from the x axis toward the y axis, in degrees or radians" with scenarios {
  bolts: List<Text> = [
    by_center("0", "30"),
    by_center("0", "-30"),
    by_center("0", "0.5235987755982988", "radians"),
    by_center("0", "210"),
    by_center("0", "120", size: ("20", "90")),
    by_center("0", "-0.5235987755982988", "radians"),
  ]
  input = bolts.map(bolt => bolt_and_nut(bolt, by_edges(("25", "35"), ("15", "25")))).join("")
  with_tool(() => {
    expect run_command("", input: input) == report_of([:left, :both, :left, :right, :left, :both])
  })
}

test "noise costs no grasp, and an overlap of 0.012 mm does" with scenarios {
  input = bolt_and_nut(by_center("0", "30"), by_center("40", "30"))
    + bolt_and_nut(by_center("0", "30"), by_center("39.976", "30"))
    + bolt_and_nut(by_center("0", "30"), by_center("39.999", "30"))
    + bolt_and_nut(
      by_center("6.123233995736766e-17", "1.5707963267948966", "radians"),
      by_edges(("9.999999999999998", "50"), ("-45", "45")),
    )
    + bolt_and_nut(by_center("0", "360"), by_edges(("44.988", "80"), ("-10", "10")))
  with_tool(() => {
    expect run_command("", input: input) == report_of([:both, :right, :both, :both, :left])
  })
}

test "turned jaws are judged against footprints of any size" with scenarios {
  all = ("-9000000000000000", "9000000000000000")
  input = bolt_and_nut(
    by_center("100000", "-360", size: ("10000", "1"), y: "-100000"),
    by_edges(all, all),
  )
    + bolt_and_nut(by_center("0", "45", size: ("1", "1")), by_edges(all, ("0", "0.001")))
    + bolt_and_nut(by_center("0", "30"), by_edges(("44", all.1), all))
    + bolt_and_nut(
      by_center("0", "6.2832", "radians", ("10000", "10000")),
      by_center("0", "17", size: ("1", "1")),
    )
  with_tool(() => {
    expect run_command("", input: input) == report_of([:left, :right, :both, :right])
  })
}

test "a release revives turned jaws, and those on one object are still rivals" with scenarios {
  first = frame([
    grasp_on("gear", by_center("0", "45"), "0.9", reach: [:left], pick_fails: true),
    grasp_on("nut", by_center("10", "135"), "0.8", reach: [:right]),
    grasp_on("gear", by_center("10", "0"), "0.5", reach: [:left]),
    grasp_on("gear", by_center("50", "135"), "0.4", reach: [:left]),
  ])
  second = frame([
    grasp_on("bolt", by_center("0", "45"), "0.9"),
    grasp_on("bolt", by_center("200", "10"), "0.8"),
    grasp_on("washer", by_center("-40", "45"), "0.7"),
  ])
  stdout = """
    frame 1
      left failed with grasp 1 (gear)
      left picked with grasp 4 (gear)
        avoided a collision: it wanted grasp 3 (gear) while right held grasp 2 (nut)
        lost to right: grasp 3 (gear)
      right picked with grasp 2 (nut)
        avoided a collision: it wanted grasp 2 (nut) while left held grasp 1 (gear)
    frame 2
      left picked with grasp 3 (washer)
        avoided a collision: it wanted grasp 1 (bolt) while right held grasp 1 (bolt)
        lost to right: grasp 1 (bolt), grasp 2 (bolt)
      right picked with grasp 1 (bolt)
    total for 2 frames
      left: 2 picks, 1 failed pick, 2 collisions avoided, 3 grasps lost
      right: 2 picks, 0 failed picks, 1 collision avoided, 0 grasps lost

    """
  with_tool(() => {
    expect run_command("", input: first + second) == CommandResult { stdout }
  })
}

test "with --bounding-boxes, turned jaws that lie side by side conflict too" with scenarios {
  input = beside_across_and_touching()
  with_tool(() => {
    scenarios.write_file("bin.jsonl", input)
    expect run_command("--bounding-boxes bin.jsonl") == report_of([:left, :right, :both])
    expect run_command("--bounding-boxes", input: input) == report_of([:left, :right, :both])
  })
}

test "the option leaves edges exact, and still judges a box by depth" with scenarios {
  nut = by_edges(("44.999", "80"), ("-10", "10"))
  input = bolt_and_nut(by_edges(("-45", "45"), ("-10", "10")), nut)
    + bolt_and_nut(by_center("0", "0"), nut)
  with_tool(() => {
    expect run_command(each("", "--bounding-boxes"), input: input) == report_of([:left, :both])
  })
}

test "the option refuses the same frames, whatever the size of their boxes" with scenarios {
  option = each("", "--bounding-boxes")
  largest = by_center("100000", "45", size: ("10000", "10000"), y: "-100000")
  in_meters = `{"center":{"x":0.12,"y":0.06},"length":90,"width":0.02,"degrees":30}`
  with_tool(() => {
    expect run_command(option, input: bolt_and_nut(largest, largest).repeat(2))
      == report_of([:left, :right])
    expect run_command(option, input: bolt_and_nut(by_center("0", "30"), in_meters))
      == refused_at(1, `"grasps[1].footprint.width": must be 1 to 10,000`)
  })
}

test "with --margin 2, jaws that are given by edges need just 4 mm between them" with scenarios {
  bolt = by_edges(("0", "40"))
  input = bolt_and_nut(bolt, by_edges(("44", "84")))
    + bolt_and_nut(bolt, by_edges(("43.999", "84")))
    + bolt_and_nut(bolt, by_edges(("43.5", "84"), ("23.5", "44")))
    + bolt_and_nut(bolt, by_edges(("0", "40"), ("-24", "-4")))
  option = "--margin{each(" 2", "=2", " 2.0000", " +2", " 20e-1", " 9 --margin 2")}"
  with_tool(() => {
    expect run_command(option, input: input) == report_of([:both, :right, :left, :both])
  })
}

test "a margin of 0 is no margin" with scenarios {
  bolt = by_edges(("0", "40"))
  input =
    bolt_and_nut(bolt, by_edges(("40", "80"))) + bolt_and_nut(bolt, by_edges(("39.999", "80")))
  with_tool(() => {
    scenarios.write_file("bin.jsonl", input)
    expect run_command("--margin 0 bin.jsonl") == report_of([:both, :right])
    expect run_command("--margin 0.001 bin.jsonl") == report_of([:left, :right])
  })
}

test "turned jaws keep a margin at their sides and at their ends" with scenarios {
  input = bolt_and_nut(by_center("0", "45"), by_center("-17.692", "45", y: "17.692"))
    + bolt_and_nut(by_center("0", "45"), by_center("-17.656", "45", y: "17.656"))
    + bolt_and_nut(by_center("0", "30"), by_center("82.29", "30", y: "47.51"))
    + bolt_and_nut(by_center("0", "30"), by_center("82.246", "30", y: "47.485"))
  with_tool(() => {
    expect run_command("--margin 2.5", input: input) == report_of([:both, :right, :both, :right])
  })
}

test "a margin applies to both forms in one frame, and may follow the file" with scenarios {
  input = bolt_and_nut(by_center("0", "90"), by_edges(("12.25", "50"), ("-10", "10")))
    + bolt_and_nut(by_center("0", "90"), by_edges(("12.23", "50"), ("-10", "10")))
  with_tool(() => {
    scenarios.write_file("bin.jsonl", input)
    expect run_command("bin.jsonl --margin 1.125") == report_of([:both, :right])
  })
}

test "a release revives a grasp that was only within the margin" with scenarios {
  input = frame([
    grasp_on("bolt", by_edges(("0", "40")), "0.9", reach: [:left], pick_fails: true),
    grasp_on("nut", by_edges(("43", "83")), "0.8", reach: [:right]),
    grasp_on("gear", by_edges(("86", "126")), "0.7", reach: [:left]),
    grasp_on("washer", by_edges(("0", "39"), ("-30", "-10")), "0.6", reach: [:left]),
  ])
  stdout = """
    frame 1
      left failed with grasp 1 (bolt)
      left picked with grasp 4 (washer)
        avoided a collision: it wanted grasp 3 (gear) while right held grasp 2 (nut)
        lost to right: grasp 3 (gear)
      right picked with grasp 2 (nut)
        avoided a collision: it wanted grasp 2 (nut) while left held grasp 1 (bolt)
    total for 1 frame
      left: 1 pick, 1 failed pick, 1 collision avoided, 1 grasp lost
      right: 1 pick, 0 failed picks, 1 collision avoided, 0 grasps lost

    """
  with_tool(() => {
    expect run_command("--margin 2", input: input) == CommandResult { stdout }
  })
}

test "a bounding box keeps the margin around its jaws" with scenarios {
  input = bolt_and_nut(by_center("0", "45"), by_center("80.8", "45"))
    + bolt_and_nut(by_center("0", "45"), by_center("90", "45"))
    + bolt_and_nut(by_center("0", "90"), by_center("24", "90"))
  with_tool(() => {
    expect run_command("--bounding-boxes --margin 2", input: input)
      == report_of([:left, :both, :both])
  })
}

// These squares' corners are 5.36 mm apart, so boxes that were widened afterward wouldn't meet.
test "a bounding box holds the corners of the widened jaws" with scenarios {
  input = bolt_and_nut(
    by_center("0", "45", size: ("10", "10")),
    by_center("19.5", "45", size: ("10", "10")),
  ).repeat(2)
  with_tool(() => {
    expect run_command("--margin 2{each("", " --bounding-boxes")}", input: input)
      == report_of([:left, :right])
  })
}

test "the recording's limits apply before the margin is added" with scenarios {
  option = "--margin 1000{each("", " --bounding-boxes")}"
  largest = by_center("100000", "0", size: ("10000", "10000"), y: "-100000")
  all = ("-9223372036854775", "9223372036854775")
  input = bolt_and_nut(largest, by_edges(("107000", all.1), all))
    + bolt_and_nut(largest, by_edges(("106999", all.1), all))
  with_tool(() => {
    expect run_command(option, input: input) == report_of([:both, :right])
    for bad in [
      by_center("0", "0", size: each(("90", "0"), ("10001", "20"))),
      by_edges(("5", "5"), all),
    ] {
      refused = run_command(option, input: bolt_and_nut(largest, bad))
      expect refused.exit_code == 1
        and refused == run_command("", input: bolt_and_nut(largest, bad))
    }
  })
}

table margin_error(value: Str) -> Str {
  "1000.001" or "-0.001" or "2000" => ": must be 0 to 1,000"
  ""                               => " needs a value after it: MM"
  else                             => " has to be a number with at most 3 decimal places"
}

test "a margin that's missing, out of range, too fine or no number is refused" with scenarios {
  value = each("", "1000.001", "-0.001", "0.0001", "2.5001", "1e30", "2mm", "NaN", "in")
  stderr = "grasp-claims: --margin{margin_error(value)} (see --help)\n"
  with_tool(files: [("in", frame([]))], () => {
    expect run_command("--margin {value}", input: frame([]))
      == CommandResult { exit_code: 2, stderr }
  })
}

test "a wrong margin is refused even if a good one follows it" with scenarios {
  value = each("x", "2000")
  stderr = "grasp-claims: --margin{margin_error(value)} (see --help)\n"
  with_tool(() => {
    expect run_command("--margin {value} --margin 2", input: well_apart())
      == CommandResult { exit_code: 2, stderr }
  })
}

table GivenMargin | value: Str | is_valid: Bool {
  zero            | "0"        | true
  narrow          | "2"        | true
  wide            | "9"        | true
  largest         | "1000"     | true
  too_large       | "1000.001" | false
  negative        | "-0.001"   | false
  too_fine        | "2.5001"   | false
  no_number       | "x"        | false
}

type GivenMargins = List<(GivenMargin, Bool)> where 1 <= it.size <= 4

test "a replay starts just when every margin is valid, and the last counts" (given: GivenMargins)
    with scenarios {
  args = given
    .map(((margin, is_joined)) => "--margin{if is_joined { "=" } else { " " }}{margin.value}")
    .join(" ")

  // The jaws are 10 mm apart in one frame, and 3 mm in the other.
  input = well_apart() + bolt_and_nut(by_edges(("0", "10")), by_edges(("13", "30")))
  expected = match given.map(((margin, _)) => margin).first_where(margin => not margin.is_valid) {
    some(wrong) => CommandResult {
      exit_code: 2,
      stderr: "grasp-claims: --margin{margin_error(wrong.value)} (see --help)\n",
    }
    none => match given[given.size - 1].0 {
      :zero => report_of([:both, :both])
      :narrow => report_of([:both, :right])
      else => report_of([:left, :right])
    }
  }

  with_tool(() => { expect run_command(args, input: input) == expected })
}

test "an empty recording has totals of zero" with scenarios {
  with_tool(() => { expect run_command("", input: "") == report_of([]) })
}

test "a bad frame ends the replay, with its line and no totals" with scenarios {
  with_tool(() => {
    expect run_command("", input: "{side_by_side()}\n\{}\n{side_by_side()}")
      == refused_at(3, `"grasps": is needed`, side_by_side_report)
  })
}

test "a recording that can't be read exits with 2" with scenarios {
  with_tool(() => {
    expect run_command("x")
      == CommandResult { exit_code: 2, stderr: "grasp-claims: \"x\": no such file or folder\n" }
  })
}

test "output that's lost exits with 3" with scenarios {
  with_tool(files: [("in", side_by_side())], () => {
    process = start_command("in")
    process.close_output()
    expect process.wait_for_exit(1m) == 3
  })
}
