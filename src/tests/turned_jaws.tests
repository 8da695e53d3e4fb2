// Footprints that are given by their center, as they are and with --bounding-boxes.
import server/scenarios { CommandResult, run_command }
import ../main { with_tool }
import ./helpers/frames { bolt_and_nut, by_center, by_edges, frame, grasp_on }
import ./helpers/reports { refused_at, report_of }

fn beside_across_and_touching() -> Text {
  bolt_and_nut(by_center("0", "45"), by_center("40", "45"))
    + bolt_and_nut(by_center("0", "45"), by_center("0", "-45"))
    + bolt_and_nut(by_center("0", "90"), by_center("20", "-90"))
}

test "turned jaws conflict if they cross, but not if they lie side by side" with scenarios {
  with_tool(() => {
    scenarios.write_file("bin.jsonl", beside_across_and_touching())
    expect run_command("bin.jsonl") == report_of([:both, :right, :both])
  })
}

test "an angle runs from the x axis toward the y axis, in degrees or radians" with scenarios {
  bolts: List<Text> = [
    by_center("0", "30"),
    by_center("0", "-30"),
    by_center("0", "0.5235987755982988", "radians"),
    by_center("0", "210"),
    by_center("0", "120", size: ("20", "90")),
    by_center("0", "-0.5235987755982988", "radians"),
  ]
  input = bolts.map(bolt => bolt_and_nut(bolt, by_edges(("25", "35"), ("15", "25")))).join("")
  with_tool(() => {
    expect run_command("", input: input) == report_of([:left, :both, :left, :right, :left, :both])
  })
}

test "noise costs no grasp, and an overlap of 0.012 mm does" with scenarios {
  input = bolt_and_nut(by_center("0", "30"), by_center("40", "30"))
    + bolt_and_nut(by_center("0", "30"), by_center("39.976", "30"))
    + bolt_and_nut(by_center("0", "30"), by_center("39.999", "30"))
    + bolt_and_nut(
      by_center("6.123233995736766e-17", "1.5707963267948966", "radians"),
      by_edges(("9.999999999999998", "50"), ("-45", "45")),
    )
    + bolt_and_nut(by_center("0", "360"), by_edges(("44.988", "80"), ("-10", "10")))
  with_tool(() => {
    expect run_command("", input: input) == report_of([:both, :right, :both, :both, :left])
  })
}

test "turned jaws are judged against footprints of any size" with scenarios {
  all = ("-9000000000000000", "9000000000000000")
  input = bolt_and_nut(
    by_center("100000", "-360", size: ("10000", "1"), y: "-100000"),
    by_edges(all, all),
  )
    + bolt_and_nut(by_center("0", "45", size: ("1", "1")), by_edges(all, ("0", "0.001")))
    + bolt_and_nut(by_center("0", "30"), by_edges(("44", all.1), all))
    + bolt_and_nut(
      by_center("0", "6.2832", "radians", ("10000", "10000")),
      by_center("0", "17", size: ("1", "1")),
    )
  with_tool(() => {
    expect run_command("", input: input) == report_of([:left, :right, :both, :right])
  })
}

test "a release revives turned jaws, and those on one object are still rivals" with scenarios {
  first = frame([
    grasp_on("gear", by_center("0", "45"), "0.9", reach: [:left], pick_fails: true),
    grasp_on("nut", by_center("10", "135"), "0.8", reach: [:right]),
    grasp_on("gear", by_center("10", "0"), "0.5", reach: [:left]),
    grasp_on("gear", by_center("50", "135"), "0.4", reach: [:left]),
  ])
  second = frame([
    grasp_on("bolt", by_center("0", "45"), "0.9"),
    grasp_on("bolt", by_center("200", "10"), "0.8"),
    grasp_on("washer", by_center("-40", "45"), "0.7"),
  ])
  stdout = """
    frame 1
      left failed with grasp 1 (gear)
      left picked with grasp 4 (gear)
        avoided a collision: it wanted grasp 3 (gear) while right held grasp 2 (nut)
        lost to right: grasp 3 (gear)
      right picked with grasp 2 (nut)
        avoided a collision: it wanted grasp 2 (nut) while left held grasp 1 (gear)
    frame 2
      left picked with grasp 3 (washer)
        avoided a collision: it wanted grasp 1 (bolt) while right held grasp 1 (bolt)
        lost to right: grasp 1 (bolt), grasp 2 (bolt)
      right picked with grasp 1 (bolt)
    total for 2 frames
      left: 2 picks, 1 failed pick, 2 collisions avoided, 3 grasps lost
      right: 2 picks, 0 failed picks, 1 collision avoided, 0 grasps lost

    """
  with_tool(() => {
    expect run_command("", input: first + second) == CommandResult { stdout }
  })
}

test "with --bounding-boxes, turned jaws that lie side by side conflict too" with scenarios {
  input = beside_across_and_touching()
  with_tool(() => {
    scenarios.write_file("bin.jsonl", input)
    expect run_command("--bounding-boxes bin.jsonl") == report_of([:left, :right, :both])
    expect run_command("--bounding-boxes", input: input) == report_of([:left, :right, :both])
  })
}

test "--bounding-boxes leaves edges exact, and still judges a box by depth" with scenarios {
  nut = by_edges(("44.999", "80"), ("-10", "10"))
  input = bolt_and_nut(by_edges(("-45", "45"), ("-10", "10")), nut)
    + bolt_and_nut(by_center("0", "0"), nut)
  with_tool(() => {
    expect run_command(each("", "--bounding-boxes"), input: input) == report_of([:left, :both])
  })
}

test "--bounding-boxes refuses the same frames, whatever the size of their boxes" with scenarios {
  option = each("", "--bounding-boxes")
  largest = by_center("100000", "45", size: ("10000", "10000"), y: "-100000")
  in_meters = `{"center":{"x":0.12,"y":0.06},"length":90,"width":0.02,"degrees":30}`
  with_tool(() => {
    expect run_command(option, input: bolt_and_nut(largest, largest).repeat(2))
      == report_of([:left, :right])
    expect run_command(option, input: bolt_and_nut(by_center("0", "30"), in_meters))
      == refused_at(1, `"grasps[1].footprint.width": must be 1 to 10,000`)
  })
}
