// What the command says of a frame that it refuses.
import server/scenarios { run_command }
import ../main { with_tool }
import ./helpers/frames { bolt_and_nut, by_center, by_edges, frame, grasp_on, well_apart }
import ./helpers/reports { printed_frames, refused_at }

test "a footprint that rounds to no area, or an edge that's too large, is refused" with scenarios {
  nut = by_edges(("20", "30"))
  thin = bolt_and_nut(by_edges(("5.0004", "5.0005")), nut)
  flat = bolt_and_nut(by_edges(("5.0001", "5.0004")), nut)
  no_area = `"grasps[0].footprint.x": must start below where it ends`
  with_tool(() => {
    expect run_command("", input: thin + flat) == refused_at(2, no_area, printed_frames([:both]))
    expect run_command("", input: bolt_and_nut(by_edges(("0", "1e30")), nut))
      == refused_at(1, `"grasps[0].footprint.x.to": is out of range`)
  })
}

test "turned jaws with two angles make a bad frame" with scenarios {
  input = bolt_and_nut(by_center("0", "45"), by_center("40", "45"))
    + frame([grasp_on("bolt", by_center("0", `30,"radians":0.5236`), reach: [:left])])
  reason = `"grasps[0].footprint": must have exactly one of degrees and radians`
  with_tool(() => {
    expect run_command("", input: input) == refused_at(2, reason, printed_frames([:both]))
  })
}

test "a null angle makes a bad frame, even beside the other angle" with scenarios {
  input = frame([grasp_on("bolt", by_center("120", `null,"radians":0.5`, y: "60"), reach: [:left])])
  with_tool(() => {
    expect run_command("", input: input) == refused_at(1, `"grasps[0].footprint.degrees": is null`)
  })
}

test "a footprint that mixes the two forms is taken to be given by edges" with scenarios {
  mixed = `{"center":{"x":120,"y":60},"x":{"from":100,"to":140},"y":{"from":0,"to":20}}`
  with_tool(() => {
    expect run_command("", input: bolt_and_nut(by_edges(("0", "40")), mixed))
      == refused_at(1, `"grasps[1].footprint.center": isn't allowed here`)
  })
}

test "a misspelled field is refused, and a blank line counts toward its line" with scenarios {
  good = bolt_and_nut(by_edges(("0", "40")), by_edges(("40", "80")))
  misspelled = good.replace(`"reach":["right"]`, `"raech":["right"]`)
  reason = `"grasps[1].raech": isn't allowed here. Did you mean reach?`
  with_tool(() => {
    expect run_command("", input: "{good}\n{misspelled}{good}")
      == refused_at(3, reason, printed_frames([:both]))
  })
}

test "a repeated field's error has its path, even if both values are the same" with scenarios {
  two_angles = bolt_and_nut(by_edges(("0", "10")), by_center("120", `30,"degrees":45`, y: "60"))
  two_ends = bolt_and_nut(by_edges(("0", "10")), by_edges(("20", `30,"to":30`)))
  with_tool(() => {
    expect run_command("", input: well_apart() + two_angles)
      == refused_at(2, `"grasps[1].footprint.degrees": is repeated`, printed_frames([:both]))
    expect run_command("", input: two_ends)
      == refused_at(1, `"grasps[1].footprint.x.to": is repeated`)
  })
}

test "a bare NaN or Infinity in place of a number has its path in the error" with scenarios {
  no_start = bolt_and_nut(by_edges(("0", "10")), by_edges(("-Infinity", "30")))
  with_tool(() => {
    expect run_command("", input: well_apart() + well_apart().replace("0.8", "NaN"))
      == refused_at(2, `"grasps[1].score": must be a finite number`, printed_frames([:both]))
    expect run_command("", input: no_start)
      == refused_at(1, `"grasps[1].footprint.x.from": must be a finite number`)
  })
}

test "a bare Infinity as an angle has its path, with --bounding-boxes too" with scenarios {
  bolt = by_edges(("0", "40"))
  input = bolt_and_nut(bolt, by_edges(("40", "80")))
    + bolt_and_nut(bolt, by_center("120", "Infinity", "radians", y: "60"))
  reason = `"grasps[1].footprint.radians": must be a finite number`
  with_tool(() => {
    expect run_command(each("", "--bounding-boxes"), input: input)
      == refused_at(2, reason, printed_frames([:both]))
  })
}

test "an object may be named NaN in quotes, and without them gets no advice" with scenarios {
  named = well_apart().replace("bolt", "NaN").replace("nut", "Infinity")
  reason = "must be JSON, which doesn't allow NaN or Infinity, but has one at byte 21"
  with_tool(() => {
    expect run_command("", input: named + named.replace(`"NaN"`, "NaN")) == refused_at(
      2,
      reason,
      "frame 1\n  left picked with grasp 1 (NaN)\n  right picked with grasp 2 (Infinity)\n",
    )
  })
}
