// How edges are rounded, and how scores are compared.
import server/scenarios { run_command }
import ../main { with_tool }
import ./helpers/frames { bolt_and_nut, by_edges, frame, grasp_on }
import ./helpers/reports { grasps_named, report_of }

// Which of two grasps on one gear is picked, by their scores as they're written.
fn picked_of(first: Str, second: Str) -> List<Size> {
  input = frame([
    grasp_on("gear", by_edges(("0", "10")), first, reach: [:left]),
    grasp_on("gear", by_edges(("20", "30")), second, reach: [:left]),
  ])
  stdout = run_command("", input: input).stdout
  grasps_named(stdout.lines()[1])
}

test "jaws that only touch once they're rounded don't conflict" with scenarios {
  input = bolt_and_nut(
    by_edges(("6.123233995736766e-17", "10.000000000000002")),
    by_edges(("9.999999999999998", "137.48291015625")),
  ) + bolt_and_nut(by_edges(("0", "1.0004999")), by_edges(("9.995e-1", "50")))
  with_tool(() => {
    expect run_command("", input: input) == report_of([:both, :both])
  })
}

test "jaws that overlap by half a thousandth conflict if it rounds outward" with scenarios {
  input = bolt_and_nut(by_edges(("0", "1.0005")), by_edges(("1", "50")))
    + bolt_and_nut(by_edges(("-40", "-1")), by_edges(("-1.0005", "50")))
  with_tool(() => {
    expect run_command("", input: input) == report_of([:left, :right])
  })
}

test "scores that differ by less than a thousandth aren't equal" with scenarios {
  input = frame([
    grasp_on("bolt", by_edges(("0", "40")), "0.90001", reach: [:left]),
    grasp_on("nut", by_edges(("50", "90")), "0.90002", reach: [:left]),
  ])
  with_tool(() => {
    expect run_command("", input: input).stdout
      .starts_with("frame 1\n  left picked with grasp 2 (nut)\n  right picked nothing\n")
  })
}

test "scores that have the same nearest float are a tie, which the first wins" with scenarios {
  (low, high) = each(
    ("9007199254740992", "9007199254740993"),
    ("9007199254740995", "9007199254740996"),
    ("0.1", "0.10000000000000001"),
    ("-0", "1e-400"),
  )
  with_tool(() => {
    expect picked_of(low, high) == [0] and picked_of(high, low) == [0]
  })
}

test "scores whose nearest floats are neighbors aren't a tie" with scenarios {
  (low, high) = each(
    ("0.5", "0.5000000000000001"),
    ("9007199254740993", "9007199254740993.00000000000000000000000001"),
    ("0", "5e-324"),
  )
  with_tool(() => {
    expect picked_of(low, high) == [1] and picked_of(high, low) == [0]
  })
}
