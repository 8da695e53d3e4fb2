// Which values of --margin are refused, and which one counts.
import server/scenarios { CommandResult, run_command }
import ../main { with_tool }
import ./helpers/frames { bolt_and_nut, by_edges, frame, well_apart }
import ./helpers/reports { report_of }

table margin_error(value: Str) -> Str {
  "1000.001" or "-0.001" or "2000" => ": must be 0 to 1,000"
  ""                               => " needs a value after it: MM"
  else                             => " has to be a number with at most 3 decimal places"
}

fn margin_refused(value: Str) -> CommandResult {
  stderr = "grasp-claims: --margin{margin_error(value)} (see --help)\n"
  CommandResult { exit_code: 2, stderr }
}

table GivenMargin | value: Str | is_valid: Bool {
  zero            | "0"        | true
  narrow          | "2"        | true
  wide            | "9"        | true
  largest         | "1000"     | true
  too_large       | "1000.001" | false
  negative        | "-0.001"   | false
  too_fine        | "2.5001"   | false
  no_number       | "x"        | false
}

type GivenMargins = List<(GivenMargin, Bool)> where 1 <= it.size <= 4

test "a margin that's missing, out of range, too fine or no number is refused" with scenarios {
  value = each("", "1000.001", "-0.001", "0.0001", "2.5001", "1e30", "2mm", "NaN", "in")
  with_tool(files: [("in", frame([]))], () => {
    expect run_command("--margin {value}", input: frame([])) == margin_refused(value)
  })
}

test "a wrong margin is refused even if a good one follows it" with scenarios {
  value = each("x", "2000")
  with_tool(() => {
    expect run_command("--margin {value} --margin 2", input: well_apart()) == margin_refused(value)
  })
}

test "a replay starts just when every margin is valid, and the last counts" (given: GivenMargins)
    with scenarios {
  args = given
    .map(((margin, is_joined)) => "--margin{if is_joined { "=" } else { " " }}{margin.value}")
    .join(" ")

  // The jaws are 10 mm apart in one frame, and 3 mm in the other.
  input = well_apart() + bolt_and_nut(by_edges(("0", "10")), by_edges(("13", "30")))
  expected = match given.map(((margin, _)) => margin).first_where(margin => not margin.is_valid) {
    some(wrong) => margin_refused(wrong.value)
    none => match given[given.size - 1].0 {
      :zero => report_of([:both, :both])
      :narrow => report_of([:both, :right])
      else => report_of([:left, :right])
    }
  }

  with_tool(() => { expect run_command(args, input: input) == expected })
}
