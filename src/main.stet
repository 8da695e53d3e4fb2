// grasp-claims [--margin MM] [--bounding-boxes] [RECORDING]
import cli
import io
import json
import system
import ./comparison { Comparison }
import ./margin { Margin }
import ./planner
import ./reading/recording
import ./report { Report }

// Replays recorded vision frames through two arms' planners at once, and prints each arm's picks,
// the collisions that it avoided and the grasps that it lost to the other arm.
data Options {
  recording: cli.File?,  // one frame of JSON on each line; standard input if there's none
  // count each footprint as MM millimeters wider on each side, up to 1,000 (0.000 by default)
  margins: List<Margin>,
  bounding_boxes: Bool,  // count each footprint that's given by its center as its bounding box
}

Options is cli.Cli { recording as "RECORDING", margins as "--margin MM" }

// The last margin counts. They're a list so that each is checked, and not just that one.
fn Options.comparison(self) -> Comparison {
  Comparison { margin: @margins.last() else 0, bounding_boxes: @bounding_boxes }
}

type Failure = bad_frame(line_number: Int, reason: Text) | output_lost(io.Error)

fn print(text: Str) {
  io.write_stdout(text) catch e { fail Failure.output_lost(e) }
}

// Prints each frame as it's replayed, so a recording may be longer than memory would hold.
fn replay_all(options: Options) {
  var report = Report(), line_number = 0
  io.reader_or_stdin(options.recording?.path()).each_line(line => {
    line_number += 1
    if line.trim().is_empty() { return }

    recorded = recording.parse_frame(line) catch json.Error(e) {
      fail Failure.bad_frame(line_number, e.public_message())
    }

    grasps = options.comparison().grasps(recorded)
    starter = planner.starter_of(report.frames + 1)
    print(report.add_frame(grasps, planner.replay(grasps, starter)))
  })

  print(report.summary())
}

fn main() -> u8 {
  options = cli.read<Options>("grasp-claims") catch e { return cli.report(e) }
  replay_all(options) catch e {
    return match e {
      Failure(:bad_frame(line_number, reason)) =>
        io.report(1, "grasp-claims: line {line_number}: {system.unquoted_line(reason)}")
      io.Error(reason) => io.report(2, "grasp-claims: {reason}")
      Failure(:output_lost(reason)) => io.report(3, "grasp-claims: output was lost: {reason}")
    }
  }

  0
}
