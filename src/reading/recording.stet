// Reads a recording, which has one frame of JSON on each line.
part errors

import json { Json }
import ../grasp { Arm, ObjectName, Score }
import ./forms { RecordedFootprint }

pub data RecordedGrasp {
  object: ObjectName,
  footprint: RecordedFootprint,
  score: Score,
  reach: List<Arm> = [:left, :right],
  pick_fails: Bool = false,
}

data Frame is Json { grasps: List<RecordedGrasp> }

// An unknown field is refused, since a misspelled `reach` would send an arm where it can't go.
pub fn parse_frame(line: [u8]) -> List<RecordedGrasp> {
  // Parsing first keeps "line 1" out of the errors, which would be wrong for most of a recording.
  document = json.parse(line) catch e { fail explained(e, line) }
  document.root().decode_strict<Frame>(accepts_non_finite: false).grasps
}
