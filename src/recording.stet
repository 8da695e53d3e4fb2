// Reads a recording, which has one frame of JSON on each line.
import json { Json }
import ./grasp { Grasp }

data Frame is Json { grasps: List<Grasp> }

// An unknown field is refused, since a misspelled `reach` would send an arm where it can't go.
pub fn parse_frame(line: [u8]) -> List<Grasp> {
  // Parsing first keeps "line 1" out of the errors, which would be wrong for most of a recording.
  document = json.parse(line)
  document.root().decode_strict<Frame>(accepts_non_finite: false).grasps
}
