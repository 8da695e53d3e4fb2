// Reads a recording, which has one frame of JSON on each line.
import json { Json }
import ./grasp { Grasp }

data Frame is Json { grasps: List<Grasp> }

// An unknown field is refused, since a misspelled `reach` would send an arm where it can't go.
pub fn parse_frame(line: [u8]) -> List<Grasp> {
  // Parsing first keeps "line 1" out of the errors, which would be wrong for most of a recording.
  document = json.parse(line) catch e { fail explained(e, line) }
  document.root().decode_strict<Frame>(accepts_non_finite: false).grasps
}

// The parser's errors have no path. This reads a refused line again, to find the field at fault.
fn explained(problem: json.Error, line: [u8]) -> json.Error {
  if problem.cause is not :duplicate_name { return problem }
  repeat_in(parse_with_repeats(line).root()) else problem
}

fn parse_with_repeats(text: [u8]) -> json.Doc {
  json.parse_with(text, json.Options { allow_duplicates: true, keep_deeper_raw: true })
}

// The error for the first field that's repeated. The parser limits the depth.
fn repeat_in(value: json.Node) -> json.Error? {
  var names = Set<Text>()
  for member in value.as_object() else json.no_members {
    if names.has(member.name) { return member.value.error("is repeated") }
    names.add(member.name)
    if repeat_in(member.value) is some(found) { return found }
  }

  for item in value.as_list() else json.no_items {
    if repeat_in(item) is some(found) { return found }
  }

  none
}
