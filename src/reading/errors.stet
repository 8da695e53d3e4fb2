// Finds the field at fault in a line that the JSON parser refuses.
part of recording

import format { Shape }
import ../geometry/edges { Edges }
import ./forms { RecordedTurned }

const non_finite_words: List<Text> = ["NaN", "Infinity", "-Infinity"]
const byte_order_mark = "\u{feff}"

// These come from the types, which are the only list of a frame's fields. A footprint has a reader
// of its own, which hides its forms from the frame's shape.
const frame_shape = format.layout<Frame, json.Format>.shape()

const form_shapes: List<Shape> = [
  format.layout<Edges, json.Format>.shape(),
  format.layout<RecordedTurned, json.Format>.shape(),
]

// The parser's errors have no path. This reads a refused line again, to find the field at fault.
fn explained(problem: json.Error, line: [u8]) -> json.Error {
  match (problem.cause, problem.offset) {
    (:duplicate_name, _) => repeat_in(parse_with_repeats(line).root()) else problem
    (:not_json, some(at)) if non_finite_words.any(word => line[at..].starts_with(word)) => {
      start = line[..at].strip_prefix(byte_order_mark) else line[..at]

      // The parser's own reason advises null or a string, and a frame takes neither.
      not_finite_after(start) else json.Error {
        ..problem,
        reason: "must be JSON, which doesn't allow NaN or Infinity, but has one at byte {start.size}",
      }
    }
    else => problem
  }
}

fn parse_with_repeats(text: [u8]) -> json.Doc {
  json.parse_with(text, json.Options { allow_duplicates: true, keep_deeper_raw: true })
}

// The error for the first field that's repeated. The parser limits the depth.
fn repeat_in(value: json.Node) -> json.Error? {
  var names = Set<Text>()
  for member in value.as_object() else json.no_members {
    if names.has(member.name) { return member.value.error("is repeated") }
    names.add(member.name)
    if repeat_in(member.value) is some(found) { return found }
  }

  for item in value.as_list() else json.no_items {
    if repeat_in(item) is some(found) { return found }
  }

  none
}

// The error for a word that follows this start of a line, or none unless a number belongs there.
// A null takes the word's place and the frame is closed, which makes that its last value.
fn not_finite_after(start: [u8]) -> json.Error? {
  text = try start.utf8()
  document = parse_with_repeats(try json.complete_partial("{text}null "))
  not_finite_at_end(document.root(), [])
}

fn not_finite_at_end(value: json.Node, path: [Str]) -> json.Error? {
  match value.value() {
    :object(members) => {
      last = try members.list().last()
      not_finite_at_end(last.value, path + [last.name])
    }
    :list(items) => not_finite_at_end(value.item(items.count() - 1), path + ["[]"])
    :null if takes_number(path) => value.error("must be a finite number")
    else => none
  }
}

// In a path, "[]" is any item of a list.
fn takes_number(path: [Str]) -> Bool {
  if path is ["grasps", "[]", "footprint", ..] {
    form_shapes.any(shape => has_number_at(shape, path[3..]))
  } else {
    has_number_at(frame_shape, path)
  }
}

fn has_number_at(shape: Shape, path: [Str]) -> Bool {
  match shape {
    :checked(inner, _) | :optional(inner) => has_number_at(inner, path)
    :list(item) => path is ["[]", ..] and has_number_at(item, path[1..])
    :record(fields) =>
      fields.any(field => path.first() == field.name and has_number_at(field.shape, path[1..]))
    :float | :int | :within(_, _) => path.is_empty()
    :anything => path.is_empty()  // This is Millimeters, which has a reader of its own too.
    else => false
  }
}
