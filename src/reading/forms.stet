// The two forms in which a recording gives a footprint.
import format
import json { Json }
import ../geometry/direction { Direction }
import ../geometry/edges { Edges }
import ../geometry/turned { Center }
import ../millimeters { Millimeters }

// Before any option is applied. It can't be compared until comparison.stet has made it a Footprint.
pub type RecordedFootprint = edges(Edges) | turned(RecordedTurned)

pub type RecordedSide = Millimeters where 1 <= it <= 10_000, "must be 1 to 10,000"
pub type Degrees = F64 where -360.0 <= it <= 360.0, "must be -360 to 360"
pub type Radians = F64 where -6.2832 <= it <= 6.2832, "must be -6.2832 to 6.2832"

pub data RecordedTurned {
  center: Center,
  length: RecordedSide,
  width: RecordedSide,
  degrees: Degrees? = none,
  radians: Radians? = none,
} where (degrees is none) != (radians is none), "must have exactly one of degrees and radians"

pub RecordedTurned is Json { null_is_none = false }

const edges_fields = format.names_of<Edges, json.Format>()
const turned_fields = format.names_of<RecordedTurned, json.Format>()

pub fn RecordedTurned.direction(self) -> Direction {
  match (@degrees, @radians) {
    (some(degrees), _) => Direction.at(degrees.to_radians())
    (_, some(radians)) => Direction.at(radians)
    else => panic("it has an angle")
  }
}

// Each form has its own reader, so that an error only speaks of that form's fields.
pub RecordedFootprint is Json {
  // Json needs a writer too, though the command never writes any.
  fn put_to(self, edit out: json.Out, depth: format.Levels) {
    match self {
      :edges(edges) => edges.put_to(edit out, depth)
      :turned(jaws) => jaws.put_to(edit out, depth)
    }
  }

  fn get_from<I: format.Reader of json.In>(
    edit input: I,
    depth: format.Levels,
  ) -> RecordedFootprint? {
    if try input.own(own => some(is_turned_next(copy own) == true)) {
      :turned(try RecordedTurned.get_from(edit input, depth))
    } else {
      :edges(try Edges.get_from(edit input, depth))
    }
  }
}

// Whether the next value has a field of the turned form, and none of the other. Returns none if it
// isn't an object. It reads its own copy of the input, so the caller's stays where it is.
fn is_turned_next(take input: json.In) -> Bool? {
  _ = try input.begin_map()
  var count = 0, is_turned = false
  while try input.more_entries(count) {
    name = try input.key()
    if edges_fields.has(name) { return false }
    is_turned = is_turned or turned_fields.has(name)
    _ = try input.skip()
    count += 1
  }

  is_turned
}
