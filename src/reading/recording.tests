import ../comparison { Comparison }
import ../geometry/direction { Direction }
import ../geometry/edges { Edges }
import ../geometry/turned { Center, Turned }
import ../grasp { Grasp }
import ../millimeters { Millimeters }
import ../tests/helpers/footprints { between }
import ../tests/helpers/frames { by_center, by_edges, frame, grasp_on }
import ../tests/helpers/samples { grasp_at }

fn frame_with(footprint: Str) -> Text { frame([grasp_on("bolt", footprint)]) }

const bolt = frame_with(by_edges(("-2.5", "10"), ("0", "10")))
const jaws = by_center("120", "30", y: "60")

// A frame with one of those, once a piece of it is replaced.
fn bolt_with(piece: Str, replacement: Str) -> Text { bolt.replace(piece, replacement) }
fn jaws_with(piece: Str, replacement: Str) -> Text { frame_with(jaws.replace(piece, replacement)) }

// The line's grasps, as they're compared when there are no options.
fn grasps_in(line: Str) -> List<Grasp> {
  Comparison { margin: 0, bounding_boxes: false }.grasps(parse_frame(line))
}

// Why the line is refused.
fn refusal(line: [u8]) -> Text {
  _ = parse_frame(line) catch e { return e.public_message() }
  "accepted"
}

test "unless it says otherwise, both arms reach a grasp and its pick succeeds" {
  expect grasps_in(bolt) == [grasp_at("bolt", -2.5, 10)]
  expect grasps_in(bolt_with(`"score"`, `"reach":["right"],"pick_fails":true,"score"`))
    == [grasp_at("bolt", -2.5, 10, reach: [:right], pick_fails: true)]
}

test "a frame may have no grasps" { expect parse_frame(frame([])) == [] }

fn edges_in(line: Str) -> Edges {
  :edges(edges) = parse_frame(line)[0].footprint else panic("it's given by its edges")
  edges
}

fn edge(written: Str) -> Millimeters { edges_in(bolt_with("-2.5", written)).x.from }

test "an edge is rounded to the nearest thousandth, in quotes or not" {
  quote = each("", `"`)
  expect edge("{quote}-2.5001{quote}") == -2.5
  expect edge("{quote}1.0005{quote}") == 1.001
  expect edge("{quote}-1.0005{quote}") == -1.001
  expect edge("{quote}6.123233995736766e-17{quote}") == 0
  expect edge("{quote}1e-400{quote}") == 0
}

test "all four edges are rounded to thousandths, and the score isn't" {
  footprint = by_edges(("0.0004", "1.0005"), ("2.0016", "137.48291015625"))
  grasp = parse_frame(frame([grasp_on("bolt", footprint, "0.90001")]))[0]
  expect grasp.score == 0.90001
  expect grasp.footprint == :edges(between((0, 1.001), (2.002, 137.483)))
}

test "an edge that needs no rounding means just what it says" (exact: Millimeters) {
  // Anything lower than the frame's other edge will do.
  from = if exact < 10 { exact } else { -exact }
  for written in ["{from}", "{from}0000", "{from.units}e-3", "{from}e0000", "\"{from}\""] {
    expect edge(written) == from
  }
}

test "the lowest and highest edges are accepted" {
  line = bolt_with(`-2.5,"to":10`, `-9223372036854775.808,"to":9223372036854775.807`)
  extent = edges_in(line).x
  expect extent.from.units == Int.min_value() and extent.to.units == Int.max_value()
}

test "rounding makes no overlap, and hides none that's more than a thousandth deep" {
  // These count ten-thousandths, so they include edges that need no rounding, and halves.
  for end in -25..=25 {
    for start in -25..=25 {
      first = grasps_in(bolt_with(`-2.5,"to":10`, "-1,\"to\":{end}e-4"))[0]
      second = grasps_in(bolt_with("-2.5", "{start}e-4"))[0]
      overlaps = first.footprint.overlaps(second.footprint)
      if end <= start { expect not overlaps }
      if end - start > 10 { expect overlaps }
    }
  }
}

test refusal {
  bolt_with("-2.5", "10")                     => `"grasps[0].footprint.x": must start below where it ends`
  bolt_with("-2.5", "11")                     => `"grasps[0].footprint.x": must start below where it ends`
  bolt_with("-2.5", "9.9995")                 => `"grasps[0].footprint.x": must start below where it ends`
  bolt_with("-2.5", "-9223372036854775.8085") => `"grasps[0].footprint.x.from": is out of range`
  bolt_with("-2.5", "1e999")                  => `"grasps[0].footprint.x.from": is out of range`
  bolt_with("-2.5", `"NaN"`)                  => `"grasps[0].footprint.x.from": must be a number`
  bolt_with("-2.5", `"-Infinity"`)            => `"grasps[0].footprint.x.from": must be a number`
  bolt_with("-2.5", `"+1"`)                   => `"grasps[0].footprint.x.from": must be a number`
  bolt_with("-2.5", "[1]")                    => `"grasps[0].footprint.x.from": must be a number`
  bolt_with("-2.5", "null")                   => `"grasps[0].footprint.x.from": is null`
  bolt_with("-2.5", "-1e30")                  => `"grasps[0].footprint.x.from": is out of range`
  bolt_with("0.5", `"NaN"`)                   => `"grasps[0].score": must be a finite number`
  bolt_with("0.5", "1e999")                   => `"grasps[0].score": is out of range`
  bolt_with(`"score":0.5,`, "")               => `"grasps[0].score": is needed`
  bolt_with("bolt", " ")                      => `"grasps[0].object": can't be blank`
  bolt_with("bolt", `a\nb`)                   => `"grasps[0].object": can't have a control character`
  bolt_with("0.5", `0.5,"reach":["middle"]`)  => `"grasps[0].reach[0]": must be left or right`
  bolt_with("0.5", `0.5,"raech":[]`)          => `"grasps[0].raech": isn't allowed here. Did you mean reach?`
  bolt_with("0.5", "-NaN")                    => "must be JSON, but has a syntax error at byte 36"
  bolt_with("]}", "")                         => "must be JSON, but ends too soon"
}

test "the first bare word has its path, whatever comes after it" {
  expected = `"grasps[0].score": must be a finite number`
  expect refusal(bolt_with("0.5", "NaN").replace("-2.5", "NaN")) == expected
  expect refusal(`{"grasps":[{"score":Infinity`) == expected
}

test "a bare word inside what should be a number, or in an unknown field, only has its byte" {
  value = each(`[NaN]`, `{"from":NaN}`, `1,"tilt":NaN`)
  line = each(bolt_with("0.5", value), bolt_with("-2.5", value), jaws_with("90", value))
  at = line.find_bytes("NaN") else panic("it has the word")
  expect refusal(line)
    == "must be JSON, which doesn't allow NaN or Infinity, but has one at byte {at}"
}

test "a byte order mark, as where two recordings were joined, changes no such error" {
  line = bolt_with(each("0.5", `"bolt"`), each("NaN", "-NaN"))
  expect refusal("\u{feff}{line}") == refusal(line)
}

fn turned_with(piece: Str, replacement: Str) -> Turned {
  footprint = grasps_in(jaws_with(piece, replacement))[0].footprint
  :turned(turned) = footprint else panic("it's given by its center")
  turned
}

test "turned jaws may give degrees or radians, and their fields in any order" {
  direction = Direction { x: 866_025_403, y: 500_000_000 }
  expected = Turned { center: Center { x: 120, y: 60 }, length: 90, width: 20, direction }
  expect turned_with("30", "3e1") == expected
  expect turned_with(`"degrees":30`, `"radians":0.5235987755982988`) == expected
  expect turned_with(jaws, `{ "degrees":30, "width":20, "length":90, "center":{"y":60,"x":120} }`)
    == expected
}

test "a center and a size are rounded as edges are, and the angle isn't" {
  expect turned_with(`120,"y":60`, `1.0005,"y":"-1.0005"`).center == Center { x: 1.001, y: -1.001 }
  expect turned_with("90", `"9.00004e1"`).length == 90
  expect turned_with(":20", ":0.9995").width == 1
  expect turned_with("30", "0.0001").direction.y == 1745
}

test "turned jaws read back as they're written" {
  grasps = parse_frame(frame_with(jaws))
  expect parse_frame(json.encode(Frame { grasps })) == grasps
}

test refusal {
  jaws_with("120", "100000.0004")                 => "accepted"
  jaws_with("120", "100000.0005")                 => `"grasps[0].footprint.center.x": must be -100,000 to 100,000`
  jaws_with("60", "-100000.0004")                 => "accepted"
  jaws_with("60", "-100000.0005")                 => `"grasps[0].footprint.center.y": must be -100,000 to 100,000`
  jaws_with("60", "1e30")                         => `"grasps[0].footprint.center.y": is out of range`
  jaws_with("90", "10000.0004")                   => "accepted"
  jaws_with("90", "10000.0005")                   => `"grasps[0].footprint.length": must be 1 to 10,000`
  jaws_with("90", "-90")                          => `"grasps[0].footprint.length": must be 1 to 10,000`
  jaws_with(":20", ":0.9994")                     => `"grasps[0].footprint.width": must be 1 to 10,000`
  jaws_with("30", "360")                          => "accepted"
  jaws_with("30", "-360")                         => "accepted"
  jaws_with("30", "360.0001")                     => `"grasps[0].footprint.degrees": must be -360 to 360`
  jaws_with("30", "-360.0001")                    => `"grasps[0].footprint.degrees": must be -360 to 360`
  jaws_with("30", `"30"`)                         => `"grasps[0].footprint.degrees": must be a number`
  jaws_with("30", `"NaN"`)                        => `"grasps[0].footprint.degrees": must be a finite number`
  jaws_with("30", "1e999")                        => `"grasps[0].footprint.degrees": is out of range`
  jaws_with(`degrees":30`, `radians":6.2832`)     => "accepted"
  jaws_with(`degrees":30`, `radians":-6.2832`)    => "accepted"
  jaws_with(`degrees":30`, `radians":6.28321`)    => `"grasps[0].footprint.radians": must be -6.2832 to 6.2832`
  jaws_with(`degrees":30`, `radians":-6.28321`)   => `"grasps[0].footprint.radians": must be -6.2832 to 6.2832`
  jaws_with("30", `30,"radians":0.5236`)          => `"grasps[0].footprint": must have exactly one of degrees and radians`
  jaws_with(`,"degrees":30`, "")                  => `"grasps[0].footprint": must have exactly one of degrees and radians`
  jaws_with("30", `30,"radians":null`)            => `"grasps[0].footprint.radians": is null`
  jaws_with(`"center":{"x":120,"y":60},`, "")     => `"grasps[0].footprint.center": is needed`
  jaws_with(`,"y":60`, "")                        => `"grasps[0].footprint.center.y": is needed`
  jaws_with(`"length":90,`, "")                   => `"grasps[0].footprint.length": is needed`
  jaws_with(`"width":20,`, "")                    => `"grasps[0].footprint.width": is needed`
  jaws_with("60", `60,"z":0`)                     => `"grasps[0].footprint.center.z": isn't allowed here`
  jaws_with("center", "centre")                   => `"grasps[0].footprint.centre": isn't allowed here. Did you mean center?`
  jaws_with("30", `30,"y":{"from":0,"to":1}`)     => `"grasps[0].footprint.center": isn't allowed here`
  frame_with(`{"x":{"from":0,"to":1},"width":1}`) => `"grasps[0].footprint.width": isn't allowed here`
  frame_with("\{}")                               => `"grasps[0].footprint.x": is needed`
  frame_with("null")                              => `"grasps[0].footprint": is null`
  frame_with("[]")                                => `"grasps[0].footprint": must be an object`
}

// These make a good frame that has every field there is, so that each value can be spoiled in turn.
// A new field needs a place here.
table Form | footprint: Str {
  edges    | `{"x":{"from":-2.5,"to":10},"y":{"from":0,"to":1e1}}`
  degrees  | jaws
  radians  | `{"radians":0.5,"width":20,"length":90,"center":{"y":60,"x":120}}`
}

// Some of these would mislead a search of the frame's text.
table Name | written: Str {
  plain    | `"bolt"`
  word     | `"NaN"`
  fields   | `"\",\"score\":-Infinity,\"score\":[{\\"`
  accented | `"écrou"`
}

type Shapes = List<(Form, Name)> where it.size <= 3

fn full_frame(shapes: Shapes) -> Text {
  grasps = shapes.map(((form, name)) => {
    "\{\"object\":{name.written},\"reach\":[\"left\",\"right\"],\"footprint\":{form.footprint},"
      + `"pick_fails":true,"score":0.5}`
  })

  frame(grasps).trim()
}

// A value in a frame, and the text on either side of it, which is spaced as Python writes it.
data Spot { path: Text, before: Text, value: Text, after: Text }

// The spot itself, and every one inside it.
fn spots_in(spot: Spot) -> List<Spot> {
  document = json.parse(spot.value)
  var parts = List<Spot>(), brackets = ("[", "]")
  for item in document.root().as_list() else json.no_items {
    parts.push(Spot { path: "[{parts.size}]", before: "", value: item.json(), after: "" })
  }

  for member in document.root().as_object() else json.no_members {
    brackets = ("\{", "}")
    before = "{json.quote(member.name)}: "
    parts.push(Spot { path: ".{member.name}", before, value: member.value.json(), after: "" })
  }

  var spots: List<Spot> = [spot]
  for index, part in parts {
    earlier = parts[..index].map(other => "{other.before}{other.value}, ").join("")
    later = parts[index + 1..].map(other => ", {other.before}{other.value}").join("")
    spots.append(spots_in(Spot {
      path: "{spot.path}{part.path}".trim_prefix("."),
      before: "{spot.before}{brackets.0}{earlier}{part.before}",
      value: part.value,
      after: "{later}{brackets.1}{spot.after}",
    }))
  }

  spots
}

fn spots_of(shapes: Shapes) -> List<Spot> {
  spots_in(Spot { path: "", before: "", value: full_frame(shapes), after: "" })
}

// The frame, with this in place of the spot's value.
fn Spot.holding(self, value: Str) -> Text { "{@before}{value}{@after}" }

test "whichever field is repeated, the error has its path" (shapes: Shapes) {
  for spot in spots_of(shapes) {
    expect refusal(spot.holding(spot.value)) == "accepted"

    document = json.parse(spot.value)
    for member in document.root().as_object() else json.no_members {
      path = "{spot.path}.{member.name}"
      escaped = "\\u{Int(member.name[0]).hex(4)}{member.name[1..]}"
      for name in [member.name, escaped[..]] {
        for value in [member.value.json()[..], "null"] {
          // It comes last, so other fields may lie between the two.
          repeated = "{spot.value.trim_suffix("}")},\"{name}\":{value}}"
          expect refusal(spot.holding(repeated)) == "\"{path.trim_prefix(".")}\": is repeated"
        }
      }
    }
  }
}

fn each_word() -> Str { each("NaN", "Infinity", "-Infinity") }

test "a bare word has its path wherever a number was, and elsewhere its byte" (shapes: Shapes) {
  word = each_word()
  for spot in spots_of(shapes) {
    expected = if json.Number.of(spot.value) is not none {
      "\"{spot.path}\": must be a finite number"
    } else {
      "must be JSON, which doesn't allow NaN or Infinity, but has one at byte {spot.before.size}"
    }

    expect refusal(spot.holding(word)) == expected
  }
}

test "no error advises null or a string, at whichever byte a word is added" (shapes: Shapes) {
  word = each_word()
  line = concat([each("", "\u{feff}"), full_frame(shapes)])
  for at in 0..=line.size {
    reason = refusal(concat([line[..at], word, line[at..]]))
    expect not reason.contains("null") and not reason.contains("string")
  }
}
