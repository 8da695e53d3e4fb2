import ./edges { Extent, Edges, Millimeters }
import ./samples { grasp_at }

const bolt = `{"grasps":[{"object":"bolt","score":0.5,`
  + `"footprint":{"x":{"from":-2.5,"to":10},"y":{"from":0,"to":10}}}]}`

// Why the frame above is refused once a piece of it is replaced.
fn refusal(piece: Str, replacement: Str) -> Text {
  _ = parse_frame(bolt.replace(piece, replacement)) catch e { return e.public_message() }
  "accepted"
}

test "unless it says otherwise, both arms reach a grasp and its pick succeeds" {
  expect parse_frame(bolt) == [grasp_at("bolt", -2.5, 10)]
  expect parse_frame(bolt.replace(`"score"`, `"reach":["right"],"pick_fails":true,"score"`))
    == [grasp_at("bolt", -2.5, 10, reach: [:right], pick_fails: true)]
}

test "a frame may have no grasps" { expect parse_frame(`{"grasps":[]}`) == [] }

fn edge(written: Str) -> Millimeters {
  parse_frame(bolt.replace("-2.5", written))[0].footprint.x.from
}

test "an edge is rounded to the nearest thousandth, in quotes or not" {
  quote = each("", `"`)
  expect edge("{quote}-2.5001{quote}") == -2.5
  expect edge("{quote}1.0005{quote}") == 1.001
  expect edge("{quote}-1.0005{quote}") == -1.001
  expect edge("{quote}6.123233995736766e-17{quote}") == 0
  expect edge("{quote}1e-400{quote}") == 0
}

test "all four edges are rounded, and the score isn't" {
  line = `{"grasps":[{"object":"bolt","score":0.90001,"footprint":`
    + `{"x":{"from":0.0004,"to":1.0005},"y":{"from":2.0016,"to":137.48291015625}}}]}`
  grasp = parse_frame(line)[0]
  expect grasp.score == 0.90001
  expect grasp.footprint
    == Edges { x: Extent { from: 0, to: 1.001 }, y: Extent { from: 2.002, to: 137.483 } }
}

test "an edge that needs no rounding means just what it says" (exact: Millimeters) {
  // Anything lower than the frame's other edge will do.
  from = if exact < 10 { exact } else { -exact }
  for written in ["{from}", "{from}0000", "{from.units}e-3", "{from}e0000", "\"{from}\""] {
    expect edge(written) == from
  }
}

test "the lowest and highest edges are accepted" {
  line = bolt.replace(`-2.5,"to":10`, `-9223372036854775.808,"to":9223372036854775.807`)
  extent = parse_frame(line)[0].footprint.x
  expect extent.from.units == Int.min_value() and extent.to.units == Int.max_value()
}

test "rounding makes no overlap, and hides none that's more than a thousandth deep" {
  // These count ten-thousandths, so they include edges that need no rounding, and halves.
  for end in -25..=25 {
    for start in -25..=25 {
      first = parse_frame(bolt.replace(`-2.5,"to":10`, "-1,\"to\":{end}e-4"))[0]
      second = parse_frame(bolt.replace("-2.5", "{start}e-4"))[0]
      overlaps = first.footprint.overlaps(second.footprint)
      if end <= start { expect not overlaps }
      if end - start > 10 { expect overlaps }
    }
  }
}

test refusal {
  "-2.5", "10"                     => `"grasps[0].footprint.x": must start below where it ends`
  "-2.5", "11"                     => `"grasps[0].footprint.x": must start below where it ends`
  "-2.5", "9.9995"                 => `"grasps[0].footprint.x": must start below where it ends`
  "-2.5", "-9223372036854775.8085" => `"grasps[0].footprint.x.from": is out of range`
  "-2.5", "1e999"                  => `"grasps[0].footprint.x.from": is out of range`
  "-2.5", `"NaN"`                  => `"grasps[0].footprint.x.from": must be a number`
  "-2.5", `"-Infinity"`            => `"grasps[0].footprint.x.from": must be a number`
  "-2.5", `"+1"`                   => `"grasps[0].footprint.x.from": must be a number`
  "-2.5", "[1]"                    => `"grasps[0].footprint.x.from": must be a number`
  "-2.5", "null"                   => `"grasps[0].footprint.x.from": is null`
  "-2.5", "-1e30"                  => `"grasps[0].footprint.x.from": is out of range`
  "0.5", `"NaN"`                   => `"grasps[0].score": must be a finite number`
  "0.5", "1e999"                   => `"grasps[0].score": is out of range`
  `"score":0.5,`, ""               => `"grasps[0].score": is needed`
  "bolt", " "                      => `"grasps[0].object": can't be blank`
  "bolt", `a\nb`                   => `"grasps[0].object": can't have a control character`
  "0.5", `0.5,"reach":["middle"]`  => `"grasps[0].reach[0]": must be left or right`
  "0.5", `0.5,"raech":[]`          => `"grasps[0].raech": isn't allowed here. Did you mean reach?`
  "]}", ""                         => "must be JSON, but ends too soon"
}
