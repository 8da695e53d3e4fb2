import ./samples { grasp_at }

const bolt = `{"grasps":[{"object":"bolt","score":0.5,`
  + `"footprint":{"x":{"from":-2.5,"to":10},"y":{"from":0,"to":10}}}]}`

// Why the frame above is refused once a piece of it is replaced.
fn refusal(piece: Str, replacement: Str) -> Text {
  _ = parse_frame(bolt.replace(piece, replacement)) catch e { return e.public_message() }
  "accepted"
}

test "unless it says otherwise, both arms reach a grasp and its pick succeeds" {
  expect parse_frame(bolt) == [grasp_at("bolt", -2.5, 10)]
  expect parse_frame(bolt.replace(`"score"`, `"reach":["right"],"pick_fails":true,"score"`))
    == [grasp_at("bolt", -2.5, 10, reach: [:right], pick_fails: true)]
}

test "a frame may have no grasps" { expect parse_frame(`{"grasps":[]}`) == [] }

test refusal {
  "-2.5", "10"                    => `"grasps[0].footprint.x": must start below where it ends`
  "-2.5", "11"                    => `"grasps[0].footprint.x": must start below where it ends`
  "-2.5", "-2.5001"               => `"grasps[0].footprint.x.from": must have at most 3 digits after the point`
  "-2.5", "-1e30"                 => `"grasps[0].footprint.x.from": is out of range`
  "0.5", `"NaN"`                  => `"grasps[0].score": must be a finite number`
  "0.5", "1e999"                  => `"grasps[0].score": is out of range`
  `"score":0.5,`, ""              => `"grasps[0].score": is needed`
  "bolt", " "                     => `"grasps[0].object": can't be blank`
  "bolt", `a\nb`                  => `"grasps[0].object": can't have a control character`
  "0.5", `0.5,"reach":["middle"]` => `"grasps[0].reach[0]": must be left or right`
  "0.5", `0.5,"raech":[]`         => `"grasps[0].raech": isn't allowed here. Did you mean reach?`
  "]}", ""                        => "must be JSON, but ends too soon"
}
