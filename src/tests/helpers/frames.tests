// Writes frames as a recording has them. Numbers are given as text, so that a test can spell one in
// any way, or put something else in its place.
import json
import ../../grasp { Arm }
import ./samples { Sample }

// One line of a recording.
pub fn frame(grasps: [Text]) -> Text { `{"grasps":[` + grasps.join(",") + "]}\n" }

// `reach` and `pick_fails` are left out unless they're given.
pub fn grasp_on(
  object: Str,
  footprint: Str,
  score: Str = "0.5",
  reach: List<Arm>? = none,
  pick_fails: Bool? = none,
) -> Text {
  var text = "\{\"object\":{json.quote(object)},\"score\":{score},\"footprint\":{footprint}"
  if reach is some(arms) {
    text.add(",\"reach\":[{arms.map(arm => json.quote(arm.name)).join(",")}]")
  }

  if pick_fails is some(does_fail) { text.add(",\"pick_fails\":{does_fail}") }
  text + "}"
}

pub fn by_edges(x: (Str, Str), y: (Str, Str) = ("0", "20")) -> Text {
  "\{\"x\":\{\"from\":{x.0},\"to\":{x.1}},\"y\":\{\"from\":{y.0},\"to\":{y.1}}}"
}

pub fn by_center(
  x: Str,
  angle: Str,
  unit: Str = "degrees",
  size: (Str, Str) = ("90", "20"),
  y: Str = "0",
) -> Text {
  "\{\"center\":\{\"x\":{x},\"y\":{y}},\"length\":{size.0},\"width\":{size.1},\"{unit}\":{angle}}"
}

// A frame with a bolt that only left reaches and a nut that only right does, by their footprints.
pub fn bolt_and_nut(bolt: Str, nut: Str) -> Text {
  frame([
    grasp_on("bolt", bolt, "0.9", reach: [:left]),
    grasp_on("nut", nut, "0.8", reach: [:right]),
  ])
}

pub fn frame_of_samples(samples: [Sample]) -> Text {
  frame(samples.map(sample => {
    footprint = by_edges(
      ("{sample.x}", "{sample.x + sample.width}"),
      ("{sample.y}", "{sample.y + sample.depth}"),
    )
    grasp_on(sample.object.name, footprint, "{sample.score}", sample.reach.arms, sample.pick_fails)
  }))
}

// A frame in which both arms pick, unless a margin closes the 10 mm between their jaws.
pub fn well_apart() -> Text { bolt_and_nut(by_edges(("0", "10")), by_edges(("20", "30"))) }
