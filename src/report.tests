import ./choice { Collision }
import ./tests/helpers/samples { grasp_at }

fn grasps() -> List<Grasp> {
  [
    grasp_at("bolt", 0, 10),
    grasp_at("nut", 5, 15),
    grasp_at("bolt", 20, 30),
    grasp_at("pin", 40, 50),
  ]
}

fn contested() -> List<Outcome> {
  [
    Outcome { arm: :left, picked: 0 },
    Outcome {
      arm: :right,
      failed: [3],
      avoided: [Collision { wanted: 1, held: 0 }],
      lost: Set.of([2, 1]),
    },
  ]
}

test "a frame lists each arm's picks, collisions avoided and grasps lost" {
  var report = Report()
  expect report.add_frame(grasps(), contested()) == """
    frame 1
      left picked with grasp 1 (bolt)
      right failed with grasp 4 (pin)
      right picked nothing
        avoided a collision: it wanted grasp 2 (nut) while left held grasp 1 (bolt)
        lost to left: grasp 2 (nut), grasp 3 (bolt)

    """
}

test "left's collisions and losses are put down to right" {
  var report = Report()
  outcomes = [
    Outcome { arm: :left, avoided: [Collision { wanted: 1, held: 0 }], lost: Set.of([1]) },
    Outcome { arm: :right, picked: 0 },
  ]
  expect report.add_frame(grasps(), outcomes) == """
    frame 1
      left picked nothing
        avoided a collision: it wanted grasp 2 (nut) while right held grasp 1 (bolt)
        lost to right: grasp 2 (nut)
      right picked with grasp 1 (bolt)

    """
}

test "the summary adds up each arm's frames" {
  var report = Report()
  for _ in 0..3 { _ = report.add_frame(grasps(), contested()) }
  _ = report.add_frame(grasps(), [Outcome { arm: :left }, Outcome { arm: :right, picked: 1 }])
  expect report.summary() == """
    total for 4 frames
      left: 3 picks, 0 failed picks, 0 collisions avoided, 0 grasps lost
      right: 1 pick, 3 failed picks, 3 collisions avoided, 6 grasps lost

    """
}
