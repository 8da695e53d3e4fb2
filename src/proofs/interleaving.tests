import ../choice { Collision }
import ../tests/helpers/model { can_end_with }
import ../tests/helpers/samples { Samples, grasp_at, grasps_of }

test "whichever arm steps first gets a contested grasp" {
  grasps = [grasp_at("rod", 0, 10)]
  avoided: List<Collision> = [Collision { wanted: 0, held: 0 }]
  expect replay_in_order(grasps, [:left, :right]) == Ending {
    left: Outcome { arm: :left, picked: 0 },
    right: Outcome { arm: :right, avoided, lost: Set.of([0]) },
    steps: 4,
  }

  expect replay_in_order(grasps, [:right, :right]) == Ending {
    left: Outcome { arm: :left, avoided, lost: Set.of([0]) },
    right: Outcome { arm: :right, picked: 0 },
    steps: 3,
  }
}

test "steps in any order end as the model allows" (samples: Samples, order: List<Arm>) {
  ending = replay_in_order(grasps_of(samples), order)
  expect can_end_with(samples, [ending.left, ending.right])
}
