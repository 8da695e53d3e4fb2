// A test that doesn't call `simulate` runs the tasks in their usual order, and may rely on that. A
// simulation may hold one arm up for a whole frame, which would look just like planners that run
// one after the other.
import sim
import ./tests/helpers/model { can_end_with, clash }
import ./tests/helpers/samples { Sample, Samples, chain, exchange_arms, grasp_at, grasps_of }

// Whether no two live claims conflict, and just their untried rivals are voided.
fn keeps_the_rules(samples: [Sample], statuses: [board.Status]) -> Bool {
  for index, status in statuses {
    var has_live_rival = false
    for rival, sample in samples {
      if rival != index and statuses[rival].is_live() and clash(sample, samples[index]) {
        has_live_rival = true
      }
    }

    if status is not :failed and has_live_rival != (status is :voided) { return false }
  }

  true
}

test "at every step of a replay, no two live claims conflict" (samples: Samples, starter: Arm) {
  grasps = grasps_of(samples)
  with Bin = SharedBoard { board: Board(grasps) } {
    _ = always(() => keeps_the_rules(samples, Bin.board.statuses), () => plan_both(grasps, starter))
  }
}

test "no two live claims conflict in a crowded bin, in whatever order the arms run" {
  starter = each(Arm.all)
  samples = chain()
  grasps = grasps_of(samples)
  with Bin = SharedBoard { board: Board(grasps) } {
    outcomes = always(
      () => keeps_the_rules(samples, Bin.board.statuses),
      () => simulate(only: [], () => plan_both(grasps, starter)),
    )
    expect outcomes.any(outcome => outcome.picked is not none)
  }
}

test "neither arm waits for the other's pick to claim a grasp of its own" {
  sim.set_max_delay(0ms)
  arm = each(Arm.all)
  grasps = [grasp_at("bolt", 0, 10), grasp_at("nut", 10, 20)]
  with Bin = SharedBoard { board: Board(grasps) } {
    expect Bin.claim_grasp(arm.other(), 0)  // This pick never ends.
    expect plan(arm, grasps).picked == 1
  }
}

test "the starter gets a grasp that both arms want, and left's outcome still comes first" {
  starter = each(Arm.all)
  outcomes = replay([grasp_at("rod", 0, 10)], starter)
  expect outcomes.map(outcome => outcome.arm) == [:left, :right]
  expect outcomes[Int(starter)].picked == 0 and outcomes[Int(starter.other())].picked is none
}

test "a frame is played the same way with the arms exchanged" (samples: Samples) {
  [left, right] = replay(grasps_of(samples), :left) else panic("each arm has an outcome")
  expect replay(grasps_of(exchange_arms(samples)), :right)
    == [Outcome { ..right, arm: :left }, Outcome { ..left, arm: :right }]
}

test "both arms' picks are under way at once" {
  grasps = [grasp_at("bolt", 0, 10), grasp_at("nut", 10, 20)]
  with Bin = SharedBoard { board: Board(grasps) } {
    _ = plan_both(grasps, each(Arm.all))
    expect Bin.end_pick.calls.size == 2
    expect before Bin.end_pick(_, _) { Bin.claim_grasp.calls.size == 2 }
  }
}

test "an arm meets the other's claim while that pick is under way" {
  grasps = [
    grasp_at("bolt", 0, 10, reach: [:left], pick_fails: true),
    grasp_at("nut", 5, 15, reach: [:right], pick_fails: true),
  ]
  outcomes = replay(grasps, each(Arm.all))

  // Both picks fail, so an arm that only looked between picks would find nothing in its way.
  expect outcomes.map(outcome => outcome.failed) == [[0], [1]]
  expect outcomes.sum(outcome => outcome.avoided.size) == 1
}

test "after a failed pick, the arm that was waiting gets the next go" {
  grasps = List.filled_by(5, index => grasp_at("rod", 0, 10, pick_fails: index < 4))
  outcomes = replay(grasps, each(Arm.all))
  first = outcomes.find_where(outcome => outcome.failed.has(0)) else panic("an arm tries the best")
  expect outcomes[first].failed == [0, 2] and outcomes[first].picked == 4
  expect outcomes[1 - first].failed == [1, 3] and outcomes[1 - first].picked is none
}

test "an arm picks a rival that the other's failed pick revives" {
  grasps = [
    grasp_at("bolt", 0, 10, reach: [:left], pick_fails: true),
    grasp_at("nut", 5, 15, reach: [:right]),
  ]
  with Bin = SharedBoard { board: Board(grasps) } {
    expect Bin.claim_grasp(:left, 0)
    (outcome, _) = simulate(
      only: [],
      () => tasks.all(
        () => plan(:right, grasps),
        () => {
          _ = tasks.sleep(1h)
          bin.end_pick(:left, succeeded: false)
        },
      ),
    )
    expect outcome
      == Outcome { arm: :right, picked: 1, avoided: [Collision { wanted: 1, held: 0 }] }
  }
}

test "an arm that waits and then gets its best grasp hasn't lost the worse ones" {
  grasps = [
    grasp_at("bolt", 0, 10, score: 0.9, reach: [:left], pick_fails: true),
    grasp_at("nut", 0, 10, score: 0.8, reach: [:right]),
    grasp_at("pin", 0, 10, score: 0.1, reach: [:right]),
  ]
  [left, right] = replay(grasps, :left) else panic("each arm has an outcome")
  expect left == Outcome { arm: :left, failed: [0] }
  expect right == Outcome { arm: :right, picked: 1, avoided: [Collision { wanted: 1, held: 0 }] }
}

test "a replay ends as the model does, for some order of the arms' steps" (
  samples: Samples,
  starter: Arm,
) {
  expect can_end_with(samples, replay(grasps_of(samples), starter))
}

test "a crowded bin ends as the model does, in whatever order the arms run" {
  starter = each(Arm.all)
  outcomes = simulate(only: [], () => replay(grasps_of(chain()), starter))
  expect can_end_with(chain(), outcomes)
}

test "an arm goes without a pick only if each grasp it reaches fails or is taken" (
  samples: Samples,
  starter: Arm,
) {
  outcomes = replay(grasps_of(samples), starter)
  for outcome in outcomes {
    if outcome.picked is not none { continue }
    others_pick = outcomes[Int(outcome.arm.other())].picked
    for sample in samples {
      is_taken = others_pick is some(index) and clash(samples[index], sample)
      expect sample.pick_fails or is_taken or not sample.reach.arms.has(outcome.arm)
    }
  }
}
