import concurrency_check { Call, Timing }
import ./tests/helpers/model { Model }
import ./tests/helpers/samples { Samples, grasp_at, grasps_of }

type Request = claim_for(Arm) | release_for(Arm)
type Answer = claimed(Size?) | released

fn ask(request: Request) -> Answer {
  match request {
    :claim_for(arm) => :claimed(if claim_best(arm).move is :pick(index) { index } else { none })
    :release_for(arm) => {
      end_pick(arm, succeeded: false)
      :released
    }
  }
}

// Tries for a claim several times, and releases each one that it gets.
fn claim_and_release(arm: Arm) -> List<Call<Request, Answer>> {
  pace = Timing { gaps: [0s, 1ms, 5ms] }
  var calls = List<Call<Request, Answer>>()
  for _ in 0..4 {
    call = concurrency_check.call(Request.claim_for(arm), pace, ask)
    calls.push(call)
    if call.result is some(:claimed(some(_))) {
      calls.push(concurrency_check.call(Request.release_for(arm), pace, ask))
    }
  }

  calls
}

fn fits(edit expected: Model, call: Call<Request, Answer>) -> Bool {
  match call.request {
    :claim_for(arm) => call.result == :claimed(expected.claim_best(arm))
    :release_for(arm) => {
      expected.release(arm)
      call.result == :released
    }
  }
}

test "concurrent claims and releases match some one-at-a-time order" (samples: Samples) {
  with Bin = SharedBoard { board: Board(grasps_of(samples)) } {
    calls = concurrency_check.merge(tasks.map(Arm.all, claim_and_release))
    expect calls.all(call => call.result is not none)
    expect concurrency_check.find_violation(Model { samples }, calls, fits) is none
  }
}

test "when both arms go for one object at once, just one gets it"
    with Bin = SharedBoard { board: Board([grasp_at("rod", 0, 10), grasp_at("rod", 50, 60)]) } {
  moves = simulate(only: [], () => tasks.map(Arm.all, arm => claim_best(arm).move))
  expect moves == [:pick(0), :wait] or moves == [:wait, :pick(0)]
}
