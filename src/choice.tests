import ./tests/helpers/samples { grasp_at }

fn uncontested(move: Move) -> Choice { Choice { move, passed_over: [], avoided: none } }

test "an arm chooses the best grasp that it can reach, and the first of equals" {
  board = Board([
    grasp_at("pin", 0, 10, score: -3.0),
    grasp_at("bolt", 20, 30, score: 0.9, reach: [:right]),
    grasp_at("nut", 40, 50, score: 0.7),
    grasp_at("washer", 60, 70, score: 0.7),
  ])
  expect choose(board, :left) == uncontested(:pick(2))
  expect choose(board, :right) == uncontested(:pick(1))
}

test "an arm passes over the better grasps that the other arm holds or has voided" {
  var board = Board([
    grasp_at("bolt", 0, 10, score: 0.8),
    grasp_at("nut", 5, 15, score: 0.9, reach: [:right]),
    grasp_at("pin", 20, 30, score: 0.5),
    grasp_at("bolt", 40, 50, score: 0.1),
  ])
  expect board.claim_grasp(:left, 0)
  expect choose(board, :right)
    == Choice { move: :pick(2), passed_over: [0, 1], avoided: Collision { wanted: 1, held: 0 } }
}

test "an arm with nothing open waits only while the other's pick may fail" {
  var board = Board([grasp_at("bolt", 0, 10), grasp_at("nut", 5, 15)])
  expect board.claim_grasp(:left, 0)
  expect choose(board, :right).move == :wait
  expect board.release(:left)
  expect choose(board, :right) == uncontested(:pick(1))
  expect board.claim_grasp(:left, 1)
  expect board.confirm(:left)
  expect choose(board, :right).move == :stop
}

test "an arm that can reach nothing stops at once" {
  var board = Board([grasp_at("bolt", 0, 10, reach: [:left])])
  expect board.claim_grasp(:left, 0)
  expect choose(board, :right) == uncontested(:stop)
  expect choose(Board([]), :right) == uncontested(:stop)
}
