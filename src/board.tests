import ./tests/helpers/samples { grasp_at }

// Grasp 1 overlaps grasps 0 and 2, which only touch each other. Grasp 3 is on grasp 0's object.
fn crowded_board() -> Board {
  Board([
    grasp_at("bolt", 0, 10),
    grasp_at("nut", 5, 15),
    grasp_at("washer", 10, 20),
    grasp_at("bolt", 50, 60),
    grasp_at("pin", 80, 90, reach: [:right]),
  ])
}

test "a claim voids its rivals, and nothing else" {
  var board = crowded_board()
  expect board.claim_grasp(:left, 0)
  expect board.statuses == [:picking(:left), :voided, :open, :voided, :open]
}

test "a grasp that's claimed or voided can't be claimed" {
  var board = crowded_board()
  expect board.claim_grasp(:left, 0)
  expect not board.claim_grasp(:right, each(0, 1, 3))
  expect board.claim_grasp(:right, 2)
}

test "an arm holds one claim, on a grasp that it can reach" {
  var board = crowded_board()
  expect not board.claim_grasp(:left, 4)
  expect board.claim_grasp(:left, 0)
  expect not board.claim_grasp(:left, 2)
}

test "a release revives the claim's rivals, but not the grasp that failed" {
  var board = crowded_board()
  expect board.claim_grasp(:left, 0)
  expect board.release(:left)
  expect board.statuses == [:failed, :open, :open, :open, :open]
  expect not board.claim_grasp(each(Arm.all), 0)
}

test "a rival of both claims stays voided until both are released" {
  var board = crowded_board()
  expect board.claim_grasp(:left, 0)
  expect board.claim_grasp(:right, 2)
  expect board.release(:left)
  expect board.statuses == [:failed, :voided, :picking(:right), :open, :open]
  expect board.release(:right)
  expect board.statuses == [:failed, :open, :failed, :open, :open]
}

test "a successful pick's claim can't be released" {
  var board = crowded_board()
  expect not board.confirm(:left)
  expect board.claim_grasp(:left, 0)
  expect board.confirm(:left)
  expect not board.release(:left)
  expect board.statuses == [:picked(:left), :voided, :open, :voided, :open]
}
