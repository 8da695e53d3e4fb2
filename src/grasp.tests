import ./tests/helpers/samples { grasp_at }

test "grasps on the same object conflict, however far apart they are" {
  expect grasp_at("rod", 0, 10).conflicts_with(grasp_at("rod", 500, 510))
}

test "grasps on different objects conflict only if their footprints overlap" {
  expect grasp_at("bolt", 0, 10).conflicts_with(grasp_at("nut", 9, 20))
  expect not grasp_at("bolt", 0, 10).conflicts_with(grasp_at("nut", 10, 20))
}
