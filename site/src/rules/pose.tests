test "a joint stops at its limits" {
  var pose = Pose()
  pose.turn(:near_elbow, -40)
  pose.turn(:far_knee, 400)
  pose.turn(:lean, 25)
  expect Joint.all.map(joint => pose.angle(joint)) == [25, 0, 0, 0, 0, 0, 0, 0, 150]
}

test "the limits are those that the README gives" {
  var (least, most) = (Pose(), Pose())
  for joint in Joint.all {
    least.turn(joint, Int.min_value())
    most.turn(joint, Int.max_value())
  }

  expect Joint.all.map(joint => least.angle(joint)) == [-80, -70, 0, -70, 0, -45, 0, -45, 0]
  expect Joint.all.map(joint => most.angle(joint)) == [80, 180, 150, 180, 150, 140, 150, 140, 150]
}

test "each argument of a new pose goes to its own joint" {
  pose = Pose(lean: 1, near_arm: (2, 3), far_arm: (4, 5), near_leg: (6, 7), far_leg: (8, 9))
  expect Joint.all.map(joint => pose.angle(joint)) == [1, 2, 3, 4, 5, 6, 7, 8, 9]
}
