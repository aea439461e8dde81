test "a child keeps their sleeve when they change places" {
  var stack = Stack(top: Pose(lean: 10))
  stack.put_in_sleeve(:near, :otis)
  stack.seat(:otis, :top)
  expect Tier.all.map(tier => stack.child(tier)) == [:maud, :pip, :otis]
  expect Tier.all.map(tier => stack.sleeve_of(tier, :near)) == [none, none, some(:near)]
  expect Tier.all.map(tier => stack.sleeve_of(tier, :far)) == [none, some(:far), none]
  expect stack.pose(:top).angle(:lean) == 10
}

test "turning a joint moves only that child" {
  var stack = Stack()
  stack.turn(:middle, :far_elbow, 90)
  expect Tier.all.map(tier => stack.pose(tier).angle(:far_elbow)) == [0, 90, 0]
}

test "when a child climbs to the top, the other two keep their order" {
  var stack = Stack()
  stack.seat(:maud, :top)
  expect Tier.all.map(tier => stack.child(tier)) == [:otis, :pip, :maud]
}
