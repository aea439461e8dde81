import ./helpers { scrambled }

test "a change of order or sleeves reaches every moment, and leaves the other poses' angles" {
  var act = Act(Stack(top: Pose(lean: 10)))
  var stack = Stack(top: Pose(lean: 30))
  stack.seat(:otis, :top)
  stack.put_in_sleeve(:far, :maud)
  act.set(:middle, stack)
  for (moment, lean) in [(0, 10), (3, 16), (10, 30), (19, 12), (20, 10)] {
    shown = act.at(moment)
    expect shown.child(:top) == :otis
      and shown.wearer(:far) == :maud
      and shown.wearer(:near) == :pip
    expect shown.pose(:top) == Pose(lean)
  }
}

test "every angle of every moment matches a model that uses fractions" (cast: Stack, seed: Int) {
  stacks = [0, 1, 2].map(index => scrambled(cast, seed +% index))
  var act = Act(cast)
  for index, cue in Cue.all { act.set(cue, stacks[index]) }
  for moment in 0..=20 {
    (shown, from, to) = (act.at(moment), stacks[moment / 10], stacks[(moment + 9) / 10])
    for tier in Tier.all {
      for joint in Joint.all {
        (first, second) = (F64(from.pose(tier).angle(joint)), F64(to.pose(tier).angle(joint)))
        exact = first + (second - first) * F64(moment % 10) / 10.0
        expect F64(shown.pose(tier).angle(joint)) == (exact + 0.501).floor()
      }
    }
  }
}
