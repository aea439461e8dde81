import ./helpers { scrambled }
import ./pose { Pose }
import ./stack { Stack }

fn balance_of(stack: Stack, chair: Chair? = none) -> Balance { Balance(Skeleton(stack), chair) }

test "a straight stack stands, with its weight where a sum by hand puts it" {
  balance = balance_of(Stack())
  expect balance.is_steady()

  // Otis is 2 cm behind Maud, Pip is 4 cm behind, and the two ducked heads are 10.72 cm forward.
  by_hand = (27.0 * -2.0 + 17.0 * -4.0 + (36.0 + 27.0) * 0.12 * 10.72) / 80.0
  expect balance.bottom.center.x.is_near(by_hand, 0.01)
  expect balance.bottom.support == Span { left: -9.0, right: 17.0 }
}

test "leaning far forward tips the stack over its toes, unless a foot steps out" {
  leaning = balance_of(Stack(bottom: Pose(lean: 40, near_leg: (25, 0), far_leg: (25, 0))))
  expect not leaning.is_steady()
  expect leaning.shakiest().tier == :bottom and leaning.shakiest().tilt() > 1.0
  expect balance_of(Stack(bottom: Pose(lean: 40, near_leg: (25, 0), far_leg: (55, 0)))).is_steady()
}

test "a foot in the air holds nothing up" {
  expect balance_of(Stack(bottom: Pose(far_leg: (60, 0)))).bottom.support.right == 17.0
}

test "Pip can't hold a lean that Otis can" {
  var stack = Stack(top: Pose(lean: 50, near_leg: (100, 0)))
  expect balance_of(stack).top.is_held()
  stack.seat(:otis, :top)
  expect not balance_of(stack).top.is_held() and not balance_of(stack).is_steady()
  expect balance_of(stack).shakiest().tier == :top
}

test "sitting down needs a chair, in the right place" {
  sitting = Stack(bottom: Pose(near_leg: (90, 90), far_leg: (90, 90)))
  expect balance_of(sitting).shakiest().tilt() < -1.0
  expect balance_of(sitting, Chair { seat: Span { left: -50.0, right: -10.0 }, height: 25.0 })
    .is_steady()
  expect not balance_of(sitting, Chair { seat: Span { left: -90.0, right: -50.0 }, height: 25.0 })
    .is_steady()
  expect not balance_of(sitting, Chair { seat: Span { left: -50.0, right: -10.0 }, height: 60.0 })
    .is_steady()
}

test "the tilt passes 1 just when the stack falls" (stack: Stack, seed: Int) {
  balance = balance_of(scrambled(stack, seed))
  expect balance.is_steady() == (balance.shakiest().tilt().abs() <= 1.0)
}
