import ./helpers { jiggled, scrambled }
import ./pose { Pose }
import ./scenes { Scene }
import ./solutions { solved }
import ./stack { Stack }

fn balance_of(stack: Stack, chair: Chair? = none) -> Balance { Balance(Skeleton(stack), chair) }

test "a straight stack stands, with its weight where a sum by hand puts it" {
  balance = balance_of(Stack())
  expect balance.is_steady()

  // Otis is 2 cm behind Maud, Pip is 4 cm behind, and the two ducked heads are 10.72 cm forward.
  by_hand = (27.0 * -2.0 + 17.0 * -4.0 + (36.0 + 27.0) * 0.12 * 10.72) / 80.0
  expect balance.bottom.center.x.is_near(by_hand, 0.01)
  expect balance.bottom.support == Span { left: -9.0, right: 17.0 }
}

test "leaning far forward tips the stack over its toes, unless a foot steps out" {
  leaning = balance_of(Stack(bottom: Pose(lean: 40, near_leg: (25, 0), far_leg: (25, 0))))
  expect not leaning.is_steady()
  expect leaning.shakiest().tier == :bottom and leaning.shakiest().tilt() > 1.0
  expect balance_of(Stack(bottom: Pose(lean: 40, near_leg: (25, 0), far_leg: (55, 0)))).is_steady()
}

test "a foot in the air holds nothing up" {
  expect balance_of(Stack(bottom: Pose(far_leg: (60, 0)))).bottom.support.right == 17.0
}

test "Pip can't hold a lean that Otis can" {
  var stack = Stack(top: Pose(lean: 50, near_leg: (100, 0)))
  expect balance_of(stack).top.is_held()
  stack.seat(:otis, :top)
  expect not balance_of(stack).top.is_held() and not balance_of(stack).is_steady()
  expect balance_of(stack).shakiest().tier == :top
}

test "sitting down needs a chair, in the right place" {
  sitting = Stack(bottom: Pose(near_leg: (90, 90), far_leg: (90, 90)))
  expect balance_of(sitting).shakiest().tilt() < -1.0
  expect balance_of(sitting, Chair { seat: Span { left: -50.0, right: -10.0 }, height: 25.0 })
    .is_steady()
  expect not balance_of(sitting, Chair { seat: Span { left: -90.0, right: -50.0 }, height: 25.0 })
    .is_steady()
  expect not balance_of(sitting, Chair { seat: Span { left: -50.0, right: -10.0 }, height: 60.0 })
    .is_steady()
}

test "the tilt passes 1 just when the stack falls" (stack: Stack, seed: Int) {
  balance = balance_of(scrambled(stack, seed))
  expect balance.is_steady() == (balance.shakiest().tilt().abs() <= 1.0)
}

test "a child who kneels rests on that knee, whichever it is" {
  kneeling = Stack(bottom: Pose(near_leg: (90, 90), far_leg: (0, 150)))
  expect balance_of(kneeling).bottom.support == Span { left: -37.0, right: 17.0 }

  // The near foot is in the air, 14 cm behind the knee, and the far foot is 28 cm ahead of that.
  support = balance_of(Stack(bottom: Pose(near_leg: (0, 150), far_leg: (90, 90)))).bottom.support
  expect support.left.is_near(5.0, 0.01) and support.right.is_near(59.0, 0.01)
}

// The model hangs a weight at the middle of each bone. Each is given as its x and its kilograms.
fn weights_of(body: Body) -> List<(F64, F64)> {
  var bones = [(body.hips, body.shoulders, 48.0), (body.head, body.head, 12.0)].list()
  for (limb, percent) in [
    (body.near_arm, 3.0),
    (body.far_arm, 3.0),
    (body.near_leg, 7.0),
    (body.far_leg, 7.0),
  ] {
    bones.extend([(limb.root, limb.bend, percent), (limb.bend, limb.tip, percent)])
  }

  bones.map(
    ((from, to, percent)) => ((from.x + to.x) / 2.0, body.child.kilograms * percent / 100.0)
  )
}

// How hard the bodies tip forward about a point.
fn tipping(bodies: [Body], pivot: F64) -> F64 {
  bodies.flat_map(weights_of).sum(((x, kilograms)) => (x - pivot) * kilograms)
}

// Every point that the bottom child could tip about.
fn pivots_under(body: Body, has_chair: Bool) -> List<F64> {
  parts = [body.hips, body.near_leg.bend, body.near_leg.tip, body.far_leg.bend, body.far_leg.tip]
  on_floor = parts.filter(part => part.y <= 11.0).flat_map(part => [part.x - 9.0, part.x + 17.0])
  rests = if body.lean <= -30 { [body.hips, body.shoulders].list() } else { [body.hips].list() }
  is_seated = has_chair and rests.any(part => -74.0 <= part.x <= -24.0 and 29.0 <= part.y <= 79.0)
  if is_seated { on_floor + [-74.0, -24.0] } else { on_floor }
}

fn pivots_on(carrier: Body) -> List<F64> {
  [-1.0, 1.0].map(way => carrier.shoulders.x + way * carrier.child.grip)
}

fn stays_up(bodies: [Body], pivots: [F64]) -> Bool {
  pivots.any(pivot => tipping(bodies, pivot) >= 0.0)
    and pivots.any(pivot => tipping(bodies, pivot) <= 0.0)
}

// Most wild poses fall and most near misses stand, so this tries one of each.
test "a stack is steady just when a model of weights and pivots stays up" (
  scene: Scene,
  start: Stack,
  seed: Int,
) {
  for stack in [scrambled(start, seed), jiggled(solved(scene), seed)] {
    Skeleton { bottom, middle, top } = Skeleton(stack)
    balance = balance_of(stack, scene.chair())
    loads = [
      (balance.bottom, [bottom, middle, top].list(), pivots_under(bottom, scene == :sit)),
      (balance.middle, [middle, top].list(), pivots_on(bottom)),
      (balance.top, [top].list(), pivots_on(middle)),
    ]

    for (load, bodies, pivots) in loads {
      expect tipping(bodies, load.center.x).is_near(0.0, 1e-6)
      expect pivots.min() == load.support.left and pivots.max() == load.support.right
    }

    expect balance.is_steady() == loads.all(((_, bodies, pivots)) => stays_up(bodies, pivots))
  }
}
