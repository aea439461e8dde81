import ./anatomy { could_be_called }
import ./disguise { dress }
import ./helpers { is_at, jiggled, lined_up, scrambled }
import ./pose { Joint, Pose }
import ./scenes { Scene }
import ./shape { Shape }
import ./solutions { solved }
import ./stack { Stack }
import ./vector { Vector, along }

fn upright() -> Figure { Figure(Posture {}) }

fn finding_for(stack: Stack) -> Finding {
  inspect(Silhouette(dress(stack)), upright()) else panic("no stack is a perfect adult")
}

fn is_lump_at(stack: Stack, place: Place) -> Bool {
  finding = finding_for(stack)
  finding.place == place and finding.difference is :lump(_)
}

test "a lump is named for the part of the adult that it sticks out of" {
  expect is_lump_at(Stack(middle: Pose(near_arm: (90, 0))), :stomach)
  expect is_lump_at(Stack(middle: Pose(near_arm: (130, 0))), :chest)
  expect is_lump_at(Stack(middle: Pose(near_arm: (-70, 0))), :back)
  expect is_lump_at(Stack(bottom: Pose(near_arm: (-70, 0))), :seat)
  expect is_lump_at(Stack(bottom: Pose(far_leg: (0, 90))), :hem)
}

test "of two lumps, the larger is the one that's found" {
  expect is_lump_at(Stack(middle: Pose(near_arm: (90, 0), far_arm: (-70, 150))), :stomach)
  expect is_lump_at(Stack(middle: Pose(near_arm: (30, 0), far_arm: (-70, 0))), :back)
}

test "two elbows in the same place are as much of a lump as one" {
  var stack = solved(:queue)
  for (joint, degrees) in [
    (Joint.near_shoulder, 105),
    (Joint.far_shoulder, 105),
    (Joint.near_elbow, 150),
    (Joint.far_elbow, 140),
  ] {
    stack.turn(:top, joint, degrees)
  }

  // Pip's sleeves reach (20, 175), which is nearly 9 cm from the adult's chin and collar.
  finding = finding_for(stack)
  expect is_at(finding.difference.gap().stray.point(), 20.0, 175.0, within: 2.0)
  expect finding.centimeters() == 9
}

test "a hand that should be there and isn't is a hollow" {
  // The adult's fingertips are 63 cm forward, and the coat's chest is about 40 cm short of them.
  finding = inspect(Silhouette(dress(Stack())), Figure(Posture { near_arm: (90, 90) }))
    else panic("they differ")
  expect finding.place == :hand and finding.difference is :hollow(_)
  expect 40 < finding.centimeters() < 48
}

test "a real adult differs from himself by no more than rounding" {
  figure = upright()
  expect (inspect(figure.silhouette, figure)?.centimeters() else 0) == 0
}

// This model knows nothing of outlines or dots. It measures to the polygons' own sides.
fn distance_to_sides(point: Vector, shape: Shape) -> F64 {
  var least = F64.infinity()
  for index, from in shape.corners {
    side = shape.corners[(index + 1) % shape.corners.size] - from
    offset = point - from
    share = (offset.x * side.x + offset.y * side.y) / max(side.length().powi(2), 1e-12)
    least = min(least, point.distance_to(from + side * share.clamp(0.0, 1.0)))
  }

  least
}

fn distance_outside(point: Vector, other: Silhouette) -> F64 {
  if other.pieces.any(piece => piece.shape.contains(point)) { return 0.0 }

  other.pieces.map(piece => distance_to_sides(point, piece.shape)).min() else panic("it has pieces")
}

fn is_buried(point: Vector, under: Silhouette) -> Bool {
  under.pieces.any(
    piece => piece.shape.contains(point) and distance_to_sides(point, piece.shape) > 0.1
  )
}

fn furthest_outside(one: Silhouette, other: Silhouette) -> F64 {
  var furthest = 0.0
  for piece in one.pieces {
    for point in piece.shape.dotted(1.0) {
      if not is_buried(point, one) { furthest = max(furthest, distance_outside(point, other)) }
    }
  }

  furthest
}

// The places in the open air, just off the drawn shapes, that have no dot of the outline near them.
fn breaks_in(silhouette: Silhouette) -> List<Vector> {
  around = silhouette.pieces.flat_map(piece => piece.shape.dotted(3.0)).flat_map(point => {
    [0.0, 90.0, 180.0, 270.0].map(heading => point + along(heading, 1.5))
  })

  around.filter(point => {
    clearance = distance_outside(point, silhouette)
    clearance > 1.0
      and silhouette.edge.all(each => each.dot.point().distance_to(point) > clearance + 2.0)
  })
}

test "whatever the pose, the outline has no break, even where garments lie along each other" (
  start: Stack,
  seed: Int,
) {
  set_time_limit(120s)
  stack = scrambled(start, seed)
  for posed in [stack, lined_up(stack)] { expect breaks_in(Silhouette(dress(posed))) == [] }
}

test "no adult's outline has a break" {
  expect breaks_in(Figure(each(Scene.all).posture()).silhouette) == []
}

fn expect_true_finding(stack: Stack, scene: Scene) {
  figure = Figure(scene.posture())
  (coat, adult) = (Silhouette(dress(stack)), figure.silhouette)
  greatest = max(furthest_outside(coat, adult), furthest_outside(adult, coat))
  finding = inspect(coat, figure) else panic("no stack is a perfect adult")
  gap = finding.difference.gap()
  (other, on_adult) = if finding.difference is :lump(_) {
    (adult, gap.nearest)
  } else {
    (coat, gap.stray)
  }

  // The dots are 2 cm apart, so the banker can be out by that much and no more.
  expect gap.centimeters().is_near(greatest, 2.0)
  expect distance_outside(gap.stray.point(), other).is_near(greatest, 2.0)
  expect could_be_called(finding.place, on_adult.point(), scene.posture())
}

test "in any scene, the finding is where the drawn shapes differ most, and is named for it" (
  scene: Scene,
  start: Stack,
  seed: Int,
) {
  set_time_limit(120s)
  stack = scrambled(start, seed)
  for posed in [stack, lined_up(stack)] { expect_true_finding(posed, scene) }
}

// A wild pose has one huge gap. Here many small ones compete, and stars depend on the answer.
test "the finding is as true of a pose that nearly fits" (scene: Scene, seed: Int) {
  set_time_limit(120s)
  expect_true_finding(jiggled(solved(scene), seed), scene)
}

// The names along one side of the standing adult, from the top down.
fn places_down(is_front: Bool) -> List<Place> {
  figure = upright()
  side =
    figure.silhouette.edge.filter(each => if is_front { each.dot.x > 60 } else { each.dot.x < -60 })
  var places = List<Place>()
  for each in side.sorted_by(each => -each.dot.y) {
    place = figure.adult.place_at(each.garment, each.dot.point())
    if not places.has(place) { places.push(place) }
  }

  places
}

test "the adult's parts are named in the right order, down his front and down his back" {
  expect places_down(true) == [:hat, :head, :chest, :stomach, :knees, :hem, :feet]
  expect places_down(false) == [:hat, :head, :shoulders, :back, :seat, :knees, :hem, :feet]
}
