import ./balance { Balance }
import ./skeleton { Skeleton }
import ./stack { Stack }

test "each routine passes through its three scenes' own figures" {
  for (routine, scenes) in [
    (Routine.greeting, [Scene.queue, Scene.handshake, Scene.bow]),
    (Routine.signature, [Scene.queue, Scene.oath, Scene.pen]),
    (Routine.getaway, [Scene.bow, Scene.queue, Scene.exit]),
  ] {
    expect [0, 10, 20].map(moment => routine.posture(moment))
      == scenes.map(scene => scene.posture())
  }
}

test "halfway from the oath to the pen, each of the adult's angles is halfway" {
  expect Routine.signature.posture(15) == Posture {
    waist: 10,
    chest: 19,
    neck: 19,
    near_arm: (61, 120),
    far_arm: (-12, 28),
    near_leg: (3, 0),
    far_leg: (-14, -30),
  }
}

// Children who fall in rehearsal may have nothing else to climb back into.
test "the opening pose stands, whoever is where" (cast: Stack) {
  expect Balance(Skeleton(cast.posed_like(opening().stack(:start))), none).is_steady()
}
