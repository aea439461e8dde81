import ./pose { Pose }

fn best(stars: Stars, lean: Int = 0) -> Best { Best { stars, stack: Stack(top: Pose(lean)) } }

test "a worse try doesn't replace the best pose, and an equal one does" {
  var progress = Progress {}
  progress.record(:bow, best(2, lean: 1))
  progress.record(:bow, best(1, lean: 2))
  expect progress.bests.get(:bow) == best(2, lean: 1)
  progress.record(:bow, best(2, lean: 3))
  expect progress.bests.get(:bow) == best(2, lean: 3)
}

test "the next scene is the next that isn't passed, and then one that was skipped" {
  var progress = Progress {}
  for scene in [Scene.queue, Scene.bow, Scene.pen, Scene.exit] { progress.record(scene, best(1)) }
  expect progress.unpassed(from: :bow) == Scene.sit
  expect progress.unpassed(from: :pen) == Scene.handshake
}

test "a saved stack that breaks a joint's limit, or has a child twice, isn't read" {
  saved = json.encode(best(3, lean: 77))
  expect json.try_decode<Best>(saved) == best(3, lean: 77)
  expect json.try_decode<Best>(saved.replace("77", "81")) is none
  expect json.try_decode<Best>(saved.replace("otis", "maud")) is none
}
