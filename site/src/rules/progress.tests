import ./pose { Pose }
import ./rehearsals { one_star, performed, two_stars, with_otis_in_sleeve }

fn best(stars: Stars, lean: Int = 0) -> Best { Best { stars, stack: Stack(top: Pose(lean)) } }

test "a worse try doesn't replace the best pose, and an equal one does" {
  var progress = Progress {}
  progress.record(:bow, best(2, lean: 1))
  progress.record(:bow, best(1, lean: 2))
  expect progress.bests.get(:bow) == best(2, lean: 1)
  progress.record(:bow, best(2, lean: 3))
  expect progress.bests.get(:bow) == best(2, lean: 3)
}

test "the next scene is the next that isn't passed, and then one that was skipped" {
  var progress = Progress {}
  for scene in [Scene.queue, Scene.bow, Scene.pen, Scene.exit] { progress.record(scene, best(1)) }
  expect progress.unpassed(from: :bow) == Scene.sit
  expect progress.unpassed(from: :pen) == Scene.handshake
}

test "a saved stack that breaks a joint's limit, or has a child twice, isn't read" {
  saved = json.encode(best(3, lean: 77))
  expect json.try_decode<Best>(saved) == best(3, lean: 77)
  expect json.try_decode<Best>(saved.replace("77", "81")) is none
  expect json.try_decode<Best>(saved.replace("otis", "maud")) is none
}

test "a routine's worse performance doesn't replace its best, and a refused one isn't kept" {
  var progress = Progress {}
  better = with_otis_in_sleeve(one_star + two_stars)
  progress.record_routine(performed(:getaway, better))
  expect progress == Progress {}
  for act in [with_otis_in_sleeve(one_star), better, with_otis_in_sleeve(one_star)] {
    progress.record_routine(performed(:greeting, act))
  }

  expect progress.routines.get(:greeting) == BestAct { stars: 2, act: better }
}

test "routines lead to each other, then to the scenes, and then to the offer, which doesn't need them" {
  var progress = Progress {}
  passed = BestAct { stars: 1, act: Act(Stack()) }
  progress.routines[:signature] = passed
  expect progress.after(:moving(:signature)) == Level.moving(:greeting)
  for scene in Scene.all[..6] { progress.record(scene, best(1)) }
  expect progress.after(:still(:queue)) == Level.still(:exit)
  for routine in Routine.all { progress.routines[routine] = passed }
  expect progress.after(:moving(:getaway)) == Level.still(:exit)
  progress.record(:exit, best(1))
  expect progress.after(:moving(:getaway)) is none
  progress.routines.clear()
  expect progress.after(:still(:exit)) is none
}

test "a saved act whose poses disagree about a sleeve isn't read" {
  stack = json.encode(Stack())
  other = stack.replace(`"far_sleeve":"pip"`, `"far_sleeve":"otis"`)
  expect json.try_decode<Act>(`{"stacks":[` + [stack, stack, stack].join(",") + "]}")
    == Act(Stack())
  expect json.try_decode<Act>(`{"stacks":[` + [stack, stack, other].join(",") + "]}") is none
}
