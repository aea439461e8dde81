import ./balance { Balance }
import ./disguise { dress }
import ./inspection { Figure, inspect }
import ./silhouette { Silhouette }
import ./skeleton { Skeleton }
import ./solutions { moves, solved }
import ./verdict { Verdict, judge }

fn verdict_on(stack: Stack, scene: Scene) -> Verdict {
  finding = inspect(Silhouette(dress(stack)), Figure(scene.posture()))
  judge(Balance(Skeleton(stack), scene.chair()).is_steady(), finding?.centimeters() else 0, :still)
}

test "each scene opens with a stack that stands, and that the banker refuses" {
  scene = each(Scene.all)
  expect verdict_on(scene.opening(), scene) == :refused
}

test "each scene can be won with three stars, and no tumble on the way" {
  scene = each(Scene.all)
  var stack = scene.opening()
  for move in moves(scene) {
    stack = move.made_on(stack)
    expect verdict_on(stack, scene) != :tumbled
  }

  expect verdict_on(stack, scene) == :approved(3)
}

test "no scene's answer passes in another" {
  (scene, other) = (each(Scene.all), each(Scene.all))
  expect scene == other or verdict_on(solved(scene), other).stars() == 0
}
