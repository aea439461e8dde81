// A way through each scene, in the moves that a player would make.
import ./children { Child }
import ./handles { Handle, Part }
import ./pose { Side }
import ./scenes { Scene }
import ./stack { Stack, Tier }
import ./vector { at }

pub type Move = pull(Tier, Part, F64, F64) | sleeve(Side, Child) | seat(Child, Tier)

pub fn Move.made_on(self, take stack: Stack) -> Stack {
  match self {
    :pull(tier, part, x, y) => return handles.pulled(stack, Handle { tier, part }, at(x, y))
    :sleeve(side, child) => stack.put_in_sleeve(side, child)
    :seat(child, tier) => stack.seat(child, tier)
  }

  stack
}

pub fn solved(scene: Scene) -> Stack {
  var stack = scene.opening()
  for move in moves(scene) { stack = move.made_on(stack) }
  stack
}

pub fn moves(scene: Scene) -> List<Move> {
  match scene {
    :queue => [
      :pull(:middle, :hand(:near), -1.0, 88.0),
      :pull(:bottom, :hand(:far), -9.0, 57.0),
      :pull(:bottom, :elbow(:near), 1.0, 98.0),
    ]
    :handshake => [
      :sleeve(:near, :otis),
      :pull(:middle, :hand(:near), 51.0, 137.0),
      :pull(:top, :hand(:near), 26.0, 146.0),
      :pull(:top, :head, 8.0, 186.0),
      :pull(:bottom, :elbow(:near), 1.0, 59.0),
    ]
    :bow => [
      :pull(:bottom, :hips, -9.0, 61.0),
      :pull(:bottom, :head, 5.0, 105.0),
      :pull(:middle, :head, 20.0, 132.0),
      :pull(:top, :head, 57.0, 156.0),
    ]
    :sit => [
      :pull(:bottom, :head, -62.0, 64.0),
      :pull(:middle, :head, -50.0, 130.0),
      :pull(:bottom, :hips, -13.0, 57.0),
      :pull(:middle, :foot(:near), -44.0, 42.0),
      :pull(:bottom, :hand(:near), 0.0, 56.0),
    ]
    :oath => [
      :seat(:otis, :top),
      :sleeve(:near, :otis),
      :pull(:top, :hand(:near), 34.0, 182.0),
      :pull(:middle, :hand(:far), 32.0, 135.0),
      :pull(:bottom, :hand(:near), 15.0, 79.0),
      :pull(:middle, :head, 18.0, 161.0),
    ]
    :pen => [
      :seat(:otis, :top),
      :sleeve(:near, :otis),
      :pull(:bottom, :hips, -10.0, 59.0),
      :pull(:bottom, :head, 12.0, 97.0),
      :pull(:middle, :head, 20.0, 121.0),
      :pull(:bottom, :foot(:far), -67.0, 31.0),
      :pull(:top, :head, 50.0, 188.0),
      :pull(:top, :hand(:near), 70.0, 129.0),
      :pull(:top, :knee(:near), 8.0, 117.0),
    ]
    :exit => [
      :sleeve(:near, :otis),
      :pull(:bottom, :foot(:far), 31.0, 14.0),
      :pull(:bottom, :hips, 26.0, 64.0),
      :pull(:bottom, :foot(:far), 49.0, 8.0),
      :pull(:middle, :hand(:near), 63.0, 137.0),
      :pull(:middle, :foot(:near), 48.0, 65.0),
    ]
  }
}
