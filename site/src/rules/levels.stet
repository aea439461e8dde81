// What the player can choose to play. A still scene is an act in which nobody moves, and which
// never leaves moment 0.
import ./act { Act }
import ./adult { Posture }
import ./balance { Balance, Chair }
import ./moments { Cue, MomentNumber }
import ./routines { Routine }
import ./scenes { Scene }
import ./skeleton { Skeleton }
import ./stack { Stack }
import ./verdict { Standard }

pub type Level = still(Scene) | moving(Routine)

pub table Level.title(self) -> Str {
  :still(scene)    => scene.title
  :moving(routine) => routine.title
}

pub table Level.request(self) -> Str {
  :still(scene)    => scene.request
  :moving(routine) => routine.request
}

pub table Level.hint(self) -> Str {
  :still(scene)    => scene.hint()
  :moving(routine) => routine.hint()
}

pub table Level.opening(self) -> Act {
  :still(scene) => Act(scene.opening())
  :moving(_)    => routines.opening()
}

pub table Level.scene(self, cue: Cue) -> Scene {
  :still(scene)    | _ => scene
  :moving(routine) | _ => routine.scene(cue)
}

pub table Level.posture(self, moment: MomentNumber) -> Posture {
  :still(scene)    | _ => scene.posture()
  :moving(routine) | _ => routine.posture(moment)
}

// Nobody moves in a still scene, so all three poses change together. If the two that are never
// shown were left behind, starting over could change just those, and Undo would then go to their
// moment.
pub fn Level.with_pose(self, take act: Act, cue: Cue, stack: Stack) -> Act {
  if self is :still(_) { return Act(stack) }

  act.set(cue, stack)
  act
}

pub fn Level.chair(self) -> Chair? {
  if self is :still(scene) { scene.chair() } else { none }
}

pub fn Level.stands(self, stack: Stack) -> Bool { Balance(Skeleton(stack), @chair()).is_steady() }

pub fn Level.standard(self) -> Standard {
  if self is :still(_) { :still } else { :moving }
}
