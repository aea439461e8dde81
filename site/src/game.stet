// The scene that's being played, and the stack as the player has it.
import ./rules/disguise
import ./rules/inspection { Figure }
import ./rules/scenes { Scene }
import ./rules/silhouette { Silhouette }
import ./rules/skeleton { Skeleton }

pub var scene = Scene.queue
pub var stack = Scene.queue.opening()

pub live skeleton = Skeleton(@stack)
pub live outfit = disguise.dress(@stack)
pub live silhouette = Silhouette(@outfit)
pub live figure = Figure(@scene.posture())
pub live finding = inspection.inspect(@silhouette, @figure)
pub live gap = @finding?.centimeters() else 0
