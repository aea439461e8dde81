// A drag bends the children, either in the picture or by sliders, and can be put back until it's
// let go.
import ./controls
import ./game
import ./pulling
import ./sliding

pub live is_under_way = pulling.has_grip or sliding.has_moved_thumb

// Only a drag has a preview, so there's none left once it's cancelled.
tested claim @is_under_way or game.previewed is none

// Once everything has been let go, each change is one that Undo knows of.
tested claim pulling.has_grip or controls.are_pressed or game.previewed is none

pub fn cancel() {
  pulling.cancel()
  sliding.cancel()
}
