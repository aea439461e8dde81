// The dots that show what can be dragged, and the name of the one under the pointer.
import ../dragging
import ../game
import ../rules/handles { Handle }
import ../rules/skeleton { head_radius }
import ./paths

pub view Grips() {
  for index, handle in handles.all.reversed() key index {
    <g
      class="child-{game.stack.child(handle.tier).name}"
      transform={paths.placed(handle.position(game.skeleton))}
    >
      if handle.part == :head {
        <rect class="grip" x="-6.4" y="-2.2" width="7.8" height="4.4" rx="2.2"/>
        <path class="arrows" d="M-3.6 1.1 l-1.2 -1.1 l1.2 -1.1 M-1.4 1.1 l1.2 -1.1 l-1.2 -1.1"/>
      } else {
        <circle class="grip" r="1.9"/>
      }
    </g>
  }
  if dragging.lit is some(handle) { <Highlight handle={handle}/> }
}

view Highlight(handle: Handle) {
  live point = handle.position(game.skeleton)
  live radius = if handle.part == :head { head_radius + 1.5 } else { 4.4 }

  <g class="lit" transform={paths.placed(@point)}>
    <circle class="glow" r={@radius}/>
    <circle class="ring" r={@radius}/>
    <text transform="translate(0 {@radius + 3.5}) scale(1 -1)">{handle.label(game.stack)}</text>
  </g>
}
