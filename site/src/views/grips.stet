// The dots that show what can be dragged, and the name of the one that's under the pointer, or
// that the hint blames.
import ../falling
import ../hint
import ../picture
import ../pulling
import ../rules/handles { Handle }
import ../rules/skeleton { head_radius }
import ./paths

pub view Grips() {
  live blamed: Handle? = if hint.is_on
      and not falling.is_held_up
      and picture.finding?.difference is some(:lump(gap)) {
    handles.nearest(picture.skeleton, gap.stray.point(), F64.infinity())
  } else {
    none
  }

  for index, handle in handles.all.reversed() key index {
    <g
      class="child-{picture.stack.child(handle.tier).name}"
      transform={paths.placed(handle.position(picture.skeleton))}
    >
      if handle.part == :head {
        <circle class="knob" cx="-5" cy="-1" r="3"/>
        <path class="arrows" d="M-5.8 0.1 l-1.1 -1.1 l1.1 -1.1 M-4.2 0.1 l1.1 -1.1 l-1.1 -1.1"/>
      } else {
        <circle class="grip" r="1.9"/>
      }
    </g>
  }
  if pulling.lit is some(handle) {
    <Highlight handle={handle}/>
  } else if @blamed is some(handle) {
    // A head's name would hide the ruler's label, when the lump is its hat.
    <Highlight handle={handle} is_named_below={handle.part == :head}/>
  }
}

view Highlight(handle: Handle, is_named_below: Bool = false) {
  live point = handle.position(picture.skeleton)
  live radius = if handle.part == :head { head_radius + 1.5 } else { 4.4 }
  live baseline = if is_named_below { -@radius - 7.0 } else { @radius + 3.5 }

  <g class="lit" transform={paths.placed(@point)}>
    <circle class="glow" r={@radius}/>
    <circle class="ring" r={@radius}/>
    <text transform="translate(0 {@baseline}) scale(1 -1)">{handle.label(picture.stack)}</text>
  </g>
}
