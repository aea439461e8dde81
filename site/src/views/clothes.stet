// The disguise. Every outline here is one of the very shapes that the banker measures.
import ../rules/outfit { Outfit, Piece }
import ../rules/skeleton { Skeleton }
import ../rules/vector { along }
import ./kids { Face, Mood }
import ./paths

// Plain shapes, which take their fill from whatever they're drawn in.
pub view Shadow(pieces: [Piece]) {
  for index, piece in pieces key index { <path d={paths.outline(piece.shape)}/> }
}

// The inside of the clothes, which goes behind the children.
pub view Lining(pieces: [Piece]) {
  for index, piece in pieces key index {
    <path class="lining lining-{piece.garment.name}" d={paths.outline(piece.shape)}/>
  }
}

// While the coat is open, the children show through it.
pub view Disguise(outfit: Outfit, skeleton: Skeleton, mood: Mood, is_closed: Bool) {
  live top = skeleton.top

  <g class="disguise" class.closed={is_closed}>
    <clipPath id="coat-edge"><path d={paths.outline(outfit.coat)}/></clipPath>
    for index, piece in outfit.pieces() key index {
      if piece.garment == :head {
        <g class="trimmings child-{@top.child.name}" transform={paths.placed(@top.head, @top.lean)}>
          <Face child={@top.child} mood={mood}/>
        </g>
      } else {
        <path class="cloth cloth-{piece.garment.name}" d={paths.outline(piece.shape)}/>
      }
      if piece.garment == :coat { <Trimmings skeleton={skeleton}/> }
    }
    <g transform={paths.placed(@top.head, @top.lean)}>
      <path class="band" d="M-10.9 7 H10.9 L10.7 9.8 H-10.7 Z"/>
      <path
        class="mustache"
        d="M9.6 -2.6 Q5 -2 3.4 -5 Q2 -6 1 -4.4 Q1.6 -8 6 -6.8 Q9 -6 9.6 -4.6 Q11 -6.6 13.4 -5.4 Q12.6 -2.6 9.6 -2.6"
      />
    </g>
  </g>
}

// A belt, a collar, some buttons, and two pairs of eyes between the buttons.
view Trimmings(skeleton: Skeleton) {
  live middle = skeleton.middle
  live top = skeleton.top

  <g class="trimmings" clip-path="url(#coat-edge)">
    <g transform={paths.placed(@middle.hips.toward(@middle.shoulders, 0.62), @middle.lean)}>
      <path class="belt" d="M-60 -2.6 H60 V2.6 H-60 Z"/>
      <rect class="buckle" x="11" y="-3.4" width="6" height="6.8" rx="1"/>
    </g>
    <path
      class="belt"
      transform={paths.placed(@top.shoulders, @top.lean)}
      d="M-16 2 L0 -2 L5 -8 L2 -10 L16 -24 L22 12 H-16 Z"
    />
    for body in [skeleton.bottom, @middle] key body.child {
      <g transform={paths.placed(body.head + along(90.0, 4.0))}>
        <path class="peephole" d="M-6 0 Q0 5.6 6 0 Q0 -5.6 -6 0"/>
        <path class="peepers" d="M-1.7 0 h0 M1.9 0 h0"/>
        <path class="pupils" d="M-1.1 0 h0 M2.5 0 h0"/>
        <path class="buttons" d="M0 6.5 h0 M0 -6.5 h0 M-1 -19 h0"/>
      </g>
    }
  </g>
}
