// Mr. Farthing, who stands behind the counter and is drawn from its near edge.
import ../rules/scenes { Scene }

pub type Manner = satisfied | doubtful | suspicious | astonished

// `gaze` runs from -1, when he looks at the floor, to 1 when he looks up.
pub view Banker(scene: Scene, manner: Manner, gaze: F64) {
  <g class="banker banker-{manner.name}" transform="translate(40 108)">
    <path class="suit" d="M-19 -2 L-17 32 Q-15 40 -4 42 H6 Q17 40 19 32 L22 -2 Z"/>
    <path class="shirt" d="M-7 42 L-3 14 L5 42 L4 47 H-6 Z"/>
    <path class="bow-tie" d="M-1.5 39 l-6 3 v-6 l12 6 v-6 Z"/>
    <path class="watch-chain" d="M-3 8 Q3 1 10 9"/>
    <Arm scene={scene}/>
    <g transform="translate(-1 46) rotate({gaze * -7.0})"><Head manner={manner} gaze={gaze}/></g>
  </g>
}

view Arm(scene: Scene) {
  match scene {
    :handshake => {
      <path class="sleeve" d="M-13 33 L-28 22 L-42 25"/>
      <ellipse class="flesh" cx="-47" cy="26" rx="5" ry="3.8"/>
    }
    :exit => {
      <path class="sleeve" d="M-13 33 L-30 30 L-48 42"/>
      <path class="key" d="M-55 40 a3 3 0 1 0 0.1 0 M-55 34 v-11 h3.4 m-3.4 3.4 h2.6"/>
      <ellipse class="flesh" cx="-52" cy="44" rx="4.6" ry="3.8"/>
    }
    else => {
      <path class="sleeve" d="M-13 33 L-22 14 L-26 6"/>
      <ellipse class="flesh" cx="-29" cy="2.8" rx="5.4" ry="3"/>
    }
  }
}

pub view Head(manner: Manner, gaze: F64) {
  <g class="banker">
    <ellipse class="flesh" cy="15" rx="12" ry="16"/>
    <path class="whiskers" d="M7 23 Q16 24 14 14 Q14 6 7 6 Q10 14 7 23"/>
    <ellipse class="flesh" cx="8" cy="14" rx="2.2" ry="3.2"/>
    for x in [-9, 0] {
      <circle class="lens" cx={x} cy="18" r={if manner == :astonished { 4.8 } else { 3.8 }}/>
      <circle class="pupil" cx={F64(x) - 1.4} cy={18.0 + gaze * 1.8} r="1.1"/>
    }
    <path class="flesh" d="M-5 17 Q-10 13 -17 9.4 Q-11 7 -5 9"/>
    <path class="brows" d={brows(manner)}/>
    <path class="mouth" d={mouth(manner)}/>
  </g>
}

table brows(manner: Manner) -> Str {
  :satisfied  => "M-13 24 q3 2.4 7 1 M-3 25 q4 1.4 7 -1"
  :doubtful   => "M-13 23.4 h7 M-3 25 q4 3.4 7 0"
  :suspicious => "M-13 24 l7 -2.4 M-3 25.4 q4 5 7.4 0.6"
  :astonished => "M-13 27 q3 3.4 7 2 M-3 29 q4 1.4 7 -2"
}

table mouth(manner: Manner) -> Str {
  :satisfied  => "M-8 5 Q-4 1.6 1 5.6"
  :doubtful   => "M-7.6 4.2 L0 4.8"
  :suspicious => "M-7.6 3.6 Q-4 6.4 0 3"
  :astonished => "M-4 1.4 a2 2.6 0 1 0 0.1 0"
}
