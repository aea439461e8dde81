// The banking hall, and the furniture that each scene needs.
import ../rules/balance { Chair }
import ../rules/scenes { Scene }

pub view Hall() {
  <rect class="wall" x="-130" y="0" width="330" height="240"/>
  <rect class="paneling" x="-130" y="0" width="330" height="62"/>
  for index in 0..11 {
    <rect class="panel" x={index * 30 - 126} y="9" width="23" height="43" rx="1"/>
  }
  <path class="rail" d="M-130 62 H200 M-130 2 H200"/>
  <path class="window" d="M-52 64 V172 A52 46 0 0 0 52 172 V64 Z"/>
  <path class="glazing" d="M-52 172 H52 M-52 118 H52 M-18 64 V215 M18 64 V215"/>
  <Notice/>
  <rect class="floor" x="-130" y="-20" width="330" height="20"/>
  for index in 0..9 {
    <path class="tile" d="M{index * 40 - 130} 0 h20 l-5 -7 h-20 Z m15 -7 h20 l-6 -8 h-20 Z"/>
  }
}

view Notice() {
  <g class="notice" transform="translate(-87 150) scale(1 -1)">
    <path class="cord" d="M-12 -15 L0 -25 L12 -15"/>
    <rect class="plaque" x="-21" y="-15" width="42" height="30" rx="1.5"/>
    <text class="lettering" y="-4.5">"ONE"</text>
    <text class="lettering" y="2.5">"CUSTOMER"</text>
    <text class="lettering" y="9.5">"PER COAT"</text>
  </g>
}

// How far from the children the counter begins.
pub table counter_x(scene: Scene) -> Int {
  :handshake              => 70
  :sit or :oath           => 76
  :pen                    => 90
  :queue or :bow or :exit => 100
}

// This is drawn with its near edge at the origin.
pub view Counter(scene: Scene) {
  <rect class="wood" x="4" y="0" width="130" height="104"/>
  for index in 0..3 {
    <rect class="inlay" x={index * 40 + 11} y="10" width="33" height="68" rx="1"/>
  }
  <rect class="slab" x="-1" y="102" width="135" height="6" rx="1.5"/>
  <g transform="translate(47 90) scale(1 -1)">
    <rect class="brass" x="-25" y="-5.5" width="50" height="11" rx="1"/>
    <text class="engraving" y="2">"MR. FARTHING"</text>
  </g>
  <g transform="translate(78 108)">
    <path class="brass" d="M-7 0 H7 L5 3 H1 V22 H-1 V3 H-5 Z"/>
    <path class="lampshade" d="M-12 20 H12 Q11 29 0 29 Q-11 29 -12 20"/>
  </g>
  if scene == :pen {
    <path class="chain" d="M1 122 Q-3 106 12 109"/>
    <path class="brass" d="M2 108 H12 L10 113 H4 Z"/>
    <path class="fountain-pen" d="M6 112 L-3 133"/>
  }
}

pub view Props(scene: Scene) {
  if scene.chair() is some(chair) { <Armchair chair={chair}/> }
  if scene == :oath {
    <path class="wood" d="M28 0 H54 L43 7 V116 H56 V119 H26 V116 H39 V7 Z"/>
    <rect class="leather" x="27" y="119" width="27" height="7" rx="1"/>
    <path class="pages" d="M28 122.5 H52"/>
  }
}

view Armchair(chair: Chair) {
  live depth = chair.seat.right - chair.seat.left

  <g class="chair" transform="translate({chair.seat.left} {chair.height})">
    <path
      class="wood"
      d="M0 -8 h6 l-3 {8.0 - chair.height} h-4 Z m{@depth - 7.0} 0 h6 l1 {8.0 - chair.height} h-4 Z"
    />
    <rect class="leather" x="-9" y="-9" width="11" height="82" rx="5" transform="rotate(4)"/>
    <rect class="leather" x="-4" y="-10" width={@depth + 4.0} height="11" rx="5"/>
  </g>
}
