// The interview, one scene at a time.
import ./adult { Posture }
import ./balance { Chair, Span }
import ./pose { Pose }
import ./stack { Stack }

pub table Scene | title: Str      | request: Str {
  queue         | "The queue"     | "Stand up straight, like someone who owns a lawnmower."
  handshake     | "The handshake" | "Offer a firm hand, at a grown-up’s height."
  bow           | "The bow"       | "The chairman is passing. Bow, and don’t spill anybody."
  sit           | "The chair"     | "Take a seat. You will need a lap."
  oath          | "The oath"      | "Raise one hand, put the other on the book, and swear that you’re one person."
  pen           | "The pen"       | "Reach for the pen. It’s on a very short chain."
  exit          | "The exit"      | "Collect the keys, and stride out like a homeowner."
}

// What the children whisper to each other when the player asks for help.
pub table Scene.hint(self) -> Str {
  :queue     => "We need to fit the blue dotted line. Drag the hands that stick out back inside it!"
  :handshake => "Pip can’t reach that low. Give Otis the near sleeve, and hold his arm straight out."
  :bow       => "Drag Maud’s bottom back first. Then lean Otis by his head, and Pip further still."
  :sit       => "Maud is the lap. Drag her head back, all the way down to the chair, in one go."
  :oath      => "Otis has the longest arms, so put him on top with the near sleeve. Pip takes the book."
  :pen       => "Put Otis on top with the near sleeve. Lean everyone, and kick Maud’s far foot back for balance."
  :exit      => "Drag Maud’s far foot ahead, then her bottom between her feet. Give Otis the near sleeve."
}

pub table Scene.posture(self) -> Posture {
  :queue     => Posture {}
  :handshake => Posture { waist: 2, chest: 6, neck: 6, near_arm: (32, 85) }
  :bow       => Posture { waist: 24, chest: 58, neck: 66, near_arm: (-58, -30), far_arm: (-58, -30), near_leg: (9, 3), far_leg: (9, 3) }
  :sit       => Posture { chest: 4, near_arm: (0, 40), far_arm: (0, 40), near_leg: (80, 6), far_leg: (80, 6) }
  :oath      => Posture { near_arm: (80, 160), far_arm: (10, 80) }
  :pen       => Posture { waist: 20, chest: 38, neck: 38, near_arm: (42, 80), far_arm: (-35, -25), near_leg: (6, 0), far_leg: (-28, -60) }
  :exit      => Posture { chest: -4, neck: -10, near_arm: (25, 95), far_arm: (-32, -5), near_leg: (-12, -22), far_leg: (20, 14) }
}

pub const chair = Chair { seat: Span { left: -74.0, right: -24.0 }, height: 39.0 }

pub fn Scene.chair(self) -> Chair? {
  if self == :sit { chair } else { none }
}

// The children begin each scene upright, though seldom tidy.
pub fn Scene.opening(self) -> Stack {
  var bottom = Pose(near_arm: (15, 30), far_arm: (-20, 15))
  var middle = Pose(near_arm: (-20, 45), far_arm: (-8, 5), near_leg: (40, 55))
  var top = Pose(lean: 4, near_arm: (25, 30), far_arm: (-25, 20), near_leg: (45, 50))
  match self {
    :queue => {
      bottom = Pose(near_arm: (15, 30), far_arm: (-62, 10))
      middle = Pose(near_arm: (75, 30), far_arm: (-8, 5), near_leg: (40, 55))
    }
    :handshake => top.turn(:near_shoulder, 80)
    :oath => middle.turn(:far_shoulder, -50)
    :exit => middle.turn(:near_hip, 80)
    else => {}
  }

  Stack(bottom, middle, top)
}
