// The respectable adult whom the banker expects. It has one long body, and no children in it.
import ./cloth { Disc, sausage }
import ./outfit { Garment, Outfit, Sleeve, Trouser }
import ./skeleton { Limb, ankle_height }
import ./vector { Vector, along, at }

const leg_bone = 45.0
const arm_bone = 29.0
const half_spine = 36.0

// The waist, chest and neck lean forward by so many degrees. Each limb has the headings of its two
// bones, where 0 is straight down and 90 is toward the banker.
pub data Posture {
  waist: Int = 0,
  chest: Int = 0,
  neck: Int = 0,
  near_arm: (Int, Int) = (0, 0),
  far_arm: (Int, Int) = (0, 0),
  near_leg: (Int, Int) = (0, 0),
  far_leg: (Int, Int) = (0, 0),
}

// What the banker calls the parts of a customer.
pub type Place =
  | hat
  | head
  | shoulders
  | chest
  | back
  | stomach
  | seat
  | knees
  | hem
  | feet
  | arm
  | hand

data Landmark { place: Place, point: Vector }

pub type Adult { pub readonly outfit: Outfit, landmarks: List<Landmark> }
  claim not @landmarks.is_empty()
  claim every landmark in @landmarks { is_name_for(:coat, landmark.place) }

// The words that the banker may use for each garment.
pub spec fn is_name_for(garment: Garment, place: Place) -> Bool {
  match place {
    :hat => garment == :hat
    :head => garment == :head
    :arm => garment == :sleeve
    :hand => garment == :glove
    :feet => garment is :trouser | :shoe
    :shoulders | :chest | :back | :stomach | :seat | :knees | :hem => garment == :coat
  }
}

data Trunk { hips: Vector, waist: Vector, shoulders: Vector }

pub fn Adult.new(posture: Posture) -> Adult {
  hips = at(0.0, ankle_height) - limb(Vector {}, posture.near_leg, leg_bone).tip
  waist = hips + along(F64(180 - posture.waist), half_spine)
  shoulders = waist + along(F64(180 - posture.chest), half_spine)
  head = shoulders + along(F64(180 - posture.neck), 16.0)
  seam = waist.toward(shoulders, 0.9)
  trunk = Trunk { hips, waist, shoulders }
  legs = [limb(hips, posture.near_leg, leg_bone), limb(hips, posture.far_leg, leg_bone)]
  Adult {
    outfit: Outfit {
      coat: outfit.coat_over(flesh(posture, trunk, legs)),
      head: outfit.head(head, posture.neck),
      hat: outfit.hat(head, posture.neck),
      near_sleeve: Sleeve(seam, limb(seam, posture.near_arm, arm_bone)),
      far_sleeve: Sleeve(seam, limb(seam, posture.far_arm, arm_bone)),
      near_trouser: Trouser(legs[0]),
      far_trouser: Trouser(legs[1]),
    },
    landmarks: landmarks(posture, trunk, legs),
  }
}

fn limb(root: Vector, headings: (Int, Int), length: F64) -> Limb {
  bend = root + along(F64(headings.0), length)
  Limb { root, bend, tip: bend + along(F64(headings.1), length) }
}

fn forward(lean: Int, length: F64) -> Vector { along(F64(90 - lean), length) }

// He's a prosperous man, which leaves some room in front for knees and heads.
fn flesh(posture: Posture, trunk: Trunk, legs: [Limb]) -> List<Disc> {
  pelvis = trunk.hips + forward(posture.waist, 3.0)
  paunch = trunk.waist + forward((posture.waist + posture.chest) / 2, 4.0)
  chest = trunk.waist.toward(trunk.shoulders, 0.75) + forward(posture.chest, 1.0)
  var discs = sausage(pelvis, paunch, 19.5, 21.0) + sausage(paunch, chest, 21.0, 16.5)
  for leg in legs {
    discs.extend(sausage(pelvis, leg.bend, 19.0, 14.0) + outfit.hem(leg, 0.46))
  }

  discs
}

fn landmarks(posture: Posture, trunk: Trunk, legs: [Limb]) -> List<Landmark> {
  Trunk { hips, waist, shoulders } = trunk
  ribs = waist.toward(shoulders, 0.6)
  marks: List<(Place, Vector)> = [
    (:shoulders, ribs + forward(posture.chest, -18.0)),
    (:chest, ribs + forward(posture.chest, 18.0)),
    (:back, waist + forward(posture.waist, -18.0)),
    (:stomach, hips.toward(waist, 0.85) + forward(posture.waist, 22.0)),
    (:seat, hips + forward(posture.waist, -18.0)),
  ]

  on_legs = legs.flat_map(leg => {
    [(Place.knees, leg.root.toward(leg.bend, 0.85)), (Place.hem, leg.bend.toward(leg.tip, 0.5))]
  })

  (marks + on_legs).map(((place, point)) => Landmark { place, point })
}

// The name for a point on the edge of one of the adult's garments. The coat is all one piece, so
// its places are told apart by landmarks along its front and back.
pub fn Adult.place_at(self, garment: Garment, point: Vector) -> Place {
  claim is_name_for(garment, result)
  claim never panics

  match garment {
    :hat => :hat
    :head => :head
    :sleeve => :arm
    :glove => :hand
    :trouser | :shoe => :feet
    :coat => {
      nearest = @landmarks.min_by(landmark => landmark.point.distance_to(point))
      nearest?.place else panic("every adult has landmarks")
    }
  }
}
