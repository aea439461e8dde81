// A dressed figure, as the pieces that make up its silhouette. The children and the adult whom they
// imitate have the same tailor, so their outlines can be compared.
import ./cloth { Disc, sausage, wrap }
import ./shape { Shape }
import ./skeleton { Limb, head_radius }
import ./vector { Vector, along }

const coat_tautness = 36.0
const sleeve_tautness = 12.0

pub data Sleeve { cloth: Shape, glove: Shape }
pub data Trouser { cloth: Shape, shoe: Shape }

pub data Outfit {
  coat: Shape,
  head: Shape,
  hat: Shape,
  near_sleeve: Sleeve,
  far_sleeve: Sleeve,
  near_trouser: Trouser,
  far_trouser: Trouser,
}

pub type Garment = coat | head | hat | sleeve | glove | trouser | shoe
pub data Piece { garment: Garment, shape: Shape }

// The shapes that an outfit has of one garment.
spec fn Outfit.shapes(self, garment: Garment) -> [Shape] {
  match garment {
    :coat => [@coat]
    :head => [@head]
    :hat => [@hat]
    :sleeve => [@far_sleeve.cloth, @near_sleeve.cloth]
    :glove => [@far_sleeve.glove, @near_sleeve.glove]
    :trouser => [@far_trouser.cloth, @near_trouser.cloth]
    :shoe => [@far_trouser.shoe, @near_trouser.shoe]
  }
}

// From the back of the picture to the front.
pub fn Outfit.pieces(self) -> List<Piece> {
  // Nothing is left out, added, or passed off as another garment.
  claim every garment: Garment {
    identical(
      result.filter(piece => piece.garment == garment).map(piece => piece.shape),
      @shapes(garment),
    )
  }

  pieces: List<(Garment, Shape)> = [
    (:glove, @far_sleeve.glove),
    (:sleeve, @far_sleeve.cloth),
    (:trouser, @far_trouser.cloth),
    (:shoe, @far_trouser.shoe),
    (:trouser, @near_trouser.cloth),
    (:shoe, @near_trouser.shoe),
    (:head, @head),
    (:coat, @coat),
    (:hat, @hat),
    (:glove, @near_sleeve.glove),
    (:sleeve, @near_sleeve.cloth),
  ]

  pieces.map(((garment, shape)) => Piece { garment, shape })
}

pub fn coat_over(discs: [Disc]) -> Shape { wrap(discs, coat_tautness) }

// The coat's square edge, which crosses a shin at a share of the way down it.
pub fn hem(leg: Limb, share: F64) -> List<Disc> {
  middle = leg.bend.toward(leg.tip, share)
  across = along((leg.tip - leg.bend).heading() + 90.0, 12.0)
  sausage(middle - across, middle + across, 3.0, 3.0) + sausage(leg.bend, middle, 7.0, 3.0)
}

// A sleeve is sewn on at the seam, and stretches from there to whichever arm is in it.
pub fn Sleeve.new(seam: Vector, arm: Limb) -> Sleeve {
  claim identical(result.glove, circle(arm.tip, 5.0))

  cuff = arm.tip + along((arm.bend - arm.tip).heading(), 7.0)
  discs = sausage(seam, arm.bend, 8.0, 6.5)
    + sausage(arm.root, arm.bend, 6.5, 6.5)
    + sausage(arm.bend, cuff, 6.5, 5.5)
  Sleeve { cloth: wrap(discs, sleeve_tautness), glove: circle(arm.tip, 5.0) }
}

// How many degrees a shoe's toe points up. It lies flat on the floor, and follows the shin as the
// foot lifts.
pub fn toe_up(leg: Limb) -> F64 {
  (leg.tip - leg.bend).heading() * ((leg.tip.y - 6.0) / 14.0).clamp(0.0, 1.0)
}

pub fn Trouser.new(leg: Limb) -> Trouser {
  shin = (leg.tip - leg.bend).heading()
  sole = 90.0 + toe_up(leg)
  heel = leg.tip + along(sole, -3.0)
  toe = leg.tip + along(sole, 15.0) + along(sole - 90.0, 1.5)
  Trouser {
    cloth: wrap(sausage(leg.bend, leg.tip + along(shin, -5.0), 7.0, 6.0), sleeve_tautness),
    shoe: wrap(sausage(heel, toe, 5.0, 3.5), sleeve_tautness),
  }
}

pub fn head(center: Vector, lean: Int) -> Shape {
  nose = Disc { center: center + along(F64(82 - lean), head_radius), radius: 2.4 }
  wrap([Disc { center, radius: head_radius }, nose], 1.5)
}

// A bowler, on a head that leans forward by so many degrees.
pub fn hat(center: Vector, lean: Int) -> Shape {
  (forward, up) = (along(F64(90 - lean), 1.0), along(F64(180 - lean), 1.0))
  front = [
    (14.5, 4.5), (16.0, 7.5), (11.0, 7.0), (10.5, 13.0), (8.5, 17.0), (5.0, 19.5), (1.5, 20.3),
  ]
  corners = front.list() + front.reversed().map(((x, y)) => (-x, y))
  Shape(corners.map(((x, y)) => center + forward * x + up * y))
}

pub fn circle(center: Vector, radius: F64) -> Shape { wrap([Disc { center, radius }], 1.0) }
