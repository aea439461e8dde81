// Writes the rules' geometry as SVG attributes.
import ../rules/shape { Shape }
import ../rules/vector { Vector }

fn pair(point: Vector) -> Text { "{point.x.round_to(2)} {point.y.round_to(2)}" }

pub fn line(points: [Vector]) -> Text { "M" + points.map(pair).join(" L") }
pub fn outline(shape: Shape) -> Text { line(shape.corners) + " Z" }

// With round caps, each of these empty strokes is a dot.
pub fn dots(points: [Vector]) -> Text { points.map(point => "M{pair(point)} h0").join(" ") }

// Moves a drawing to a point, and tips it forward by so many degrees.
pub fn placed(point: Vector, lean: Int = 0) -> Text { "translate({pair(point)}) rotate({-lean})" }
