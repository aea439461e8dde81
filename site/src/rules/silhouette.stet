// An outfit as the banker sees it against the window: one dark shape, with one outline.
import ./gaps { Dot, Tracing }
import ./outfit { Garment, Outfit, Piece }
import ./vector { Vector }

const dot_spacing = 2.0

pub data EdgeDot { dot: Dot, garment: Garment }

pub type Silhouette { pub readonly pieces: List<Piece>, pub readonly edge: List<EdgeDot> }

pub fn Silhouette.new(outfit: Outfit) -> Silhouette {
  pieces = outfit.pieces()
  var edge = List<EdgeDot>()
  for index, piece in pieces {
    // A far limb that's right behind the near one adds nothing to the outline.
    if pieces[..index].has(piece) { continue }

    others = pieces.filter(other => other != piece)
    for point in piece.shape.dotted(dot_spacing) {
      if not covers(others, point) {
        edge.push(EdgeDot { dot: Dot(point), garment: piece.garment })
      }
    }
  }

  Silhouette { pieces, edge }
}

fn covers(pieces: [Piece], point: Vector) -> Bool {
  pieces.any(piece => piece.shape.contains(point))
}

pub fn Silhouette.traced_over(self, other: Silhouette) -> Tracing {
  outline = @edge.map(each => each.dot)
  Tracing { outline, strays: outline.filter(dot => not covers(other.pieces, dot.point())) }
}
