// An outfit as the banker sees it against the window: one dark shape, with one outline.
import ./gaps { Dot, Tracing }
import ./outfit { Garment, Outfit, Piece }
import ./vector { Vector }

const dot_spacing = 2.0

pub data EdgeDot { dot: Dot, garment: Garment }

pub type Silhouette { pub readonly pieces: List<Piece>, pub readonly edge: List<EdgeDot> }
  // Each dot is on a piece's edge where no other piece hides it, and has that piece's garment.
  claim every each in @edge {
    any piece in @pieces {
      any point in piece.shape.dotted(2.0) {
        shows(point, piece, @pieces) and each == EdgeDot { dot: Dot(point), garment: piece.garment }
      }
    }
  }
  // No such dot is left out, unless its piece is a copy of an earlier one.
  claim are_traced(@pieces.size, @pieces, @edge)

// Two pieces that share a stretch of edge don't hide it from each other.
spec fn shows(point: Vector, piece: Piece, pieces: [Piece]) -> Bool {
  every other in pieces { other == piece or not other.shape.surrounds(point) }
}

spec fn is_traced(points: [Vector], piece: Piece, pieces: [Piece], edge: [EdgeDot]) -> Bool {
  every point in points {
    if shows(point, piece, pieces) {
      edge.has(EdgeDot { dot: Dot(point), garment: piece.garment })
    }
  }
}

spec fn are_traced(count: Int, pieces: [Piece], edge: [EdgeDot]) -> Bool {
  require count <= pieces.size

  every index in 0..count {
    piece = pieces[index]
    pieces[..index].has(piece) or is_traced(piece.shape.dotted(2.0), piece, pieces, edge)
  }
}

pub fn Silhouette.new(outfit: Outfit) -> Silhouette {
  claim identical(result.pieces, outfit.pieces())

  pieces = outfit.pieces()
  var edge = List<EdgeDot>()
  for index, piece in pieces {
    invariant are_traced(index, pieces, edge)

    // A far limb that's right behind the near one adds nothing to the outline.
    if pieces[..index].has(piece) { continue }

    others = pieces.filter(other => other != piece)
    points = piece.shape.dotted(dot_spacing)
    for done, point in points {
      invariant are_traced(index, pieces, edge) and is_traced(points[..done], piece, pieces, edge)

      if not others.any(other => other.shape.surrounds(point)) {
        edge.push(EdgeDot { dot: Dot(point), garment: piece.garment })
      }
    }
  }

  Silhouette { pieces, edge }
}

fn covers(pieces: [Piece], point: Vector) -> Bool {
  pieces.any(piece => piece.shape.contains(point))
}

pub fn Silhouette.traced_over(self, other: Silhouette) -> Tracing {
  claim result.outline == @edge.map(each => each.dot)
  claim every dot: Dot {
    result.strays.has(dot)
      == (result.outline.has(dot)
        and every piece in other.pieces { not piece.shape.contains(dot.point()) })
  }

  outline = @edge.map(each => each.dot)
  Tracing { outline, strays: outline.filter(dot => not covers(other.pieces, dot.point())) }
}
