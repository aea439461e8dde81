// The banker compares the coat with the figure that he asked for.
import ./adult { Adult, Place, Posture }
import ./gaps { Difference, is_greatest }
import ./silhouette { Silhouette }

pub data Figure { adult: Adult, silhouette: Silhouette }

pub fn Figure.new(posture: Posture) -> Figure {
  claim identical(result.silhouette.pieces, result.adult.outfit.pieces())

  adult = Adult(posture)
  Figure { adult, silhouette: Silhouette(adult.outfit) }
}

// The greatest difference, and the figure's name for where it is.
pub data Finding { place: Place, difference: Difference }

// This is rounded once, so that the number on the screen is the number that's judged.
pub fn Finding.centimeters(self) -> Int {
  // It's the nearest centimeter. The gap itself is in millimeters.
  spec squared = @difference.gap().squared()
  claim result >= 0 and squared <= (10 * result + 5) * (10 * result + 5)
  claim result == 0 or squared >= (10 * result - 5) * (10 * result - 5)

  @difference.gap().centimeters().round().to_int_clamped()
}

// The place is the adult's name for his own end of the gap.
spec fn is_named_truly(finding: Finding, figure: Figure) -> Bool {
  gap = finding.difference.gap()
  end = if finding.difference is :lump(_) { gap.nearest } else { gap.stray }
  any spot in figure.silhouette.edge {
    spot.dot == end and finding.place == figure.adult.place_at(spot.garment, end.point())
  }
}

pub fn inspect(coat: Silhouette, figure: Figure) -> Finding? {
  spec worn = coat.traced_over(figure.silhouette)
  spec wanted = figure.silhouette.traced_over(coat)
  claim (result is none) == (worn.strays.is_empty() and wanted.strays.is_empty())
  claim if result is some(finding) { is_greatest(finding.difference, worn, wanted) }
  claim if result is some(finding) { is_named_truly(finding, figure) }

  difference =
    try gaps.greatest(coat.traced_over(figure.silhouette), figure.silhouette.traced_over(coat))
  on_figure = match difference {
    :lump(gap) => gap.nearest
    :hollow(gap) => gap.stray
  }

  spot = figure.silhouette.edge.first_where(each => each.dot == on_figure)
    else panic("each gap is proved to have an end on the figure")
  Finding { place: figure.adult.place_at(spot.garment, on_figure.point()), difference }
}
