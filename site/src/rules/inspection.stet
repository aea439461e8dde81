// The banker compares the coat with the figure that he asked for.
import ./adult { Adult, Place, Posture }
import ./gaps { Difference }
import ./silhouette { Silhouette }

pub data Figure { adult: Adult, silhouette: Silhouette }

pub fn Figure.new(posture: Posture) -> Figure {
  adult = Adult(posture)
  Figure { adult, silhouette: Silhouette(adult.outfit) }
}

// The greatest difference, and the figure's name for where it is.
pub data Finding { place: Place, difference: Difference }

// This is rounded once, so that the number on the screen is the number that's judged.
pub fn Finding.centimeters(self) -> Int { @difference.gap().centimeters().round().to_int_clamped() }

pub fn inspect(coat: Silhouette, figure: Figure) -> Finding? {
  difference =
    try gaps.greatest(coat.traced_over(figure.silhouette), figure.silhouette.traced_over(coat))
  on_figure = match difference {
    :lump(gap) => gap.nearest
    :hollow(gap) => gap.stray
  }

  spot = figure.silhouette.edge.first_where(each => each.dot == on_figure)
    else panic("each gap is proved to have an end on the figure")
  Finding { place: figure.adult.place_at(spot.garment, on_figure.point()), difference }
}
