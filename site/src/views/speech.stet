// What the banker says, and how he looks as he says it.
import ../interview
import ../picture
import ../speaking
import ./banker { Head, Manner }

pub live manner = if interview.has_fallen {
  Manner.astonished
} else {
  match picture.standard.fit(picture.gap) {
    :impeccable => Manner.satisfied
    :passable => Manner.doubtful
    :poor => Manner.suspicious
  }
}

// The banker watches the place that differs most, even while his remark on it waits.
live watched_height = if interview.has_fallen {
  0.0
} else {
  picture.finding?.difference.gap().stray.point().y else 170.0
}

pub live gaze = ((@watched_height - 140.0) / 100.0).clamp(-1.0, 1.0)

// A screen reader waits for the closing remark, since it couldn't keep up with a performance.
pub view Speech() {
  <p
    class="speech"
    role="status"
    aria-label="Mr. Farthing says"
    aria-busy={interview.is_performing}
  >
    <svg class="speaker" viewBox="-19 -34 36 37" aria-hidden="true">
      <g transform="scale(1 -1)"><Head manner={@manner} gaze={@gaze}/></g>
    </svg>
    <span>
      if speaking.remark is some(remark) {
        [before, place, after] = remark.phrases()
        {before}
        <strong>{place}</strong>
        {after}
      } else {
        "…"
      }
    </span>
  </p>
}
