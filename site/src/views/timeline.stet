// A routine's 21 moments, under the picture, and how each fared when it was last performed.
import browser
import ../commands
import ../controls
import ../game
import ../interview
import ../picture
import ../rules/moments { Cue, cue_at, last_moment }
import ../rules/routines { Routine }
import ../rules/verdict { Verdict }

pub view Timeline(routine: Routine) {
  live doing = if interview.is_performing {
    "performing"
  } else if game.cue is none {
    "between poses"
  } else {
    "the {picture.scene.name}"
  }

  <div class="timeline">
    <p class="now"><b>"Moment {game.moment}"</b>" " <span>{@doing}</span></p>
    <div class="track" on.mount={controls.watch(element)}>
      <ol aria-label="How each moment fared">
        for moment in 0..=last_moment {
          <li class.cue={cue_at(moment) is not none}>
            if interview.performance?.played.get(moment) is some(glimpse) {
              <Mark moment={moment} verdict={glimpse.verdict()}/>
            }
          </li>
        }
      </ol>
      <input
        type="range"
        aria-label="Timeline"
        aria-valuetext="Moment {game.moment}, {@doing}"
        min="0"
        max={last_moment}
        value={game.moment}
        on.input={commands.run(:show(value))}
      />
    </div>
    <div class="cues">
      for cue in Cue.all {
        <button
          class="plain"
          aria-current={game.cue == cue}
          on.click={commands.run(:show(cue.moment))}
        >
          "{cue.moment}: {routine.scene(cue).name}"
        </button>
      }
    </div>
    <button
      class="small best"
      disabled={commands.best_pose is none}
      on.click={commands.run(:use_best)}
    >
      "Use my best"
    </button>
  </div>
}

view Mark(moment: Int, verdict: Verdict) {
  live words = match verdict {
    :approved(stars) => stars.with_noun("star", "stars")
    :refused => "refused"
    :tumbled => "tumbled"
  }

  <span
    class="mark earned-{verdict.stars()}"
    class.tumbled={verdict is :tumbled}
    role="img"
    aria-label="Moment {moment}: {@words}"
  >
    match verdict {
      :approved(stars) => "{stars}"
      :refused => "×"
      :tumbled => "↓"
    }
  </span>
}
