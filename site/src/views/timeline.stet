// A routine's 21 moments, under the picture.
import browser
import ../commands
import ../dragging
import ../game
import ../rules/moments { Cue, cue_at, last_moment }
import ../rules/routines { Routine }

pub view Timeline(routine: Routine) {
  live doing = if game.cue is none { "between poses" } else { "the {game.scene.name}" }

  <div class="timeline">
    <p class="now"><b>"Moment {game.moment}"</b>" " <span>{@doing}</span></p>
    <div class="track" on.mount={dragging.watch_controls(element)}>
      <ol>
        for moment in 0..=last_moment {
          <li class.cue={cue_at(moment) is not none}></li>
        }
      </ol>
      <input
        type="range"
        aria-label="Timeline"
        aria-valuetext="Moment {game.moment}, {@doing}"
        min="0"
        max={last_moment}
        value={game.moment}
        on.input={commands.show(value)}
      />
    </div>
    <div class="cues">
      for cue in Cue.all {
        <button class="plain" aria-current={game.cue == cue} on.click={commands.show(cue.moment)}>
          "{cue.moment}: {routine.scene(cue).name}"
        </button>
      }
    </div>
  </div>
}
