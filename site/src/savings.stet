// What the browser remembers between visits.
import storage
import ./rules/act { Act }
import ./rules/levels { Level }
import ./rules/moments { Cue }
import ./rules/performance { Performance }
import ./rules/progress { Best, Progress }
import ./rules/scenes { Scene }

live slot = storage.slot("three-children-one-coat.progress", Progress {})

pub live progress = @slot.value
pub live is_complete = @progress.unpassed() is none

pub fn record(scene: Scene, best: Best) { @slot.change(it => it.record(scene, best)) }

pub fn record_routine(performance: Performance) {
  @slot.change(it => it.record_routine(performance))
}

pub fn forget() { @slot.set(Progress {}) }

// A saved pose may have been edited by hand, so it's only used if it stands.
pub fn starting_act(level: Level) -> Act {
  saved = match level {
    :still(still) => @progress.bests.get(still).map(best => Act(best.stack))
    :moving(routine) => @progress.routines.get(routine).map(best => best.act)
  }

  best = saved else return level.opening()
  if Cue.all.all(each => level.stands(best.stack(each))) { best } else { level.opening() }
}
