// What the browser remembers between visits.
import storage
import ./rules/performance { Performance }
import ./rules/progress { Best, Progress }
import ./rules/scenes { Scene }

live slot = storage.slot("three-children-one-coat.progress", Progress {})

pub live progress = @slot.value
pub live is_complete = @progress.unpassed() is none

pub fn record(scene: Scene, best: Best) { @slot.change(it => it.record(scene, best)) }

pub fn record_routine(performance: Performance) {
  @slot.change(it => it.record_routine(performance))
}

pub fn forget() { @slot.set(Progress {}) }
